// Wins back memory that has been freed but still counts as used. Memory comes free a page at a
// time, and a live game's backlog is spread over the pages of whatever came and went between its
// events. Copying it packs it into fewer.
import runtime
import shared_state
import ./backlog { Content }
import ./hub { Shared }

const entries_per_change = 16

// The runtime notices free pages only now and then, so one pass may seem to have freed nothing.
const max_passes = 3

const slack_bytes = 256 << 10  // a few pages
const max_duration = 1s        // Every game waits meanwhile.

// Stops early once there's room for `bytes` more. Returns whether it freed any.
pub fn all_backlogs(bytes: Size) -> Bool {
  limit = runtime.read(:memory_limit) else return false
  used = bytes_used()

  // What the copies take may go on counting as used. So it mustn't reach the 70% at which games are
  // ended, unless one is about to be, or the 75% at which the runtime begins to stop tasks.
  room = limit * 70 / 100 - used
  least_gain = limit / 256
  is_urgent = room < least_gain
  ceiling = if is_urgent { limit * 74 / 100 } else { used + min(room / 2, limit / 25) }
  if used >= ceiling or not shared_state.read(Shared, state => state.may_repack(is_urgent)) {
    return false
  }

  start = Clock.monotonic()
  goal = used - max(bytes - room, 0) - least_gain
  var originals = Originals { ceiling }
  for _ in 0..max_passes {
    copy_backlogs(edit originals, goal, deadline: start + max_duration)
    if bytes_used() < used - least_gain { return true }
  }

  // Memory may stay short, and trying again for nothing mustn't take more than 1% of the time.
  pause = (Clock.monotonic() - start) * 100
  shared_state.change(Shared, (state, _) => state.put_off_repacking(pause, is_urgent))
  false
}

// Entries that have been copied. They're kept for as long as there's room, or each copy would just
// take the place of the last one to be freed.
type Originals {
  ceiling: Int,
  batches: List<Frozen<List<Content>>> = [],
  last_freed: Size = 0,  // batches
}

fn Originals.keep(edit self, batch: Frozen<List<Content>>) {
  @batches.push(batch)

  // What was freed last may still count as used, though as many copies fit in its place.
  slack = if @batches.size < @last_freed { slack_bytes } else { 0 }
  if bytes_used() > @ceiling + slack {
    @last_freed = @batches.size
    @batches.clear()
  }
}

fn copy_backlogs(edit originals: Originals, goal: Int, deadline: MonotonicTime) {
  for token in shared_state.change(Shared, (state, _) => state.shrink_channel_table()) {
    var first = 0
    while bytes_used() >= goal and Clock.monotonic() < deadline {
      batch = shared_state.change(
        Shared,
        (state, _) => Frozen.of(state.repack(token, first, entries_per_change)),
      )
      if batch.is_empty() { break }
      first += batch.size
      originals.keep(batch)
    }
  }

  originals.batches.clear()
}

fn bytes_used() -> Int {
  runtime.read(:memory_long_lived) else panic("a runtime with a memory limit measures memory")
}
