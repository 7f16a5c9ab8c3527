// Wins back memory that has been freed but still counts as used. Memory comes free a page at a
// time, and a live game's backlog is spread over the pages of whatever came and went between its
// events. Copying it packs it into fewer.
import runtime
import shared_state
import ./backlog { Content }
import ./hub { Shared }

const entries_per_change = 16

// The runtime notices free pages only now and then, so one pass may seem to have freed nothing.
const max_passes = 3

const max_duration = 1s  // Every game waits meanwhile.

// Returns whether that freed any.
pub fn all_backlogs() -> Bool {
  limit = runtime.read(:memory_limit) else return false
  used = bytes_used()

  // What the copies take may go on counting as used. So it mustn't reach the 70% at which games are
  // ended, unless one is about to be, or the 75% at which the runtime begins to stop tasks.
  room = limit * 70 / 100 - used
  is_urgent = room < limit / 256
  ceiling = if is_urgent { limit * 74 / 100 } else { used + min(room / 2, limit / 25) }
  if used >= ceiling or not shared_state.read(Shared, state => state.may_repack(is_urgent)) {
    return false
  }

  start = Clock.monotonic()
  for _ in 0..max_passes {
    copy_backlogs(ceiling, deadline: start + max_duration)
    if bytes_used() < used - limit / 256 { return true }
  }

  // Memory may stay short, and trying again for nothing mustn't take more than 1% of the time.
  pause = (Clock.monotonic() - start) * 100
  shared_state.change(Shared, (state, _) => state.put_off_repacking(pause, is_urgent))
  false
}

// The originals are kept for as long as there's room, or each copy would just take the place of the
// last one to be freed.
fn copy_backlogs(ceiling: Int, deadline: MonotonicTime) {
  var originals = List<Frozen<List<Content>>>()
  for token in shared_state.change(Shared, (state, _) => state.shrink_channel_table()) {
    var first = 0
    while Clock.monotonic() < deadline {
      batch = shared_state.change(
        Shared,
        (state, _) => Frozen.of(state.repack(token, first, entries_per_change)),
      )
      if batch.is_empty() { break }
      first += batch.size
      originals.push(batch)
      if bytes_used() > ceiling { originals.clear() }
    }
  }
}

fn bytes_used() -> Int {
  runtime.read(:memory_long_lived) else panic("a runtime with a memory limit measures memory")
}
