// Wins back memory that has been freed but still counts as used. Memory comes free a page at a
// time, and a live game's backlog is spread over the pages of whatever came and went between its
// events. Copying it packs it into fewer.
import runtime
import shared_state
import ./backlog { Content }
import ./hub { Hub, Shared }

const entries_per_change = 16

// The runtime notices free pages only now and then, so one pass may seem to have freed nothing.
const max_passes = 3

const slack_bytes = 256 << 10  // a few pages
const max_duration = 1s        // Every game waits meanwhile.

// The next three are percentages of the memory limit. What the copies take may go on counting as
// used. So it mustn't reach the point at which games are ended, unless one is about to be, or the
// 75% at which the runtime begins to stop tasks.
const games_end_percent = 70
const urgent_ceiling_percent = 74
const max_copied_percent = 4  // at a time, unless it's urgent

// A repack has worked if it frees more than one part in this many of the memory limit.
const least_gain_divisor = 256

// Memory may stay short, and trying again for nothing mustn't take more than 1% of the time.
const pause_per_time_spent = 100

// Stops early once there's room for `bytes` more. Returns whether it freed any.
pub fn all_backlogs(bytes: Size) -> Bool {
  limit = runtime.read(:memory_limit) else return false
  used = bytes_used()
  room = limit * games_end_percent / 100 - used
  least_gain = limit / least_gain_divisor
  is_urgent = room < least_gain
  ceiling = if is_urgent {
    limit * urgent_ceiling_percent / 100
  } else {
    used + min(room / 2, limit * max_copied_percent / 100)
  }

  if used >= ceiling or not may_retry(is_urgent) { return false }

  start = Clock.monotonic()
  goal = used - max(bytes - room, 0) - least_gain
  var originals = Originals { ceiling }
  for _ in 0..max_passes {
    copy_backlogs(edit originals, goal, deadline: start + max_duration)
    if bytes_used() < used - least_gain { return true }
  }

  pause = (Clock.monotonic() - start) * pause_per_time_spent
  shared_state.change(Shared, (state, _) => state.repack_retry.put_off(pause, is_urgent))
  false
}

fn may_retry(is_urgent: Bool) -> Bool {
  shared_state.read(Shared, state => state.repack_retry.is_allowed(is_urgent))
}

// When to try again. `failure` is set if the last try freed nothing.
pub type Retry { failure: Failure? = none }

type Failure { retry_at: MonotonicTime, was_urgent: Bool }

pub fn Retry.new() -> Retry { Retry {} }

// An urgent try has more memory to work with, so it doesn't wait because another kind has failed.
fn Retry.is_allowed(self, is_urgent: Bool) -> Bool {
  failure = @failure else return true
  Clock.monotonic() >= failure.retry_at or (is_urgent and not failure.was_urgent)
}

fn Retry.put_off(edit self, pause: Duration, was_urgent: Bool) {
  @failure = Failure { retry_at: Clock.monotonic() + pause, was_urgent }
}

// For when a game or a follower has given way, since there may now be something to win back.
pub fn Retry.allow(edit self) { @failure = none }

// Entries that have been copied. They're kept for as long as there's room, or each copy would just
// take the place of the last one to be freed.
type Originals {
  ceiling: Int,
  batches: List<Frozen<List<Content>>> = [],
  last_freed: Size = 0,  // batches
}

fn Originals.keep(edit self, batch: Frozen<List<Content>>) {
  @batches.push(batch)

  // What was freed last may still count as used, though as many copies fit in its place.
  slack = if @batches.size < @last_freed { slack_bytes } else { 0 }
  if bytes_used() > @ceiling + slack {
    @last_freed = @batches.size
    @batches.clear()
  }
}

fn copy_backlogs(edit originals: Originals, goal: Int, deadline: MonotonicTime) {
  shared_state.change(Shared, (state, _) => state.shrink_channel_table())
  for token in shared_state.read(Shared, Hub.tokens) {
    var first = 0
    while bytes_used() >= goal and Clock.monotonic() < deadline {
      batch = shared_state.change(
        Shared,
        (state, _) => Frozen.of(state.repack(token, first, entries_per_change)),
      )
      if batch.is_empty() { break }
      first += batch.size
      originals.keep(batch)
    }
  }

  originals.batches.clear()
}

fn bytes_used() -> Int {
  runtime.read(:memory_long_lived) else panic("a runtime with a memory limit measures memory")
}
