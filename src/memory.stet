// Gives back the memory of finished games that nobody is watching.
import shared_state
import tasks
import server/config
import ./hub { Hub, Shared }

// Drops such games for as long as memory is short, and returns false if it still is.
pub fn make_room() -> Bool {
  claim result == hub.has_memory()
  claim result or last Hub.next_unwatched_ending returned none

  while not config.has_memory_for_growth() {
    if next_ending() is none { return false }
    shared_state.change(Shared, (state, _) => state.drop_next_unwatched())
  }

  true
}

fn next_ending() -> MonotonicTime? {
  shared_state.read(Shared, state => state.next_unwatched_ending())
}

// Runs until it's canceled. Any task may be stopped when memory runs out altogether, and without
// `isolated` that would end the broker.
pub fn expire_games() {
  loop {
    tasks.isolated(drop_games_as_they_end) catch why { Log.line("couldn't expire a game: {why}") }
    if tasks.sleep(1s) is not :woke { return }
  }
}

fn drop_games_as_they_end() {
  while tasks.yield_now() {
    pause = if next_ending() is some(due) { due - Clock.monotonic() } else { forever }
    if pause > 0s {
      _ = hub.left_unwatched.wait(pause)
    } else {
      shared_state.change(Shared, (state, _) => state.drop_next_unwatched())
    }
  }
}
