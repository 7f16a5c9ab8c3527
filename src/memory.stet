// Gives back the memory of finished games that nobody is watching.
import shared_state
import tasks
import ./hub { Shared }

// Runs until it's canceled. Any task may be stopped when memory runs out altogether, and without
// `isolated` that would end the broker.
pub fn expire_games() {
  loop {
    tasks.isolated(drop_games_as_they_end) catch why { Log.line("couldn't expire a game: {why}") }
    if tasks.sleep(1s) is not :woke { return }
  }
}

fn drop_games_as_they_end() {
  while tasks.yield_now() {
    next = shared_state.read(Shared, state => state.next_unwatched_ending())
    pause = if next is some(due) { due - Clock.monotonic() } else { forever }
    if pause > 0s {
      _ = hub.left_unwatched.wait(pause)
    } else {
      shared_state.change(Shared, (state, _) => state.drop_next_unwatched())
    }
  }
}
