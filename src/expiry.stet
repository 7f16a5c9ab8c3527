// Keeps a finished game that nobody is watching until its last line is due, and then drops it.
part of hub

const left_unwatched = tasks.Notify.new()

// Removes an unwatched channel now if its last line is due, and otherwise arranges to do it then.
fn Hub.expire_if_unwatched(edit self, edit tx: Tx, token: Str) {
  claim every each: Text {
    identical(@channels.get(each), (old @channels).get(each))
      or (not @channels.has(each)
        and (old @channels).get(each) is some(gone)
        and last Clock.monotonic() returned now
        and gone.has_expired(now))
  }

  left = @channels.at(token)
  if left.has_expired(Clock.monotonic()) { return @channels.remove(token) }
  if left.is_unwatched() and left.ends_at() is some(due) and not @is_in_endings.has(token) {
    @endings.push((due, token))
    @is_in_endings.put(token, true)
    tx.wake_all(left_unwatched)
  }
}

pub fn Hub.next_unwatched_ending(self) -> MonotonicTime? { (try @endings.first()).0 }

pub fn Hub.drop_next_unwatched(edit self) {
  claim every each: Text {
    identical(@channels.get(each), (old @channels).get(each))
      or (not @channels.has(each)
        and (old @channels).get(each) is some(gone)
        and not gone.has_host
        and gone.is_unwatched())
  }

  (_, token) = @endings.pop() else return
  @is_in_endings.remove(token)
  @repack_retry.allow()
  if @channels.get(token) is some(found) and found.is_unwatched() { @channels.remove(token) }
}

// Runs until it's canceled. Any task may be stopped when memory runs out altogether, and without
// `isolated` that would end the broker.
pub fn expire_games() {
  loop {
    tasks.isolated(drop_games_as_they_end) catch why { Log.line("couldn't expire a game: {why}") }
    if tasks.sleep(1s) is not :woke { return }
  }
}

fn drop_games_as_they_end() {
  while tasks.yield_now() {
    next_ending = shared_state.read(Shared, Hub.next_unwatched_ending)
    pause = if next_ending is some(due) { due - Clock.monotonic() } else { forever }
    if pause > 0s {
      _ = left_unwatched.wait(pause)
    } else {
      shared_state.change(Shared, (state, _) => state.drop_next_unwatched())
    }
  }
}
