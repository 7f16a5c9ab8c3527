// Decides what gives way when memory is short, so that a live game is the last to go.
import runtime
import shared_state
import tasks
import server/config
import ./hub { Hub, Shared }
import ./repack

// Frees memory until there's room for `bytes` more, by steps 1 to 3 of README.md's "When memory is
// short". Each is taken only while those before it have nothing left to free. Returns false if
// that would still leave it short, and step 4, which ends a live game, is then up to the caller.
pub fn make_room(bytes: Size = 0) -> Bool {
  claim result == hub.has_memory()
  claim result or (only_followers_are_left() and last Hub.find_furthest_behind returned none)
  claim before Hub.cut_off_furthest(_, token) {
    only_followers_are_left() and last Hub.find_furthest_behind returned some(token)
  }

  // 1. Finished games that nobody is watching.
  while not drop_unwatched_games(bytes) {
    if shared_state.read(Shared, Hub.find_lines_to_free) is some(token) {
      // This costs nobody anything, and the searches below count on its having been done.
      shared_state.change(Shared, (state, _) => state.free_lines(token))
    } else if shared_state.read(Shared, Hub.find_game_with_cut_off_spectators) is some(token) {
      // Still 1, since a spectator who has been cut off isn't watching.
      shared_state.change(Shared, (state, tx) => state.discard(edit tx, token))
    } else if shared_state.read(Shared, Hub.find_players_of_dropped_game) is some(token) {
      // 2. Players who are still reading such a game.
      shared_state.change(Shared, (state, tx) => state.discard(edit tx, token))
    } else if shared_state.read(Shared, Hub.find_furthest_behind) is some(token) {
      // 3. Followers who are more than 1 MiB behind.
      shared_state.change(Shared, (state, _) => state.cut_off_furthest(token))
    } else if not repack.all_backlogs(bytes) {
      return config.has_memory_for_growth(bytes)
    }
  }

  true
}

// Steps 1 and 2 have found nothing more to free.
spec fn only_followers_are_left() -> Bool {
  last Hub.next_unwatched_ending returned none
    and last Hub.find_lines_to_free returned none
    and last Hub.find_game_with_cut_off_spectators returned none
    and last Hub.find_players_of_dropped_game returned none
}

// For an estimate that may be far more than the caller will need, so no follower pays for it.
pub fn try_to_reserve(bytes: Size) -> runtime.Reservation? {
  claim result is none or hub.has_memory()

  if drop_unwatched_games(bytes) { runtime.reserve(bytes) } else { none }
}

// Drops unwatched games until there's room for `bytes` more. Returns false if they run out first.
fn drop_unwatched_games(bytes: Size) -> Bool {
  while not has_room_for(bytes) {
    if shared_state.read(Shared, Hub.next_unwatched_ending) is none { return false }
    shared_state.change(Shared, (state, _) => state.drop_next_unwatched())
  }

  true
}

// `reserve` also counts the connections' own memory, and what's set aside for long moves. It allows
// up to an eighth of the limit more than a connection can count on.
fn has_room_for(bytes: Size) -> Bool {
  margin = if runtime.read(:memory_limit) is some(limit) { limit / 8 } else { 0 }
  config.has_memory_for_growth(bytes) and runtime.reserve(bytes + margin) is not none
}

// Releases a channel's due backlog a batch at a time, until the rest fits in one change.
pub fn catch_up(token: Str) {
  while shared_state.read(Shared, state => state.is_overdue(token)) {
    shared_state.change(Shared, (state, _) => state.release_batch(token))

    // Lines that are kept for a follower may take more memory than was freed. An unwatched game
    // keeps none, and making room might drop it just as its first spectator comes.
    if not shared_state.read(Shared, state => state.is_unwatched(token)) { _ = make_room() }
    _ = tasks.yield_now()
  }
}
