// What the connections share: a channel for each audience of each game, found by its token.
import shared_state { SharedState, Table, Tx, Visitor }
import tasks
import server/config
import ./backlog { Entry }
import ./channel { Channel, Delivery }
import ./notice { Notice }
import ./places { FollowerId }

const channel_changed = tasks.Notify.new()

pub shared port Shared = SharedState<Hub>

pub type Hub { channels: Table<Text, Channel> = Table() }

fn Hub.visit_tables(edit self, edit visitor: Visitor) {
  @channels.visit_with_rows(edit visitor, Channel.visit_tables)
}

pub fn new() -> SharedState<Hub> { shared_state.new(Hub {}, Hub.visit_tables) }

// What a channel's followers wait on.
pub fn changes_to(token: Str) -> tasks.Notify { channel_changed.derive_from_text(token) }

// The channels' delays are proved for whatever time they're given, so it has to be the clock's.
spec fn is_the_time(now: MonotonicTime) -> Bool {
  last Clock.monotonic() returned time and time == now
}

// Short of memory, a change panics unless it removes rows. That would leave a client unanswered or
// a game half closed, so callers ask first.
pub spec fn has_memory() -> Bool { last config.has_memory_for_growth returned true }

spec fn Hub.stream_of(self, token: Str) -> [Entry] {
  if @channels.get(token) is some(found) { found.backlog.added } else { [] }
}

// ## For hosts

pub fn Hub.open(edit self, token: Str, take opened: Channel) { @channels.put(token, opened) }

pub fn Hub.publish(edit self, edit tx: Tx, token: Str, notices: Frozen<List<Notice>>) {
  claim before Channel.publish(_, _, now) { is_the_time(now) }

  // The notices go to this token's channel, once, and to no other.
  claim notices.is_empty()
    or any Clock.monotonic() returned now {
      @channels.get(token) is some(after)
        and (old @channels).get(token) is some(before)
        and after.has_published(before, notices, now)
    }

  claim every other: Text {
    other == token or @stream_of(other) == (old self).stream_of(other)
  }

  if notices.is_empty() { return }
  @channels.at_to_edit(token).publish(notices, Clock.monotonic())
  tx.wake_all(changes_to(token))
}

pub fn Hub.close(edit self, edit tx: Tx, token: Str) {
  claim before Channel.close(_, now) { is_the_time(now) }

  edit closing = @channels.get_to_edit(token) else return  // A cleanup may run twice.
  closing.close(Clock.monotonic())
  tx.wake_all(changes_to(token))
  @remove_if_abandoned(token)
}

// Gives a channel's memory back at once, along with whatever it had yet to send.
pub fn Hub.discard(edit self, edit tx: Tx, token: Str) {
  @channels.remove(token)
  tx.wake_all(changes_to(token))
}

// ## For followers

// Returns none if no channel has this token.
pub fn Hub.join(edit self, token: Str) -> (FollowerId, Text)? {
  claim before Channel.join(_, now) { is_the_time(now) }

  edit joined = @channels.get_to_edit(token) else return none
  joined.join(Clock.monotonic())
}

pub fn Hub.has_news(self, token: Str, follower: FollowerId, next_due: MonotonicTime?) -> Bool {
  followed = @channels.get(token) else return true  // It has been discarded.
  followed.has_news(follower, next_due)
}

// Returns none if the channel has been discarded.
pub fn Hub.collect(edit self, token: Str, follower: FollowerId) -> Delivery? {
  claim before Channel.collect(_, _, now) { is_the_time(now) }

  edit followed = @channels.get_to_edit(token) else return none
  followed.collect(follower, Clock.monotonic())
}

pub fn Hub.leave(edit self, token: Str, follower: FollowerId) {
  edit left = @channels.get_to_edit(token) else return  // It's discarded, or a cleanup ran twice.
  left.leave(follower)
  @remove_if_abandoned(token)
}

// Nothing outlives the connections that use it, so hosting again and again can't fill the broker.
fn Hub.remove_if_abandoned(edit self, token: Str) {
  if @channels.at(token).is_abandoned() { @channels.remove(token) }
}
