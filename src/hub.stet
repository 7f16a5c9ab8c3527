// What the connections share: a channel for each audience of each game, found by its token. This
// file takes each call to its channel, and its two parts decide when a channel goes.
part expiry, shortage

import shared_state { PriorityQueue, SharedState, Table, Tx, Visitor }
import tasks
import server/config
import ./backlog { Content, Entry }
import ./channel { Channel, Delivery }
import ./inbox { Accepted, Order }
import ./notice { Notice }
import ./places { FollowerId }
import ./repack

const channel_changed = tasks.Notify.new()
const channel_closed = tasks.Notify.new()
const order_added = tasks.Notify.new()

pub shared port Shared = SharedState<Hub>

pub type Hub {
  // This table doubles as it grows, and keeps its size when games go, so its rows have to be small.
  channels: Table<Text, Box<Channel>> = Table(),
  order_count: Int = 0,

  // The token of each unwatched channel, by when its stream ends. A token stays here when someone
  // joins with it, so its channel has to be looked at again before it's dropped.
  endings: PriorityQueue<(MonotonicTime, Text)> = PriorityQueue(),
  is_in_endings: Table<Text, Bool> = Table(),

  // Followers who were cut off before their channel was discarded, and haven't left. It's not a
  // Table, since a discard has to work when there's no memory for new rows.
  owed_too_slow: Frozen<List<(Text, FollowerId)>> = Frozen.of([]),

  pub repack_retry: repack.Retry = repack.Retry(),
}

fn Hub.visit_tables(edit self, edit visitor: Visitor) {
  @channels.visit_with_rows(edit visitor, (each, inner) => each.visit_tables(edit inner))
  @endings.visit(edit visitor)
  @is_in_endings.visit(edit visitor)
}

pub fn new() -> SharedState<Hub> { shared_state.new(Hub {}, Hub.visit_tables) }

// What a channel's followers wait on.
pub fn changes_to(token: Str) -> tasks.Notify { channel_changed.derive_from_text(token) }

// Woken only when the channel loses its host.
pub fn closing_of(token: Str) -> tasks.Notify { channel_closed.derive_from_text(token) }

// What a host waits on. A game is known by its spectators' token.
pub fn orders_for(spectators_token: Str) -> tasks.Notify {
  order_added.derive_from_text(spectators_token)
}

// The channels' delays are proved for whatever time they're given, so it has to be the clock's.
spec fn is_the_time(now: MonotonicTime) -> Bool {
  last Clock.monotonic() returned time and time == now
}

// Short of memory, a change panics unless it removes rows. That would leave a client unanswered or
// a game half closed, so callers ask first.
pub spec fn has_memory() -> Bool { last config.has_memory_for_growth returned true }

spec fn Hub.stream_of(self, token: Str) -> [Entry] {
  if @channels.get(token) is some(found) { found.backlog.added } else { [] }
}

spec fn Hub.orders_of(self, token: Str) -> [Frozen<Accepted>] {
  if @channels.get(token) is some(found) { found.waiting_orders() } else { [] }
}

pub fn Hub.is_overdue(self, token: Str) -> Bool {
  @channels.get(token) is some(found) and found.is_overdue(Clock.monotonic())
}

// Spectators who are waiting needn't be woken, since they wake when their next line is due.
pub fn Hub.release_batch(edit self, token: Str) {
  claim before Channel.release_batch(_, now) { is_the_time(now) }

  @channels.at_to_edit(token).release_batch(Clock.monotonic())
}

pub fn Hub.is_unwatched(self, token: Str) -> Bool { @channels.at(token).is_unwatched() }

// ## For hosts

pub fn Hub.open(edit self, token: Str, take opened: Channel) {
  @channels.put(token, Box.of(opened))
}

pub fn Hub.publish(edit self, edit tx: Tx, token: Str, notices: Frozen<List<Notice>>) {
  claim before Channel.publish(_, _, now) { is_the_time(now) }

  // The notices go to this token's channel, once, and to no other.
  claim notices.is_empty()
    or any Clock.monotonic() returned now {
      @channels.get(token) is some(after)
        and (old @channels).get(token) is some(before)
        and after.has_published(before, notices, now)
    }

  claim every other: Text {
    other == token or @stream_of(other) == (old self).stream_of(other)
  }

  if notices.is_empty() { return }
  @channels.at_to_edit(token).publish(notices, Clock.monotonic())
  tx.wake_all(changes_to(token))
}

pub fn Hub.has_orders(self, token: Str) -> Bool { @channels.at(token).has_orders() }

spec fn are_distinct(tokens: [Text]) -> Bool {
  every j in 0..tokens.size { not tokens[..j].has(tokens[j]) }
}

// Returns the orders that were given with any of these tokens, oldest first.
pub fn Hub.take_orders(edit self, tokens: [Text]) -> List<Frozen<Accepted>> {
  claim if are_distinct(tokens) {
    is_permutation(result, tokens.flat_map(token => (old self).orders_of(token)))
  }

  claim every i in 1..result.size { result[i - 1].number <= result[i].number }
  claim every each: Text {
    @orders_of(each) == if tokens.has(each) { [] } else { (old self).orders_of(each) }
  }

  var orders = List<Frozen<Accepted>>()
  for i, token in tokens {
    invariant if are_distinct(tokens) {
      orders == tokens[..i].flat_map(each => (old self).orders_of(each))
    }

    invariant every each: Text {
      @orders_of(each) == if tokens[..i].has(each) { [] } else { (old self).orders_of(each) }
    }

    orders.extend(@channels.at_to_edit(token).take_orders())
  }

  orders.sort_by(each => each.number)
  orders
}

pub fn Hub.close(edit self, edit tx: Tx, token: Str) {
  claim before Channel.close(_, now) { is_the_time(now) }

  edit closing = @channels.get_to_edit(token) else return  // A cleanup may run twice.
  closing.close(Clock.monotonic())
  tx.wake_all(closing_of(token))
  tx.wake_all(changes_to(token))
  @expire_if_unwatched(edit tx, token)
}

// Gives a channel's memory back at once, along with whatever it had yet to send.
pub fn Hub.discard(edit self, edit tx: Tx, token: Str) {
  if @channels.get(token) is some(found) {
    @owed_too_slow =
      Frozen.of(@owed_too_slow[..] + found.followers_already_cut_off().map(id => (Text(token), id)))
  }

  @channels.remove(token)
  @repack_retry.allow()
  tx.wake_all(closing_of(token))
  tx.wake_all(changes_to(token))
}

// ## For followers

// Returns none if the token doesn't work.
pub fn Hub.join(edit self, token: Str) -> (FollowerId, Text)? {
  claim before Channel.join(_, now) { is_the_time(now) }
  claim (result is not none)
    == ((old @channels).get(token) is some(found)
      and last Clock.monotonic() returned now
      and not found.has_expired(now))

  edit joined = @channels.get_to_edit(token) else return none
  now = Clock.monotonic()
  if joined.has_expired(now) { none } else { joined.join(now) }
}

pub fn Hub.has_news(self, token: Str, follower: FollowerId, next_due: MonotonicTime?) -> Bool {
  followed = @channels.get(token) else return true  // It has been discarded.
  followed.has_news(follower, next_due)
}

pub fn Hub.collect(edit self, token: Str, follower: FollowerId, stop: Int?) -> Delivery {
  claim before Channel.collect(_, _, now, _) { is_the_time(now) }
  claim if (old @channels).get(token) is some(before) {
    @channels.get(token) is some(after) and after.has_delivered(before, follower, result)
  } else {
    result.is_last and (result.text[..] == "error full\n" or result.text[..] == "error too_slow\n")
  }

  edit followed = @channels.get_to_edit(token) else {
    was_cut_off = @owed_too_slow.has((Text(token), follower))
    return channel.last_words(if was_cut_off { "error too_slow\n" } else { "error full\n" })
  }

  followed.collect(follower, Clock.monotonic(), stop)
}

pub fn Hub.leave(edit self, edit tx: Tx, token: Str, follower: FollowerId) {
  edit left = @channels.get_to_edit(token) else {  // It's discarded, or a cleanup ran twice.
    @owed_too_slow = Frozen.of(@owed_too_slow.filter(each => each != (Text(token), follower)))
    return
  }

  left.leave(follower)
  @expire_if_unwatched(edit tx, token)
}

// ## For players

pub fn Hub.is_for_team(self, token: Str) -> Bool {
  @channels.get(token) is some(found) and found.is_for_team()
}

pub fn Hub.has_host(self, token: Str) -> Bool {
  @channels.get(token) is some(found) and found.has_host
}

pub fn Hub.end_of_stream(self, token: Str) -> Int { @channels.at(token).end_of_stream() }

pub fn Hub.has_reached(self, token: Str, follower: FollowerId, place: Int) -> Bool {
  @channels.get(token) is some(found) and found.place_of(follower) >= place
}

pub fn Hub.submit(edit self, edit tx: Tx, token: Str, order: Order) {
  // The order waits in this token's channel and no other, and is in no stream.
  claim if succeeds {
    @channels.get(token) is some(after)
      and (old @channels).get(token) is some(before)
      and after.has_accepted(before, order, old @order_count)
      and @order_count > old @order_count
  }

  claim every each: Text {
    @stream_of(each) == (old self).stream_of(each)
      and (each == token or @orders_of(each) == (old self).orders_of(each))
  }

  spectators_token = @channels.at_to_edit(token).submit(order, @order_count)
  tx.wake_all(orders_for(spectators_token))
  @order_count += 1
}
