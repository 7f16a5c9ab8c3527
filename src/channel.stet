// Carries one audience's stream to its followers, after a delay. They take it from an outbox, so
// nobody waits for a slow one. A team's channel also carries its orders the other way.
import shared_state { Visitor }
import ./backlog { Backlog, Content, Entry }
import ./inbox { Accepted, Inbox, Order }
import ./lines
import ./notice { Notice }
import ./outbox { Chunk, Outbox, bytes_of }
import ./picture { Picture }
import ./places { FollowerId }

// How far a follower may fall behind. The largest event fits twice over.
const max_lag_bytes = 16 << 20

// A change frees nothing until it's committed, so a release needs about as much memory again.
const entries_per_batch = 256

// What to send a follower next. If `is_last` is set, its connection ends after that. Otherwise it
// has to collect again by `next_due`, since no timer releases what's pending.
pub data Delivery { text: Chunk, is_last: Bool, next_due: MonotonicTime? }

pub fn last_words(take line: Text) -> Delivery {
  Delivery { text: Frozen.of(line), is_last: true, next_due: none }
}

pub type Channel {
  greeting: Chunk,
  pub readonly backlog: Backlog,
  followers: Followers,
  join_count: Int = 0,
  pub readonly has_host: Bool = true,
  ending: Entry? = none,  // the stream's last entry, once that has been added
  events: ProofOnly<List<Entry>> = proof_only([]),  // all that was published, even if it's left out
}
  // The stream has no gap. It ends with `end` only if it has the whole of a finished game, and
  // otherwise with an overflow, at the time of the first event that's left out.
  claim if @ending is some(last) {
    kept = @backlog.added.size - 1
    0 <= kept <= @events.size
      and @backlog.added == @events[..kept] + [last]
      and match last.content {
        :end => kept == @events.size and not @has_host
        :overflow => kept < @events.size and last.added_at == @events[kept].added_at
        :notices(_) => false
      }
  } else {
    @has_host and @backlog.added == @events
  }

  claim every event in @events { event.content is :notices(_) }
  claim @backlog.delay > 0s or not @has_overflowed()
  claim @has_host or @waiting_orders().is_empty()

  // Followers are told what the backlog has released, in order, and nothing else.
  claim @followers.told == @backlog.released.map(entry => entry.content)
  claim @followers.outbox.max_bytes == 1024 * 1024 * if @backlog.delay > 0s { 144 } else { 16 }

type Followers {
  so_far: Picture = Picture(),  // for those who join late
  outbox: Outbox,
  inbox: Inbox?,  // A team's channel always has one, and the spectators' never does.
  told: ProofOnly<List<Content>> = proof_only([]),
}
  claim @so_far.told == @told.flat_map(content => notices_in(content))
  // A view's stream is always orderly.
  claim if @inbox is some(orders) and notice.is_orderly(@so_far.told) {
    every each in orders.waiting { each.order.fits(each.team, @so_far.told) }
  }
  claim @outbox.is_within_limit()
  claim bytes_of(@outbox.added) == @told.flat_map(content => written(content))
  claim @outbox.has_whole_lines()

pub spec fn Channel.inbox(self) -> Inbox? { @followers.inbox }

pub spec fn Channel.waiting_orders(self) -> [Frozen<Accepted>] {
  if @followers.inbox is some(orders) { orders.waiting } else { [] }
}

pub fn Channel.has_overflowed(self) -> Bool { @ending is some(last) and last.content is :overflow }

spec fn written(content: Content) -> [u8] {
  match content {
    :notices(notices) => lines.written(notices)
    :end => "end\n"
    :overflow => "error overflow\n"
  }
}

spec fn notices_in(content: Content) -> [Notice] {
  if content is :notices(notices) { notices } else { [] }
}

fn Followers.tell(edit self, content: Content) {
  claim @told == old @told + [content] and @outbox.has_moved_nobody(old @outbox)
  claim (@inbox is none) == (old @inbox is none)

  @told = proof_only(@told + [content])
  if content is :notices(notices) {
    for i, each in notices {
      invariant @so_far.told == old @so_far.told + notices[..i]

      @so_far.apply(each)
    }

    if edit @inbox is some(orders) {
      orders.withdraw(notices)
      prove every each in orders.waiting {
        if notice.is_orderly(@so_far.told) { each.order.fits(each.team, @so_far.told) }
      } by {
        inbox.a_kept_order_still_fits(each.order, each.team, old @so_far.told, notices)
      }
    }
  }

  @outbox.add_lines(lines_of(content))
}

fn lines_of(content: Content) -> Text {
  claim result.bytes == written(content)

  match content {
    :notices(notices) => lines.of_notices(notices)
    :end => "end\n"
    :overflow => "error overflow\n"
  }
}

pub fn Channel.new(take greeting: Text, delay: Duration, take inbox: Inbox? = none) -> Channel {
  proved require if inbox is some(orders) { orders.waiting.is_empty() }
  claim result.backlog.delay == delay and result.backlog.added.is_empty()
  claim identical(result.inbox(), inbox)

  // A whole backlog may fall due while the broker is busy, which is no fault of a follower's.
  max_bytes = max_lag_bytes + if delay > 0s { backlog.max_bytes } else { 0 }
  Channel {
    greeting: Frozen.of(greeting),
    backlog: Backlog(delay),
    followers: Followers { outbox: Outbox(max_bytes), inbox },
  }
}

pub fn Channel.visit_tables(edit self, edit visitor: Visitor) {
  @backlog.visit_tables(edit visitor)
  @followers.so_far.visit_tables(edit visitor)
  @followers.outbox.visit_tables(edit visitor)
  if edit @followers.inbox is some(orders) { orders.visit_tables(edit visitor) }
}

pub fn Channel.is_for_team(self) -> Bool { @followers.inbox is not none }

// Returns none if this is the spectators' own channel.
pub fn Channel.spectators_token(self) -> Str? { (try @followers.inbox).spectators_token[..] }

pub fn Channel.is_unwatched(self) -> Bool { not @has_host and @followers.outbox.places.is_empty() }

// A follower who has been cut off keeps its token working, but isn't watching.
pub fn Channel.has_only_cut_off_followers(self) -> Bool {
  not @has_host and @followers.outbox.has_only_cut_off_followers()
}

// When the stream's last line is due, if that's known yet.
pub fn Channel.ends_at(self) -> MonotonicTime? { (try @ending).added_at + @backlog.delay }

// Whether its token has stopped working.
pub fn Channel.has_expired(self, now: MonotonicTime) -> Bool {
  claim result
    == (not @has_host
      and @followers.outbox.places.is_empty()
      and @backlog.added.last() is some(last)
      and @backlog.is_due(last, now))

  @is_unwatched() and @ending is some(last) and now - last.added_at >= @backlog.delay
}

fn Channel.has_ended(self) -> Bool { @ending is not none and @backlog.is_empty() }

// Whether too much is due for one change. `publish`, `join` and `collect` release all of it, so
// their callers first call `release_batch` until this is false.
pub fn Channel.is_overdue(self, now: MonotonicTime) -> Bool {
  @backlog.has_more_due_than(entries_per_batch, now)
}

pub fn Channel.release_batch(edit self, now: MonotonicTime) {
  claim @backlog.added == old @backlog.added
    and @backlog.has_released_nothing_early(old @backlog, now)

  claim @followers.outbox.has_moved_nobody(old @followers.outbox)

  for _ in 0..entries_per_batch {
    content = @backlog.pop_due(now) else return
    @followers.tell(content)
  }
}

fn Channel.release_due(edit self, now: MonotonicTime) {
  claim @backlog.added == old @backlog.added and @has_host == old @has_host
  claim @followers.outbox.has_moved_nobody(old @followers.outbox)
  claim @backlog.has_released_what_is_due(old @backlog, now)

  while @backlog.pop_due(now) is some(content) { @followers.tell(content) }
}

// ## When memory is short

// Whether `free_lines` would do anything. What's due stays in the backlog while a follower is far
// behind, since releasing it then would only move it.
pub fn Channel.has_lines_to_free(self, now: MonotonicTime) -> Bool {
  @followers.outbox.has_unwanted_chunks()
    or (not @followers.outbox.has_follower_far_behind() and @backlog.has_more_due_than(0, now))
}

// Frees some of the lines that nobody is waiting for.
pub fn Channel.free_lines(edit self, now: MonotonicTime) {
  claim @backlog.added == old @backlog.added
    and @backlog.has_released_nothing_early(old @backlog, now)

  @followers.outbox.drop_old_chunks()
  @release_batch(now)
}

// How far behind the furthest follower is, if that's far enough to be cut off. Lines that are due
// count, even if they haven't been released.
pub fn Channel.furthest_lag(self, now: MonotonicTime) -> Int? {
  if not @followers.outbox.has_follower_far_behind() { return none }
  @followers.outbox.bytes + @backlog.sum_due(now, content => outbox.cost(lines_of(content)))
}

pub fn Channel.cut_off_furthest(edit self) { @followers.outbox.cut_off_furthest() }

pub fn Channel.repack(edit self, first: Size, count: Size) -> List<Content> {
  @backlog.repack(first, count)
}

pub fn Channel.followers_already_cut_off(self) -> List<FollowerId> {
  @followers.outbox.followers_already_cut_off()
}

// ## The host's side

// If the backlog is full, the stream ends here. Waiting for room would freeze the game, and going
// on once there's room would leave a gap.
pub fn Channel.publish(edit self, notices: Frozen<List<Notice>>, now: MonotonicTime) {
  require @has_host
  claim @has_published(old self, notices, now)
  claim @events == old @events + [Entry { added_at: now, content: :notices(notices) }]
  claim @backlog.has_released_what_is_due(old @backlog, now)

  @release_due(now)  // What's due doesn't count toward the limit.
  @events = proof_only(@events + [Entry { added_at: now, content: :notices(notices) }])
  if @ending is not none { return }
  if @backlog.delay > 0s and @backlog.is_full() {
    @ending = Entry { added_at: now, content: :overflow }
    @backlog.push(:overflow, now)
  } else {
    @backlog.push(:notices(notices), now)
    @release_due(now)
  }
}

// The stream has gained the event, unless 128 MiB of it is still held back or it has overflowed
// before.
pub spec fn Channel.has_published(
  self,
  before: Channel,
  notices: Frozen<List<Notice>>,
  now: MonotonicTime,
) -> Bool {
  earlier = before.backlog.added
  if before.has_overflowed() { return @backlog.added == earlier }
  waiting = earlier[min(@backlog.released.size, earlier.size)..]
  is_full = before.backlog.delay > 0s and backlog.size_of(waiting) >= 128 * 1024 * 1024
  content: Content = if is_full { :overflow } else { :notices(notices) }
  @backlog.added == earlier + [Entry { added_at: now, content }]
}

pub fn Channel.has_orders(self) -> Bool {
  @followers.inbox is some(orders) and not orders.waiting.is_empty()
}

pub fn Channel.take_orders(edit self) -> Frozen<List<Frozen<Accepted>>> {
  claim result[..] == (old self).waiting_orders() and @waiting_orders().is_empty()

  if edit @followers.inbox is some(orders) { orders.take_all() } else { Frozen.of([]) }
}

// The end of the game is delayed too, so a host that leaves doesn't hurry the stream. This runs in
// a cleanup, which mustn't run out of memory, so it leaves the followers to release what's due.
pub fn Channel.close(edit self, now: MonotonicTime) {
  claim if old @has_host {
    @backlog.added
        == old @backlog.added
          + if (old self).has_overflowed() { [] } else { [Entry { added_at: now, content: :end }] }
      and @backlog.released == old @backlog.released
      and @backlog.delay == old @backlog.delay
  } else {
    identical(self, old self)
  }

  if not @has_host { return }
  @has_host = false
  if edit @followers.inbox is some(orders) { orders.clear() }
  if @ending is not none { return }
  @ending = Entry { added_at: now, content: :end }
  @backlog.push(:end, now)
}

// ## The followers' side

// Also returns the lines that bring the new follower up to date.
pub fn Channel.join(edit self, now: MonotonicTime) -> (FollowerId, Text) {
  claim @backlog.added == old @backlog.added
    and @backlog.has_released_what_is_due(old @backlog, now)

  // Once an overflow is due, a newcomer is told of nothing else.
  claim if @has_overflowed() and @backlog.released == @backlog.added {
    result.1 == "error overflow\n"
  }

  @release_due(now)
  @join_count += 1
  follower = FollowerId(@join_count)
  @followers.outbox.join(follower)
  if @has_ended() and @has_overflowed() { return (follower, "error overflow\n") }
  recap = lines.of_notices(@followers.so_far.recap())
  (follower, "{@greeting[..]}{recap}ready\n{if @has_ended() { "end\n" } else { "" }}")
}

pub fn Channel.leave(edit self, follower: FollowerId) { @followers.outbox.leave(follower) }

// Whether anything has happened since the delivery that gave the follower `next_due`.
pub fn Channel.has_news(self, follower: FollowerId, next_due: MonotonicTime?) -> Bool {
  @followers.outbox.has_more_for(follower) or @backlog.next_due() != next_due
}

pub fn Channel.end_of_stream(self) -> Int { @followers.outbox.end() }

pub fn Channel.place_of(self, follower: FollowerId) -> Int { @followers.outbox.places.of(follower) }

// Returns the spectators' token, by which the host is woken.
pub fn Channel.submit(edit self, order: Order, number: Int) -> Frozen<Text> {
  require @has_host
  claim if succeeds { @has_accepted(old self, order, number) }

  // No follower hears of it.
  claim identical(@backlog, old @backlog) and identical(@followers.outbox, old @followers.outbox)

  edit orders = @followers.inbox else panic("this channel takes no orders")
  orders.add(order, number, @followers.so_far)
  orders.spectators_token
}

pub spec fn Channel.has_accepted(self, before: Channel, order: Order, number: Int) -> Bool {
  orders = before.inbox() else return false
  orders.verdict(order, before.followers.so_far.told) is none
    and @waiting_orders()
      == before.waiting_orders() + [Frozen.of(Accepted { number, team: orders.team, order })]
}

pub fn Channel.collect(
  edit self,
  follower: FollowerId,
  now: MonotonicTime,
  stop: Int? = none,
) -> Delivery {
  claim @backlog.added == old @backlog.added
    and @backlog.has_released_what_is_due(old @backlog, now)

  claim @has_delivered(old self, follower, result)

  // A follower that keeps up isn't sent away while any of the game is still delayed or unsent.
  claim if result.is_last and not @followers.outbox.has_cut_off(follower) {
    (not @has_host or @has_overflowed())
      and @backlog.released == @backlog.added
      and @followers.outbox.owed_to(follower).is_empty()
  }

  @release_due(now)
  chunks = @followers.outbox.take_batch(follower, stop) else return last_words("error too_slow\n")
  is_last = @has_ended() and not @followers.outbox.has_more_for(follower)
  Delivery { text: joined(chunks), is_last, next_due: @backlog.next_due() }
}

// A delivery is the next stretch of the follower's stream. But a follower that has been cut off
// stays so, and is told just that.
pub spec fn Channel.has_delivered(
  self,
  before: Channel,
  follower: FollowerId,
  delivery: Delivery,
) -> Bool {
  after = @followers.outbox
  start = before.followers.outbox.places.all.get(follower) else return false
  stop = after.places.all.get(follower) else return false
  if after.has_cut_off(follower) {
    delivery.text.bytes == "error too_slow\n" and delivery.is_last and stop == start
  } else {
    not before.followers.outbox.has_cut_off(follower)
      and 0 <= start <= stop <= after.added.size
      and delivery.text.bytes == bytes_of(after.added[start..stop])
  }
}

// With a write for each event, a host could outrun any follower. A large chunk comes alone, and
// isn't copied.
fn joined(chunks: [Chunk]) -> Chunk {
  claim result.bytes == bytes_of(chunks)

  if chunks is [only] { return only }
  var text = ""
  for chunk in chunks { text.add(chunk) }
  Frozen.of(text)
}
