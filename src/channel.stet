// Carries one audience's stream to its followers, after a delay. They take it from an outbox, so
// nobody waits for a slow one.
import shared_state { Visitor }
import ./backlog { Backlog, Content, Entry }
import ./lines
import ./notice { Notice }
import ./outbox { Chunk, Outbox }
import ./picture { Picture }
import ./places { FollowerId }

// How far a follower may fall behind. The largest event fits twice over.
const max_lag_bytes = 16 << 20

// What to send a follower next. If `is_last` is set, its connection ends after that. Otherwise it
// has to collect again by `next_due`, since no timer releases what's pending.
pub data Delivery { text: Chunk, is_last: Bool, next_due: MonotonicTime? }

pub type Channel {
  greeting: Chunk,
  pub readonly backlog: Backlog,
  followers: Followers,
  join_count: Int = 0,
  has_host: Bool = true,
}
  // Followers are told what the backlog has released, in order, and nothing else.
  claim @followers.told == @backlog.released.map(entry => entry.content)
  claim @followers.outbox.max_bytes == 1024 * 1024 * if @backlog.delay > 0s { 144 } else { 16 }

type Followers {
  so_far: Picture = Picture(),  // for those who join late
  outbox: Outbox,
  told: ProofOnly<List<Content>> = proof_only([]),
}
  claim @so_far.told == @told.flat_map(content => notices_in(content))
  claim @outbox.added.size == @told.size
    and every i, content in @told { is_written_as(content, @outbox.added[i]) }

spec fn is_written_as(content: Content, chunk: Chunk) -> Bool {
  match content {
    :notices(notices) => chunk.bytes == lines.written(notices)
    :end => chunk.bytes == "end\n"
  }
}

spec fn notices_in(content: Content) -> [Notice] {
  if content is :notices(notices) { notices } else { [] }
}

fn Followers.tell(edit self, content: Content) {
  claim @told == old @told + [content]

  @told = proof_only(@told + [content])
  chunk: Chunk = match content {
    :notices(notices) => {
      for i, each in notices {
        invariant @so_far.told == old @so_far.told + notices[..i]

        @so_far.apply(each)
      }

      Frozen.of(lines.of_notices(notices))
    }
    :end => Frozen.of("end\n")
  }

  @outbox.add(chunk)
}

pub fn Channel.new(take greeting: Text, delay: Duration) -> Channel {
  claim result.backlog.delay == delay and result.backlog.added.is_empty()

  // A whole backlog may fall due while the broker is busy, which is no fault of a follower's.
  outbox = Outbox(max_lag_bytes + if delay > 0s { backlog.max_bytes } else { 0 })
  Channel {
    greeting: Frozen.of(greeting),
    backlog: Backlog(delay),
    followers: Followers { outbox },
  }
}

pub fn Channel.visit_tables(edit self, edit visitor: Visitor) {
  @backlog.visit_tables(edit visitor)
  @followers.so_far.visit_tables(edit visitor)
  @followers.outbox.visit_tables(edit visitor)
}

pub fn Channel.is_abandoned(self) -> Bool { not @has_host and @followers.outbox.places.is_empty() }

fn Channel.has_ended(self) -> Bool { not @has_host and @backlog.is_empty() }

fn Channel.release_due(edit self, now: MonotonicTime) {
  claim @backlog.added == old @backlog.added and @has_host == old @has_host
  claim @backlog.has_released_what_is_due(old @backlog, now)

  while @backlog.pop_due(now) is some(content) { @followers.tell(content) }
}

// ## The host's side

pub fn Channel.publish(edit self, notices: Frozen<List<Notice>>, now: MonotonicTime) {
  claim @backlog.added == old @backlog.added + [Entry { added_at: now, content: :notices(notices) }]
  claim @backlog.has_released_what_is_due(old @backlog, now)

  @backlog.push(:notices(notices), now)
  @release_due(now)
}

// Returns how long the host should wait before it asks again, or none if there's room for an event.
pub fn Channel.make_room(edit self, now: MonotonicTime) -> Duration? {
  // A full backlog is never emptied early.
  claim @backlog.added == old @backlog.added
    and @backlog.has_released_what_is_due(old @backlog, now)

  @release_due(now)
  if @backlog.is_full() { (try @backlog.next_due()) - now } else { none }
}

// The end of the game is delayed too, so a host that leaves doesn't hurry the stream. This runs in
// a cleanup, which mustn't run out of memory, so it leaves the followers to release what's due.
pub fn Channel.close(edit self, now: MonotonicTime) {
  claim if old @has_host {
    @backlog.added == old @backlog.added + [Entry { added_at: now, content: :end }]
      and @backlog.released == old @backlog.released
      and @backlog.delay == old @backlog.delay
  } else {
    identical(self, old self)
  }

  if not @has_host { return }
  @has_host = false
  @backlog.push(:end, now)
}

// ## The followers' side

// Also returns the lines that bring the new follower up to date.
pub fn Channel.join(edit self, now: MonotonicTime) -> (FollowerId, Text) {
  claim @backlog.added == old @backlog.added
    and @backlog.has_released_what_is_due(old @backlog, now)

  @release_due(now)
  @join_count += 1
  follower = FollowerId(@join_count)
  @followers.outbox.join(follower)
  recap = lines.of_notices(@followers.so_far.recap())
  (follower, "{@greeting[..]}{recap}ready\n{if @has_ended() { "end\n" } else { "" }}")
}

pub fn Channel.leave(edit self, follower: FollowerId) { @followers.outbox.leave(follower) }

// Whether anything has happened since the delivery that gave the follower `next_due`.
pub fn Channel.has_news(self, follower: FollowerId, next_due: MonotonicTime?) -> Bool {
  @followers.outbox.has_more_for(follower) or @backlog.next_due() != next_due
}

pub fn Channel.collect(edit self, follower: FollowerId, now: MonotonicTime) -> Delivery {
  claim @backlog.added == old @backlog.added
    and @backlog.has_released_what_is_due(old @backlog, now)

  // A follower that keeps up isn't sent away while any of the game is still delayed or unsent.
  claim if result.is_last and not @followers.outbox.has_cut_off(follower) {
    not @has_host
      and @backlog.released == @backlog.added
      and @followers.outbox.owed_to(follower).is_empty()
  }

  @release_due(now)
  chunks = @followers.outbox.take_batch(follower)
    else return Delivery { text: Frozen.of("error too_slow\n"), is_last: true, next_due: none }
  is_last = @has_ended() and not @followers.outbox.has_more_for(follower)
  Delivery { text: joined(chunks), is_last, next_due: @backlog.next_due() }
}

// With a write for each event, a host could outrun any follower. A large chunk comes alone, and
// isn't copied.
fn joined(chunks: [Chunk]) -> Chunk {
  if chunks is [only] { return only }
  var text = ""
  for chunk in chunks { text.add(chunk) }
  Frozen.of(text)
}
