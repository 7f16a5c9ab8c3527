// Carries one audience's stream to its followers, after a delay. Each has an outbox, so nobody
// waits for a slow one.
import shared_state { Queue, Table, Visitor }
import ./lines
import ./notice { Notice }
import ./outbox { Chunk, Outbox }
import ./picture { Picture }

const max_pending_bytes = 128 << 20
const bytes_per_notice = 256  // about what one costs to keep, besides a label

pub type FollowerId = distinct Int

// What to send a follower next. If `is_last` is set, its connection ends after that. Otherwise it
// has to collect again by `next_due`, since no timer releases what's pending.
pub data Delivery { chunks: List<Chunk>, is_last: Bool, next_due: MonotonicTime? }

type Content = notices(Frozen<List<Notice>>) | end
type Pending { due: MonotonicTime, content: Content }

pub type Channel {
  greeting: Chunk,
  delay: Duration,
  pending: Queue<Pending> = Queue(),
  pending_bytes: Int = 0,
  so_far: Picture = Picture(),  // of what has been released
  outboxes: Table<FollowerId, Outbox> = Table(),
  join_count: Int = 0,
  has_host: Bool = true,
}

pub fn Channel.new(take greeting: Text, delay: Duration) -> Channel {
  Channel { greeting: Frozen.of(greeting), delay }
}

pub fn Channel.visit_tables(edit self, edit visitor: Visitor) {
  @pending.visit(edit visitor)
  @so_far.visit_tables(edit visitor)
  @outboxes.visit_with_rows(edit visitor, Outbox.visit_tables)
}

pub fn Channel.is_abandoned(self) -> Bool { not @has_host and @outboxes.is_empty() }

fn Channel.has_ended(self) -> Bool { not @has_host and @pending.is_empty() }

fn Channel.next_due(self) -> MonotonicTime? { @pending.first()?.due }

// ## The host's side

pub fn Channel.publish(edit self, notices: Frozen<List<Notice>>, now: MonotonicTime) {
  @pending.push_back(Pending { due: now + @delay, content: :notices(notices) })
  @pending_bytes += bytes_to_keep(notices)
  @release_due(now)
}

// Returns how long the host should wait before it asks again, or none if there's room for an event.
pub fn Channel.make_room(edit self, now: MonotonicTime) -> Duration? {
  @release_due(now)
  if @pending_bytes < max_pending_bytes { none } else { (try @next_due()) - now }
}

// The end of the game is delayed too, so a host that leaves doesn't hurry the stream.
pub fn Channel.close(edit self, now: MonotonicTime) {
  if not @has_host { return }
  @has_host = false
  @pending.push_back(Pending { due: now + @delay, content: :end })
  @release_due(now)
}

fn bytes_to_keep(notices: [Notice]) -> Int {
  notices.sum(
    each => bytes_per_notice + if each is :effect(effect) { effect.label.size } else { 0 }
  )
}

fn Channel.release_due(edit self, now: MonotonicTime) {
  while @pending.first() is some(first) and first.due <= now {
    match first.content {
      :notices(notices) => {
        @pending_bytes -= bytes_to_keep(notices)
        for each in notices { @so_far.apply(each) }
        @broadcast(lines.of_notices(notices))
      }
      :end => @broadcast("end\n")
    }

    @pending.pop_front()
  }
}

fn Channel.broadcast(edit self, take text: Text) {
  chunk = Frozen.of(text)
  for follower in @outboxes.keys() { @outboxes.at_to_edit(follower).add(chunk) }
}

// ## The followers' side

pub fn Channel.join(edit self, now: MonotonicTime) -> FollowerId {
  @release_due(now)
  var outbox = Outbox()
  outbox.add(@greeting)
  outbox.add(Frozen.of(lines.of_notices(@so_far.recap())))
  outbox.add(Frozen.of(if @has_ended() { "ready\nend\n" } else { "ready\n" }))
  @join_count += 1
  follower = FollowerId(@join_count)
  @outboxes.put(follower, outbox)
  follower
}

pub fn Channel.leave(edit self, follower: FollowerId) { @outboxes.remove(follower) }

// Whether anything has happened since the delivery that gave the follower `next_due`.
pub fn Channel.has_news(self, follower: FollowerId, next_due: MonotonicTime?) -> Bool {
  not @outboxes.at(follower).is_empty() or @next_due() != next_due
}

pub fn Channel.collect(edit self, follower: FollowerId, now: MonotonicTime) -> Delivery {
  @release_due(now)
  chunks = @outboxes.at_to_edit(follower).take_all()
  is_last = @has_ended() or @outboxes.at(follower).is_cut_off
  Delivery { chunks, is_last, next_due: @next_due() }
}
