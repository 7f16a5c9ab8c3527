// Carries one audience's stream to its followers. Each has an outbox, so nobody waits for a slow
// one.
import shared_state { Queue, Table, Visitor }
import ./lines
import ./notice { Notice }
import ./picture { Picture }

pub type FollowerId = distinct Int

// Whole lines of the stream, which the followers' outboxes share.
pub type Chunk = Frozen<Text>

// What to send a follower next. If `is_last` is set, its connection ends after that.
pub data Delivery { chunks: List<Chunk>, is_last: Bool }

type Outbox { chunks: Queue<Chunk> = Queue() }

fn Outbox.visit_tables(edit self, edit visitor: Visitor) { @chunks.visit(edit visitor) }

pub type Channel {
  greeting: Chunk,
  so_far: Picture = Picture(),
  outboxes: Table<FollowerId, Outbox> = Table(),
  join_count: Int = 0,
  is_closed: Bool = false,
}

pub fn Channel.new(take greeting: Text) -> Channel { Channel { greeting: Frozen.of(greeting) } }

pub fn Channel.visit_tables(edit self, edit visitor: Visitor) {
  @so_far.visit_tables(edit visitor)
  @outboxes.visit_with_rows(edit visitor, Outbox.visit_tables)
}

pub fn Channel.publish(edit self, notices: [Notice]) {
  for each in notices { @so_far.apply(each) }
  @broadcast(lines.of_notices(notices))
}

pub fn Channel.close(edit self) {
  if @is_closed { return }
  @is_closed = true
  @broadcast("end\n")
}

pub fn Channel.is_abandoned(self) -> Bool { @is_closed and @outboxes.is_empty() }

fn Channel.broadcast(edit self, take text: Text) {
  chunk = Frozen.of(text)
  for follower in @outboxes.keys() { @outboxes.at_to_edit(follower).chunks.push_back(chunk) }
}

pub fn Channel.join(edit self) -> FollowerId {
  var outbox = Outbox {}
  outbox.chunks.push_back(@greeting)
  outbox.chunks.push_back(Frozen.of(lines.of_notices(@so_far.recap())))
  outbox.chunks.push_back(Frozen.of(if @is_closed { "ready\nend\n" } else { "ready\n" }))
  @join_count += 1
  follower = FollowerId(@join_count)
  @outboxes.put(follower, outbox)
  follower
}

pub fn Channel.leave(edit self, follower: FollowerId) { @outboxes.remove(follower) }

pub fn Channel.has_delivery(self, follower: FollowerId) -> Bool {
  not @outboxes.at(follower).chunks.is_empty()
}

pub fn Channel.collect(edit self, follower: FollowerId) -> Delivery {
  edit outbox = @outboxes.at_to_edit(follower)
  var chunks = List<Chunk>()
  while outbox.chunks.pop_front() is some(chunk) { chunks.push(chunk) }
  Delivery { chunks, is_last: @is_closed }
}
