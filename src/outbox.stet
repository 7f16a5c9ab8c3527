// What one follower has yet to be sent.
import shared_state { Queue, Visitor }

// A follower that falls further behind than this is cut off. The largest event fits twice over.
const max_bytes = 16 << 20
const bytes_per_chunk = 64  // about what a chunk costs besides its text

// Whole lines of a stream, which its followers' outboxes share.
pub type Chunk = Frozen<Text>

pub type Outbox {
  chunks: Queue<Chunk> = Queue(),
  bytes: Int = 0,
  pub readonly is_cut_off: Bool = false,
}

pub fn Outbox.new() -> Outbox { Outbox {} }

pub fn Outbox.visit_tables(edit self, edit visitor: Visitor) { @chunks.visit(edit visitor) }

pub fn Outbox.is_empty(self) -> Bool { @chunks.is_empty() }

// A gap would break the order of notices, so nothing follows a chunk that didn't fit.
pub fn Outbox.add(edit self, chunk: Chunk) {
  if @is_cut_off { return }
  @bytes += chunk.size + bytes_per_chunk
  @is_cut_off = @bytes > max_bytes
  @chunks.push_back(if @is_cut_off { Frozen.of("error too_slow\n") } else { chunk })
}

pub fn Outbox.take_all(edit self) -> List<Chunk> {
  var chunks = List<Chunk>()
  while @chunks.pop_front() is some(chunk) { chunks.push(chunk) }
  @bytes = 0
  chunks
}
