// What one follower has yet to be sent.
import shared_state { Visitor }
import ./fifo { Fifo }

// A follower that falls further behind than this is cut off. The largest event fits twice over.
const max_bytes = 16 << 20
const bytes_per_chunk = 64  // about what a chunk costs besides its text

// Whole lines of a stream, which its followers' outboxes share.
pub type Chunk = Frozen<Text>

pub type Outbox {
  chunks: Fifo<Chunk> = Fifo(),
  bytes: Int = 0,
  pub readonly is_cut_off: Bool = false,
  pub readonly added: ProofOnly<List<Chunk>> = proof_only([]),
  pub readonly taken: ProofOnly<List<Chunk>> = proof_only([]),
}
  // The follower gets its chunks in order and with no gap: all of them, or the first few and an
  // error.
  claim if @is_cut_off {
    is_cut_short(@taken + @chunks.items, @added)
  } else {
    @taken + @chunks.items == @added
  }
  // Only what's still waiting counts against it.
  claim @is_cut_off or @bytes == cost_of(@chunks.items)

spec fn is_cut_short(sent: [Chunk], whole: [Chunk]) -> Bool {
  sent.last() is some(last)
    and last.bytes == "error too_slow\n"
    and sent[..sent.size - 1].is_prefix_of(whole)
}

spec fn cost_of(chunks: [Chunk]) -> Int { chunks.sum(chunk => chunk.size + bytes_per_chunk) }

pub fn Outbox.new() -> Outbox { Outbox {} }

pub fn Outbox.visit_tables(edit self, edit visitor: Visitor) { @chunks.visit(edit visitor) }

pub fn Outbox.is_empty(self) -> Bool { @chunks.is_empty() }

// A gap would break the order of notices, so nothing follows a chunk that didn't fit.
pub fn Outbox.add(edit self, chunk: Chunk) {
  claim @added == old @added + [chunk] and @taken == old @taken
  claim @is_cut_off == (old @is_cut_off or cost_of(old @chunks.items + [chunk]) > 16 * 1024 * 1024)

  @added = proof_only(@added + [chunk])
  if @is_cut_off { return }
  @bytes += chunk.size + bytes_per_chunk
  @is_cut_off = @bytes > max_bytes
  @chunks.push(if @is_cut_off { Frozen.of("error too_slow\n") } else { chunk })
}

pub fn Outbox.take_all(edit self) -> List<Chunk> {
  claim @taken == old @taken + result and @chunks.items.is_empty()
  claim @added == old @added and @is_cut_off == old @is_cut_off

  var chunks = List<Chunk>()
  while @chunks.pop() is some(chunk) {
    invariant chunks + @chunks.items == old @chunks.items

    chunks.push(chunk)
  }

  @bytes = 0
  @taken = proof_only(@taken + chunks)
  chunks
}
