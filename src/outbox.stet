// What a channel's followers have yet to be sent. They share one copy of it, so its size and the
// work of adding to it don't depend on how many there are.
import shared_state { Visitor }
import ./fifo { Fifo }
import ./places { FollowerId, Places }

const bytes_per_chunk = 64  // about what a chunk costs besides its text

// However short memory is, a follower may be this far behind.
const safe_lag_bytes = 1 << 20

// A follower holds on to what it has taken for as long as its client isn't reading.
const max_batch_bytes = 64 << 10
const large_chunk_bytes = 62 << 10  // With the rest of its last line, one still fits in a batch.

// Dropping all that a departed follower left behind at once would stall every game.
const max_chunks_per_drop = 4096

// Whole lines of a stream.
pub type Chunk = Frozen<Text>

// A follower's place is the number of chunks that come before its next one.
pub type Outbox {
  pub readonly max_bytes: Size,  // A follower that falls further behind than this is cut off.
  chunks: Fifo<Chunk> = Fifo(),
  dropped: Int = 0,
  pub readonly bytes: Int = 0,
  pub readonly places: Places = Places(),
  pub readonly added: ProofOnly<List<Chunk>> = proof_only([]),
}
  claim 0 <= @dropped <= @added.size and @chunks.items == @added[@dropped..]
  claim @bytes == cost_of(@chunks.items)
  claim every follower: FollowerId {
    if @places.all.get(follower) is some(place) { 0 <= place <= @added.size }
  }

spec fn cost_of(chunks: [Chunk]) -> Int { chunks.sum(chunk => chunk.size + bytes_per_chunk) }

pub spec fn bytes_of(chunks: [Chunk]) -> [u8] { chunks.flat_map(chunk => chunk.bytes) }

pub spec fn Outbox.is_within_limit(self) -> Bool { cost_of(@chunks.items) <= @max_bytes }

// What has been added since the follower joined, and that it hasn't taken.
pub spec fn Outbox.owed_to(self, follower: FollowerId) -> [Chunk] {
  if @places.all.get(follower) is some(place) { @added[place..] } else { [] }
}

pub spec fn Outbox.has_cut_off(self, follower: FollowerId) -> Bool {
  @places.all.get(follower) is some(place) and place < @dropped
}

// Those who have been cut off since `before` are just those who are too far behind.
spec fn Outbox.has_cut_off_fairly(self, before: Outbox) -> Bool {
  every follower: FollowerId {
    @has_cut_off(follower)
      == (before.has_cut_off(follower) or cost_of(@owed_to(follower)) > @max_bytes)
  }
}

// No follower has moved, and none that was cut off has been let back in.
pub spec fn Outbox.has_moved_nobody(self, before: Outbox) -> Bool {
  identical(@places, before.places) and @dropped >= before.dropped
}

spec fn Outbox.has_moved_only(self, follower: FollowerId, before: Outbox) -> Bool {
  @added == before.added and every other: FollowerId {
    other == follower or @places.all.get(other) == before.places.all.get(other)
  }
}

// What lines count for, when they're kept as one chunk.
pub fn cost(text: Str) -> Int { text.size + bytes_per_chunk }

pub fn Outbox.new(max_bytes: Size) -> Outbox { Outbox { max_bytes } }

pub fn Outbox.visit_tables(edit self, edit visitor: Visitor) {
  @chunks.visit(edit visitor)
  @places.visit_tables(edit visitor)
}

pub fn Outbox.end(self) -> Int {
  claim result == @added.size

  @dropped + @chunks.size()
}

pub fn Outbox.join(edit self, follower: FollowerId) {
  claim @places.all.get(follower) == @added.size
  claim @has_moved_only(follower, old self) and @dropped == old @dropped

  @places.put(follower, @end())
}

// This runs in a cleanup, which mustn't run out of memory, so it drops no chunks.
pub fn Outbox.leave(edit self, follower: FollowerId) {
  claim @has_moved_only(follower, old self) and @dropped == old @dropped

  @places.remove(follower)
}

pub fn Outbox.has_more_for(self, follower: FollowerId) -> Bool {
  claim result == not @owed_to(follower).is_empty()

  @places.of(follower) < @end()
}

// A large event becomes several chunks. Otherwise a follower who stalled partway through it would
// hold on to all of it, even once it had been cut off.
pub fn Outbox.add_lines(edit self, take text: Text) {
  claim bytes_of(@added) == bytes_of(old @added) + (old text).bytes
  claim @has_moved_nobody(old self) and @is_within_limit()

  // A follower is never cut off in the middle of a line.
  claim if is_whole(old text) and (old self).has_whole_lines() { @has_whole_lines() }

  if text.size <= large_chunk_bytes { return @add(Frozen.of(text)) }
  var start = 0
  while start < text.size {
    invariant bytes_of(@added) == bytes_of(old @added) + text.bytes[..start]

    least = min(start + large_chunk_bytes, text.size) - 1
    stop = if text.bytes[least..].find('\n') is some(at) { least + at + 1 } else { text.size }
    @add(Frozen.of(Text(text[start..stop])))
    start = stop
  }
}

pub spec fn Outbox.has_whole_lines(self) -> Bool {
  every chunk in @added { is_whole(chunk) }
}

spec fn is_whole(text: Str) -> Bool { text.is_empty() or text.bytes.last() == '\n' }

fn Outbox.add(edit self, chunk: Chunk) {
  claim @added == old @added + [chunk] and @has_moved_nobody(old self) and @is_within_limit()
  claim @has_cut_off_fairly(old self)

  @added = proof_only(@added + [chunk])
  @bytes += cost(chunk)
  @chunks.push(chunk)
  @drop_old_chunks()
}

// Returns none if the follower has been cut off, since a gap would break the order of notices. If
// there's a `stop`, the follower doesn't pass that place.
pub fn Outbox.take_batch(edit self, follower: FollowerId, stop: Int? = none) -> List<Chunk>? {
  claim (result is none) == (old self).has_cut_off(follower)
  claim if (old self).is_within_limit() {
    @is_within_limit() and (result is none) == @has_cut_off(follower)
  }

  claim if result is none {
    identical(self, old self)
  } else {
    @has_moved_only(follower, old self) and @has_cut_off_fairly(old self)
  }

  // The follower gets its chunks in order and with no gap, and at least one if there are any.
  claim if result is some(batch) {
    batch + @owed_to(follower) == (old self).owed_to(follower)
      and (not batch.is_empty()
        or @owed_to(follower).is_empty()
        or (stop is some(place) and @places.all.get(follower) is some(at) and at >= place))
      and (batch.size == 1 or cost_of(batch) <= max_batch_bytes)
  }

  claim (old @places).all.get(follower) is some(from)
    and if result is some(batch) {
      @places.all.get(follower) is some(to)
        and from <= to
        and batch == @added[from..to]
        and if stop is some(place) { to <= max(from, place) }
    }

  start = @places.of(follower)
  if start < @dropped { return none }
  var batch = List<Chunk>(), bytes = 0
  for place in start..@end() {
    invariant batch == @added[start..place] and bytes == cost_of(batch)

    if stop is some(limit) and place >= limit { break }
    chunk = @chunks.at(place - @dropped)
    bytes += cost(chunk)
    if bytes > max_batch_bytes and not batch.is_empty() { break }
    batch.push(chunk)
  }

  @places.put(follower, start + batch.size)
  @drop_old_chunks()
  batch
}

pub fn Outbox.followers_already_cut_off(self) -> List<FollowerId> {
  @places.followers_before(@dropped)
}

// Whether it's empty, and any followers that it still has are cut off.
pub fn Outbox.has_only_cut_off_followers(self) -> Bool {
  claim result
    == (@chunks.items.is_empty() and every follower: FollowerId {
      @places.all.get(follower) is none or @has_cut_off(follower)
    })

  @chunks.is_empty() and not @places.has_anyone_at(@dropped)
}

// Whether it still has chunks that no follower is waiting for.
pub fn Outbox.has_unwanted_chunks(self) -> Bool {
  not @chunks.is_empty() and not @places.has_anyone_at(@dropped)
}

// Whether a shortage may cut anyone off. If so, the furthest follower is `bytes` behind.
pub fn Outbox.has_follower_far_behind(self) -> Bool {
  claim result == any follower: FollowerId { @is_first_to_go(follower) }

  @bytes > safe_lag_bytes and @places.has_anyone_at(@dropped)
}

// The follower is more than 1 MiB behind, and nothing older is kept than what it's waiting for.
spec fn Outbox.is_first_to_go(self, follower: FollowerId) -> Bool {
  @places.all.get(follower) == @dropped and cost_of(@owed_to(follower)) > 1024 * 1024
}

pub fn Outbox.cut_off_furthest(edit self) {
  claim @added == old @added and @has_moved_nobody(old self) and @bytes <= old @bytes
  claim every follower: FollowerId {
    @has_cut_off(follower)
      == ((old self).has_cut_off(follower) or (old self).is_first_to_go(follower))
  }

  if not @has_follower_far_behind() { return }
  chunk = @chunks.pop() else panic("a follower is behind, so there's a chunk")
  @bytes -= cost(chunk)
  @dropped += 1
}

// Drops chunks that every follower has taken, and any more that don't fit.
pub fn Outbox.drop_old_chunks(edit self) {
  claim @added == old @added and @has_moved_nobody(old self) and @is_within_limit()
  claim @has_cut_off_fairly(old self)

  stop = @dropped + max_chunks_per_drop
  while @bytes > @max_bytes or (@dropped < stop and not @places.has_anyone_at(@dropped)) {
    invariant old @dropped <= @dropped <= @added.size and @chunks.items == @added[@dropped..]
    invariant every follower: FollowerId {
      if @places.all.get(follower) is some(place) and old @dropped <= place < @dropped {
        cost_of(@added[place..]) > @max_bytes
      }
    }

    chunk = @chunks.pop() else break
    @bytes -= cost(chunk)
    @dropped += 1
  }
}
