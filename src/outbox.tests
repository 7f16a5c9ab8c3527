const keen = FollowerId(1)
const stalled = FollowerId(2)

fn megabyte() -> Chunk { Frozen.of("x".repeat((1 << 20) - bytes_per_chunk)) }

fn Outbox.take_all(edit self, follower: FollowerId) -> List<Chunk>? {
  var chunks = List<Chunk>()
  while @has_more_for(follower) { chunks.append(try @take_batch(follower)) }
  chunks
}

test "a follower that keeps up is never cut off, even beside one that doesn't" {
  var outbox = Outbox(16 << 20)
  for follower in [keen, stalled] { outbox.join(follower) }
  chunk = megabyte()
  for _ in 0..3 {
    for _ in 0..16 { outbox.add(chunk) }
    expect outbox.take_all(keen)?.size == 16
  }
}

test "a follower that falls too far behind gets nothing more" {
  var outbox = Outbox(16 << 20)
  outbox.join(stalled)
  chunk = megabyte()
  for _ in 0..17 { outbox.add(chunk) }
  expect outbox.take_batch(stalled) is none

  outbox.add(Frozen.of("end\n"))
  expect outbox.take_batch(stalled) is none
  expect outbox.bytes == 0
}

test "a shortage cuts off the furthest follower, if it's more than 1 MiB behind" {
  extra = each("", "x")
  var outbox = Outbox(16 << 20)
  outbox.join(stalled)
  outbox.add(megabyte())
  outbox.join(keen)
  outbox.add(Frozen.of(megabyte()[..] + extra))
  outbox.cut_off_furthest()
  expect outbox.take_batch(stalled) is none
  expect outbox.bytes == (1 << 20) + extra.size
  expect outbox.has_follower_far_behind() == (extra == "x")
  outbox.cut_off_furthest()
  expect (outbox.take_batch(keen) is none) == (extra == "x")
}

test "a large event is taken as whole lines, about 64 KiB at a time" (size: u8, count: u16) {
  var outbox = Outbox(64 << 20)
  outbox.join(keen)
  text = "{"é".repeat(size)}\n".repeat(count / 16)
  outbox.add_lines(text)
  chunks = outbox.take_all(keen) else panic("it was cut off")
  expect chunks.map(chunk => chunk[..]).join("") == text
  expect chunks.all(chunk => chunk.size < (65 << 10) and (text.is_empty() or chunk.ends_with("\n")))
}

test "what a follower leaves behind is dropped a little at a time" {
  var outbox = Outbox(16 << 20)
  outbox.join(stalled)
  chunk: Chunk = Frozen.of("x")
  for _ in 0..max_chunks_per_drop + 10 { outbox.add(chunk) }
  outbox.leave(stalled)
  outbox.add(chunk)
  expect outbox.chunks.size() == 11
  outbox.add(chunk)
  expect outbox.chunks.is_empty()
}

type Who = Int where 0 <= it < 3
type Step = add | join_or_leave(Who) | read(Who)

test "each follower gets what's added while it's there, and no more is kept" (steps: List<Step>) {
  var outbox = Outbox(16 << 20), model = Map<Int, List<Text>>()
  for i, step in steps {
    match step {
      :add => {
        outbox.add(Frozen.of("{i}"))
        for who in model.keys() { model[who].push("{i}") }
        expect outbox.chunks.size() == (model.values().map(owed => owed.size).max() else 0)
      }
      :join_or_leave(who) => if model.swap_remove(who) is none {
        outbox.join(FollowerId(who))
        model[who] = []
      } else {
        outbox.leave(FollowerId(who))
      }
      :read(who) => if edit model.get(who) is some(owed) {
        taken = outbox.take_all(FollowerId(who)) else panic("it was cut off")
        expect taken.map(chunk => Text(chunk[..])) == replace(edit owed, [])
      }
    }
  }
}
