import random
import ./helpers { scout, tile }
import ./notice { Effect, Message }

fn rain(count: Size) -> Frozen<List<Notice>> {
  Frozen.of(List.filled(count, Notice.effect(Effect {
    at: tile(0, 0),
    source: none,
    label: "rain",
  })))
}

// One event, whose line is a little over 1 MiB.
fn downpour() -> Frozen<List<Notice>> {
  Frozen.of([Notice.effect(Effect { at: tile(0, 0), source: none, label: "z".repeat(1 << 20) })])
}

// One event that counts for exactly this much of the limit.
fn event_of_size(bytes: Size) -> Frozen<List<Notice>> {
  Frozen.of([
    Notice.effect(Effect { at: tile(0, 0), source: none, label: "z".repeat(bytes - 256) }),
  ])
}

test "a stream overflows just when 128 MiB of it isn't due yet" {
  (bytes_short, later) = (each(0, 1), each(29_999ms, 30s))
  var channel = Channel("", 30s)
  start = Clock.monotonic()
  channel.publish(event_of_size((1 << 20) - bytes_short), start)
  megabyte = event_of_size(1 << 20)
  for _ in 0..127 { channel.publish(megabyte, start + 5s) }
  expect not channel.has_overflowed()
  channel.publish(megabyte, start + later)
  expect channel.has_overflowed() == (bytes_short == 0 and later < 30s)
}

test "a tell counts toward the 128 MiB as an effect does" {
  bytes_short = each(0, 1)
  var channel = Channel("", 30s)
  now = Clock.monotonic()
  text = "z".repeat((1 << 20) - 256 - bytes_short)
  channel.publish(Frozen.of([Notice.tell(Message { team: "red", text })]), now)
  megabyte = event_of_size(1 << 20)
  for _ in 0..128 { channel.publish(megabyte, now) }
  expect channel.has_overflowed() == (bytes_short == 0)
}

test "a give counts as 256 bytes, however long its names are" {
  bytes_short = each(0, 1)
  var channel = Channel("", 30s)
  now = Clock.monotonic()
  channel.publish(Frozen.of([Notice.give("u".repeat(40), "t".repeat(40))]), now)
  channel.publish(event_of_size((1 << 20) - 256 - bytes_short), now)
  megabyte = event_of_size(1 << 20)
  for _ in 0..128 { channel.publish(megabyte, now) }
  expect channel.has_overflowed() == (bytes_short == 0)
}

test "a give is passed on, and a later recap has the new team in its place" {
  var channel = Channel("", 0s)
  now = Clock.monotonic()
  channel.publish(Frozen.of([Notice.appear("a", scout("red", 0, 0, 1))]), now)
  (follower, _) = channel.join(now)
  channel.publish(Frozen.of([Notice.give("a", "blue")]), now)
  expect channel.collect(follower, now).text[..] == "give a blue\n"
  expect channel.join(now).1 == "appear a blue scout 0,0 1\nready\n"
}

test "a stream with no delay never overflows" {
  var channel = Channel("", 0s)
  event = downpour()
  for _ in 0..130 { channel.publish(event, Clock.monotonic()) }
  expect not channel.has_overflowed()
}

test "a stream that has overflowed takes no more events, even once it has room" {
  var channel = Channel("", 30s)
  start = Clock.monotonic()
  event = downpour()
  for _ in 0..128 { channel.publish(event, start) }
  channel.publish(rain(1), start + 10s)
  (follower, welcome) = channel.join(start + 35s)
  channel.publish(rain(1), start + 35s)
  channel.close(start + 36s)
  expect welcome == "ready\n"
  expect channel.drain(follower, start + 2m).map(chunk => chunk[..]).join("") == "error overflow\n"
  expect channel.join(start + 2m).1 == "error overflow\n"
}

test "each notice is released once, as soon as its delay is up" (delay_ms: u8, gaps_ms: List<u8>) {
  delay = Duration.from_ms(delay_ms)
  var channel = Channel("", delay), now = Clock.monotonic()
  var published = List<MonotonicTime>(), received = 0
  (follower, _) = channel.join(now)
  for gap in gaps_ms {
    channel.publish(rain(1), now)
    published.push(now)
    now += Duration.from_ms(gap)
    received += channel.collect(follower, now).text.count("rain")
    expect received == published.count(at => now - at >= delay)
  }
}

test "a backlog that's released in batches arrives whole, and no sooner" (due: u8, later: u8) {
  var channel = Channel("", 30s)
  start = Clock.monotonic()
  (follower, _) = channel.join(start)
  for _ in 0..3 * Int(due) { channel.publish(rain(1), start) }
  for _ in 0..later { channel.publish(rain(1), start + 1ms) }
  while channel.is_overdue(start + 30s) { channel.release_batch(start + 30s) }
  expect 3 * Int(due) - channel.end_of_stream() <= entries_per_batch
  channel.release_batch(start + 30s)
  expect channel.end_of_stream() == 3 * Int(due)
  expect channel.collect(follower, start + 30s).text.count("rain") == 3 * Int(due)
}

test "repacking changes nothing that a follower gets" (count: u8, first: u8, size: u8) {
  var channel = Channel("", 30s), expected = ""
  start = Clock.monotonic()
  (follower, _) = channel.join(start)
  for i in 0..count {
    channel.publish(rain(1 + i % 3), start)
    expected.add(lines.of_notices(rain(1 + i % 3)))
  }

  channel.close(start)
  expect channel.repack(first, size).size == (Int(count) + 1 - first).clamp(0, size)
  expect channel.collect(follower, start + 29s).text.is_empty()
  expect channel.collect(follower, start + 30s).text[..] == expected + "end\n"
}

test "a stream ends once, even for a follower who joins after it has" {
  var channel = Channel("hello\n", 30s)
  start = Clock.monotonic()
  early = channel.join(start)
  channel.close(start)
  channel.close(start + 10s)  // A cleanup may run twice.
  late = channel.join(start + 1m)
  for (follower, welcome) in [early, late] {
    delivery = channel.collect(follower, start + 1m)
    expect welcome + delivery.text[..] == "hello\nready\nend\n"
    expect delivery.is_last
  }
}

test "a team's channel is still a team's once its host has left, but has no orders" {
  var channel = Channel("", 0s, Inbox("red", "game", 1, 1))
  expect channel.submit(Order { unit: none, target: :nothing, text: "pass" }, 0)[..] == "game"
  channel.close(Clock.monotonic())
  expect channel.is_for_team() and channel.spectators_token() == "game"
  expect not channel.has_orders()
}

test "a follower that falls 16 MiB behind is told so, and sent away" {
  var channel = Channel("", 0s)
  now = Clock.monotonic()
  (follower, _) = channel.join(now)
  for _ in 0..16 { channel.publish(downpour(), now) }
  delivery = channel.collect(follower, now)
  expect delivery.text[..] == "error too_slow\n" and delivery.is_last
}

test "a follower is as far behind as the lines that are due, released or not" {
  var channel = Channel("", 30s)
  start = Clock.monotonic()
  _ = channel.join(start)
  event = downpour()
  for second in 0..3 {
    channel.publish(event, start + Duration.from_seconds(second))
  }

  expect not channel.has_lines_to_free(start + 29s) and channel.furthest_lag(start + 29s) is none
  expect channel.has_lines_to_free(start + 30s)
  channel.free_lines(start + 30s)
  expect not channel.has_lines_to_free(start + 31s)
  expect channel.furthest_lag(start + 31s) == 2 * (lines.of_notices(event).size + 64)
}

// Collects until the stream ends, and returns what would be sent, a write at a time.
fn Channel.drain(edit self, follower: FollowerId, now: MonotonicTime) -> List<Chunk> {
  var writes = List<Chunk>()
  loop {
    delivery = @collect(follower, now)
    writes.push(delivery.text)
    if delivery.is_last { return writes }
  }
}

test "a spectator isn't cut off because a busy broker released a whole backlog at once" {
  var channel = Channel("", 30s)
  start = Clock.monotonic()
  (follower, _) = channel.join(start)
  event = downpour()
  for _ in 0..128 { channel.publish(event, start) }
  expect channel.backlog.is_full()
  channel.close(start)
  expect channel.drain(follower, start + 31s).sum(chunk => chunk.size)
    == 128 * lines.of_notices(event).size + "end\n".size
}

test "any burst that fits reaches a follower whole, and in few writes" (seed: u32) {
  var rng = random.new(seed)
  delay = Duration.from_seconds(rng.below(2))
  var channel = Channel("", delay), now = Clock.monotonic(), expected = ""
  (follower, _) = channel.join(now)
  for _ in 0..rng.below(100) {
    event = rain(1 + rng.below(if rng.below(50) == 0 { 5000 } else { 20 }))
    channel.publish(event, now)
    expected.add(lines.of_notices(event))
    now += Duration.from_ms(rng.below(50))
  }

  channel.close(now)
  writes = channel.drain(follower, now + delay)
  expect writes.map(chunk => chunk[..]).join("") == expected + "end\n"
  expect writes.size <= 1 + expected.size / (16 << 10)
}

test "a follower can stop at a place in its stream, and go on from there" {
  var channel = Channel("", 0s)
  now = Clock.monotonic()
  (follower, _) = channel.join(now)
  for _ in 0..2 { channel.publish(rain(1), now) }
  place = channel.end_of_stream()
  channel.publish(rain(3), now)
  expect channel.collect(follower, now, stop: place).text.count("rain") == 2
  expect channel.collect(follower, now).text.count("rain") == 3
}
