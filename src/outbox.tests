fn megabyte() -> Chunk { Frozen.of("x".repeat((1 << 20) - bytes_per_chunk)) }

test "a follower that keeps up is never cut off" {
  var outbox = Outbox()
  chunk = megabyte()
  for _ in 0..3 {
    for _ in 0..16 { outbox.add(chunk) }
    expect outbox.take_all().size == 16
  }

  expect not outbox.is_cut_off
}

test "a follower that falls too far behind is told so, and then nothing more" {
  var outbox = Outbox()
  chunk = megabyte()
  for _ in 0..20 { outbox.add(chunk) }
  chunks = outbox.take_all()
  expect chunks.size == 17 and chunks[16].bytes == "error too_slow\n"

  outbox.add(Frozen.of("end\n"))
  expect outbox.is_cut_off and outbox.is_empty()
}
