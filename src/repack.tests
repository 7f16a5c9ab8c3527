import tasks

test "a repack that failed is tried again later, or sooner if that could help"
    with Shared = hub.new() {
  shared_state.change(Shared, (state, _) => state.repack_retry.put_off(10s, was_urgent: false))
  expect not may_retry(is_urgent: false) and may_retry(is_urgent: true)
  shared_state.change(Shared, (state, _) => state.repack_retry.put_off(10s, was_urgent: true))
  expect not may_retry(each(true, false))
  if each(true, false) {
    _ = tasks.sleep(10s)
  } else {
    shared_state.change(Shared, (state, tx) => state.discard(edit tx, "t"))
  }

  expect may_retry(is_urgent: false)
}
