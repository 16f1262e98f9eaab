test "each direction takes half of the delay" {
  start = Clock.monotonic()
  expect Link { delay_ms: 74 }.carry()
  expect Clock.monotonic() - start == 37ms
}

test "exactly `loss` of the 100 possible draws drop a datagram" {
  link = Link { loss: each(0, 1, 30, 99, 100) }
  dropped = List.filled_by(100, draw => {
    Random.below.answer_next(draw)
    not link.carry()
  })

  expect dropped.count(is_dropped => is_dropped) == link.loss
  expect Random.below.calls.all(call => call.args.n == 100)
}
