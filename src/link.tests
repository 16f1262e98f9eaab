test "each direction takes half of the delay" {
  start = Clock.monotonic()
  expect Link { delay_ms: 74 }.carry()
  expect Clock.monotonic() - start == 37ms
}
