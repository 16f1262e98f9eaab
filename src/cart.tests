// Holds a push until the look-ahead refuses it, and then brakes to a stop.
fn ram(edit cart: Cart, push: Push) {
  while cart.after_push(push) is some(next) { cart = next }
  while cart.velocity != 0 { _ = cart.brake() }
}

test "a push of 1 m/s² covers half a meter in a second" {
  var cart = new(Launch {})
  for _ in 0..1000 / tick_ms { cart = cart.after_push(1000) else panic("there's room") }
  expect cart.position / units_per_mm == 505
}

test "a cart that's driven at an end stops within 10 cm of it" {
  push = each(100, 3000, max_push) * each(1, -1)
  var cart = new(Launch {})
  ram(edit cart, push)
  expect rail_end - 100 * units_per_mm < cart.position * push.sign() <= rail_end
}

test "the whole rail at full power stays on the rail" {
  var cart = new(Launch {})
  ram(edit cart, -1)
  expect cart.position < -rail_end + units_per_mm
  ram(edit cart, max_push)
  expect cart.position <= rail_end
}

test "a cart at the very end may stay or leave, but not go on" {
  cart = Cart { position: rail_end, velocity: 0 }
  expect cart.after_push(1) is none
  expect cart.after_push(0) == cart
  expect cart.after_push(-max_push) is not none
}

// Braking takes 100 mm/s off in each tick, before the cart moves.
test "a launch needs just enough room to stop, and only in the way that it's rolling" {
  side = each(1, -1)
  (furthest, speed) = each((765, 3000), (1155, 1000), (1199, 101), (1200, 100))
  expect launch(furthest * side, speed * side) is not none
  if furthest < 1200 { expect launch((furthest + 1) * side, speed * side) is none }
  expect launch(1200 * side, -speed * side) is not none
}

test "a launch is refused only if braking a tick at a time would leave the rail" (
  position: LaunchPosition,
  speed: LaunchSpeed,
) {
  var micrometers = position * 1000, left = speed
  while left != 0 {
    left -= left.clamp(-100, 100)
    micrometers += left * 10
  }

  expect (launch(position, speed) is none) == (micrometers.abs() > 1_200_000)
}
