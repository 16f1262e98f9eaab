fn swing_for(edit pole: Pole, ticks: Int, push: Push = 0) {
  for _ in 0..ticks { pole.swing(push) }
}

// Without friction, a small tilt grows by cosh(t √(g / l)), which is 2.5 after half a second.
test "a tilted pole falls as fast as the textbook says" {
  side = each(1, -1)
  var pole = at_rest(40 * side)
  swing_for(edit pole, 50)
  expect 98 <= pole.milliradians() * side <= 102
  expect pole.is_balanced()
  swing_for(edit pole, 50)
  expect not pole.is_balanced()
}

// The period is 2π √(l / g), which is two seconds.
test "a hanging pole swings to the other side in a second" {
  var pole = at_rest(3042)
  swing_for(edit pole, 100)
  expect -3046 <= pole.milliradians() <= -3042
}

test "accelerating by g tan(angle) holds a leaning pole still" {
  var pole = at_rest(100)
  swing_for(edit pole, 50, push: 984)
  expect pole.milliradians() == 100
}

// The tilt then grows as spin × sinh(t √(g / l)) / √(g / l), which is 81 mrad after a tenth of a
// second.
test "a knock sets an upright pole turning at that many mrad/s" {
  side = each(1, -1)
  var pole = at_rest(0)
  pole.knock(800 * side)
  expect pole.milliradians() == 0
  swing_for(edit pole, 10)
  expect pole.milliradians() * side == 81
}

test "balanced means within 200 mrad" {
  expect at_rest(200).is_balanced() and at_rest(-200).is_balanced()
  expect not at_rest(201).is_balanced() and not at_rest(-201).is_balanced()
}

test "the angle stays in range while the pole is spun as hard as it can be" {
  var pole = at_rest(40)
  for _ in 0..60_000 {
    pole.swing(if pole.spin * pole.angle.cos() > 0.0 { -cart.max_push } else { cart.max_push })
    _ = pole.milliradians()
  }

  expect pole.spin.abs() > 50.0
}
