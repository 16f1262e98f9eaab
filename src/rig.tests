// A rig whose cart is at rest in the middle.
fn centered(tilt: Angle) -> Rig { new(tilt, Launch {}) }

fn Rig.tick_for(edit self, ticks: Int) {
  for _ in 0..ticks { _ = @tick() }
}

test "an old or repeated command doesn't reach the motor" {
  var rig = centered(0)
  expect rig.accept(Command { sequence: 0, push: 900 }) is :stale
  expect rig.accept(Command { sequence: 5, push: 100 }) is :applied
  expect rig.accept(Command { sequence: each(4, 5), push: 900 }) is :stale
  expect rig.tick() == 100
  expect rig.accept(Command { sequence: Int.max_value(), push: -200 }) is :applied
  expect rig.tick() == -200
}

test "the guardian stops a cart whose student has gone silent, and holds it there" {
  var rig = centered(0)
  expect rig.accept(Command { sequence: 1, push: 2000 }) is :applied
  rig.tick_for(300)
  expect rig.is_guardian_driving and rig.cart.velocity == 0
  expect 1150 <= rig.read().position <= 1200
}

test "only a new command that leaves room takes the motor back" {
  var rig = centered(0)
  _ = rig.accept(Command { sequence: 1, push: 2000 })
  while not rig.is_guardian_driving { _ = rig.tick() }

  expect rig.accept(Command { sequence: 2, push: cart.max_push }) is :braking
  expect rig.tick() == -cart.max_push

  // The refused command has used up its number.
  expect rig.accept(Command { sequence: 2, push: -cart.max_push }) is :stale
  expect rig.is_guardian_driving
  expect rig.accept(Command { sequence: 3, push: -cart.max_push }) is :applied
  expect not rig.is_guardian_driving
}

test "the pole feels the braking, whichever command it replaced" {
  var rig = centered(0)
  _ = rig.accept(Command { sequence: 1, push: cart.max_push })
  while not rig.is_guardian_driving { _ = rig.tick() }

  var expected = copy rig.pole
  expect rig.accept(Command { sequence: 2, push: each(5000, cart.max_push) }) is :braking
  rig.tick_for(10)
  for _ in 0..10 { expected.swing(-cart.max_push) }
  expect rig.pole == expected
}

test "readings are rounded to the nearest 5" {
  expect [2, 3, -2, -3, 3142].map(tilt => Int(centered(tilt).read().angle)) == [0, 5, 0, -5, 3140]

  var rig = centered(0)
  side = each(1, -1)
  _ = rig.accept(Command { sequence: 1, push: 1000 * side })
  rig.tick_for(6)  // 2.1 mm
  expect rig.read().position == 0
  rig.tick_for(1)  // 2.8 mm
  expect rig.read().position == 5 * side
}
