import ./trace { Intervention }

// A run whose cart begins at rest in the middle.
pub fn centered(tilt: Angle, knocks: [Knock] = []) -> Run { new(tilt, knocks, Launch {}) }

fn Run.drive(edit self, sequence: rig.Sequence, push: cart.Push, now: MonotonicTime) -> Verdict {
  @catch_up(now)
  @accept(Command { sequence, push }, now)
}

test "the clock starts at the first command, and stops a minute later" {
  start = Clock.monotonic()
  var run = centered(40)
  run.catch_up(start + 1h)
  expect run.trace.elapsed == 0

  expect run.drive(1, 0, start + 1h) is :applied
  run.catch_up(start + 1h + 59_999ms)
  expect run.trace.elapsed == 5999 and run.phase is :running(_)
  expect not run.has_ended_by(start + 1h + 59_999ms) and run.has_ended_by(start + 1h + 1m)
  run.end(:stopped, start + 24h * 365)
  expect run.trace.elapsed == 6000 and run.phase == :ended(:time_up)
  expect run.trace.samples.size == 1200
}

test "a controller that sees only the coarse readings can balance for the whole run" {
  start = Clock.monotonic()
  var run = centered(each(50, -20)), before = run.rig.read(), speed = 0, spin = 0
  for step in 0..3000 {
    run.catch_up(start + 20ms * step)
    seen = run.rig.read()
    speed = (speed + 50 * (Int(seen.position) - before.position)) / 2
    spin = (spin + 50 * (Int(seen.angle) - before.angle)) / 2
    before = seen
    push = 26 * Int(seen.angle) + 8 * spin + Int(seen.position) + 2 * speed
    _ = run.drive(step + 1, push, start + 20ms * step)
  }

  run.catch_up(start + 1m)
  expect run.trace.balanced == 6000 and run.trace.interventions.is_empty()
}

// A push of 392 mm/s² holds this pole's lean steady, so it's still balanced when the guardian takes
// over, and for a few ticks after that.
test "the guardian's time doesn't score, even while the pole is still balanced" {
  start = Clock.monotonic()
  var run = centered(40)
  _ = run.drive(1, 392, start)
  while not run.rig.is_guardian_driving { run.tick() }
  takeover = run.trace.elapsed - 1
  for _ in 0..3 { run.tick() }

  expect run.rig.pole.is_balanced()
  expect run.trace.balanced == takeover and run.trace.effort == 392 * takeover
  cause = Command { sequence: 1, push: 392 }
  expect run.trace.interventions == [Intervention { start: takeover, cause, length: 4 }]
}

// After 34 ticks at full power there's room to brake, but none for another push.
test "an intervention that begins as a command arrives names that command" {
  start = Clock.monotonic()
  var run = centered(0)
  _ = run.drive(1, 10_000, start)
  expect run.drive(5, 7000, start + 340ms) is :braking
  expect run.drive(6, 8000, start + 360ms) is :braking
  expect run.drive(7, -10_000, start + 370ms) is :applied

  cause = Command { sequence: 5, push: 7000 }
  expect run.trace.interventions == [Intervention { start: 34, cause, length: 3, replaced: 2 }]
}

test "a knock comes just before the tick that begins at 5 s, and every 5 s after" {
  start = Clock.monotonic()
  var run = centered(0, [-800, 800, 800])
  _ = run.drive(1, 0, start)
  run.catch_up(start + 5009ms)
  expect run.rig.pole.milliradians() == 0 and run.trace.knocks.is_empty()
  run.catch_up(start + 5010ms)
  expect run.rig.pole.milliradians() == -8 and run.trace.knocks == [-800]
  run.catch_up(start + 10s)
  expect run.trace.knocks == [-800]
  run.catch_up(start + 10_010ms)
  expect run.trace.knocks == [-800, 800]
}

test "knocks don't touch the cart, and come under the guardian too" (push: cart.Push) {
  start = Clock.monotonic()
  var knocked = centered(40, List.filled(11, pole.max_knock)), calm = centered(40)
  expect knocked.drive(1, push, start) == calm.drive(1, push, start)
  for second in 1..=60 {
    knocked.catch_up(start + 1s * second)
    calm.catch_up(start + 1s * second)
    expect knocked.rig.cart == calm.rig.cart
    expect (knocked.rig.pole == calm.rig.pole) == (second <= 5)
  }

  expect knocked.trace.knocks.size == 11
}

test "a launched cart waits for the first command, and then rolls without the pole feeling it" {
  start = Clock.monotonic()
  var rolling = new(40, [], Launch { position: 200, speed: -500 }), still = centered(40)
  expect rolling.drive(0, 0, start) is :stale
  expect rolling.drive(1, 0, start + 1h) is :applied and still.drive(1, 0, start + 1h) is :applied
  expect rolling.rig.read().position == 200

  rolling.catch_up(start + 1h + 1s)
  still.catch_up(start + 1h + 1s)
  expect rolling.rig.read().position == -300 and rolling.trace.effort == 0
  expect rolling.rig.pole == still.rig.pole
}

test "a launch with no room to spare needs the guardian from its first command" {
  start = Clock.monotonic()
  side = each(1, -1)
  var run = new(40, [], Launch { position: 765 * side, speed: 3000 * side })
  expect run.drive(1, 0, start) is :braking
  run.catch_up(start + 1s)
  expect run.rig.cart.position == cart.rail_end * side and run.rig.cart.velocity == 0
  expect run.trace.balanced == 0 and run.trace.effort == 0

  cause = Command { sequence: 1, push: 0 }
  expect run.trace.interventions == [Intervention { start: 0, cause, length: 100, replaced: 1 }]
}

type Step { wait_ms: u8, sequence_change: Int where -2 <= it <= 5, push: cart.Push }

test "the trace accounts for every verdict, and ignores stale commands" (steps: List<Step>) {
  var now = Clock.monotonic()
  var run = centered(40)
  var without_stale = centered(40)
  var highest = 0
  var replaced = 0
  for step in steps {
    now += Duration.from_ms(step.wait_ms)
    run.catch_up(now)
    if run.phase is :ended(_) { break }

    sequence = max(highest + step.sequence_change, 0)
    verdict = run.drive(sequence, step.push, now)
    if verdict is :braking { replaced += 1 }
    if sequence > highest {
      expect without_stale.drive(sequence, step.push, now) == verdict
      highest = sequence
    }
  }

  run.end(:stopped, now + 2s)
  without_stale.end(:stopped, now + 2s)
  expect run == without_stale
  spells = run.trace.interventions
  expect spells.sum(spell => spell.replaced) == replaced

  // A sample is the guardian's exactly if it falls in an intervention.
  for index, sample in run.trace.samples {
    time = (index + 1) * ticks_per_sample
    expect sample.is_guardian_driving
      == spells.any(spell => spell.start < time <= spell.start + spell.length)
  }
}
