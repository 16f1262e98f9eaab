import ./link { Link }
import ./rig { Command }
import ./run { Run }

fn record_of(finished: Run) -> Record {
  Record { link: Link { delay_ms: 40, loss: 5 }, ending: :stopped, trace: finished.trace }
}

// After 34 ticks at full power, the cart is at 595 mm and needs 561 mm to stop. One more would make
// that 630 and 595, which is past the end.
test "a short run's whole trace" {
  start = Clock.monotonic()
  var ram = run.centered(0)
  _ = ram.accept(Command { sequence: 3, push: 10_000 }, start)
  ram.catch_up(start + 360ms)
  _ = ram.accept(Command { sequence: 4, push: 5000 }, start + 360ms)
  ram.end(:stopped, start + 400ms)
  expect page(7, record_of(ram), 0) == """
    PAGE run=7 from=0 next=10 lines=10
    summary why=stopped ms=400 balance_ms=190 guardian_ms=60 effort=3400 interventions=1 delay=40 loss=5
    intervention t=340 ms=60 seq=3 push=10000 replaced=1
    sample 50 15 -15 10000 student
    sample 100 55 -55 10000 student
    sample 150 120 -120 10000 student
    sample 200 210 -215 10000 student
    sample 250 325 -340 10000 student
    sample 300 465 -495 10000 student
    sample 350 630 -680 -10000 guardian
    sample 400 780 -875 -10000 guardian

    """
  expect page(7, record_of(ram), 10) == "PAGE run=7 from=10 next=10 lines=10\n"
}

test "knocks are listed between the interventions and the samples" {
  start = Clock.monotonic()
  var ram = run.centered(0, [-800, 800, 800])
  _ = ram.accept(Command { sequence: 1, push: 10_000 }, start)
  ram.end(:stopped, start + 11s)
  lines = page(7, record_of(ram), 0).lines().map(each => "{each}")
  expect lines[0].ends_with(" lines=224") and lines[2].starts_with("intervention ")
  expect lines[3] == "knock t=5000 spin=-800" and lines[4] == "knock t=10000 spin=800"
  expect lines[5] == "sample 50 15 -15 10000 student"
  expect line(record_of(ram), 223).starts_with("sample 11000 ")
}

test "the pages of the longest trace are small, and have every line once" {
  start = Clock.monotonic()
  var pest = run.centered(40, List.filled(11, -2000)), sequence = Int.max_value() - 100_000
  _ = pest.accept(Command { sequence: 1, push: -20 }, start)
  for tick in 1200..trace.run_ticks {
    now = start + 10ms * tick
    pest.catch_up(now)

    // Near the end, the first of these calls the guardian, and the second takes the motor back.
    brake = (-pest.rig.cart.velocity).clamp(-10_000, 10_000)
    for push in [-10_000, brake] {
      sequence += 1
      _ = pest.accept(Command { sequence, push }, now)
    }
  }

  pest.end(:stopped, start + 1m)
  record = record_of(pest)
  expect record.trace.interventions.size > 3000

  var fetched = List<Text>()
  while fetched.size < line_count(record) {
    text = page(Int.max_value(), record, fetched.size)
    lines = text.lines()
    expect text.size <= 1200 and lines.size > 1
    for each in lines[1..] { fetched.push("{each}\n") }
    expect lines[0].contains(" next={fetched.size} ")
  }

  expect fetched == List.filled_by(line_count(record), index => line(record, index))
}
