// Starting, driving and stopping a run, and what its readings say.
import tasks
import server/scenarios { wait }
import ./helpers { field, log_in, log_in_many, number, with_server }

with scenarios

test "the rig waits for the first command, and then runs in real time for a minute" {
  with_server(() => {
    ann = log_in("ann")
    expect ann.ask("START") == "STARTED run=1 delay=0 loss=0"
    wait(5m)
    first = ann.ask("DRIVE", "1 1 1000")
    tilt = number(first, "angle")
    expect 20 <= tilt.abs() <= 50
    expect first
      == "READING run=1 seq=1 command=applied t=0 position=0 angle={tilt} interventions=0"

    wait(1s)
    second = ann.ask("DRIVE", "1 2 0")
    expect number(second, "t") == 1000 and number(second, "position") == 505

    wait(59s)
    expect ann.ask("DRIVE", "1 3 0") == "ENDED run=1 why=time_up"
    expect ann.ask("STOP", "1") == "ENDED run=1 why=time_up"
  })
}

// Each side comes up 100 times on average, with a standard deviation of 7.
test "the pole starts leaning either way, by anything from 20 to 50 mrad" {
  with_server(() => {
    ann = log_in("ann")
    tilts = List.filled_by(200, i => {
      wait(10ms)
      _ = ann.ask("START")
      reading = ann.ask("DRIVE", "{i + 1} 1 0")
      _ = ann.ask("STOP", "{i + 1}")
      number(reading, "angle")
    })

    expect 65 <= tilts.count(tilt => tilt > 0) <= 135
    expect Set.of(tilts.map(tilt => tilt.abs())) == Set.of([20, 25, 30, 35, 40, 45, 50])
  })
}

test "a stopped run lasts from its first command to its STOP" {
  with_server(() => {
    ann = log_in("ann")
    _ = ann.ask("START")
    _ = ann.ask("DRIVE", "1 1 0")
    wait(1230ms)
    _ = ann.ask("STOP", "1")
    wait(1s)
    expect number(ann.ask("TRACE", "1"), "ms") == 1230
  })
}

test "a repeated START or STOP does no harm, and an old run's datagrams don't reach a new one" {
  with_server(() => {
    ann = log_in("ann")
    for _ in 0..2 { expect ann.ask("START") == "STARTED run=1 delay=0 loss=0" }
    _ = ann.ask("DRIVE", "1 1 0")
    expect ann.ask("START") == "BUSY run=1"
    for _ in 0..2 { expect ann.ask("STOP", "1") == "ENDED run=1 why=stopped" }

    expect ann.ask("START") == "STARTED run=2 delay=0 loss=0"
    expect ann.ask("DRIVE", "1 2 5000") == "ERR no_run"
    expect ann.ask("STOP", "1") == "ERR no_run"
    expect ann.ask("DRIVE", "2 1 0").starts_with("READING run=2 seq=1 command=applied t=0 ")
  })
}

test "an old or repeated sequence number is answered, but doesn't move the cart" {
  with_server(() => {
    ann = log_in("ann")
    _ = ann.ask("START")
    _ = ann.ask("DRIVE", "1 7 0")
    for sequence in [7, 6, 0, 7] {
      reply = ann.ask("DRIVE", "1 {sequence} 10000")
      expect field(reply, "command") == "stale" and number(reply, "position") == 0
    }
  })
}

test "a stale command's reading has its own number, and shows the rig as it is now" {
  with_server(() => {
    ann = log_in("ann")
    _ = ann.ask("START")
    _ = ann.ask("DRIVE", "1 7 1000")
    wait(1s)
    expect ann.ask("DRIVE", "1 3 -10000")
      .starts_with("READING run=1 seq=3 command=stale t=1000 position=505 ")

    // It even tells of a takeover that came after the last new command.
    wait(1s)
    expect number(ann.ask("DRIVE", "1 7 -10000"), "interventions") == 1
  })
}

test "a reading counts every takeover so far" {
  with_server(() => {
    ann = log_in("ann")
    _ = ann.ask("START")
    for takeovers in 0..5 {
      push = if takeovers % 2 == 0 { 10_000 } else { -10_000 }
      reply = ann.ask("DRIVE", "1 {takeovers + 1} {push}")
      expect field(reply, "command") == "applied" and number(reply, "interventions") == takeovers
      wait(2s)
    }
  })
}

test "a command that would crash the cart is replaced by braking, and reported" {
  with_server(() => {
    ann = log_in("ann")
    _ = ann.ask("START")
    replies = List.filled_by(12, i => {
      wait(100ms)
      ann.ask("DRIVE", "1 {i + 1} 10000")
    })

    expect replies[..4].all(reply => field(reply, "command") == "applied")
    expect field(replies[4], "command") == "braking" and number(replies[4], "interventions") == 1
    expect replies.all(reply => number(reply, "position") <= 1200)
    expect field(ann.ask("DRIVE", "1 13 -1000"), "command") == "applied"
  })
}

test "when one command arrives from several sockets at once, only one copy drives" {
  with_server(() => {
    clients = log_in_many(3, "ann")
    (starts, drives) = simulate(
      only: [],
      () => (
        tasks.map(clients, client => client.ask("START")),
        tasks.map(clients, client => field(client.ask("DRIVE", "1 1 100"), "command")),
      ),
    )
    expect starts.all(reply => reply == "STARTED run=1 delay=0 loss=0")
    expect drives.sorted() == ["applied", "stale", "stale"]
  })
}
