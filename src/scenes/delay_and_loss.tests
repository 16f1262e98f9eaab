// The bad network that a run can ask for.
import server/scenarios { wait }
import ./helpers { log_in, number, with_server }

with scenarios

test "the round trip grows by exactly the delay" {
  with_server(() => {
    [direct, short, long] = [("cy", 0), ("ann", 100), ("bob", 400)].map(((student, delay)) => {
      client = log_in(student)
      _ = client.ask("START", "delay={delay}")
      since = Clock.monotonic()
      expect client.ask("DRIVE", "1 1 0").starts_with("READING")
      Clock.monotonic() - since
    })[..] else panic("there are three")

    expect short - direct == 100ms and long - direct == 400ms
  })
}

test "the delay holds up the command itself, and not just its reply" {
  with_server(() => {
    ann = log_in("ann")
    expect ann.ask("START", "delay=200") == "STARTED run=1 delay=200 loss=0"
    expect ann.ask("START", "delay=100") == "BUSY run=1"
    expect number(ann.ask("DRIVE", "1 1 0"), "t") == 0

    // This one is still on its way when the run stops, so it's never applied.
    expect ann.ask("DRIVE", "1 2 0", limit: 1ms) == ""
    expect ann.ask("STOP", "1") == "ENDED run=1 why=stopped"
    expect ann.next_reply() == "ENDED run=1 why=stopped"
  })
}

test "a delayed command can't reach the student's next run, or hold up anyone else" {
  with_server(() => {
    ann = log_in("ann")
    bob = log_in("bob")
    _ = ann.ask("START", "delay=500")
    _ = bob.ask("START")
    expect ann.ask("DRIVE", "1 9 10000", limit: 1ms) == ""
    expect bob.ask("DRIVE", "1 1 0", limit: 1ms).starts_with("READING")
    _ = ann.ask("STOP", "1")
    _ = ann.ask("START")
    expect ann.next_reply() == "ERR no_run"
    expect ann.ask("DRIVE", "2 1 0").starts_with("READING run=2 seq=1 command=applied t=0 ")
  })
}

// At 50% each way, 100 of 400 round trips survive on average, with a standard deviation under 9.
test "commands and replies are each lost at the rate asked for" {
  with_server(() => {
    ann = log_in("ann")
    _ = ann.ask("START", "loss=50")
    replies = List.filled_by(400, i => {
      wait(10ms)
      ann.ask("DRIVE", "1 {i + 1} 0", limit: 10ms)
    })

    expect 55 <= replies.count(reply => reply != "") <= 145
  })
}

// The trace shows which commands arrived, since each has a different push from those just before
// it. On average 180 of 600 are lost, and then 126 replies, with standard deviations of 11 and 10.
test "a lost command never reaches the motor, and one whose reply is lost does" {
  with_server(() => {
    ann = log_in("ann")
    _ = ann.ask("START", "loss=30")
    replies = List.filled_by(600, i => {
      reply = ann.ask("DRIVE", "1 {i + 1} {i % 21 - 10}", limit: 10ms)
      wait(60ms)
      reply
    })

    _ = ann.ask("STOP", "1")
    lines = ann.trace(1)
    expect number(lines[0], "interventions") == 0
    var pushes = lines[1..].filter_map(line => line.words().get(4)?.to_int())
    pushes.dedup()
    expect 125 <= 600 - pushes.size <= 235
    expect 76 <= pushes.size - replies.count(reply => reply != "") <= 176
  })
}

test "a run that loses everything can still be stopped" {
  with_server(() => {
    ann = log_in("ann")
    _ = ann.ask("START", "loss=100")
    for sequence in 1..=20 { expect ann.ask("DRIVE", "1 {sequence} 0") == "" }
    expect ann.ask("START", "loss=100") == "STARTED run=1 delay=0 loss=100"
    expect ann.ask("STOP", "1") == "ENDED run=1 why=stopped"
  })
}
