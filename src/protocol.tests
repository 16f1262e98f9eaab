test "any command reads back" (number: RunNumber, command: Command) {
  request = "DRIVE k {number} {command.sequence} {command.push}\r\n"
  expect is_request(request)
  expect parse(request) == :in_session("k", :drive(number, command))
}

test "a number that's out of range is refused, and not clamped" {
  request = each(
    "DRIVE k 1 1 10001",
    "DRIVE k 1 1 -10001",
    "DRIVE k 1 1 0.5",
    "DRIVE k 1 -1 0",
    "DRIVE k 1 9223372036854775808 0",
    "DRIVE k 0 1 0",
    "DRIVE k 1 1",
    "DRIVE k 1 1 0 0",
    "START k delay=501",
    "START k delay=-1",
    "START k loss=101",
    "START k knock=2001",
    "START k knock=-1",
    "START k position=1201",
    "START k position=-1201",
    "START k speed=3001",
    "START k speed=-3001",
    "TRACE k 1 -1",
    "TRACE k 1 0 0",
    "MARKS k a -1",
    "REVIEW k ann 0",
  )
  expect parse(request) is none
}

test "a run's options come in any order, but only once" {
  expect parse("START k loss=5 knock=2000 delay=40")
    == :in_session("k", :start(Conditions { link: Link { delay_ms: 40, loss: 5 }, knock: 2000 }))
  expect parse("START k {each("loss=5 loss=5", "knock=0 knock=0", "loss", "loss=", "jitter=5")}")
    is none
}

test "a position and a speed go anywhere among the options, but only once" {
  launch = cart.Launch { position: -1200, speed: 3000 }
  expect parse("START k speed=3000 knock=5 position=-1200")
    == :in_session("k", :start(Conditions { knock: 5, launch }))
  expect parse("START k {each("position=0 position=0", "speed=0 speed=0", "speed=")}") is none
}

test "a task needs one number of attempts, and a name of up to 20 plain characters" {
  expect parse("ASSIGN k 0-9-abcdefghijklmnoz knock=5 attempts=10")
    == :in_session("k", :assign("0-9-abcdefghijklmnoz", Terms {
      attempts: 10,
      conditions: Conditions { knock: 5 },
    }))

  options = each("", "attempts=0", "attempts=", "attempts=1 attempts=1", "attempts=1 task=a")
  expect parse("ASSIGN k a {options}") is none
  name = each("a".repeat(21), "a_b", "é", "a=1")
  for request in ["ASSIGN k {name} attempts=1", "CLOSE k {name}", "TASK k {name}"] {
    expect parse(request) is none
  }
}

test "a task's name is the only option of its START" {
  expect parse("START k task=lab-1") == :in_session("k", :start_task("lab-1"))
  options =
    each("task=a loss=0", "knock=0 task=a", "task=a task=a", "task=1 task=1", "task=", "task=A")
  expect parse("START k {options}") is none
}

test "no reply can be taken for a request" (reply: Reply, reason: Refusal) {
  expect not is_request(format(reply)) and not is_request(refusal(reason))
}
