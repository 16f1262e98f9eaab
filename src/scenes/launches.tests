// Carts that start off center, or rolling.
import server/scenarios { wait }
import ../cart
import ./helpers { Client, log_in, log_in_after, number, with_plain_lab1, with_server }

with scenarios

// Sends the run one command, stops it after `length`, and returns its trace.
fn Client.push_once(self, run: Int, push: Int, length: Duration) -> List<Text> {
  expect @ask("DRIVE", "{run} 1 {push}").starts_with("READING")
  wait(length)
  _ = @ask("STOP", "{run}")
  @trace(run)
}

// The position in each of a trace's samples, by its time.
fn positions(lines: [Text]) -> Map<Int, Int> {
  Map.of_pairs(lines.filter_map(line => {
    ["sample", time, position, ..] = line.words().list()[..] else return none
    (try time.to_int(), try position.to_int())
  }))
}

test "a START is only a repeat if it has the same position and speed" {
  with_server(() => {
    ann = log_in("ann")
    for options in ["position=-600", "speed=0 position=-600"] {
      expect ann.ask("START", options) == "STARTED run=1 delay=0 loss=0 position=-600"
    }

    for options in ["position=600", "", "position=-600 speed=1"] {
      expect ann.ask("START", options) == "BUSY run=1"
    }

    expect number(ann.ask("DRIVE", "1 1 0"), "position") == -600
  })
}

test "a cart that starts off center stays there, and is measured from the middle" {
  with_server(() => {
    ann = log_in("ann")
    _ = ann.ask("START", "position=-600")
    expect ann.ask("DRIVE", "1 1 0").contains(" command=applied t=0 position=-600 ")
    wait(1s)
    _ = ann.ask("STOP", "1")
    lines = ann.trace(1)
    expect lines[0].ends_with(" delay=0 loss=0 position=-600")
    expect positions(lines).values() == List.filled(20, -600)
  })
}

test "a cart only rolls from the first command, and that costs no effort" {
  with_server(() => {
    ann = log_in("ann")
    expect ann.ask("START", "speed=500 position=200")
      == "STARTED run=1 delay=0 loss=0 position=200 speed=500"
    wait(2s)
    expect ann.ask("DRIVE", "1 1 0").contains(" command=applied t=0 position=200 ")
    wait(1100ms)
    _ = ann.ask("STOP", "1")
    lines = ann.trace(1)
    expect [50, 500, 1000].map(time => positions(lines)[time]) == [225, 450, 700]
    expect number(lines[0], "effort") == 0
  })
}

test "a push adds to the speed that the cart starts with" {
  with_server(() => {
    ann = log_in("ann")
    expect ann.ask("START", "speed=-1000") == "STARTED run=1 delay=0 loss=0 speed=-1000"
    turning = positions(ann.push_once(1, 2000, 1100ms))
    expect [50, 500, 1000].map(time => turning[time]) == [-45, -245, 10]
  })
}

test "a position and a speed may be at the ends of their ranges, and 0 isn't mentioned" {
  with_server(() => {
    ann = log_in("ann")
    for wrong in ["position=1201", "speed=-3001", "position=1.5", "speed=5 speed=5"] {
      expect ann.ask("START", wrong) == "ERR syntax"
    }

    for (run, options, shown) in [
      (1, "position=1200", " position=1200"),
      (2, "speed=-3000", " speed=-3000"),
      (3, "position=0 speed=0", ""),
    ] {
      expect ann.ask("START", options) == "STARTED run={run} delay=0 loss=0{shown}"
      expect ann.ask("STOP", "{run}") == "ENDED run={run} why=stopped"
    }
  })
}

test "any start is either refused, or is just where the cart begins and stays on the rail" (
  position: cart.LaunchPosition,
  speed: cart.LaunchSpeed,
  push: cart.Push,
) {
  with_server(() => {
    ann = log_in("ann")
    reply = ann.ask("START", "position={position} speed={speed}")
    if reply == "ERR syntax" {
      // A real cart would need v²/2a to stop, and the simulated one needs no more.
      expect position * speed.sign() * 20_000 + speed * speed > 1200 * 20_000
      return
    }

    expect reply.starts_with("STARTED run=1 ")
    expect (number(ann.ask("DRIVE", "1 0 0"), "position") - position).abs() <= 2
    lines = ann.push_once(1, push, 1s)
    seen = positions(lines)
    expect seen.size == 20 and seen.all((_, at) => at.abs() <= 1200)

    // In five ticks, the push adds 15 times 0.1 µm for each mm/s². Readings are to the nearest 5
    // mm.
    if lines.all(line => not line.starts_with("intervention ") or number(line, "t") >= 50) {
      expect (seen[50] * 10_000 - (position * 10_000 + speed * 500 + push * 15)).abs() <= 25_000
    }
  })
}

test "a start that's too fast to stop on the rail is refused, and one that only just can isn't" {
  side = each(1, -1)
  with_server(() => {
    (prof, ann) = (log_in("prof"), log_in("ann"))
    for (position, speed) in [(1200, 3000), (766, 3000), (1200, 101)] {
      options = "position={position * side} speed={speed * side}"
      expect ann.ask("START", options) == "ERR syntax"
      expect prof.ask("ASSIGN", "quiz attempts=1 {options}") == "ERR syntax"
    }

    expect ann.ask("TASK", "quiz") == "ERR no_task"
    options = "position={765 * side} speed={3000 * side}"
    expect prof.ask("ASSIGN", "quiz attempts=1 {options}")
      == "TERMS task=quiz state=open attempts=1 delay=0 loss=0 knock=0 {options}"
    expect ann.ask("START", options) == "STARTED run=1 delay=0 loss=0 {options}"
    lines = ann.push_once(1, 0, 1s)
    expect lines[1] == "intervention t=0 ms=1000 seq=1 push=0 replaced=1"
    expect positions(lines).values().map(position => position * side).max() == 1200
  })
}

test "a saved run keeps its position and speed across a restart" {
  with_server(() => {
    ann = log_in("ann")
    _ = ann.ask("START", "speed=500 position=200")
    lines = ann.push_once(1, 0, 1100ms)
    expect log_in_after(:shutdown, "ann").trace(1) == lines
  })
}

// ## On a task

const lab2 = "lab2 speed=300 attempts=1 position=-900 knock=800"

const lab2_open =
  "TERMS task=lab2 state=open attempts=1 delay=0 loss=0 knock=800 position=-900 speed=300"

test "a position and a speed are part of a task's terms, which a START can't add to" {
  with_server(() => {
    (prof, ann) = (log_in("prof"), log_in("ann"))
    expect prof.ask("ASSIGN", lab2) == lab2_open
    expect prof.ask("ASSIGN", "lab2 attempts=1 position=-900 knock=800") == "ERR taken"
    for wrong in ["task=lab2 position=-900", "speed=0 task=lab2"] {
      expect ann.ask("START", wrong) == "ERR syntax"
    }

    expect ann.ask("TASK", "lab2") == lab2_open
  })
}

test "an attempt begins at its task's position and speed, even after a restart" {
  with_server(() => {
    _ = log_in("prof").ask("ASSIGN", lab2)
    var ann = log_in("ann")
    _ = ann.ask("START", "position=200")
    _ = ann.ask("STOP", "1")

    ann = log_in_after(:shutdown, "ann")
    expect ann.ask("TASK", "lab2") == lab2_open
    expect ann.ask("START", "task=lab2")
      == "STARTED run=2 delay=0 loss=0 knock=800 position=-900 speed=300 task=lab2"
    lines = ann.push_once(2, 0, 1100ms)
    expect positions(lines)[1000] == -600
    expect lines[0].ends_with(" knock=800 position=-900 speed=300 task=lab2 attempt=1")
    marks = ann.ask("MARKS", "lab2")
    expect number(marks, "used") == 1 and number(marks, "run") == 2
  })
}

test "a closed task still shows its position and speed, even after a restart" {
  with_plain_lab1(() => {
    prof = log_in("prof")
    terms = "lab2 attempts=1 position=-900 speed=300"
    closed =
      "TERMS task=lab2 state=closed attempts=1 delay=0 loss=0 knock=0 position=-900 speed=300"
    _ = prof.ask("ASSIGN", terms)
    expect prof.ask("CLOSE", "lab2") == closed
    expect log_in_after(:shutdown, "ann").ask("TASK", "lab2") == closed
    expect log_in("prof").ask("ASSIGN", terms) == closed
  })
}
