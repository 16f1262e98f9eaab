// Shutdowns, crashes and power cuts, and what is left after them.
import server/scenarios { checkpoint, kill, send_sigterm, set_disk_fault, start, wait }
import ./helpers {
  field, lab1, lab1_closed, lab1_open, log_in, log_in_after, log_in_from, number, restart,
  with_plain_lab1, with_server,
}

with scenarios

// ## Shutting down

test "the server stops promptly when it's told to, and saves the runs in progress" {
  with_server(() => {
    ann = log_in("ann")
    _ = ann.ask("START", "delay=500")
    _ = ann.ask("DRIVE", "1 1 0")
    _ = ann.ask("DRIVE", "1 2 0", limit: 1ms)
    since = checkpoint()
    send_sigterm()
    expect since.exit_codes() == [0] and checkpoint().at - since.at < 1000

    start([])
    expect field(log_in("ann").ask("TRACE", "1"), "why") == "shutdown"
  })
}

test "a shutdown saves the time since each run's last command" {
  with_server(() => {
    clients = [log_in("ann"), log_in("bob")]
    for client in clients { _ = client.ask("START") }
    for client in clients {
      _ = client.ask("DRIVE", "1 1 10000")
      wait(1s)
    }

    restart(:shutdown)
    for (student, ms) in [("ann", 2000), ("bob", 1000)] {
      summary = log_in(student).trace(1)[0]
      expect summary.starts_with("summary why=shutdown ms={ms} ")
      expect number(summary, "guardian_ms") == ms - 340
    }
  })
}

test "a shutdown that can't save a run says so in its exit code" {
  with_server(() => {
    _ = log_in("ann").ask("START")
    set_disk_fault(:full)
    since = checkpoint()
    send_sigterm()
    expect since.exit_codes() == [1]
  })
}

// ## Saved runs

test "a run is saved when it's stopped or its time is up, and survives a power cut" {
  with_server(() => {
    ann = log_in("ann")
    expect ann.ask("RUNS") == "SAVED none"
    _ = ann.ask("START")
    _ = ann.ask("STOP", "1")
    expect ann.ask("RUNS") == "SAVED first=1 last=1"

    _ = ann.ask("START")
    _ = ann.ask("DRIVE", "2 1 0")
    wait(62s)
    restart(:power_cut)
    expect ann.ask("DRIVE", "2 2 0") == "ERR bad_key"
    again = log_in("ann")
    expect again.ask("RUNS") == "SAVED first=1 last=2"
    expect number(again.ask("START"), "run") == 3
    expect log_in("bob").ask("RUNS") == "SAVED none"
  })
}

test "a controller that's told its time is up can list the run, even after a power cut" {
  with_server(() => {
    ann = log_in("ann")
    _ = ann.ask("START")
    wait(500ms)  // so that the minute ends between two of the saver's looks
    _ = ann.ask("DRIVE", "1 1 0")
    wait(1m)
    expect ann.ask("DRIVE", "1 2 0") == "ENDED run=1 why=time_up"
    expect ann.ask("RUNS") == "SAVED first=1 last=1"

    expect log_in_after(:power_cut, "ann").ask("RUNS") == "SAVED first=1 last=1"
  })
}

test "any reply that says a run is over means that it's on disk, however it ended" {
  is_stopped = each(true, false)
  is_disk_full = each(true, false)
  why = if is_stopped { "stopped" } else { "time_up" }
  (verb, rest, confirmation) = each(
    ("DRIVE", "1 2 0", "ENDED run=1 why={why}"),
    ("STOP", "1", "ENDED run=1 why={why}"),
    ("TRACE", "1", "PAGE run=1 "),
    ("START", "", "STARTED run=2 "),
  )
  with_server(() => {
    ann = log_in("ann")
    _ = ann.ask("START")
    wait(500ms)
    _ = ann.ask("DRIVE", "1 1 0")
    if is_disk_full { set_disk_fault(:full) }
    if is_stopped { _ = ann.ask("STOP", "1") } else { wait(1m) }

    reply = ann.ask(verb, rest)
    if is_disk_full {
      expect reply == "ERR not_saved"
      return
    }

    expect reply.starts_with(confirmation)
    expect log_in_after(:power_cut, "ann").ask("TRACE", "1").contains("summary why={why} ")
  })
}

test "whatever fails, a run that was confirmed or shown stays as it was" {
  with_server(() => {
    ann = log_in("ann")
    _ = ann.ask("START")
    _ = ann.ask("DRIVE", "1 1 10000")
    wait(500ms)
    (stopped, shown) = simulate(() => (ann.ask("STOP", "1"), ann.ask("TRACE", "1")))

    wait(10s)
    restart(:power_cut)
    again = log_in_from("later", "ann")
    later = again.ask("TRACE", "1")
    if stopped.starts_with("ENDED") {
      expect later.starts_with("PAGE")
      expect again.ask("STOP", "1") == stopped and again.ask("DRIVE", "1 2 0") == stopped
    }

    if shown.starts_with("PAGE") { expect later == shown }
  })
}

// ## My latest run

test "after a restart, STOP and DRIVE tell how my latest run ended, until I set up another" {
  with_server(() => {
    var bob = log_in("bob"), ann = log_in("ann")
    for client in [bob, ann] {
      _ = client.ask("START")
      _ = client.ask("DRIVE", "1 1 0")
    }

    _ = bob.ask("STOP", "1")
    (bob, ann) = (log_in_after(:shutdown, "bob"), log_in("ann"))
    for (verb, rest) in [("STOP", "1"), ("DRIVE", "1 2 0")] {
      expect bob.ask(verb, rest) == "ENDED run=1 why=stopped"
      expect ann.ask(verb, rest) == "ENDED run=1 why=shutdown"
    }

    expect bob.ask("STOP", "2") == "ERR no_run" and log_in("prof").ask("STOP", "1") == "ERR no_run"
    expect bob.ask("START") == "STARTED run=2 delay=0 loss=0"
    expect bob.ask("STOP", "1") == "ERR no_run"
  })
}

test "after a restart, a DRIVE still crosses its run's link, and a START can overtake it" {
  with_server(() => {
    var ann = log_in("ann"), bob = log_in("bob")
    _ = log_in("prof").ask("ASSIGN", "quiz attempts=1 delay=400")
    _ = bob.ask("START", "loss=100")
    _ = ann.begin("quiz")
    _ = log_in("prof").ask("CLOSE", "quiz")
    wait(1m)
    (ann, bob) = (log_in_after(:shutdown, "ann"), log_in("bob"))
    expect bob.ask("DRIVE", "1 1 0") == "" and bob.ask("STOP", "1") == "ENDED run=1 why=shutdown"

    [direct, delayed] = [("STOP", "1"), ("DRIVE", "1 0 0")].map(((verb, rest)) => {
      since = Clock.monotonic()
      expect ann.ask(verb, rest) == "ENDED run=1 why=time_up"
      Clock.monotonic() - since
    })[..] else panic("there are two")

    expect delayed - direct == 400ms

    expect ann.ask("DRIVE", "1 2 0", limit: 1ms) == ""
    expect ann.ask("START") == "STARTED run=2 delay=0 loss=0"
    expect ann.next_reply() == "ERR no_run"
  })
}

test "an ending that's first told after a crash survives a power cut" {
  with_server(() => {
    ann = log_in("ann")
    _ = ann.ask("START")
    set_disk_fault(:slow(8s))
    expect ann.ask("STOP", "1") == "ERR not_saved"
    kill()
    set_disk_fault(:ok)
    start([])
    expect log_in("ann").ask("STOP", "1") == "ENDED run=1 why=stopped"
    expect log_in_after(:power_cut, "ann").ask("STOP", "1") == "ENDED run=1 why=stopped"
  })
}

test "after a crash, my latest run is the last one that was saved" {
  with_server(() => {
    var bob = log_in("bob")
    for run in 1..=3 {
      _ = bob.ask("START")
      _ = bob.ask("DRIVE", "{run} 1 0")
      if run < 3 { _ = bob.ask("STOP", "{run}") }
    }

    bob = log_in_after(:crash, "bob")
    expect bob.ask("STOP", "2") == "ENDED run=2 why=stopped"
    for run in [1, 3] { expect bob.ask("STOP", "{run}") == "ERR no_run" }
  })
}

test "a run on a task that a shutdown ends before it has begun answers number 0, and costs nothing" {
  with_plain_lab1(() => {
    var ann = log_in("ann")
    _ = ann.ask("START", "task=lab1")
    expect ann.ask("DRIVE", "1 0 10000") == "ERR not_begun"
    expect ann.ask("START", "task=lab1") == "STARTED run=1 delay=0 loss=0 task=lab1"

    ann = log_in_after(:shutdown, "ann")
    expect ann.ask("DRIVE", "1 0 10000") == "ENDED run=1 why=shutdown"
    expect ann.all_lines("MARKS", "lab1") == ["mark ann used=0 best=0 run=0"]
  })
}

test "after a restart, a START that's refused leaves my latest run as it was" {
  with_plain_lab1(() => {
    var bob = log_in("bob")
    expect bob.make_attempt("lab1") == 1
    _ = log_in("prof").ask("CLOSE", "lab1")

    bob = log_in_after(:crash, "bob")
    expect bob.ask("START", "task=lab1") == "ERR closed"
    expect bob.ask("START", "task=lab9") == "ERR no_task"
    expect bob.ask("START", "delay=501") == "ERR syntax"
    expect bob.ask("STOP", "1") == "ENDED run=1 why=stopped"
  })
}

// ## Tasks, attempts and marks

test "whatever fails, a task that was confirmed as set or closed stays so" {
  with_server(() => {
    prof = log_in("prof")
    (assigned, closed) = simulate(() => (prof.ask("ASSIGN", lab1), prof.ask("CLOSE", "lab1")))

    restart(:power_cut)
    later = log_in_from("later", "ann").ask("TASK", "lab1")
    if assigned.starts_with("TERMS") { expect later == lab1_open or later == lab1_closed }
    if closed == lab1_closed { expect later == lab1_closed }
  })
}

test "a task stays closed across restarts, however many attempts I have left" {
  with_server(() => {
    prof = log_in("prof")
    _ = prof.ask("ASSIGN", lab1)
    for name in ["ann", "ann", "bob"] { _ = log_in(name).make_attempt("lab1") }
    _ = prof.ask("CLOSE", "lab1")
    for _ in 0..2 {
      for name in ["ann", "bob", "cy"] {
        expect log_in(name).ask("START", "task=lab1") == "ERR closed"
      }

      restart(:shutdown)
    }

    expect log_in("prof").ask("ASSIGN", lab1) == lab1_closed
  })
}

test "a shutdown costs no attempt" {
  with_server(() => {
    _ = log_in("prof").ask("ASSIGN", lab1)
    var ann = log_in("ann")
    _ = ann.make_attempt("lab1")
    expect ann.begin("lab1") == 2

    ann = log_in_after(:shutdown, "ann")
    expect field(ann.summary(2), "why") == "shutdown" and ann.summary(2).ends_with(" knock=800")
    expect number(ann.ask("MARKS", "lab1"), "used") == 1
    expect ann.make_attempt("lab1") == 3
    expect ann.summary(3).ends_with(" task=lab1 attempt=2")
    expect ann.ask("START", "task=lab1") == "ERR no_attempts"
  })
}

test "whatever fails, a mark that was shown stays, along with its trace and its used attempt" {
  with_server(() => {
    (prof, ann) = (log_in("prof"), log_in("ann"))
    _ = prof.ask("ASSIGN", "quiz attempts=1")
    _ = ann.begin("quiz")
    wait(200ms)
    (stopped, shown) = simulate(() => (ann.ask("STOP", "1"), ann.ask("MARKS", "quiz")))

    wait(10s)
    restart(:power_cut)
    again = log_in_from("later", "ann")
    later = again.ask("MARKS", "quiz")
    if shown.contains("used=1") { expect later == shown }
    if stopped == "ENDED run=1 why=stopped" { expect number(later, "used") == 1 }
    if number(later, "used") == 1 {
      expect number(again.summary(1), "balance_ms") == number(later, "best")
      expect again.ask("START", "task=quiz") == "ERR no_attempts"
    } else {
      expect again.ask("START", "task=quiz").starts_with("STARTED")
    }
  })
}

test "attempts and their mark outlast 200 practice runs and a crash" {
  with_server(() => {
    var prof = log_in("prof"), ann = log_in("ann")
    _ = prof.ask("ASSIGN", lab1)

    // Runs 1 and 3 are attempts, and the shutdown turns run 2 into practice.
    first = ann.trace(ann.make_attempt("lab1", 11s))
    _ = ann.begin("lab1")
    (prof, ann) = (log_in_after(:shutdown, "prof"), log_in("ann"))
    second = ann.trace(ann.make_attempt("lab1", 3s))
    (one, two) = (number(first[0], "balance_ms"), number(second[0], "balance_ms"))
    sheet = """
      SHEET task=lab1 from=0 next=3 lines=3
      mark ann used=2 best={max(one, two)} run={if one >= two { 1 } else { 3 }}
      mark bob used=0 best=0 run=0
      mark cy used=0 best=0 run=0
      """
    expect prof.ask("MARKS", "lab1") == sheet

    for run in 4..=203 {
      wait(10ms)
      expect ann.ask("START") == "STARTED run={run} delay=0 loss=0"
      _ = ann.ask("STOP", "{run}")
    }

    (prof, ann) = (log_in_after(:crash, "prof"), log_in("ann"))
    expect ann.ask("RUNS") == "SAVED first=4 last=203" and ann.ask("TRACE", "2") == "ERR no_run"
    expect ann.trace(1) == first and prof.all_lines("REVIEW", "ann 1") == first
    expect ann.trace(3) == second and prof.all_lines("REVIEW", "ann 3") == second
    expect prof.ask("MARKS", "lab1") == sheet
    expect ann.ask("START", "task=lab1") == "ERR no_attempts"
  })
}
