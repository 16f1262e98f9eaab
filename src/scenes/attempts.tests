// Which runs are attempts, and how many a student gets.
import tasks
import server/scenarios { set_disk_fault, wait }
import ./helpers {
  field, lab1, lab1_closed, log_in, log_in_after, log_in_many, number, with_server,
}

with scenarios

test "a run is an attempt if a command starts its clock, and STOP or its time ends it" {
  with_server(() => {
    _ = log_in("prof").ask("ASSIGN", "quiz attempts=2")
    ann = log_in("ann")
    expect ann.ask("START", "task=quiz") == "STARTED run=1 delay=0 loss=0 task=quiz"
    expect ann.ask("DRIVE", "1 0 0") == "ERR not_begun"
    _ = ann.ask("STOP", "1")
    expect ann.summary(1).ends_with(" delay=0 loss=0")

    _ = ann.begin("quiz")
    again = log_in_after(:power_cut, "ann")
    _ = again.ask("STOP", "{again.begin("quiz")}")
    expect again.summary(2).starts_with("summary why=stopped ms=0 ")
    expect again.summary(2).ends_with(" loss=0 task=quiz attempt=1")

    _ = again.begin("quiz")
    expect again.ask("START", "task=quiz") == "BUSY run=3"
    wait(1m)
    expect again.ask("START", "task=quiz") == "ERR no_attempts"
    expect again.summary(3).starts_with("summary why=time_up ")
    expect again.summary(3).ends_with(" task=quiz attempt=2")
  })
}

test "a run on a task that gets no command is practice" {
  with_server(() => {
    (prof, ann) = (log_in("prof"), log_in("ann"))
    _ = prof.ask("ASSIGN", lab1)
    for _ in 0..2 {
      expect ann.ask("START", "task=lab1") == "STARTED run=1 delay=40 loss=0 knock=800 task=lab1"
    }

    expect ann.ask("START", "delay=40 knock=800") == "BUSY run=1"
    expect ann.ask("START", "task=lab1 loss=0") == "ERR syntax"
    _ = ann.ask("STOP", "1")
    expect ann.summary(1).ends_with(" delay=40 loss=0 knock=800")
    expect ann.ask("MARKS", "lab1")
      == "SHEET task=lab1 from=0 next=1 lines=1\nmark ann used=0 best=0 run=0"
    expect prof.ask("REVIEW", "ann 1") == "ERR no_run"

    expect ann.make_attempt("lab1") == 2
    expect ann.summary(2).ends_with(" task=lab1 attempt=1")
  })
}

test "an attempt has its task's delay and knocks" {
  with_server(() => {
    _ = log_in("prof").ask("ASSIGN", lab1)
    ann = log_in("ann")
    lines = ann.trace(ann.make_attempt("lab1", 11s))
    expect lines[0].ends_with(" delay=40 loss=0 knock=800 task=lab1 attempt=1")
    expect lines[1].starts_with("knock t=5000 ") and lines[2].starts_with("knock t=10000 ")
    expect lines[1..3].all(line => number(line, "spin").abs() == 800)
    expect lines[3..].all(line => line.words().list() is ["sample", _, "0", _, _, _])
  })
}

test "a run on a task gives no reading until its attempt has begun" {
  with_server(() => {
    _ = log_in("prof").ask("ASSIGN", "lab1 attempts=2")
    ann = log_in("ann")
    _ = ann.ask("START", "task=lab1")
    for _ in 0..2 { expect ann.ask("DRIVE", "1 0 0") == "ERR not_begun" }
    wait(1s)
    expect ann.ask("DRIVE", "1 1 0").starts_with("READING run=1 seq=1 command=applied t=0 ")
    expect ann.ask("DRIVE", "1 0 0").starts_with("READING run=1 seq=0 command=stale ")
    _ = ann.ask("STOP", "1")
    expect number(ann.ask("MARKS", "lab1"), "used") == 1

    _ = ann.ask("START")
    expect ann.ask("DRIVE", "2 0 0").starts_with("READING run=2 seq=0 command=stale t=0 ")
  })
}

test "a run that never began costs no attempt and shows no pole, and `closed` comes first" {
  with_server(() => {
    (prof, bob) = (log_in("prof"), log_in("bob"))
    _ = prof.ask("ASSIGN", "lab1 attempts=2")
    _ = bob.ask("START", "task=lab1")
    expect bob.ask("DRIVE", "1 0 0") == "ERR not_begun"
    wait(1s)
    for (verb, rest) in [("STOP", "1"), ("DRIVE", "1 0 0")] {
      expect bob.ask(verb, rest) == "ENDED run=1 why=stopped"
    }

    expect bob.ask("MARKS", "lab1").ends_with("mark bob used=0 best=0 run=0")
    expect bob.trace(1) == [
      "summary why=stopped ms=0 balance_ms=0 guardian_ms=0 effort=0 interventions=0 delay=0 loss=0",
    ]

    _ = bob.ask("START", "task=lab1")
    _ = prof.ask("CLOSE", "lab1")
    expect bob.ask("DRIVE", "2 0 0") == "ERR closed"
  })
}

test "a task's refusals come ahead of BUSY, and two tasks with the same terms are kept apart" {
  with_server(() => {
    prof = log_in("prof")
    ann = log_in("ann")
    for name in ["one", "two", "three"] { _ = prof.ask("ASSIGN", "{name} attempts=1") }
    _ = ann.ask("STOP", "{ann.begin("one")}")
    expect ann.ask("START", "task=two") == "STARTED run=2 delay=0 loss=0 task=two"
    expect ann.ask("START", "task=three") == "BUSY run=2" and ann.ask("START") == "BUSY run=2"
    expect ann.ask("START", "task=four") == "ERR no_task"
    expect ann.ask("START", "task=one") == "ERR no_attempts"
    _ = prof.ask("CLOSE", "one")
    expect ann.ask("START", "task=one") == "ERR closed"
    expect ann.ask("DRIVE", "2 1 0").starts_with("READING")
  })
}

test "requests from several sockets at once get no extra attempt" {
  with_server(() => {
    _ = log_in("prof").ask("ASSIGN", "quiz attempts=1")
    clients = log_in_many(4, "ann")
    _ = clients[0].begin("quiz")
    replies = simulate(only: [], () => tasks.map_index(4, i => {
      if i == 0 { clients[i].ask("STOP", "1") } else { clients[i].ask("START", "task=quiz") }
    }))

    expect replies[1..].all(reply => reply == "BUSY run=1" or reply == "ERR no_attempts")
  })
}

// ## As a task closes

test "at CLOSE, an attempt that's under way counts, and a run that's waiting can't begin" {
  with_server(() => {
    (prof, bob, cy) = (log_in("prof"), log_in("bob"), log_in("cy"))
    _ = prof.ask("ASSIGN", lab1)
    _ = bob.begin("lab1")
    _ = cy.ask("START", "task=lab1")
    expect prof.ask("CLOSE", "lab1") == lab1_closed
    expect bob.ask("DRIVE", "1 2 0").starts_with("READING")
    expect cy.ask("DRIVE", "1 1 0") == "ERR closed"
    for client in [bob, cy] { _ = client.ask("STOP", "1") }
    expect [bob, cy].map(client => number(client.ask("MARKS", "lab1"), "used")) == [1, 0]
  })
}

test "a command that's still in the delay when its task closes begins no attempt" {
  with_server(() => {
    prof = log_in("prof")
    ann = log_in("ann")
    _ = prof.ask("ASSIGN", "quiz attempts=1 delay=500")
    _ = ann.ask("START", "task=quiz")
    expect ann.ask("DRIVE", "1 1 0", limit: 1ms) == ""
    expect field(prof.ask("CLOSE", "quiz"), "state") == "closed"
    expect ann.next_reply() == "ERR closed"
    expect ann.ask("DRIVE", "1 {each(0, 2)} 0") == "ERR closed"
    _ = ann.ask("STOP", "1")
    expect ann.ask("DRIVE", "1 3 0") == "ENDED run=1 why=stopped"
    expect ann.summary(1).ends_with(" delay=500 loss=0")
  })
}

test "while a CLOSE waits for the disk, no attempt begins, and one that's under way goes on" {
  with_server(() => {
    (prof, ann, bob) = (log_in("prof"), log_in("ann"), log_in("bob"))
    _ = prof.ask("ASSIGN", "quiz attempts=1")
    _ = ann.begin("quiz")
    _ = bob.ask("START", "task=quiz")
    set_disk_fault(:full)
    expect prof.ask("CLOSE", "quiz") == "ERR not_saved"
    expect ann.ask("DRIVE", "1 2 0", limit: 1ms).starts_with("READING")
    expect bob.ask("DRIVE", "1 1 0") == "ERR not_saved"
    expect log_in("cy").ask("START", "task=quiz") == "ERR not_saved"

    set_disk_fault(:ok)
    wait(10s)
    expect bob.ask("DRIVE", "1 2 0") == "ERR closed"
  })
}
