// What a trace shows, how long it's kept, and who may review it.
import server/scenarios { wait }
import ./helpers { lab1, log_in, number, start_with_roster, token_of, with_plain_lab1, with_server }

with scenarios

test "a trace shows the balance time, the effort and every intervention" {
  with_server(() => {
    ann = log_in("ann")
    _ = ann.ask("START")
    _ = ann.ask("DRIVE", "1 1 10000")
    expect ann.ask("TRACE", "1") == "BUSY run=1"
    wait(2s)
    expect number(ann.ask("DRIVE", "1 2 -10000"), "interventions") == 1
    wait(58s)
    expect ann.ask("DRIVE", "1 3 0") == "ENDED run=1 why=time_up"

    lines = ann.trace(1)
    expect lines.size == 1 + 2 + 1200
    expect lines[0].starts_with("summary why=time_up ms=60000 ")
    expect number(lines[0], "guardian_ms") == 60_000 - 340 - 480
    expect number(lines[0], "effort") == 3400 + 4800

    // The pole is upright at the start, and swings over the top once more while ann has the motor.
    // Each sample stands for 50 ms, so it can miss the length of each of those spells by that much.
    upright = lines.count(
      line => line.words().list() is ["sample", _, _, angle, _, "student"]
        and angle.to_int() is some(n)
        and n.abs() <= 200
    )
    expect (number(lines[0], "balance_ms") - 50 * upright).abs() < 100
    expect lines[1] == "intervention t=340 ms=1660 seq=1 push=10000 replaced=0"
    expect lines[2] == "intervention t=2480 ms=57520 seq=2 push=-10000 replaced=0"
    expect lines[1202].starts_with("sample 60000 ") and lines[1202].ends_with(" 0 guardian")

    expect ann.ask("TRACE", "2") == "ERR no_run"
    expect log_in("bob").ask("TRACE", "1") == "ERR no_run"
    expect ann.stolen_by("bob").ask("TRACE", "1") == "ERR bad_key"
  })
}

test "a student's 201st run replaces their first" {
  with_server(() => {
    ann = log_in("ann")
    for run in 1..=201 {
      wait(10ms)
      _ = ann.ask("START")
      expect ann.ask("STOP", "{run}") == "ENDED run={run} why=stopped"
    }

    expect ann.ask("RUNS") == "SAVED first=2 last=201"
    expect ann.ask("TRACE", "1") == "ERR no_run"
  })
}

// ## Reviewing

test "an instructor reviews saved attempts, and can't reach any other run" {
  with_server(() => {
    (prof, ann) = (log_in("prof"), log_in("ann"))
    _ = prof.ask("ASSIGN", "quiz attempts=1")
    _ = ann.ask("START")
    _ = ann.ask("DRIVE", "1 1 0")
    _ = ann.ask("STOP", "1")
    _ = ann.begin("quiz")
    for run in ["ann 1", "ann 2", "ann 3", "bob 2", "nobody 2"] {
      expect prof.ask("REVIEW", run) == "ERR no_run"
    }

    for (verb, rest) in [("TRACE", "1"), ("DRIVE", "2 9 9"), ("STOP", "2")] {
      expect prof.ask(verb, rest) == "ERR no_run"
    }

    _ = ann.ask("STOP", "2")
    expect prof.ask("REVIEW", "ann 2") == ann.ask("TRACE", "2")
    expect ann.ask("REVIEW", "ann 2") == "ERR forbidden"

    // Roles are as the roster now has them, and an attempt stays when its student leaves.
    expect start_with_roster("prof 0 {token_of("prof")}\nbob 1 {token_of("bob")}\n") is none
    expect log_in("prof").ask("REVIEW", "ann 2") == "ERR forbidden"
    expect log_in("bob").ask("REVIEW", "ann 2").ends_with(" task=quiz attempt=1")
  })
}

test "an instructor gets the same pages of an attempt as its student, and a classmate gets none" {
  with_server(() => {
    (prof, ann) = (log_in("prof"), log_in("ann"))
    _ = prof.ask("ASSIGN", lab1)
    _ = ann.make_attempt("lab1", 11s)
    for from in ["", "29", "999"] {
      expect prof.ask("REVIEW", "ann 1 {from}") == ann.ask("TRACE", "1 {from}")
    }

    expect log_in("bob").ask("REVIEW", "ann 1") == "ERR forbidden"
  })
}

test "another instructor's attempt can be reviewed and their practice can't, and they have no mark" {
  with_plain_lab1(() => {
    (prof, ta) = (log_in("prof"), log_in("ta"))
    expect ta.make_attempt("lab1") == 1
    _ = ta.ask("START")
    _ = ta.ask("DRIVE", "2 1 0")
    expect ta.ask("STOP", "2") == "ENDED run=2 why=stopped"

    page = ta.ask("TRACE", "1")
    expect page.starts_with("PAGE run=1 ") and prof.ask("REVIEW", "ta 1") == page
    expect prof.ask("REVIEW", "ta 2") == "ERR no_run"
    expect ta.all_lines("MARKS", "lab1")
      == ["mark ann used=0 best=0 run=0", "mark bob used=0 best=0 run=0"]
  })
}
