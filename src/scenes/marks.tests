// The mark sheet.
import tasks
import server/scenarios { set_disk_fault, wait }
import ./helpers { log_in, number, start_with_roster, token_of, with_plain_lab1, with_server }

with scenarios

test "an instructor sees each student's mark in byte order, and a student only their own" {
  with_server(() => {
    roster = [("zoë", 0), ("prof", 1), ("ann", 2), ("Zed", 0), ("an", 0), ("éva", 0), ("ta", 1)]
    text = roster.map(((name, role)) => "{name} {role} {token_of("n{name.percent_encode()}")}\n")
    expect start_with_roster(text.join("")) is none
    (prof, ann) = (log_in("nprof"), log_in("nann"))
    _ = prof.ask("ASSIGN", "quiz attempts=1")
    for client in [prof, ann] {
      run = client.begin("quiz")
      wait(100ms)
      _ = client.ask("STOP", "{run}")
      expect client.ask("START", "task=quiz") == "ERR no_attempts"
    }

    expect prof.ask("MARKS", "quiz") == """
      SHEET task=quiz from=0 next=5 lines=5
      mark Zed used=0 best=0 run=0
      mark an used=0 best=0 run=0
      mark ann used=1 best=100 run=1
      mark zoë used=0 best=0 run=0
      mark éva used=0 best=0 run=0
      """
    expect prof.ask("MARKS", "quiz 4")
      == "SHEET task=quiz from=4 next=5 lines=5\nmark éva used=0 best=0 run=0"
    expect ann.ask("MARKS", "quiz")
      == "SHEET task=quiz from=0 next=1 lines=1\nmark ann used=1 best=100 run=1"
    expect ann.ask("MARKS", "quiz 1") == "SHEET task=quiz from=1 next=1 lines=1"
    expect ann.ask("MARKS", "exam") == "ERR no_task" and prof.ask("MARKS", "exam") == "ERR no_task"
  })
}

test "a sheet is refused while it would leave out an attempt that the disk hasn't taken" {
  with_server(() => {
    (prof, ann, bob) = (log_in("prof"), log_in("ann"), log_in("bob"))
    for name in ["lab1", "lab2"] { _ = prof.ask("ASSIGN", "{name} attempts=2") }
    _ = ann.begin("lab1")
    _ = bob.ask("START")
    _ = bob.ask("DRIVE", "1 1 0")
    blank = ["ann", "bob", "cy"].map(name => "mark {name} used=0 best=0 run=0")
    expect prof.all_lines("MARKS", "lab1") == blank

    set_disk_fault(:full)
    for client in [ann, bob] { expect client.ask("STOP", "1") == "ERR not_saved" }
    for (client, rest) in [(ann, "lab1"), (prof, "lab1"), (prof, "lab1 1")] {
      expect client.ask("MARKS", rest) == "ERR not_saved"
    }

    expect bob.all_lines("MARKS", "lab1") == [blank[1]]
    expect prof.all_lines("MARKS", "lab2") == blank

    set_disk_fault(:ok)
    wait(10s)
    line = prof.all_lines("MARKS", "lab1")[0]
    expect line.starts_with("mark ann used=1 ") and line.ends_with(" run=1")
  })
}

test "a CLOSE that's waiting for the disk doesn't hold up the sheet" {
  with_plain_lab1(() => {
    prof = log_in("prof")
    set_disk_fault(:full)
    for verb in ["CLOSE", "TASK"] { expect prof.ask(verb, "lab1") == "ERR not_saved" }
    expect prof.ask("MARKS", "lab1") == """
      SHEET task=lab1 from=0 next=2 lines=2
      mark ann used=0 best=0 run=0
      mark bob used=0 best=0 run=0
      """
  })
}

// A sync takes a while, so at every moment some attempt is waiting for one.
test "a sheet comes while a class keeps ending attempts, and has those that had ended" {
  names = List.filled_by(20, i => "s{i.zero_pad(2)}")
  roster = names.map(name => "{name} 0 {token_of(name)}\n").join("") + "prof 1 {token_of("prof")}\n"
  with_server(() => {
    expect start_with_roster(roster) is none
    prof = log_in("prof")
    _ = prof.ask("ASSIGN", "quiz attempts=10")
    clients = names.map(name => log_in(name))
    set_disk_fault(:slow(200ms))
    since = Clock.monotonic()
    (stop_times, sheets) = tasks.all(
      () => tasks.map_index(clients.size, i => {
        wait(20ms * i)
        List.filled_by(10, _ => {
          run = clients[i].begin("quiz")
          sent = Clock.monotonic()
          expect clients[i].ask("STOP", "{run}") == "ENDED run={run} why=stopped"
          sent
        })
      }),
      () => List.filled_by(5, _ => {
        wait(110ms)
        (Clock.monotonic(), prof.ask("MARKS", "quiz"))
      }),
    )

    expect stop_times.all(times => times[9] - since > 2s)
    for (asked, sheet) in sheets {
      expect sheet.starts_with("SHEET task=quiz from=0 next=20 ")
      for i, line in sheet.lines()[1..] {
        expect number(line, "used") >= stop_times[i].count(sent => sent < asked)
      }
    }
  })
}
