// Setting and closing tasks.
import tasks
import server/scenarios { set_disk_fault, wait }
import ./helpers { lab1, lab1_closed, lab1_open, log_in, log_in_after, log_in_many, with_server }

with scenarios

test "an instructor sets a task once, and closes it for good" {
  with_server(() => {
    prof = log_in("prof")
    ann = log_in("ann")
    expect prof.ask("ASSIGN", lab1) == lab1_open
    expect prof.ask("ASSIGN", "{lab1} loss=0") == lab1_open
    expect ann.ask("TASK", "lab1") == lab1_open
    expect prof.ask("ASSIGN", "lab1 attempts=3 delay=40 knock=800") == "ERR taken"
    expect prof.ask("ASSIGN", "{lab1} loss=1") == "ERR taken"
    for wrong in [
      "lab1 attempts=11",
      "lab1 delay=40",
      "lab1 attempts=2 knock=2001",
      "Lab1 attempts=2",
    ] {
      expect prof.ask("ASSIGN", wrong) == "ERR syntax"
    }

    expect ann.ask("ASSIGN", lab1) == "ERR forbidden"
    expect ann.ask("ASSIGN", "lab2 attempts=1") == "ERR forbidden"
    expect ann.ask("CLOSE", "lab1") == "ERR forbidden"
    expect ann.ask("TASK", "lab2") == "ERR no_task" and prof.ask("CLOSE", "lab2") == "ERR no_task"
    expect ann.ask("TASK", "lab1") == lab1_open

    for _ in 0..2 { expect prof.ask("CLOSE", "lab1") == lab1_closed }
    again = log_in_after(:power_cut, "prof")
    expect again.ask("ASSIGN", lab1) == lab1_closed
    expect again.ask("ASSIGN", "lab2 attempts=1")
      == "TERMS task=lab2 state=open attempts=1 delay=0 loss=0 knock=0"
  })
}

test "a change to a task isn't shown until the disk takes it, and holds up no motor commands" {
  fault = each(scenarios.DiskFault.full, scenarios.DiskFault.slow(8s))
  with_server(() => {
    prof = log_in("prof")
    ann = log_in("ann")
    _ = ann.ask("START")
    for (verb, rest, terms) in [("ASSIGN", lab1, lab1_open), ("CLOSE", "lab1", lab1_closed)] {
      set_disk_fault(fault)
      for _ in 0..2 { expect prof.ask(verb, rest) == "ERR not_saved" }
      expect prof.ask("ASSIGN", "lab1 attempts=3") == "ERR not_saved"
      expect ann.ask("TASK", "lab1") == "ERR not_saved"
      expect ann.ask("DRIVE", "1 1 0", limit: 1ms).starts_with("READING")

      set_disk_fault(:ok)
      wait(20s)
      expect ann.ask("TASK", "lab1") == terms
    }
  })
}

test "of several terms that arrive together for one name, exactly one is set" {
  with_server(() => {
    clients = log_in_many(3, "prof")
    replies = simulate(
      only: [],
      () => tasks.map_index(3, i => clients[i].ask("ASSIGN", "lab1 attempts={i + 1}")),
    )
    expect replies.count(reply => reply == "ERR taken") == 2
    expect replies.has(clients[0].ask("TASK", "lab1"))
  })
}
