// A finished run on its way to the disk, which may be full or stalled.
import tasks
import server/scenarios { set_disk_fault, wait }
import ./helpers { log_in, log_in_many, number, with_server }

with scenarios

test "a delayed command's reply can't pass for that of a STOP which isn't saved" {
  with_server(() => {
    ann = log_in("ann")
    _ = ann.ask("START", "delay=200")
    set_disk_fault(:full)
    expect ann.ask("DRIVE", "1 1 0", limit: 1ms) == ""
    expect ann.ask("STOP", "1") == "ERR not_saved"
    expect ann.next_reply() == "ERR not_saved"
  })
}

test "while the disk is full, others drive on, and a finished run waits to be saved" {
  with_server(() => {
    ann = log_in("ann")
    bob = log_in("bob")
    _ = ann.ask("START")
    _ = bob.ask("START")
    set_disk_fault(:full)
    expect ann.ask("STOP", "1") == "ERR not_saved"
    expect ann.ask("START") == "ERR not_saved"
    expect ann.ask("TRACE", "1") == "ERR not_saved"
    expect bob.ask("DRIVE", "1 1 0").starts_with("READING")

    set_disk_fault(:ok)
    wait(10s)
    expect ann.ask("RUNS") == "SAVED first=1 last=1"
    expect number(ann.ask("START"), "run") == 2
  })
}

test "a disk that stalls holds up no motor commands, and requests don't pile up behind it" {
  with_server(() => {
    ann = log_in("ann")
    bob = log_in("bob")
    _ = ann.ask("START")
    _ = bob.ask("START")
    set_disk_fault(:slow(8s))
    for _ in 0..3 { expect ann.ask("STOP", "1") == "ERR not_saved" }
    expect bob.ask("DRIVE", "1 1 0").starts_with("READING")

    set_disk_fault(:ok)
    wait(20s)
    expect ann.ask("STOP", "1") == "ENDED run=1 why=stopped"
  })
}

test "STOPs and STARTs that cross save the run once, and don't lose the next" {
  with_server(() => {
    clients = log_in_many(4, "ann")
    _ = clients[0].ask("START")
    _ = clients[0].ask("DRIVE", "1 1 0")
    _ = simulate(only: [], () => tasks.map_index(4, i => {
      if i < 2 { clients[i].ask("STOP", "1") } else { clients[i].ask("START") }
    }))

    expect number(clients[0].ask("START"), "run") == 2
    expect clients[0].ask("STOP", "2") == "ENDED run=2 why=stopped"
    expect clients[0].ask("RUNS") == "SAVED first=1 last=2"
  })
}
