// Knocks to the pole.
import server/scenarios { wait }
import ./helpers { log_in, number, with_server }

with scenarios

test "a knock of 0 is the default, and isn't mentioned" {
  with_server(() => {
    ann = log_in("ann")
    for options in ["knock=0", ""] {
      expect ann.ask("START", options) == "STARTED run=1 delay=0 loss=0"
    }

    expect ann.ask("START", "knock=1") == "BUSY run=1"
    _ = ann.ask("DRIVE", "1 1 0")
    wait(6s)
    _ = ann.ask("STOP", "1")
    lines = ann.trace(1)
    expect lines[0].ends_with(" delay=0 loss=0") and lines[1].starts_with("sample 50 ")
  })
}

// Of 220 knocks, 110 go each way on average, and 100 of the 200 pairs in a row differ. Both have a
// standard deviation of about 7.
test "a full run has 11 knocks, whose directions follow no pattern" {
  with_server(() => {
    ann = log_in("ann")
    runs = List.filled_by(20, i => {
      expect ann.ask("START", "knock=2000") == "STARTED run={i + 1} delay=0 loss=0 knock=2000"
      _ = ann.ask("DRIVE", "{i + 1} 1 0")
      wait(1m)
      page = ann.ask("TRACE", "{i + 1}").lines().map(line => "{line}")
      expect page[0].ends_with(" lines=1212") and page[1].ends_with(" loss=0 knock=2000")
      List.filled_by(11, n => {
        expect page[n + 2].starts_with("knock t={(n + 1) * 5000} ")
        number(page[n + 2], "spin")
      })
    })

    expect runs.all(spins => spins.all(spin => spin.abs() == 2000))
    expect 75 <= runs.sum(spins => spins.count(spin => spin > 0)) <= 145
    turns = runs.sum(spins => List.filled_by(10, n => spins[n] != spins[n + 1]).count(it => it))
    expect 65 <= turns <= 135 and Set.of(runs).size >= 17
  })
}
