// Who is on the roster, and in what role.
import server/scenarios { checkpoint }
import ./helpers { lab1, lab1_open, log_in, start_with_roster, token_of, with_server }

with scenarios

test "a roster that gives two students one name is refused, and the log says which" {
  with_server(() => {
    since = checkpoint()
    expect start_with_roster("alex 0 {token_of("one")}\nalex 0 {token_of("two")}\n") == 2
    expect since.was_logged("alex")
  })
}

// Some of these names nearly match, or begin with another.
const roster_names: List<Text> = ["an", "ann", "Ann", "zoë"]

type RosterLine { name_index: Int where 0 <= it < 4, role: Int where 0 <= it <= 1 }
type RosterLines = List<RosterLine> where it.size <= 4

test "whatever the roster, no two of its tokens share a run" (lines: RosterLines) {
  names = lines.map(line => roster_names[line.name_index])
  var text = "# The class\n"
  for i, line in lines { text.add("{names[i]} {line.role} {token_of("line-{i}")}\n") }

  with_server(() => {
    if start_with_roster(text) is some(code) {
      expect code == 2 and Set.of(names).size < lines.size
      return
    }

    for i in 0..lines.size {
      client = log_in("line-{i}")
      expect client.ask("RUNS") == "SAVED none"
      expect client.ask("STOP", "1") == "ERR no_run"
      expect client.ask("START") == "STARTED run=1 delay=0 loss=0"
      expect client.ask("STOP", "1") == "ENDED run=1 why=stopped"
    }
  })
}

test "only role 1 is an instructor" {
  role = each(0, 1, 2, 11)
  with_server(() => {
    expect start_with_roster("dee {role} {token_of("dee")}\n") is none
    expect log_in("dee").ask("ASSIGN", lab1) == if role == 1 { lab1_open } else { "ERR forbidden" }
  })
}
