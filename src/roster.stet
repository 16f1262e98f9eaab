// Reads the roster. The rest of the lab tells students apart by name, so no two may share one.
import io
import server/config

const instructor_role = 1

pub type Roster {
  pub readonly tokens: config.Tokens,
  pub readonly students: List<Text>,  // In byte order.
  instructors: Set<Text>,
}

pub fn Roster.is_instructor(self, name: Str) -> Bool { @instructors.has(name) }

// `config.Tokens` lets a name have several tokens and doesn't say how many, so this reads the file
// a second time for its names. A pipe would be empty by then.
pub fn read(file: Path) -> Roster {
  if io.stat(file) is some(stat) and stat.kind is not :file {
    fail config.invalid("--roster", "it has to be an ordinary file")
  }

  tokens = config.tokens_from_file(file)
  if repeated_name(io.read(file).utf8_lossy()) is some(name) {
    fail config.invalid("--roster", "{name} is on two lines, and each student needs their own name")
  }

  instructors = Set.of(tokens.names_with(instructor_role))
  Roster { tokens, students: tokens.names().filter(name => not instructors.has(name)), instructors }
}

fn repeated_name(text: Str) -> Text? {
  var names = Set<Text>()
  for line in text.trim_prefix("\u{feff}").lines() {
    name = line.words().first() else continue
    if not name.starts_with("#") and not names.add(name) { return name }
  }

  none
}
