// A page of a long reply, such as a trace or a sheet: as many of its lines as fit in a datagram.
must only panic explicitly

// With its heading, a page fits in 1,200 bytes, which any path carries without fragments.
pub const max_body_size = 1100

// It holds the lines from `from` up to `next`.
pub type Page { pub readonly from: Size, pub readonly next: Int, pub readonly body: Text = "" }

pub fn starting_at(from: Size) -> Page { Page { from, next: from } }

// Returns false if there's no room for the line. The first is always taken, so that a reader who
// keeps asking gets to the end.
pub fn Page.add(edit self, line: Str) -> Bool {
  require @next < Int.max_value()

  if @next > @from and @body.size + line.size > max_body_size { return false }
  @body.add(line)
  @next += 1
  true
}

// The page under a heading that says where to go on, and how many lines the whole reply has.
pub fn Page.text(self, title: Str, lines: Int) -> Text {
  "{title} from={@from} next={@next} lines={lines}\n{@body}"
}
