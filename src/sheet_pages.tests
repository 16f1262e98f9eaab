type NameSize = Int where 1 <= it <= 255

test "the pages of a sheet are small, and have every line once" (sizes: List<NameSize>) {
  marks = sizes.map(size => Mark {
    student: "x".repeat(size),
    used: 10,
    best: 6000,
    run: Int.max_value(),
  })

  var fetched = List<Text>()
  while fetched.size < marks.size {
    text = page("twenty-characters-20", marks, fetched.size)
    lines = text.lines()
    expect text.size <= 1200 and lines.size > 1
    for each in lines[1..] { fetched.push("{each}\n") }
    expect lines[0].ends_with(" next={fetched.size} lines={marks.size}")
  }

  expect fetched == marks.map(line)
}

expect page("a", [], 7) == "SHEET task=a from=7 next=7 lines=0\n"
