fn record(ending: Ending) -> Record { Record { link: Link {}, ending, trace: trace.new() } }

test "each student keeps their newest runs, whatever the others do" {
  var archive = Archive {}
  archive.add("an", 1, record(:stopped))
  for number in 1..=kept_runs { archive.add("ann", number, record(:stopped)) }
  expect archive.span("ann") == (1, 200)

  archive.add("ann", 201, record(:stopped))
  expect archive.span("ann") == (2, 201)
  expect archive.span("an") == (1, 1)
  expect archive.span("bob") is none and archive.next_number("bob") == 1
}

test "a repeated save changes nothing" {
  var archive = Archive {}
  archive.add("ann", 1, record(:stopped))
  archive.add("ann", 1, record(:shutdown))
  expect archive.runs.all().values() == [record(:stopped)]
}
