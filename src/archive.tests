import ./grading { Terms }

const lab1 = Terms { attempts: 2, conditions: Conditions {} }

fn record(ending: Ending) -> Record { Record { link: Link {}, ending, trace: trace.new() } }

test "each student keeps their newest runs, whatever the others do" {
  var archive = Archive {}
  archive.add("an", 1, record(:stopped))
  for number in 1..=kept_runs { archive.add("ann", number, record(:stopped)) }
  expect archive.span("ann") == (1, 200)

  archive.add("ann", 201, record(:stopped))
  expect archive.span("ann") == (2, 201)
  expect archive.span("an") == (1, 1)
  expect archive.span("bob") is none and archive.next_number("bob") == 1
}

fn attempt(number: grading.AttemptCount) -> Record {
  Record { ..record(:stopped), attempt: Attempt { task: "lab1", number } }
}

test "attempts outlast the newest runs, and aren't counted among them" {
  var archive = Archive {}
  for number in 1..=403 {
    run = if number == 2 {
      attempt(1)
    } else if number == 203 {
      attempt(2)
    } else {
      record(:stopped)
    }

    for _ in 0..2 { archive.add("ann", number, run) }
    expect archive.span("ann") == (max(number - 199, 1), number)
  }

  expect archive.runs.size() == 202
  expect archive.record("ann", 2) == attempt(1) and archive.record("ann", 203) == attempt(2)
  expect archive.scores_of("lab1", "ann").map(score => score.run) == [2, 203]
}

test "a repeated save changes nothing" {
  var archive = Archive {}
  archive.add("ann", 1, record(:stopped))
  archive.add("ann", 1, record(:shutdown))
  expect archive.runs.all().values() == [record(:stopped)]
}

// Whether the store's rule lets this edit through, when all that's saved is Ann's first run.
fn is_allowed(make_edit: fn(edit Archive)) -> Bool {
  var before = Archive {}
  before.add("ann", 1, record(:stopped))
  is_allowed_after(before, make_edit)
}

fn is_allowed_after(before: Archive, make_edit: fn(edit Archive)) -> Bool {
  var after = copy before, tx = saved_state.fake_tx("", Moment.epoch())
  make_edit(edit after)
  saved_state.run_rules(before, after, edit tx)
  tx.broken_rule is none
}

test "the store lets a task close, and refuses any other change to it" {
  task = Task { terms: lab1, is_closed: each(false, true) }
  var before = Archive {}
  before.put_task("lab1", task)

  expect is_allowed_after(before, archive => archive.tasks.put("lab1", Task {
    ..task,
    is_closed: true,
  }))

  expect is_allowed_after(before, archive => archive.tasks.put("lab1", Task { terms: lab1 }))
    == not task.is_closed
  expect not is_allowed_after(before, archive => archive.tasks.remove("lab1"))
  other = each(
    Terms { ..lab1, attempts: 3 },
    Terms { ..lab1, conditions: Conditions { knock: 1 } },
    Terms { ..lab1, conditions: Conditions { launch: Launch { speed: 1 } } },
  )
  expect not is_allowed_after(before, archive => archive.tasks.put("lab1", Task {
    ..task,
    terms: other,
  }))
}

test "the store refuses an attempt that's outside its terms, and keeps those that it has" {
  var before = Archive {}
  before.put_task("lab1", Task { terms: lab1 })
  before.add("ann", 1, attempt(1))
  expect is_allowed_after(before, archive => archive.add("ann", 2, attempt(2)))
  expect not is_allowed_after(before, archive => archive.add("ann", 2, attempt(1)))
  expect not is_allowed_after(before, archive => archive.add("ann", 2, Record {
    ..attempt(2),
    knock: 1,
  }))

  expect not is_allowed_after(before, archive => archive.add("ann", 2, Record {
    ..attempt(2),
    launch: each(Launch { position: 1 }, Launch { speed: 1 }),
  }))

  expect not is_allowed_after(before, archive => archive.runs.put(("ann", 2), attempt(2)))

  before.add("ann", 2, attempt(2))
  expect not is_allowed_after(before, archive => archive.add("ann", 3, attempt(3)))
  expect not is_allowed_after(before, archive => archive.scores.remove(("lab1", "ann")))
  stolen = [Score { run: 1, balanced: 0 }]
  expect not is_allowed_after(before, archive => archive.scores.put(("lab1", "bob"), stolen))
  expect not is_allowed_after(before, archive => {
    archive.runs.put(("ann", 201), record(:stopped))
    archive.runs.remove(("ann", 1))
  })
}

test "the store refuses to change a run, or to remove it except for its student's 201st" {
  expect is_allowed(archive => archive.runs.put(("ann", 2), record(:shutdown)))
  expect not is_allowed(archive => archive.runs.put(("ann", 1), record(:shutdown)))

  newer = each(("ann", 200), ("ann", 201), ("bob", 201))
  is_removed = is_allowed(archive => {
    archive.runs.put(newer, record(:stopped))
    archive.runs.remove(("ann", 1))
  })

  expect is_removed == (newer == ("ann", 201))
}
