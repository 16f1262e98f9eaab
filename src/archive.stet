// The finished runs and the tasks, which are kept on disk.
import server/rules
import server/saved_state
import server/store
import ./cart { Launch }
import ./conditions { Conditions, KnockSize }
import ./grading { Attempt, Mark, Score, Task, TaskName }
import ./link { Link }
import ./run { Ending }
import ./trace { Trace }

// A student's older practice runs make way for new ones, so that nobody can fill the store.
pub const kept_runs = 200

// Each student's runs are numbered from 1.
pub type RunNumber = Int where it >= 1

// A finished run, as it's saved. Its conditions are three loose fields, and not a `Conditions`,
// because older data folders have them that way: `link` came first, and the fields with defaults
// were added later. `new` and `conditions` convert between the two shapes.
pub data Record {
  link: Link,
  ending: Ending,
  trace: Trace,
  knock: KnockSize = 0,
  launch: Launch = Launch {},
  attempt: Attempt? = none,  // This is none for a practice run.
}

pub fn Record.new(
  conditions: Conditions,
  ending: Ending,
  take trace: Trace,
  take attempt: Attempt?,
) -> Record {
  Conditions { link, knock, launch } = conditions
  Record { link, ending, trace, knock, launch, attempt }
}

pub fn Record.conditions(self) -> Conditions {
  Conditions { link: @link, knock: @knock, launch: @launch }
}

pub type Archive {
  runs: store.Table<(Text, Int), Record> = store.Table(),
  tasks: store.Table<Text, Task> = store.Table(),
  scores: store.Table<(Text, Text), List<Score>> = store.Table(),  // By task, and then student.
}

pub Archive is store.Tables

pub const database = saved_state.Database<Archive>.new()

pub Archive is saved_state.Stored {
  fn rules(before: Archive, after: Archive, edit tx: saved_state.Tx) {
    are_kept = after.runs.all_changes(before.runs, ((student, number), was, now) => {
      earlier = was else return true
      now is none and earlier.attempt is none and after.runs.has((student, number + kept_runs))
    })

    kept =
      tx.keeps_rule("a saved run never changes, and only practice goes, to make room", are_kept)
    proved require kept

    are_fixed = after.tasks.all_changes(before.tasks, (_, was, now) => {
      earlier = was else return true
      now is some(later) and earlier.may_become(later)
    })

    fixed = tx.keeps_rule("a task's terms never change, and it never reopens", are_fixed)
    proved require fixed

    are_earned = after.scores.all_changes(before.scores, ((task, student), was, now) => {
      added = now?.last() else return false
      now == (was else []) + [added]
        and after.runs.get((student, added.run)) is some(record)
        and record.attempt?.task == task
        and record.trace.balanced == added.balanced
    })

    earned = tx.keeps_rule("a score is that of a saved attempt, and is kept for good", are_earned)
    proved require earned

    // START only sets up an attempt that will pass this, but a proof can't follow it from there.
    are_allowed = after.runs.all_changes(before.runs, ((student, number), _, now) => {
      record = now else return true
      attempt = record.attempt else return true
      terms = before.task(attempt.task)?.terms else return false
      score = Score { run: number, balanced: record.trace.balanced }
      earlier = before.scores_of(attempt.task, student)
      after.scores_of(attempt.task, student) == earlier + [score]
        and attempt.number == earlier.size + 1
        and attempt.number <= terms.attempts
        and record.conditions() == terms.conditions
    })

    tx.guard_rule("an attempt is scored, and is within its task's terms", are_allowed)
  }
}

pub fn Archive.record(self, student: Str, number: RunNumber) -> Record? {
  claim result == @runs.row((student, number))

  @runs.get((student, number))
}

// Like `record`, but never gives a practice run.
pub fn Archive.attempt(self, student: Str, number: RunNumber) -> Record? {
  claim result
    == if @runs.row((student, number)) is some(saved) and saved.attempt is not none {
      some(saved)
    } else {
      none
    }

  record = try @runs.get((student, number))
  if record.attempt is none { none } else { record }
}

// The ends of the student's newest 200 runs. They have all those in between too.
pub fn Archive.span(self, student: Str) -> (RunNumber, RunNumber)? {
  // Both ends are the student's own runs, so it says nothing about anyone else's.
  claim if result is some((first, last)) {
    @runs.row((student, first)) is not none and @runs.row((student, last)) is not none
  }

  claim every number: Int {
    if @runs.row((student, number)) is not none {
      result is some((first, last))
        and number <= last
        and (first <= number) == (number > last - kept_runs)
    }
  }

  (_, last) = try @runs.all().under(student).reversed().limit(1).keys().first()
  (_, first) =
    try @runs.all().under(student).after((student, last - kept_runs)).limit(1).keys().first()
  (first, last)
}

pub fn Archive.next_number(self, student: Str) -> RunNumber {
  (_, last) = @span(student) else return 1
  last + 1
}

// Like `record`, but only gives the student's newest run.
pub fn Archive.record_if_newest(self, student: Str, number: RunNumber) -> Record? {
  claim if result is some(record) {
    @runs.row((student, number)) == record
      and every later: Int { later <= number or @runs.row((student, later)) is none }
  } else {
    @runs.row((student, number)) is none
      or (@span(student) is some((_, later))
        and later > number
        and @runs.row((student, later)) is not none)
  }

  (_, last) = try @span(student)
  if number == last { @record(student, number) } else { none }
}

// Adding a run again does nothing, so a save whose outcome is unknown can be repeated.
fn Archive.add(edit self, student: Str, number: RunNumber, record: Record) {
  // A new run is stored as it was given, and nobody else's runs are touched.
  claim if number >= old @next_number(student) { @runs.row((student, number)) == record }
  claim every other: Text {
    every n: Int {
      other == student or @runs.row((other, n)) == (old @runs).row((other, n))
    }
  }

  // An attempt's score is listed once, under its own task and student.
  claim every task: Text {
    every who: Text {
      was = (old @scores).row((task, who))
      if who == student and record.attempt?.task == task and number >= old @next_number(student) {
        @scores.row((task, who))
          == (was else []) + [Score { run: number, balanced: record.trace.balanced }]
      } else {
        @scores.row((task, who)) == was
      }
    }
  }

  if number < @next_number(student) { return }
  @runs.insert((student, number), record)
  if record.attempt is some(attempt) {
    score = Score { run: number, balanced: record.trace.balanced }
    @scores.put((attempt.task, student), @scores_of(attempt.task, student) + [score])
  }

  oldest = (student, number - kept_runs)
  if @runs.read(oldest, saved => saved.attempt is none) == true { @runs.remove(oldest) }
}

// Returns once the run is on disk.
pub fn save(student: Str, number: RunNumber, record: Record) {
  claim before Archive.add(_, owner, added_number, added) {
    owner == student and added_number == number and added == record
  }

  claim if succeeds {
    Archive.add called and saved_state.Database.change returned _
  }

  database.change(rules.no_caller(), (archive, _) => archive.add(student, number, record))
}

// ## Tasks

pub fn Archive.task(self, name: TaskName) -> Task? {
  claim result == @tasks.row(name)

  @tasks.get(name)
}

// The student's saved attempts at a task, oldest first.
pub fn Archive.scores_of(self, task: TaskName, student: Str) -> List<Score> {
  claim result == (@scores.row((task, student)) else [])

  @scores.get((task, student)) else []
}

pub fn Archive.marks(self, task: TaskName, students: [Text]) -> List<Mark> {
  // Each student has a line, with the best of their own scores at this task.
  claim result.size == students.size
  claim every i in 0..students.size {
    result[i].student == students[i]
      and grading.is_best(result[i], @scores.row((task, students[i])) else [])
  }

  students.map(student => grading.mark(student, @scores_of(task, student)))
}

// Sets a new task, or closes one. As with a run, doing that again changes nothing.
fn Archive.put_task(edit self, name: TaskName, task: Task) {
  if @tasks.get(name) is some(was) and not was.may_become(task) { return }
  @tasks.put(name, task)
}

// Returns once the task is on disk.
pub fn save_task(name: TaskName, task: Task) {
  database.change(rules.no_caller(), (archive, _) => archive.put_task(name, task))
}
