// The finished runs and the tasks, which are kept on disk.
import server/rules
import server/saved_state
import server/store
import ./conditions { Conditions, KnockSize }
import ./grading { Task, TaskName }
import ./link { Link }
import ./run { Ending }
import ./trace { Trace }

// A student's older runs make way for new ones, so that nobody can fill the store.
pub const kept_runs = 200

// Each student's runs are numbered from 1.
pub type RunNumber = Int where it >= 1

pub data Record { link: Link, ending: Ending, trace: Trace, knock: KnockSize = 0 }

pub fn Record.conditions(self) -> Conditions { Conditions { link: @link, knock: @knock } }

pub type Archive {
  runs: store.Table<(Text, Int), Record> = store.Table(),
  tasks: store.Table<Text, Task> = store.Table(),
}

pub Archive is store.Tables

pub const database = saved_state.Database<Archive>.new()

pub Archive is saved_state.Stored {
  fn rules(before: Archive, after: Archive, edit tx: saved_state.Tx) {
    are_kept = after.runs.all_changes(before.runs, ((student, number), was, now) => {
      was is none or (now is none and after.runs.has((student, number + kept_runs)))
    })

    kept = tx.keeps_rule("a saved run never changes, and only goes to make room", are_kept)
    proved require kept

    are_fixed = after.tasks.all_changes(before.tasks, (_, was, now) => {
      earlier = was else return true
      now is some(later) and earlier.may_become(later)
    })

    fixed = tx.keeps_rule("a task's terms never change, and it never reopens", are_fixed)
    proved require fixed
  }
}

pub fn Archive.record(self, student: Str, number: RunNumber) -> Record? {
  claim result == @runs.row((student, number))

  @runs.get((student, number))
}

// The student's oldest and newest runs. They have all those in between too.
pub fn Archive.span(self, student: Str) -> (RunNumber, RunNumber)? {
  // Both ends are the student's own runs, so it says nothing about anyone else's.
  claim if result is some((first, last)) {
    @runs.row((student, first)) is not none and @runs.row((student, last)) is not none
  }

  claim every number: Int {
    if @runs.row((student, number)) is not none {
      result is some((first, last)) and first <= number <= last
    }
  }

  (_, first) = try @runs.all().under(student).limit(1).keys().first()
  (_, last) = try @runs.all().under(student).reversed().limit(1).keys().first()
  (first, last)
}

pub fn Archive.next_number(self, student: Str) -> RunNumber {
  (_, last) = @span(student) else return 1
  last + 1
}

// Adding a run again does nothing, so a save whose outcome is unknown can be repeated.
fn Archive.add(edit self, student: Str, number: RunNumber, record: Record) {
  // A new run is stored as it was given, and nobody else's runs are touched.
  claim if number >= old @next_number(student) { @runs.row((student, number)) == record }
  claim every other: Text {
    every n: Int {
      other == student or @runs.row((other, n)) == (old @runs).row((other, n))
    }
  }

  if number < @next_number(student) { return }
  @runs.insert((student, number), record)
  @runs.remove((student, number - kept_runs))
}

// Returns once the run is on disk.
pub fn save(student: Str, number: RunNumber, record: Record) {
  claim before Archive.add(_, owner, added_number, added) {
    owner == student and added_number == number and added == record
  }

  claim if succeeds {
    Archive.add called and saved_state.Database.change returned _
  }

  database.change(rules.no_caller(), (archive, _) => archive.add(student, number, record))
}

// ## Tasks

pub fn Archive.task(self, name: TaskName) -> Task? {
  claim result == @tasks.row(name)

  @tasks.get(name)
}

// Sets a new task, or closes one. As with a run, doing that again changes nothing.
fn Archive.put_task(edit self, name: TaskName, task: Task) {
  if @tasks.get(name) is some(was) and not was.may_become(task) { return }
  @tasks.put(name, task)
}

// Returns once the task is on disk.
pub fn save_task(name: TaskName, task: Task) {
  database.change(rules.no_caller(), (archive, _) => archive.put_task(name, task))
}
