// Moves finished runs and changes to tasks into the archive. Each stays where it is until it's on
// disk, so a failed save is tried again.
//
// Requests never write to the store themselves. A write can't be interrupted, so they would pile up
// without limit behind a disk that stalls.
import serving
import shared_state
import tasks
import ./archive { RunNumber }
import ./grading { TaskName }
import ./lab { Benches, Lab }
import ./pending { Pending }

const max_wait = 1s
const work_added = tasks.Notify.new()

// Each of the three waits below has its own way to be woken.
const run_waiters = tasks.Notify.new()      // For each student, when their run is saved.
const task_waiters = tasks.Notify.new()     // For each task, when its change is saved.
const attempt_waiters = tasks.Notify.new()  // All together, when anyone's run is saved.

type Unsaved = run(student: Text) | task(TaskName)

// If the student's run has ended, waits for it to be saved. Returns false if that takes too long.
pub fn wait_for_run(student: Str) -> Bool {
  claim if result { last Lab.needs_saving(_, student, _) returned false }

  if not has_unsaved_run(student) { return true }
  work_added.wake_all()
  run_waiters.derive_from_text(student).wait_until(max_wait, () => not has_unsaved_run(student))
}

// The same, for a task that's being set or closed.
pub fn wait_for_task(name: TaskName) -> Bool {
  claim if result { last pending.Changes.has(_, name) returned false }

  if not has_unsaved_change(name) { return true }
  work_added.wake_all()
  task_waiters.derive_from_text(name).wait_until(max_wait, () => not has_unsaved_change(name))
}

// The same, for the attempts at a task that these students have ended by now. It doesn't wait for
// later ones too, since a busy class may always have one that isn't saved.
pub fn wait_for_attempts(task: TaskName, students: [Text]) -> Bool {
  claim before Lab.unsaved_attempts(_, _, _, now) {
    last Clock.monotonic returned time and time == now
  }

  claim if result {
    any Lab.unsaved_attempts(_, asked, names, _) returned ended {
      asked == task
        and names == students
        and last Lab.has_saved(_, runs) returned true
        and runs == ended
    }
  }

  ended = shared_state.read(Benches, all => all.unsaved_attempts(task, students, Clock.monotonic()))
  if are_saved(ended) { return true }
  work_added.wake_all()
  attempt_waiters.wait_until(max_wait, () => are_saved(ended))
}

// Runs until it's canceled. It looks every second, since a run can end while its student is silent.
pub fn keep_saving() {
  while not tasks.is_canceled() {
    has_work = work_added.wait_until(1s, () => not all_unsaved().is_empty())
    if has_work and not save_all() { _ = tasks.sleep(1s) }
  }
}

// For a shutdown. Returns whether everything is on disk.
pub fn end_and_save_all() -> Bool {
  shared_state.change(Benches, (all, _) => all.end_all(:shutdown, Clock.monotonic()))
  save_all()
}

fn has_unsaved_run(student: Str) -> Bool {
  shared_state.read(Benches, all => all.needs_saving(student, Clock.monotonic()))
}

fn are_saved(runs: [(Text, RunNumber)]) -> Bool {
  shared_state.read(Benches, all => all.has_saved(runs))
}

fn has_unsaved_change(name: TaskName) -> Bool { shared_state.read(Pending, all => all.has(name)) }

fn all_unsaved() -> List<Unsaved> {
  students = shared_state.read(Benches, all => all.students_to_save(Clock.monotonic()))
  names = shared_state.read(Pending, all => all.names())
  students.map(student => Unsaved.run(student)) + names.map(name => Unsaved.task(name))
}

// The saves run together so that they share a sync. Returns whether they all succeeded.
fn save_all() -> Bool {
  outcomes = tasks.map(all_unsaved(), unsaved => {
    tasks.isolated(() => match unsaved {
      :run(student) => save_run(student)
      :task(name) => save_task(name)
    }) catch e {
      if serving.allow_log_lines(1, 1, Clock.now().ms()) > 0 {
        Log.line("couldn't save a {if unsaved is :run(_) { "run" } else { "task" }}: {e}")
      }

      return false
    }

    true
  })

  not outcomes.has(false)
}

fn save_run(student: Str) {
  // A run is filed under its own student and number, just as it left the bench.
  claim before archive.save(owner, number, record) {
    owner == student
      and any Lab.finished_run(_, who, _) returned finished {
        who == student and finished == (number, record)
      }
  }

  // It only gives up the bench once it's on disk.
  claim before Lab.mark_saved(_, who) { who == student and archive.save returned _ }

  (number, record) =
    shared_state.change(Benches, (all, _) => all.finished_run(student, Clock.monotonic()))
  archive.save(student, number, record)
  shared_state.change(Benches, (all, tx) => {
    all.mark_saved(student)
    tx.wake_all(run_waiters.derive_from_text(student))
    tx.wake_all(attempt_waiters)
  })
}

fn save_task(name: TaskName) {
  // A change only stops being pending once it's on disk.
  claim before pending.Changes.mark_saved(_, saved) {
    saved == name and archive.save_task(name) returned _
  }

  archive.save_task(name, shared_state.read(Pending, all => all.task(name)))
  shared_state.change(Pending, (all, tx) => {
    all.mark_saved(name)
    tx.wake_all(task_waiters.derive_from_text(name))
  })
}
