// Moves finished runs from the benches to the archive. A run stays on its bench until it's on disk,
// so a failed save is tried again.
//
// Requests never write to the store themselves. A write can't be interrupted, so they would pile up
// without limit behind a disk that stalls.
import serving
import shared_state
import tasks
import ./archive
import ./lab { Benches, Lab }

const max_wait = 1s
const run_ended = tasks.Notify.new()
const run_saved = tasks.Notify.new()

// If the student's run has ended, waits for it to be saved. Returns false if that takes too long.
pub fn wait_for_save(student: Str) -> Bool {
  claim if result { last Lab.needs_saving(_, student, _) returned false }

  if not needs_saving(student) { return true }
  run_ended.wake_all()
  run_saved.derive_from_text(student).wait_until(max_wait, () => not needs_saving(student))
}

// Runs until it's canceled. It looks every second, since a run can end while its student is silent.
pub fn keep_saving() {
  while not tasks.is_canceled() {
    has_work = run_ended.wait_until(1s, () => not students_to_save().is_empty())
    if has_work and not save_all_ended() { _ = tasks.sleep(1s) }
  }
}

// For a shutdown. Returns whether every run is on disk.
pub fn end_and_save_all() -> Bool {
  shared_state.change(Benches, (all, _) => all.end_all(:shutdown, Clock.monotonic()))
  save_all_ended()
}

fn needs_saving(student: Str) -> Bool {
  shared_state.read(Benches, all => all.needs_saving(student, Clock.monotonic()))
}

fn students_to_save() -> List<Text> {
  shared_state.read(Benches, all => all.students_to_save(Clock.monotonic()))
}

// The saves run together so that they share a sync. Returns whether they all succeeded.
fn save_all_ended() -> Bool {
  outcomes = tasks.map(students_to_save(), student => {
    tasks.isolated(() => save(student)) catch e {
      if serving.allow_log_lines(1, 1, Clock.now().ms()) > 0 {
        Log.line("couldn't save a run: {e}")
      }

      return false
    }

    true
  })

  not outcomes.has(false)
}

fn save(student: Str) {
  // A run is filed under its own student and number, just as it left the bench.
  claim before archive.save(owner, number, record) {
    owner == student
      and any Lab.finished_run(_, who, _) returned finished {
        who == student and finished == (number, record)
      }
  }

  // It only gives up the bench once it's on disk.
  claim before Lab.mark_saved(_, who) { who == student and archive.save returned _ }

  (number, record) =
    shared_state.change(Benches, (all, _) => all.finished_run(student, Clock.monotonic()))
  archive.save(student, number, record)
  shared_state.change(Benches, (all, tx) => {
    all.mark_saved(student)
    tx.wake_all(run_saved.derive_from_text(student))
  })
}
