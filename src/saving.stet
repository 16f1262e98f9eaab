// Moves finished runs from the benches to the archive. A run stays on its bench until it's on disk,
// so a failed save is tried again.
import serving
import shared_state
import tasks
import ./archive
import ./lab { Benches }

const save_timeout = 2s

// Saves the student's run if it has ended. Returns false if that run isn't known to be on disk.
pub fn save_if_ended(student: Str) -> Bool {
  (number, record) = shared_state.change(
    Benches,
    (all, _) => all.to_save(student, Clock.monotonic()),
  ) else return true
  tasks.limit_waits(save_timeout, () => archive.save(student, number, record)) catch e {
    if serving.allow_log_lines(1, 1, Clock.now().ms()) > 0 { Log.line("couldn't save a run: {e}") }
    return false
  }

  shared_state.change(Benches, (all, _) => all.mark_saved(student, number))
  true
}

// Saves the runs that end while their students are silent, until it's canceled.
pub fn keep_saving() {
  while tasks.sleep(1s) is :woke { _ = save_all_ended() }
}

// For a shutdown. Returns whether every run is on disk.
pub fn end_and_save_all() -> Bool {
  shared_state.change(Benches, (all, _) => all.end_all(:shutdown, Clock.monotonic()))
  save_all_ended()
}

fn save_all_ended() -> Bool {
  students = shared_state.read(Benches, all => all.students_to_save(Clock.monotonic()))
  tasks
    .map(students, student => tasks.isolated(() => save_if_ended(student)) catch stop {
      Log.line("saving a run was stopped: {stop}")
      false
    })
    .all(is_saved => is_saved)
}
