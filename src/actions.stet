// Carries out the requests of a student who has logged in.
import shared_state
import ./archive { RunNumber, database }
import ./lab { Benches }
import ./link { Link }
import ./pole { Angle }
import ./protocol { Action, Refusal, Reply }
import ./rig { Command }
import ./saving

// Returns none if the run's link lost the request or its reply.
pub fn perform(student: Str, action: Action) -> Reply? fails Refusal {
  match action {
    :start(link) => start(student, link)
    :drive(number, command) => drive(student, number, command)
    :stop(number) => stop(student, number)
    :list_runs => list_runs(student)
    :fetch_trace(number, from_line) => fetch_trace(student, number, from_line)
  }
}

fn start(student: Str, link: Link) -> Reply fails Refusal {
  if not saving.wait_for_save(student) { fail :not_saved }
  first_number = database.state().next_number(student)
  tilt = random_tilt()
  shared_state.change(Benches, (all, _) => all.start(student, link, tilt, first_number))
}

// Only motor commands and their replies go over the link, so a student can always stop a run.
fn drive(student: Str, number: RunNumber, command: Command) -> Reply? fails Refusal {
  link = shared_state.read(Benches, all => all.link(student, number)) else fail :no_run
  if not link.carry() { return none }
  reply =
    shared_state.change(Benches, (all, _) => all.drive(student, number, command, Clock.monotonic()))
  if link.carry() { reply } else { none }
}

// Replies once the run is on disk.
fn stop(student: Str, number: RunNumber) -> Reply fails Refusal {
  reply = shared_state.change(Benches, (all, _) => all.stop(student, number, Clock.monotonic()))
  if not saving.wait_for_save(student) { fail :not_saved }
  reply
}

fn list_runs(student: Str) -> Reply {
  (first, last) = database.state().span(student) else return :none_saved
  :saved(first, last)
}

// Only a run that's on disk is shown, so what a student has seen can't be lost.
fn fetch_trace(student: Str, number: RunNumber, from_line: Size) -> Reply fails Refusal {
  is_on_bench = shared_state.read(Benches, all => all.link(student, number)) is not none
  if is_on_bench and not saving.wait_for_save(student) { fail :not_saved }
  if database.state().record(student, number) is some(record) {
    return :page(number, record, from_line)
  }

  if is_on_bench { :busy(number) } else { fail :no_run }
}

// The pole never starts upright, so doing nothing doesn't balance it.
fn random_tilt() -> Angle {
  size = 20 + Random.below(31)
  if Random.below(2) == 0 { size } else { -size }
}
