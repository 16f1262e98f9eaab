// Carries out the requests of a student who has logged in.
import shared_state
import ./lab { Benches }
import ./link { Link }
import ./pole { Angle }
import ./protocol { Action, Refusal, Reply, RunNumber }
import ./rig { Command }

// Returns none if the run's link lost the request or its reply.
pub fn perform(student: Str, action: Action) -> Reply? fails Refusal {
  match action {
    :start(link) => start(student, link)
    :drive(number, command) => drive(student, number, command)
    :stop(number) => stop(student, number)
  }
}

fn start(student: Str, link: Link) -> Reply {
  tilt = random_tilt()
  shared_state.change(Benches, (all, _) => all.start(student, link, tilt, Clock.monotonic()))
}

// Only motor commands and their replies go over the link, so a student can always stop a run.
fn drive(student: Str, number: RunNumber, command: Command) -> Reply? fails Refusal {
  link = shared_state.read(Benches, all => all.link(student, number)) else fail :no_run
  if not link.carry() { return none }
  reply =
    shared_state.change(Benches, (all, _) => all.drive(student, number, command, Clock.monotonic()))
  if link.carry() { reply } else { none }
}

fn stop(student: Str, number: RunNumber) -> Reply fails Refusal {
  shared_state.change(Benches, (all, _) => all.stop(student, number, Clock.monotonic()))
}

// The pole never starts upright, so doing nothing doesn't balance it.
fn random_tilt() -> Angle {
  size = 20 + Random.below(31)
  if Random.below(2) == 0 { size } else { -size }
}
