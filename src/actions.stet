// Carries out the requests of a student who has logged in.
import shared_state
import ./lab { Benches }
import ./pole { Angle }
import ./protocol { Action, Refusal, Reply }

pub fn perform(student: Str, action: Action) -> Reply fails Refusal {
  match action {
    :start => {
      tilt = random_tilt()
      shared_state.change(Benches, (all, _) => all.start(student, tilt, Clock.monotonic()))
    }
    :drive(number, command) => {
      shared_state.change(
        Benches,
        (all, _) => all.drive(student, number, command, Clock.monotonic()),
      )
    }
    :stop(number) => {
      shared_state.change(Benches, (all, _) => all.stop(student, number, Clock.monotonic()))
    }
  }
}

// The pole never starts upright, so doing nothing doesn't balance it.
fn random_tilt() -> Angle {
  size = 20 + Random.below(31)
  if Random.below(2) == 0 { size } else { -size }
}
