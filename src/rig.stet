// A cart, its pole and its guardian. This is the only module that drives the motor.
must only panic explicitly

import ./cart { Cart, Launch, Push, leaves_room, slowed }
import ./pole { Angle, Knock, Pole }

// A run's commands are numbered upward from 1. Gaps are fine, since datagrams get lost.
pub type Sequence = Int where it >= 0

pub data Command { sequence: Sequence, push: Push }

// What became of a command.
pub type Verdict =
  | applied  // The motor holds it until the next one.
  | braking  // It would have left too little room, so the guardian is braking instead.
  | stale    // It was old or a repeat, and was ignored.

pub type Rig {
  pub readonly cart: Cart,
  pub readonly pole: Pole,
  pub readonly newest: Command = Command { sequence: 0, push: 0 },
  pub readonly is_guardian_driving: Bool = false,
}
  // A sequence number that has once been old stays old.
  claim every method { @newest.sequence >= old @newest.sequence }

// The cart is already rolling, so the pole feels nothing of its launch.
pub fn new(tilt: Angle, launch: Launch) -> Rig {
  Rig { cart: cart.new(launch), pole: pole.at_rest(tilt) }
}

// Decides who drives from the next tick on. Nothing moves until then.
pub fn Rig.accept(edit self, command: Command) -> Verdict {
  // An old or repeated command changes nothing at all, and any other becomes the newest.
  claim (result is :stale) == (command.sequence <= old @newest.sequence)
  claim if result is :stale { identical(self, old self) } else { @newest == command }

  // A new command is replaced by braking exactly when it would leave too little room.
  claim if result is not :stale {
    (result is :braking) == not leaves_room(old @cart, command.push)
      and (result is :braking) == @is_guardian_driving
  }

  claim @cart == old @cart and identical(@pole, old @pole)

  if command.sequence <= @newest.sequence { return :stale }
  @newest = command
  @is_guardian_driving = @cart.after_push(command.push) is none
  if @is_guardian_driving { :braking } else { :applied }
}

// Moves everything on by one tick, and returns the push that the motor gave. The guardian looks
// ahead again each time, since a command that was safe when it came stops being so if it's held.
// Once it has taken over, only a new command takes the motor back.
pub fn Rig.tick(edit self) -> Push {
  claim @is_guardian_driving
    == (old @is_guardian_driving or not leaves_room(old @cart, old @newest.push))

  // The motor either brakes or obeys the newest command.
  claim @cart.velocity == old @cart.velocity + result
  claim @cart.position == old @cart.position + @cart.velocity
  claim if @is_guardian_driving {
    @cart.velocity == slowed(old @cart.velocity)
  } else {
    result == @newest.push
  }

  // The pole feels what the cart really did, and so never a command that was replaced by braking.
  claim identical(@pole, swung(old @pole, result))

  claim @newest == old @newest

  push = if not @is_guardian_driving and @cart.after_push(@newest.push) is some(next) {
    @cart = next
    @newest.push
  } else {
    @is_guardian_driving = true
    @cart.brake()
  }

  @pole.swing(push)
  push
}

// `Pole.swing` in a form that a claim can call.
pub fn swung(take hinged: Pole, push: Push) -> Pole {
  hinged.swing(push)
  hinged
}

pub fn Rig.knock(edit self, knock: Knock) {
  // Only the pole feels it.
  claim identical(@pole, knocked(old @pole, knock))
  claim @cart == old @cart and @newest == old @newest
  claim @is_guardian_driving == old @is_guardian_driving

  @pole.knock(knock)
}

// `Pole.knock` in a form that a claim can call.
pub fn knocked(take hinged: Pole, knock: Knock) -> Pole {
  hinged.knock(knock)
  hinged
}

// ## Sensors

const position_step = 5  // mm
const angle_step = 5     // mrad

// All that a student can see of the rig: millimeters from the middle of the rail, and milliradians
// from upright.
pub data Reading { position: i16, angle: i16 }

pub fn Rig.read(self) -> Reading {
  // Each is the nearest multiple of 5.
  claim result.position % 5 == 0 and (result.position * 10_000 - @cart.position).abs() <= 25_000
  claim result.angle % 5 == 0 and (result.angle - @pole.milliradians()).abs() <= 2

  Reading {
    position: i16(nearest_step(@cart.position, position_step * cart.units_per_mm) * position_step),
    angle: i16(nearest_step(@pole.milliradians(), angle_step) * angle_step),
  }
}

// Rounds halves away from zero, so that neither side is favored.
fn nearest_step(value: cart.Position, step: Int) -> Int {
  require 0 < step <= cart.rail_end

  (value.abs() + step / 2) / step * value.sign()
}
