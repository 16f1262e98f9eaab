// The pole: a weight on a light rod, hinged to the cart and free to swing all the way around.
import math { pi, tau }
import ./cart { Push }

const gravity = 9.81  // m/s²
const length = 1.0    // m
const damping = 0.05  // The hinge's friction, per second.
const tick_seconds = F64(cart.tick_ms) / 1000.0

// The pole counts as balanced this close to upright, in radians.
const balanced_angle = 0.2

// Milliradians from upright. A positive angle leans the way that a positive push moves the cart.
pub type Angle = Int where -3142 <= it <= 3142

// A sudden change in the pole's spin, in mrad/s.
pub const max_knock = 2000
pub type Knock = Int where -max_knock <= it <= max_knock

// In radians, and radians per second.
pub type Pole { angle: F64, spin: F64 = 0.0 }

pub fn at_rest(angle: Angle) -> Pole { Pole { angle: F64(angle) / 1000.0 } }

// Moves the pole on by a tick in which the cart accelerates by `push`.
pub fn Pole.swing(edit self, push: Push) {
  acceleration = F64(push) / 1000.0
  torque = (gravity * @angle.sin() - acceleration * @angle.cos()) / length - damping * @spin

  // Updating the spin first keeps the steps from adding energy.
  @spin += torque * tick_seconds
  @angle += @spin * tick_seconds
  @angle -= tau * ((@angle + pi) / tau).floor()
}

pub fn Pole.knock(edit self, knock: Knock) { @spin += F64(knock) / 1000.0 }

pub fn Pole.is_balanced(self) -> Bool { @angle.abs() <= balanced_angle }

pub fn Pole.milliradians(self) -> Angle {
  (@angle * 1000.0).round().to_int(-3142, 3142) else panic("the angle is within half a turn")
}
