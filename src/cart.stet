// The cart on its rail, and the look-ahead that keeps it there.
//
// The motor is a stiff servo: it sets the cart's acceleration, whatever the pole does. Motion is in
// whole numbers, so the look-ahead is exact and needs no safety margin. Time is in ticks of 10 ms,
// and length is in units of 0.1 µm, which makes 1 mm/s² exactly one unit per tick per tick.
must not panic

pub const tick_ms = 10
pub const units_per_mm = 10_000

// How far the cart may go each way from the middle, which is 1.2 m.
pub const rail_end = 1200 * units_per_mm

// The most that the motor can do, in mm/s². It brakes just as hard.
pub const max_push = 10_000

// The motor has no speed limit, but a cart going any faster couldn't stop in the length of the
// rail.
const max_speed = 700_000

pub type Push = Int where -max_push <= it <= max_push
pub type Position = Int where -rail_end <= it <= rail_end
type Velocity = Int where -max_speed <= it <= max_speed

pub type Cart { pub readonly position: Position, pub readonly velocity: Velocity }
  // The cart is always on the rail, and can always stop on it.
  claim is_on_rail(@position) and is_on_rail(resting_place(@position, @velocity))

pub spec fn is_on_rail(position: Int) -> Bool { -12_000_000 <= position <= 12_000_000 }

// The velocity after one tick of full braking.
pub spec fn slowed(velocity: Int) -> Int {
  if velocity > 0 { max(velocity - 10_000, 0) } else { min(velocity + 10_000, 0) }
}

// Where a cart would stop if it braked from now on, worked out a tick at a time.
pub spec fn resting_place(position: Int, velocity: Int) -> Int {
  decreases velocity.abs()

  if velocity == 0 { return position }
  resting_place(position + slowed(velocity), slowed(velocity))
}

// Whether the cart could still brake within the rail after a tick of this push.
pub spec fn leaves_room(cart: Cart, push: Int) -> Bool {
  velocity = cart.velocity + push
  position = cart.position + velocity
  is_on_rail(position) and is_on_rail(resting_place(position, velocity))
}

// A speed of 1 mm/s, in units per tick.
const velocity_per_mm_s = units_per_mm * tick_ms / 1000

pub type LaunchPosition = Int where -1200 <= it <= 1200  // mm
pub type LaunchSpeed = Int where -3000 <= it <= 3000     // mm/s

// Where a cart begins, and how fast it's rolling then. The guardian couldn't save one that began
// without room to stop, so there's no such launch.
pub data Launch { position: LaunchPosition = 0, speed: LaunchSpeed = 0 }
  where can_stop(position * units_per_mm, speed * velocity_per_mm_s)

// Returns none if the cart would leave the rail even if it braked from the very start.
pub fn launch(position: LaunchPosition, speed: LaunchSpeed) -> Launch? {
  claim (result is not none) == is_on_rail(resting_place(position * 10_000, speed * 100))
  claim if result is some(it) { it.position == position and it.speed == speed }

  if not can_stop(position * units_per_mm, speed * velocity_per_mm_s) { return none }
  Launch { position, speed }
}

pub spec fn is_at_launch(cart: Cart, from: Launch) -> Bool {
  cart.position == from.position * 10_000 and cart.velocity == from.speed * 100
}

pub fn new(from: Launch) -> Cart {
  claim is_at_launch(result, from)

  Cart { position: from.position * units_per_mm, velocity: from.speed * velocity_per_mm_s }
}

// How far a cart goes while it brakes to a stop. Its speed falls by `max_push` each tick, so this
// is the sum of an arithmetic series.
fn braking_distance(speed: Int) -> Int {
  require 0 <= speed <= max_speed + max_push

  full_ticks = speed / max_push
  full_ticks * (speed % max_push) + full_ticks * (full_ticks - 1) * (max_push / 2)
}

proof fn braking_distance_is_exact(position: Int, speed: Int) {
  require 0 <= speed <= max_speed + max_push
  decreases speed
  claim resting_place(position, speed) == position + braking_distance(speed)
  claim resting_place(position, -speed) == position - braking_distance(speed)

  if speed > 0 {
    braking_distance_is_exact(position + slowed(speed), slowed(speed))
    braking_distance_is_exact(position - slowed(speed), slowed(speed))
  }
}

// Whether a cart is on the rail, and would stay on it if it braked from now on.
fn can_stop(position: Int, velocity: Int) -> Bool {
  require -2 * rail_end <= position <= 2 * rail_end
  require -max_speed - max_push <= velocity <= max_speed + max_push
  claim result == (is_on_rail(position) and is_on_rail(resting_place(position, velocity)))

  distance = braking_distance(velocity.abs())
  proof braking_distance_is_exact(position, velocity.abs())
  stop = if velocity > 0 { position + distance } else { position - distance }
  position.abs() <= rail_end and stop.abs() <= rail_end
}

// Looks ahead, and returns the cart as it would be after a tick of this push. Returns none if it
// could then no longer brake within the rail.
pub fn Cart.after_push(self, push: Push) -> Cart? {
  claim (result is not none) == leaves_room(self, push)
  claim if result is some(next) {
    next.velocity == @velocity + push and next.position == @position + next.velocity
  }

  velocity = @velocity + push
  position = @position + velocity
  if not can_stop(position, velocity) { return none }
  Cart { position, velocity }
}

// Brakes for one tick, and returns the push that it took. A cart at rest stays where it is.
pub fn Cart.brake(edit self) -> Push {
  claim @velocity == slowed(old @velocity) and @position == old @position + @velocity
  claim result == @velocity - old @velocity

  push = (-@velocity).clamp(-max_push, max_push)
  proof braking_distance_is_exact(@position + slowed(@velocity), slowed(@velocity).abs())
  @velocity += push
  @position += @velocity
  push
}
