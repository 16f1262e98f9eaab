// The bad network that a student can ask for, between their controller and the rig.
import tasks

// Each delayed datagram takes memory. Half a second is most of the time that the pole takes to
// fall.
pub type DelayMs = Int where 0 <= it <= 500
pub type Percent = Int where 0 <= it <= 100

pub data Link {
  delay_ms: DelayMs = 0,  // Added to the round trip, half in each direction.
  loss: Percent = 0,      // The chance that a datagram is dropped, in each direction.
}

pub fn Link.describe(self) -> Text { "delay={@delay_ms} loss={@loss}" }

// Carries a datagram one way, and returns whether it arrived. None does once the server is
// stopping.
pub fn Link.carry(self) -> Bool {
  if Random.below(100) < @loss { return false }
  @delay_ms == 0 or tasks.sleep(Duration.from_ms(@delay_ms) / 2) is :woke
}
