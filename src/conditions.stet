// What makes a run harder: a bad network, knocks to the pole, and how the cart begins. The parts
// that are left to chance are drawn here too.
import ./cart { Launch }
import ./link { Link }
import ./pole { Angle, Knock }
import ./trace { run_ticks, ticks_per_knock }

pub type KnockSize = Int where 0 <= it <= pole.max_knock

pub data Conditions { link: Link = Link {}, knock: KnockSize = 0, launch: Launch = Launch {} }

pub fn Conditions.describe(self) -> Text {
  "{@link.describe()}{unless_zero("knock", @knock)}{@describe_launch()}"
}

// This is empty for a cart that begins at rest in the middle, and otherwise starts with a space.
pub fn Conditions.describe_launch(self) -> Text {
  unless_zero("position", @launch.position) + unless_zero("speed", @launch.speed)
}

fn unless_zero(name: Str, value: Int) -> Text {
  if value == 0 { "" } else { " {name}={value}" }
}

// The pole never starts upright, so doing nothing doesn't balance it.
pub fn random_tilt() -> Angle {
  claim 20 <= result.abs() <= 50

  size = 20 + Random.below(31)
  if Random.below(2) == 0 { size } else { -size }
}

// A full run's knocks. Each direction is drawn by itself, so earlier ones say nothing about it.
pub fn Conditions.random_knocks(self) -> List<Knock> {
  claim result.size == if @knock == 0 { 0 } else { 11 }
  claim every knock in result { knock.abs() == @knock }

  var knocks = List<Knock>()
  if @knock == 0 { return knocks }
  for _ in 1..run_ticks / ticks_per_knock {
    knocks.push(if Random.below(2) == 0 { @knock } else { -@knock })
  }

  knocks
}
