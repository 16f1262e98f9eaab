// What makes a run harder: a bad network, and knocks to the pole.
import ./link { Link }
import ./pole { Knock }
import ./trace { run_ticks, ticks_per_knock }

pub type KnockSize = Int where 0 <= it <= pole.max_knock

pub data Conditions { link: Link = Link {}, knock: KnockSize = 0 }

pub fn Conditions.describe(self) -> Text {
  if @knock == 0 { @link.describe() } else { "{@link.describe()} knock={@knock}" }
}

// A full run's knocks. Each direction is drawn by itself, so earlier ones say nothing about it.
pub fn Conditions.random_knocks(self) -> List<Knock> {
  claim result.size == if @knock == 0 { 0 } else { 11 }
  claim every knock in result { knock.abs() == @knock }

  var knocks = List<Knock>()
  if @knock == 0 { return knocks }
  for _ in 1..run_ticks / ticks_per_knock {
    knocks.push(if Random.below(2) == 0 { @knock } else { -@knock })
  }

  knocks
}
