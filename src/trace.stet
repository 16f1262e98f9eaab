// The record of one run: its score, its effort, its interventions, its knocks and samples of its
// motion.
must only panic explicitly

import server/store
import ./cart { Push }
import ./pole { Knock }
import ./rig { Command, Reading }

// A run lasts a minute.
pub const run_ticks = 60_000 / cart.tick_ms
pub const ticks_per_sample = 50 / cart.tick_ms
pub const ticks_per_knock = 5000 / cart.tick_ms

pub type Ticks = Int where 0 <= it <= run_ticks

pub fn milliseconds(ticks: Ticks) -> Int { ticks * cart.tick_ms }

// One unbroken spell of the guardian's control.
pub data Intervention {
  start: Ticks,
  cause: Command,  // The command that would have left too little room.
  length: Ticks = 0,
  replaced: Size = 0,  // How many commands were answered with `braking`.
}

// The rig at the end of a tick, and what its motor did in that tick.
pub data Sample { reading: Reading, push: i16, is_guardian_driving: Bool }

pub type Trace {
  pub readonly elapsed: Ticks = 0,
  pub readonly balanced: Ticks = 0,  // This is the score.
  pub readonly effort: Int = 0,      // The size of the student's push, added up over the ticks.
  pub readonly interventions: List<Intervention> = [],
  pub readonly samples: List<Sample> = [],
  pub readonly knocks: List<Knock> = [],  // The first came at 5 s, the next at 10 s, and so on.
}
  // The score never includes any of the guardian's time.
  claim @balanced + @interventions.sum(each => each.length) <= @elapsed
  claim 0 <= @effort <= @elapsed * cart.max_push

pub Trace is store.Row

pub fn new() -> Trace { Trace {} }

pub fn Trace.guardian_ticks(self) -> Ticks { @interventions.sum(each => each.length) }

pub fn Trace.add_student_tick(edit self, push: Push, is_balanced: Bool) {
  require @elapsed < run_ticks

  @elapsed += 1
  if is_balanced { @balanced += 1 }
  @effort += push.abs()
}

pub fn Trace.begin_intervention(edit self, cause: Command) {
  @interventions.push(Intervention { start: @elapsed, cause })
}

pub fn Trace.add_guardian_tick(edit self) {
  require @elapsed < run_ticks and not @interventions.is_empty()

  @elapsed += 1
  @interventions[@interventions.size - 1].length += 1
}

pub fn Trace.add_replaced_command(edit self) {
  require not @interventions.is_empty()

  @interventions[@interventions.size - 1].replaced += 1
}

pub fn Trace.add_sample(edit self, sample: Sample) { @samples.push(sample) }

pub fn Trace.add_knock(edit self, knock: Knock) { @knocks.push(knock) }
