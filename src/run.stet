// One try at balancing: a rig that follows the clock, and the trace of what it does.
must only panic explicitly

import ./cart { Launch }
import ./pole { Angle, Knock }
import ./rig { Command, Rig, Verdict }
import ./trace { Sample, Trace, run_ticks, ticks_per_knock, ticks_per_sample }

pub type Ending = time_up | stopped | shutdown

// The rig is held still until the first command, so a lost or slow start costs nothing.
pub type Phase = waiting | running(since: MonotonicTime) | ended(Ending)

pub type Run {
  pub readonly rig: Rig,
  pub readonly trace: Trace,
  pub readonly phase: Phase = :waiting,
  planned_knocks: List<Knock>,  // No reply may show these before they've come.
}
  // Whenever the guardian is driving, the trace has an intervention to show for it.
  // It reaches up to the present.
  claim if @rig.is_guardian_driving {
    @trace.interventions.last() is some(last) and last.start + last.length == @trace.elapsed
  }
  claim @trace.elapsed < run_ticks or @phase is :ended(_)
  // Until it ends, it has had a new command exactly if its clock is going.
  claim @phase is :ended(_) or (@phase is :waiting) == (@rig.newest.sequence == 0)
  claim every method { @planned_knocks == old @planned_knocks }

// Whether the guardian's latest spell, and nothing else in the list, has gained this many ticks and
// replaced commands. If it has only just taken over, that spell is a new one, which starts then and
// names the newest command.
pub spec fn records_spell(before: Run, after: Run, ticks: Int, replaced: Int) -> Bool {
  (was, now) = (before.trace.interventions, after.trace.interventions)
  last = now.last() else return false
  if before.rig.is_guardian_driving {
    ongoing = was.last() else return false
    now[..now.size - 1] == was[..was.size - 1]
      and last.start == ongoing.start
      and last.cause == ongoing.cause
      and last.length == ongoing.length + ticks
      and last.replaced == ongoing.replaced + replaced
  } else {
    now[..now.size - 1] == was
      and last.start == before.trace.elapsed
      and last.cause == after.rig.newest
      and last.length == ticks
      and last.replaced == replaced
  }
}

// How many ticks a run should have had by `now`: one for every whole 10 ms since its first command,
// up to a minute. It never goes back, and stands still once it has ended.
pub spec fn ticks_by(run: Run, now: MonotonicTime) -> Int {
  :running(since) = run.phase else return run.trace.elapsed
  max(min((now - since).ms() / 10, 6000), run.trace.elapsed)
}

// The pole gets one of `planned_knocks` every 5 seconds, for as long as they last.
pub fn new(tilt: Angle, planned_knocks: [Knock], launch: Launch) -> Run {
  claim result.planned_knocks == planned_knocks

  // The cart is at its launch, which has cost no effort, and which the pole hasn't felt.
  claim cart.is_at_launch(result.rig.cart, launch) and result.phase is :waiting
  claim result.trace.effort == 0 and identical(result.rig.pole, pole.at_rest(tilt))

  Run { rig: rig.new(tilt, launch), trace: trace.new(), planned_knocks }
}

// Whether a command has started the clock, even if the run ended before its first tick.
pub fn Run.has_begun(self) -> Bool { @rig.newest.sequence > 0 }

// Whether the run is over at `now`, even if it hasn't been caught up that far.
pub fn Run.has_ended_by(self, now: MonotonicTime) -> Bool {
  claim result == (@phase is :ended(_) or ticks_by(self, now) == 6000)

  match @phase {
    :waiting => false
    :running(since) => ticks_between(since, now) >= run_ticks
    :ended(_) => true
  }
}

fn ticks_between(start: MonotonicTime, end: MonotonicTime) -> Int {
  (end - start).ms() / cart.tick_ms
}

// Simulates every whole tick up to `now`. Nobody can see a rig between requests, so doing this when
// one arrives gives the same result as ticking all along.
pub fn Run.catch_up(edit self, now: MonotonicTime) {
  claim @rig.newest == old @rig.newest
  claim if old @phase is not :running(_) { identical(self, old self) }

  // The run keeps real time, and only a full minute ends it.
  claim @trace.elapsed == ticks_by(old self, now)
  claim @phase
    == if old @phase is :running(_) and @trace.elapsed == 6000 {
      Phase.ended(:time_up)
    } else {
      old @phase
    }

  // A student who has lost the motor can't gain anything by waiting.
  claim if old @rig.is_guardian_driving {
    @rig.is_guardian_driving and @trace.balanced == old @trace.balanced
  }

  :running(since) = @phase else return
  ticks_due = ticks_between(since, now)
  while @phase is not :ended(_) and @trace.elapsed < ticks_due { @tick() }
}

// `catch_up` in a form that a claim can call.
pub fn caught_up(take run: Run, now: MonotonicTime) -> Run {
  run.catch_up(now)
  run
}

spec fn pushed(before: Run, after: Run) -> Int {
  after.rig.cart.velocity - before.rig.cart.velocity
}

fn Run.tick(edit self) {
  require @phase is not :ended(_)

  // The trace follows the rig tick for tick.
  claim Rig.tick.calls.size == 1

  // A knock comes just before the tick that begins at each multiple of 5 s, and is recorded.
  claim if old @trace.elapsed % 500 == 0
      and @planned_knocks.get(old @trace.elapsed / 500 - 1) is some(knock) {
    @trace.knocks == old @trace.knocks + [knock]
      and identical(@rig.pole, rig.swung(rig.knocked(old @rig.pole, knock), pushed(old self, self)))
  } else {
    @trace.knocks == old @trace.knocks
      and identical(@rig.pole, rig.swung(old @rig.pole, pushed(old self, self)))
  }

  // A tick under the guardian goes to an intervention, and adds nothing to the score or the effort.
  // Any other tick scores exactly if the pole is balanced.
  claim @trace.elapsed == old @trace.elapsed + 1
  claim if @rig.is_guardian_driving {
    @trace.guardian_ticks() == old @trace.guardian_ticks() + 1
      and @trace.balanced == old @trace.balanced
      and @trace.effort == old @trace.effort
  } else {
    @trace.guardian_ticks() == old @trace.guardian_ticks()
      and @trace.balanced == old @trace.balanced + if @rig.pole.is_balanced() { 1 } else { 0 }
      and @trace.effort == old @trace.effort + @rig.newest.push.abs()
  }

  // A takeover is always recorded, with its time and the command that was cut off.
  claim if @rig.is_guardian_driving {
    records_spell(old self, self, ticks: 1, replaced: 0)
  } else {
    @trace.interventions == old @trace.interventions
  }

  if @trace.elapsed % ticks_per_knock == 0
      and @planned_knocks.get(@trace.elapsed / ticks_per_knock - 1) is some(knock) {
    @rig.knock(knock)
    @trace.add_knock(knock)
  }

  was_guardian_driving = @rig.is_guardian_driving
  push = @rig.tick()
  if @rig.is_guardian_driving {
    if not was_guardian_driving { @trace.begin_intervention(@rig.newest) }
    @trace.add_guardian_tick()
  } else {
    @trace.add_student_tick(push, @rig.pole.is_balanced())
  }

  if @trace.elapsed % ticks_per_sample == 0 {
    @trace.add_sample(Sample {
      reading: @rig.read(),
      push: i16(push),
      is_guardian_driving: @rig.is_guardian_driving,
    })
  }

  if @trace.elapsed == run_ticks { @phase = :ended(:time_up) }
}

// Offers a command to the rig, which the caller has caught up to `now`.
pub fn Run.accept(edit self, command: Command, now: MonotonicTime) -> Verdict {
  require @phase is not :ended(_)

  // An old or repeated command changes nothing, and doesn't even start the clock.
  claim (result is :stale) == (command.sequence <= old @rig.newest.sequence)
  claim if result is :stale { identical(self, old self) } else { @rig.newest == command }

  // A command that would leave too little room is reported, both in the verdict and in the trace.
  claim (result is :braking)
    == (result is not :stale and not cart.leaves_room(old @rig.cart, command.push))
  claim if result is :braking {
    @rig.is_guardian_driving and @trace.interventions.last() is some(last) and last.replaced > 0
  }

  claim if result is :braking {
    records_spell(old self, self, ticks: 0, replaced: 1)
  } else {
    @trace.interventions == old @trace.interventions
  }

  // A command with room to spare takes the motor back.
  claim if result is :applied { not @rig.is_guardian_driving }

  // The first command starts the clock, and no later one resets it.
  claim @phase
    == if old @phase is :waiting and result is not :stale { Phase.running(now) } else { old @phase }

  // No time passes, so nothing moves or scores.
  claim @trace.balanced == old @trace.balanced and @trace.effort == old @trace.effort
  claim @trace.elapsed == old @trace.elapsed
  claim @rig.cart == old @rig.cart and identical(@rig.pole, old @rig.pole)

  was_guardian_driving = @rig.is_guardian_driving
  verdict = @rig.accept(command)
  if verdict is :braking {
    if not was_guardian_driving { @trace.begin_intervention(command) }
    @trace.add_replaced_command()
  }

  if verdict is not :stale and @phase is :waiting { @phase = :running(now) }
  verdict
}

// `accept` in a form that a claim can call.
pub fn offered(take run: Run, command: Command, now: MonotonicTime) -> Run {
  require run.phase is not :ended(_)

  _ = run.accept(command, now)
  run
}

// Ends the run at `now`, unless it has ended already, and returns what ended it.
pub fn Run.end(edit self, ending: Ending, now: MonotonicTime) -> ignorable Ending {
  claim @phase == :ended(result)

  // Whatever ends it, the trace runs right up to that moment.
  claim identical(@trace, caught_up(old self, now).trace)
  claim @trace.elapsed == ticks_by(old self, now)
  claim result == if caught_up(old self, now).phase is :ended(earlier) { earlier } else { ending }

  @catch_up(now)
  if @phase is :ended(earlier) { return earlier }
  @phase = :ended(ending)
  ending
}

// `end` in a form that a claim can call.
pub fn ended(take run: Run, ending: Ending, now: MonotonicTime) -> Run {
  run.end(ending, now)
  run
}
