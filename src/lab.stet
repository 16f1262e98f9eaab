// The state that requests share: a bench for each student, which holds their latest run.
part privacy

import shared_state { SharedState, Table, Visitor }
import ./archive { Record, RunNumber }
import ./cart
import ./grading { Attempt, Setup, TaskName }
import ./link { Link }
import ./pole { Angle, Knock }
import ./protocol { Feedback, Refusal, Reply }
import ./rig { Command }
import ./run { Ending, Run, caught_up, offered }

pub shared port Benches = SharedState<Lab>

data Bench { number: RunNumber, setup: Setup, run: Run, is_saved: Bool = false }

pub type Lab { benches: Table<Text, Bench> = Table() }

fn Lab.visit_tables(edit self, edit visitor: Visitor) { @benches.visit(edit visitor) }

pub fn new() -> SharedState<Lab> { shared_state.new(Lab {}, Lab.visit_tables) }

spec fn leaves_others_alone(before: Lab, after: Lab, student: Str) -> Bool {
  every other: Text {
    other == student or identical(after.benches.get(other), before.benches.get(other))
  }
}

// Sets up the student's next run. A late or repeated START never disturbs the one on the bench.
// `first_number` is for a student who hasn't had a run since the server started.
pub fn Lab.start(
  edit self,
  student: Str,
  setup: Setup,
  tilt: Angle,
  knocks: [Knock],
  first_number: RunNumber,
) -> Reply {
  claim leaves_others_alone(old self, self, student)

  // A run keeps its bench until it's on disk, and then a START always gives a fresh one.
  claim if (old @benches).get(student) is some(was) and not was.is_saved {
    identical(self, old self)
      and (result == :busy(was.number) or result == :started(was.number, setup))
  } else {
    result is :started(started, _) and identical(@benches.at(student), Bench {
      number: started,
      setup,
      run: run.new(tilt, knocks, setup.conditions.launch),
    })
  }

  // STARTED, even for a repeat, tells of a run that's waiting, and was set up just as it says.
  claim if result is :started(started, shown) {
    bench = @benches.at(student)
    shown == setup
      and bench.number == started
      and bench.setup == setup
      and bench.run.phase is :waiting
  }

  var number = first_number
  if @benches.get(student) is some(bench) {
    if not bench.is_saved {
      is_repeat = bench.run.phase is :waiting and bench.setup == setup
      return if is_repeat { :started(bench.number, setup) } else { :busy(bench.number) }
    }

    number = bench.number + 1
  }

  @benches.put(student, Bench {
    number,
    setup,
    run: run.new(tilt, knocks, setup.conditions.launch),
  })

  :started(number, setup)
}

// Whether the student has set up a run since the server started.
pub fn Lab.has_bench(self, student: Str) -> Bool {
  claim result == (@benches.get(student) is not none)

  @benches.has(student)
}

// Whether this is the run on the student's bench, and so their latest.
pub fn Lab.is_on_bench(self, student: Str, number: RunNumber) -> Bool {
  claim result == (@benches.get(student)?.number == number)

  @benches.get(student) is some(bench) and bench.number == number
}

// What a command has to pass on its way to the rig: the run's link, and the task that has to be
// open if the command would begin an attempt.
pub data Route { link: Link, task_to_begin: TaskName? }

// Returns none if the run isn't on the bench.
pub fn Lab.route(self, student: Str, number: RunNumber) -> Route? {
  claim (result is not none) == (@benches.get(student)?.number == number)
  claim if result is some(route) {
    bench = @benches.at(student)
    route.link == bench.setup.conditions.link
      and route.task_to_begin
        == if bench.run.phase is :waiting { bench.setup.planned_attempt?.task } else { none }
  }

  bench = try @benches.get(student)
  if bench.number != number { return none }
  Route {
    link: bench.setup.conditions.link,
    task_to_begin: if bench.run.phase is :waiting {
      bench.setup.planned_attempt?.task
    } else {
      none
    },
  }
}

// Whether this reading tells the truth about a command, given the run before and after it.
spec fn reports(feedback: Feedback, command: Command, before: Run, after: Run) -> Bool {
  is_new = command.sequence > before.rig.newest.sequence
  has_room = cart.leaves_room(before.rig.cart, command.push)
  is_verdict_true = match feedback.verdict {
    :stale => not is_new and identical(after, before)
    :applied => is_new and has_room and not after.rig.is_guardian_driving
    :braking => is_new and not has_room and after.rig.is_guardian_driving
  }

  is_verdict_true
    and feedback.sequence == command.sequence
    and feedback.time == after.trace.elapsed
    and feedback.reading == after.rig.read()
    and feedback.interventions == after.trace.interventions.size
}

pub fn Lab.drive(
  edit self,
  student: Str,
  number: RunNumber,
  command: Command,
  now: MonotonicTime,
) -> Reply fails Refusal {
  claim leaves_others_alone(old self, self, student)

  // Nobody sees the pole of a run on a task for free. Once there's a reading, the attempt has
  // begun.
  claim if succeeds and result is :reading(_) {
    bench = @benches.at(student)
    bench.setup.planned_attempt is none or bench.run.rig.newest.sequence > 0
  }

  // A command is refused exactly if it isn't for the student's latest run, or would leave a run on
  // a task still waiting. It then changes nothing.
  claim if not old @is_on_bench(student, number) {
    fails Refusal.no_run
  } else if command.sequence == 0 and (old @route(student, number))?.task_to_begin is not none {
    fails Refusal.not_begun
  } else {
    succeeds
  }

  claim if fails {
    identical(@benches.get(student), (old @benches).get(student))
  }

  // The rig is brought up to the present and offered the command, even a stale one, and the reply
  // says how it then stands.
  claim if succeeds {
    was = (old @benches).at(student)
    bench = @benches.at(student)
    present = caught_up(was.run, now)
    identical(bench, Bench { ..was, run: bench.run })
      and if present.phase is :ended(ending) {
        result == :ended(number, ending) and identical(bench.run, present)
      } else {
        identical(bench.run, offered(present, command, now))
          and result is :reading(feedback)
          and feedback.run == number
          and reports(feedback, command, present, bench.run)
      }
  }

  if command.sequence == 0 and @route(student, number)?.task_to_begin is not none {
    fail :not_begun
  }

  edit bench = @bench_to_edit(student, number)
  bench.run.catch_up(now)
  if bench.run.phase is :ended(ending) { return :ended(number, ending) }

  verdict = bench.run.accept(command, now)
  :reading(Feedback {
    run: number,
    sequence: command.sequence,
    verdict,
    time: bench.run.trace.elapsed,
    reading: bench.run.rig.read(),
    interventions: bench.run.trace.interventions.size,
  })
}

pub fn Lab.stop(edit self, student: Str, number: RunNumber, now: MonotonicTime) -> Reply
    fails Refusal {
  claim leaves_others_alone(old self, self, student)
  claim fails == not old @is_on_bench(student, number)
  claim if succeeds {
    was = (old @benches).at(student)
    bench = @benches.at(student)
    identical(bench, Bench { ..was, run: run.ended(was.run, :stopped, now) })
      and bench.run.phase is :ended(ending)
      and result == :ended(number, ending)
  }

  edit bench = @bench_to_edit(student, number)
  :ended(number, bench.run.end(:stopped, now))
}

// A datagram names its run, so one that's left over from an earlier run can't touch this one.
fn Lab.bench_to_edit(edit self, student: Str, number: RunNumber) -> edit Bench fails Refusal {
  edit bench = @benches.get_to_edit(student) else fail :no_run
  if bench.number != number { fail :no_run }
  bench
}

// ## Saving

fn Bench.needs_saving(self, now: MonotonicTime) -> Bool { @run.has_ended_by(now) and not @is_saved }

// The attempt that the run counts as once it's over, which is none for practice.
fn Bench.counted_attempt(self) -> Attempt? {
  if @run.has_begun() and @run.phase is not :ended(:shutdown) {
    @setup.planned_attempt
  } else {
    none
  }
}

pub fn Lab.needs_saving(self, student: Str, now: MonotonicTime) -> Bool {
  claim if @benches.get(student) is some(bench) and bench.run.phase is :ended(_) {
    result == not bench.is_saved
  }

  @benches.get(student) is some(bench) and bench.needs_saving(now)
}

pub fn Lab.students_to_save(self, now: MonotonicTime) -> List<Text> {
  @benches.keys_where((_, bench) => bench.needs_saving(now))
}

// Whether this is an attempt at the task that has ended, even if its minute ran out in silence.
spec fn is_ended_attempt(bench: Bench, task: TaskName, now: MonotonicTime) -> Bool {
  bench.setup.planned_attempt?.task == task and match bench.run.phase {
    :waiting | :ended(:shutdown) => false
    :running(_) => run.ticks_by(bench.run, now) == 6000
    :ended(_) => bench.run.rig.newest.sequence > 0
  }
}

// The runs that a sheet of these students would be missing.
pub fn Lab.unsaved_attempts(
  self,
  task: TaskName,
  students: [Text],
  now: MonotonicTime,
) -> List<(Text, RunNumber)> {
  // None is left out.
  claim every student in students {
    if @benches.get(student) is some(bench) and is_ended_attempt(bench, task, now) {
      bench.is_saved or result.has((student, bench.number))
    }
  }

  // Nothing else holds the sheet up.
  claim every (student, number) in result {
    students.has(student)
      and @benches.get(student) is some(bench)
      and bench.number == number
      and is_ended_attempt(bench, task, now)
  }

  students.filter_map(student => {
    bench = try @benches.get(student)
    if not bench.needs_saving(now) or bench.counted_attempt()?.task != task { return none }
    (student, bench.number)
  })
}

// A run that has left its bench was saved first.
pub fn Lab.has_saved(self, runs: [(Text, RunNumber)]) -> Bool {
  claim result == every (student, number) in runs {
    if @benches.get(student) is some(bench) and bench.number == number { bench.is_saved }
  }

  not runs.any(
    ((student, number)) => @benches.get(student) is some(bench)
      and bench.number == number
      and not bench.is_saved
  )
}

// This is for a student whose run needs saving. That run keeps the bench until `mark_saved`.
pub fn Lab.finished_run(edit self, student: Str, now: MonotonicTime) -> (RunNumber, Record) {
  claim leaves_others_alone(old self, self, student)

  // What's saved is this student's run, right up to its end.
  claim (old @benches).get(student) is some(was)
    and result.0 == was.number
    and result.1.conditions() == was.setup.conditions
    and identical(result.1.trace, caught_up(was.run, now).trace)
    and caught_up(was.run, now).phase == :ended(result.1.ending)

  // It's an attempt exactly if it was set up as one, had a new command, and wasn't cut short by a
  // shutdown.
  claim (old @benches).get(student) is some(was)
    and if was.run.rig.newest.sequence > 0 and result.1.ending is not :shutdown {
      result.1.attempt == was.setup.planned_attempt
    } else {
      result.1.attempt is none
    }

  edit bench = @benches.at_to_edit(student)
  bench.run.catch_up(now)
  :ended(ending) = bench.run.phase else panic("a run that needs saving has ended")
  (bench.number, Record(bench.setup.conditions, ending, bench.run.trace, bench.counted_attempt()))
}

pub fn Lab.mark_saved(edit self, student: Str) {
  claim leaves_others_alone(old self, self, student)
  claim identical(@benches.at(student), Bench { ..(old @benches).at(student), is_saved: true })

  @benches.at_to_edit(student).is_saved = true
}

pub fn Lab.end_all(edit self, ending: Ending, now: MonotonicTime) {
  for student in @benches.keys() { @benches.at_to_edit(student).run.end(ending, now) }
}
