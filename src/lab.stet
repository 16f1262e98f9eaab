// The state that requests share: a bench for each student, which holds their latest run.
import shared_state { SharedState, Table, Visitor }
import ./link { Link }
import ./pole { Angle }
import ./protocol { Refusal, Reply, RunNumber }
import ./rig { Command }
import ./run { Run }

pub shared port Benches = SharedState<Lab>

data Bench { number: RunNumber, link: Link, run: Run }

pub type Lab { benches: Table<Text, Bench> = Table() }

fn Lab.visit_tables(edit self, edit visitor: Visitor) { @benches.visit(edit visitor) }

pub fn new() -> SharedState<Lab> { shared_state.new(Lab {}, Lab.visit_tables) }

// Sets up the student's next run. A late or repeated START never disturbs the one on the bench.
pub fn Lab.start(edit self, student: Str, link: Link, tilt: Angle, now: MonotonicTime) -> Reply {
  var number = 1
  if edit @benches.get_to_edit(student) is some(bench) {
    bench.run.catch_up(now)
    match bench.run.phase {
      :waiting if bench.link == link => return :started(bench.number, link)
      :waiting | :running(_) => return :busy(bench.number)
      :ended(_) => number = bench.number + 1
    }
  }

  @benches.put(student, Bench { number, link, run: run.new(tilt) })
  :started(number, link)
}

pub fn Lab.link(self, student: Str, number: RunNumber) -> Link? {
  bench = try @benches.get(student)
  if bench.number == number { bench.link } else { none }
}

pub fn Lab.drive(
  edit self,
  student: Str,
  number: RunNumber,
  command: Command,
  now: MonotonicTime,
) -> Reply fails Refusal {
  edit bench = @bench_to_edit(student, number)
  bench.run.catch_up(now)
  if bench.run.phase is :ended(ending) { return :ended(number, ending) }

  verdict = bench.run.accept(command, now)
  :reading(protocol.Feedback {
    run: number,
    sequence: command.sequence,
    verdict,
    time: bench.run.trace.elapsed,
    reading: bench.run.rig.read(),
    interventions: bench.run.trace.interventions.size,
  })
}

pub fn Lab.stop(edit self, student: Str, number: RunNumber, now: MonotonicTime) -> Reply
    fails Refusal {
  edit bench = @bench_to_edit(student, number)
  :ended(number, bench.run.end(:stopped, now))
}

// A datagram names its run, so one that's left over from an earlier run can't touch this one.
fn Lab.bench_to_edit(edit self, student: Str, number: RunNumber) -> edit Bench fails Refusal {
  edit bench = @benches.get_to_edit(student) else fail :no_run
  if bench.number != number { fail :no_run }
  bench
}
