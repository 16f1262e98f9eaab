// Proves that what the lab tells a student doesn't depend on anyone else's bench. Nothing calls
// this.
part of lab

// All that a request can ask of the lab. Add a case for each new method that takes a student.
pub type Question =
  | start(Setup, tilt: Angle, knocks: List<Knock>, first_number: RunNumber)
  | has_bench
  | is_on_bench(RunNumber)
  | route(RunNumber)
  | drive(RunNumber, Command)
  | stop(RunNumber)
  | needs_saving
  | unsaved_attempts(TaskName)
  | has_saved(RunNumber)

type Outcome =
  | replied(Reply)
  | refused(Refusal)
  | has_bench(Bool)
  | is_on_bench(Bool)
  | route(Route?)
  | needs_saving(Bool)
  | runs(List<(Text, RunNumber)>)
  | has_saved(Bool)

fn Lab.outcome(edit self, student: Str, question: Question, now: MonotonicTime) -> Outcome
    fails nothing {
  match question {
    :start(setup, tilt, knocks, first_number) =>
      :replied(@start(student, setup, tilt, knocks, first_number))
    :has_bench => :has_bench(@has_bench(student))
    :is_on_bench(number) => :is_on_bench(@is_on_bench(student, number))
    :route(number) => :route(@route(student, number))
    :drive(number, command) =>
      :replied(@drive(student, number, command, now) catch reason { return :refused(reason) })
    :stop(number) => :replied(@stop(student, number, now) catch reason { return :refused(reason) })
    :needs_saving => :needs_saving(@needs_saving(student, now))
    :unsaved_attempts(task) => :runs(@unsaved_attempts(task, [student], now))
    :has_saved(number) => :has_saved(@has_saved([(student, number)]))
  }
}

// Two labs that agree on this student's bench give them the same reply or refusal, whatever else is
// in them. They then still agree on it, so the same goes for every later request.
pub fn others_make_no_difference(
  edit one: Lab,
  edit other: Lab,
  student: Str,
  question: Question,
  now: MonotonicTime,
) -> ProofOnly<Bool> fails nothing {
  claim result

  spec agreed = identical(one.benches.get(student), other.benches.get(student))
  first = one.outcome(student, question, now)
  second = other.outcome(student, question, now)
  proof_only(
    if agreed {
      identical(first, second) and identical(one.benches.get(student), other.benches.get(student))
    }
  )
}
