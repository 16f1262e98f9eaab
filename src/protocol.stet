// The text of the protocol. A request is one datagram of words, and so is its reply.
must only panic explicitly

import ./archive { Record, RunNumber }
import ./cart { LaunchPosition, LaunchSpeed, Push }
import ./conditions { Conditions, KnockSize }
import ./grading { AttemptCount, Mark, Setup, Task, TaskName, Terms }
import ./link { DelayMs, Link, Percent }
import ./rig { Command, Reading, Sequence, Verdict }
import ./run { Ending }
import ./sheet_pages
import ./trace { Ticks, milliseconds }
import ./trace_pages

pub const max_request_size = 512

// ## Requests

pub type Request = log_in(token: Text) | in_session(key: Text, action: Action)

pub type Action =
  | start(Conditions)
  | start_task(TaskName)
  | drive(RunNumber, Command)
  | stop(RunNumber)
  | list_runs
  | fetch_trace(run: RunNumber, from_line: Size)
  | assign(TaskName, Terms)
  | close(TaskName)
  | show_task(TaskName)
  | fetch_marks(task: TaskName, from_line: Size)
  | review(student: Text, run: RunNumber, from_line: Size)

const verbs: List<Text> = [
  "LOGIN", "START", "DRIVE", "STOP", "RUNS", "TRACE", "ASSIGN", "CLOSE", "TASK", "MARKS", "REVIEW",
]

// Whether a datagram is meant for this server. No reply begins with a verb, so two servers can't be
// tricked into answering each other forever.
pub fn is_request(datagram: [u8]) -> Bool {
  datagram.words().first() is some(word) and verbs.any(verb => verb.bytes == word)
}

pub fn parse(datagram: [u8]) -> Request? {
  words = (try datagram.utf8()).words().list()
  match words {
    ["LOGIN", token] => :log_in(token)
    ["START", key, option] if option.strip_prefix("task=") is some(name) => {
      :in_session(key, :start_task(try TaskName.of(name)))
    }
    ["START", key, ..] => :in_session(key, :start(try parse_conditions(words[2..])))
    ["DRIVE", key, number, sequence, push] => {
      :in_session(key, :drive(try parse_run(number), try parse_command(sequence, push)))
    }
    ["STOP", key, number] => :in_session(key, :stop(try parse_run(number)))
    ["RUNS", key] => :in_session(key, :list_runs)
    ["TRACE", key, number, ..] => {
      :in_session(key, :fetch_trace(try parse_run(number), try parse_from(words[3..])))
    }
    ["ASSIGN", key, name, ..] => {
      :in_session(key, :assign(try TaskName.of(name), try parse_terms(words[3..])))
    }
    ["CLOSE", key, name] => :in_session(key, :close(try TaskName.of(name)))
    ["TASK", key, name] => :in_session(key, :show_task(try TaskName.of(name)))
    ["MARKS", key, name, ..] => {
      :in_session(key, :fetch_marks(try TaskName.of(name), try parse_from(words[3..])))
    }
    ["REVIEW", key, student, number, ..] => {
      :in_session(key, :review(student, try parse_run(number), try parse_from(words[4..])))
    }
    else => none
  }
}

fn parse_conditions(options: [Str]) -> Conditions? {
  var delay_ms: DelayMs? = none, loss: Percent? = none, knock: KnockSize? = none
  var position: LaunchPosition? = none, speed: LaunchSpeed? = none
  for option in options {
    (name, value) = option.cut('=')
    number = try (try value).to_int()
    match name {
      "delay" if delay_ms is none => delay_ms = try DelayMs.of(number)
      "loss" if loss is none => loss = try Percent.of(number)
      "knock" if knock is none => knock = try KnockSize.of(number)
      "position" if position is none => position = try LaunchPosition.of(number)
      "speed" if speed is none => speed = try LaunchSpeed.of(number)
      else => return none
    }
  }

  Conditions {
    link: Link { delay_ms: delay_ms else 0, loss: loss else 0 },
    knock: knock else 0,
    launch: try cart.launch(position else 0, speed else 0),
  }
}

fn parse_terms(options: [Str]) -> Terms? {
  [attempts] = options.filter_map(option => option.strip_prefix("attempts="))[..] else return none
  Terms {
    attempts: try AttemptCount.of(try attempts.to_int()),
    conditions: try parse_conditions(options.filter(option => not option.starts_with("attempts="))),
  }
}

fn parse_run(word: Str) -> RunNumber? { RunNumber.of(try word.to_int()) }

// The line that a page starts at, which can be left out.
fn parse_from(words: [Str]) -> Size? {
  match words {
    [] => 0
    [from] => Size.of(try from.to_int())
    else => none
  }
}

fn parse_command(sequence: Str, push: Str) -> Command? {
  Command { sequence: try Sequence.of(try sequence.to_int()), push: try Push.of(try push.to_int()) }
}

// ## Replies

pub type Reply =
  | welcome(key: Text)
  | started(RunNumber, Setup)
  | busy(RunNumber)
  | reading(Feedback)
  | ended(RunNumber, Ending)
  | saved(first: RunNumber, last: RunNumber)
  | none_saved
  | page(run: RunNumber, record: Record, from_line: Size)
  | terms(TaskName, Task)
  | sheet(task: TaskName, marks: List<Mark>, from_line: Size)

// The answer to a motor command. It counts the interventions so far, so a student learns of one
// even if it came between two commands, or its reply was lost.
pub data Feedback {
  run: RunNumber,
  sequence: Sequence,
  verdict: Verdict,
  time: Ticks,
  reading: Reading,
  interventions: Size,
}

// Why a request wasn't carried out. The client is sent the case's name.
pub type Refusal =
  | syntax       // It isn't well formed, a number is out of range, or the cart couldn't stop.
  | bad_token    // The token isn't on the roster.
  | bad_key      // The key isn't one that this address was given.
  | slow_down    // There have been too many requests.
  | no_run       // The student has no such run.
  | not_saved    // The disk hasn't yet taken a finished run, or a change to a task.
  | forbidden    // Only an instructor may ask that.
  | no_task      // No task has that name.
  | taken        // A task has that name already, and other terms.
  | closed       // The task has been closed.
  | no_attempts  // The student has had all that the task allows.
  | not_begun    // A command numbered 0 came before the attempt had begun.

// A reading as README.md gives it.
spec fn reading_text(feedback: Feedback) -> [u8] {
  verdict = match feedback.verdict {
    :applied => "applied"
    :braking => "braking"
    :stale => "stale"
  }

  "READING run={feedback.run} seq={feedback.sequence} command={verdict} t={feedback.time * 10} "
    + "position={feedback.reading.position} angle={feedback.reading.angle} "
    + "interventions={feedback.interventions}\n"
}

// STARTED as README.md gives it.
spec fn started_text(number: Int, setup: Setup) -> [u8] {
  Conditions { link, knock: size, launch } = setup.conditions
  knock = if size == 0 { "" } else { " knock={size}" }
  position = if launch.position == 0 { "" } else { " position={launch.position}" }
  speed = if launch.speed == 0 { "" } else { " speed={launch.speed}" }
  task = if setup.planned_attempt is some(it) { " task={it.task}" } else { "" }
  "STARTED run={number} delay={link.delay_ms} loss={link.loss}{knock}{position}{speed}{task}\n"
}

pub fn format(reply: Reply) -> Text {
  claim if reply is :started(number, setup) { result == started_text(number, setup) }
  claim if reply is :reading(feedback) { result == reading_text(feedback) }
  claim if reply is :page(number, record, from) {
    trace_pages.is_page(result, number, record, from)
  }

  claim if reply is :sheet(task, marks, from) { sheet_pages.is_page(result, task, marks, from) }

  match reply {
    :welcome(key) => "WELCOME {key}\n"
    :started(number, Setup { conditions, planned_attempt: attempt }) => {
      task = if attempt is some(it) { " task={it.task}" } else { "" }
      "STARTED run={number} {conditions.describe()}{task}\n"
    }
    :busy(number) => "BUSY run={number}\n"
    :reading(Feedback { run: number, sequence, verdict, time, reading, interventions }) => {
      "READING run={number} seq={sequence} command={verdict.name} t={milliseconds(time)} "
        + "position={reading.position} angle={reading.angle} interventions={interventions}\n"
    }
    :ended(number, ending) => "ENDED run={number} why={ending.name}\n"
    :saved(first, last) => "SAVED first={first} last={last}\n"
    :none_saved => "SAVED none\n"
    :page(number, record, from_line) => trace_pages.page(number, record, from_line)
    :sheet(task, marks, from_line) => sheet_pages.page(task, marks, from_line)
    :terms(name, Task { terms, is_closed }) => {
      state = if is_closed { "closed" } else { "open" }
      "TERMS task={name} state={state} attempts={terms.attempts} "
        + "{terms.conditions.link.describe()} knock={terms.conditions.knock}"
        + "{terms.conditions.describe_launch()}\n"
    }
  }
}

pub fn refusal(reason: Refusal) -> Text { "ERR {reason.name}\n" }
