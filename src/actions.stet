// Carries out the requests of someone who has logged in. An instructor can do all that a student
// can, so `student` may name one.
part promises

import shared_state
import server/saved_state
import ./archive { Archive, Record, RunNumber, database }
import ./conditions { Conditions }
import ./grading { Mark, Setup, Task, TaskName, Terms }
import ./lab { Benches, Lab, Route }
import ./link { Link }
import ./pending { Changes, Pending }
import ./protocol { Action, Refusal, Reply }
import ./rig { Command }
import ./roster { Roster }
import ./saving

// Returns none if the run's link lost the request or its reply. The claims are here, and not on
// each action, so that they also cover one that's added later. promises.stet defines their terms.
pub fn perform(roster: Roster, student: Str, action: Action) -> Reply? fails Refusal {
  // Privacy: it changes just what was asked, and only ever this student's bench.
  claim before Lab.start(_, who, setup, _, _, _) { who == student and asks_to_start(action, setup) }
  claim before Lab.stop(_, who, number, _) { who == student and action == :stop(number) }
  claim before Lab.drive(_, who, number, command, _) {
    who == student and action == :drive(number, command)
  }

  // Privacy: it only reads this student's bench and practice runs.
  claim before Lab.has_bench(_, who) { who == student }
  claim before Lab.is_on_bench(_, who, _) { who == student }
  claim before Lab.route(_, who, _) { who == student }
  claim before Lab.needs_saving(_, who, _) { who == student }
  claim before Archive.span(_, who) { who == student }
  claim before Archive.next_number(_, who) { who == student }
  claim before Archive.record(_, who, _) { who == student }
  claim before Archive.record_if_newest(_, who, _) { who == student }

  // Privacy: only an instructor changes a task, or reads other people's attempts and marks.
  spec is_instructor = roster.is_instructor(student)
  claim before Changes.propose(_, name, task) {
    is_instructor and asks_for_task(action, name, task)
  }

  claim before Archive.scores_of(_, _, who) { is_instructor or who == student }
  claim before Lab.unsaved_attempts(_, _, names, _) { is_instructor or is_just(names, student) }
  claim before Archive.attempt { is_instructor }
  claim if succeeds and action is :review(_, _, _) {
    result is some(:page(_, record, _)) and record.attempt is not none
  }

  // Runs: a command or a STOP takes effect at the time that it reaches the rig.
  claim before Lab.drive(_, _, _, _, now) { last Clock.monotonic returned time and time == now }
  claim before Lab.stop(_, _, _, now) { last Clock.monotonic returned time and time == now }

  // Runs: STARTED, a reading, an ending or a trace is just as the lab or the archive gave it.
  claim if succeeds and result is some(reply) and reply is :started(_, _) {
    any Lab.start returned given { identical(given, reply) }
  }

  claim if succeeds and result is some(reply) and (action is :drive(_, _) or reply is :reading(_)) {
    answers_drive(reply, student, action)
  }

  claim if succeeds and action is :stop(_) {
    result is some(reply) and answers_stop(reply, student, action)
  }

  claim if succeeds and result is some(:page(number, record, from)) {
    is_page_asked_for(action, number, record, from)
  }

  // Restarts: an ending is only told once it's saved, and the latest run is never denied.
  claim if succeeds and result is some(:ended(_, _)) { saw_run_saved(student) }
  claim if fails Refusal.no_run and action is :stop(number) | :drive(number, _) {
    saw_it_is_not_latest(student, number)
  }

  // Sheets: one has the marks that were asked for, read once the attempts that had ended are saved.
  claim if succeeds and result is some(:sheet(task, marks, from)) {
    action == :fetch_marks(task, from) and are_marks_for(roster, student, task, marks)
  }

  claim before Archive.marks(_, task, names) { saving.wait_for_attempts(task, names) returned true }
  claim before saved_state.Database.state {
    if action is :fetch_marks(_, _) { saving.wait_for_attempts returned true }
  }

  if is_for_instructors(action) and not roster.is_instructor(student) { fail :forbidden }
  reply: Reply? = match action {
    :start(conditions) => start(student, conditions)
    :start_task(name) => start_task(student, name)
    :drive(number, command) => drive(student, number, command)
    :stop(number) => stop(student, number)
    :list_runs => list_runs(student)
    :fetch_trace(number, from_line) => fetch_trace(student, number, from_line)
    :assign(name, terms) => assign(name, terms)
    :close(name) => close(name)
    :show_task(name) => show_task(name)
    :fetch_marks(name, from_line) => fetch_marks(roster, student, name, from_line)
    :review(owner, number, from_line) => review(owner, number, from_line)
  }

  if reply is some(:ended(_, _)) and not saving.wait_for_run(student) { fail :not_saved }
  reply
}

fn is_for_instructors(action: Action) -> Bool {
  match action {
    :assign(_, _) | :close(_) | :review(_, _, _) => true
    :start(_)
      | :start_task(_)
      | :drive(_, _)
      | :stop(_)
      | :list_runs
      | :fetch_trace(_, _)
      | :show_task(_)
      | :fetch_marks(_, _) => false
  }
}

// ## Starting a run

fn start(student: Str, conditions: Conditions) -> Reply fails Refusal {
  if not saving.wait_for_run(student) { fail :not_saved }
  set_up(student, Setup { conditions })
}

fn start_task(student: Str, name: TaskName) -> Reply fails Refusal {
  // The run is on the terms of a task that's open, and is the next of the attempts that it allows.
  claim before Lab.start(_, _, setup, _, _, _) {
    setup.planned_attempt is some(attempt)
      and attempt.task == name
      and any saved_task(asked) returned task {
        asked == name
          and not task.is_closed
          and setup.conditions == task.terms.conditions
          and attempt.number <= task.terms.attempts
      }
      and last Archive.scores_of(_, name, student) returned scores
      and attempt.number == scores.size + 1
  }

  // The attempts are counted after the wait, so one that has just ended isn't missed.
  claim before Archive.scores_of { saving.wait_for_run(student) returned true }

  task = saved_task(name)
  if task.is_closed { fail :closed }
  if not saving.wait_for_run(student) { fail :not_saved }
  used = database.state().scores_of(name, student).size
  set_up(student, task.terms.next_setup(name, used) else fail :no_attempts)
}

// This mustn't wait, or another run could come and go after the attempts were counted.
fn set_up(student: Str, setup: Setup) -> Reply {
  // The pole gets the knocks that the run's conditions call for.
  claim before Lab.start(_, _, given, _, knocks, _) {
    knocks.size == (if given.conditions.knock == 0 { 0 } else { 11 })
      and every knock in knocks { knock.abs() == given.conditions.knock }
  }

  first_number = database.state().next_number(student)
  tilt = conditions.random_tilt()
  knocks = setup.conditions.random_knocks()
  shared_state.change(Benches, (all, _) => all.start(student, setup, tilt, knocks, first_number))
}

// ## Driving and stopping

// A student's latest run is on their bench. But a restart clears the benches, so until they set up
// another, it's their newest in the archive.
type LatestRun = on_bench(Route) | archived(Record)

fn LatestRun.link(self) -> Link {
  match self {
    :on_bench(route) => route.link
    :archived(record) => record.conditions().link
  }
}

// Fails unless this is the number of the student's latest run.
fn latest_run(student: Str, number: RunNumber) -> LatestRun fails Refusal {
  claim if succeeds and result is :on_bench(route) {
    last Lab.route(_, student, number) returned some(found) and found == route
  }

  claim if succeeds and result is :archived(record) {
    Lab.has_bench(_, student) returned false
      and last Archive.record_if_newest(_, student, number) returned some(saved)
      and saved == record
  }

  claim if fails {
    Lab.route(_, student, number) returned none
      and (Lab.has_bench(_, student) returned true
        or Archive.record_if_newest(_, student, number) returned none)
  }

  if shared_state.read(Benches, all => all.route(student, number)) is some(route) {
    return :on_bench(route)
  }

  if shared_state.read(Benches, all => all.has_bench(student)) { fail :no_run }
  :archived(database.state().record_if_newest(student, number) else fail :no_run)
}

// Only motor commands and their replies go over the link, so a student can always stop a run.
fn drive(student: Str, number: RunNumber, command: Command) -> Reply? fails Refusal {
  // The command crosses the run's link once on its way in, and its reply once on the way out.
  claim before Link.carry(used) {
    (any Lab.route returned some(route) { used == route.link })
      or (Lab.route returned none
        and any latest_run returned :archived(record) { used == record.link })
  }

  claim before deliver { Link.carry.calls.size == 1 and last Link.carry returned true }
  claim before Lab.drive { Link.carry.calls.size == 1 and last Link.carry returned true }
  claim never uses Lab.drive except [deliver]
  claim if succeeds {
    (result is not none) == (Link.carry.calls.size == 2 and last Link.carry returned true)
  }

  link = latest_run(student, number).link()
  if not link.carry() { return none }
  reply = deliver(student, number, command)
  if link.carry() { reply } else { none }
}

// Answers a command that has crossed the link. It looks the run up afresh, since another request
// may have overtaken the command on its way.
fn deliver(student: Str, number: RunNumber, command: Command) -> Reply fails Refusal {
  // It can only begin an attempt if the task is still open.
  claim before Lab.drive {
    any Lab.route(_, _, asked) returned some(route) {
      asked == number
        and if route.task_to_begin is some(name) {
          any saved_task(checked) returned task { checked == name and not task.is_closed }
        }
    }
  }

  match latest_run(student, number) {
    :on_bench(route) => {
      if route.task_to_begin is some(name) and saved_task(name).is_closed { fail :closed }
      shared_state.change(
        Benches,
        (all, _) => all.drive(student, number, command, Clock.monotonic()),
      )
    }
    :archived(record) => :ended(number, record.ending)
  }
}

fn stop(student: Str, number: RunNumber) -> Reply fails Refusal {
  match latest_run(student, number) {
    :on_bench(_) =>
      shared_state.change(Benches, (all, _) => all.stop(student, number, Clock.monotonic()))
    :archived(record) => :ended(number, record.ending)
  }
}

// ## Saved runs

fn list_runs(student: Str) -> Reply {
  (first, last) = database.state().span(student) else return :none_saved
  :saved(first, last)
}

// Only a run that's on disk is shown, so what a student has seen can't be lost.
fn fetch_trace(student: Str, number: RunNumber, from_line: Size) -> Reply fails Refusal {
  is_on_bench = shared_state.read(Benches, all => all.is_on_bench(student, number))
  if is_on_bench and not saving.wait_for_run(student) { fail :not_saved }
  if database.state().record(student, number) is some(record) {
    return :page(number, record, from_line)
  }

  if is_on_bench { :busy(number) } else { fail :no_run }
}

fn review(owner: Str, number: RunNumber, from_line: Size) -> Reply fails Refusal {
  :page(number, database.state().attempt(owner, number) else fail :no_run, from_line)
}

// ## Tasks

// A task is only ever shown as it is on disk.
spec fn shows_saved_task(reply: Reply, name: TaskName) -> Bool {
  any saved_task(asked) returned saved { asked == name and reply == :terms(name, saved) }
}

fn assign(name: TaskName, terms: Terms) -> Reply fails Refusal {
  claim if succeeds { result is :terms(_, task) and task.terms == terms }
  claim if succeeds { shows_saved_task(result, name) }

  if database.state().task(name) is none { propose(name, Task { terms }) }
  task = saved_task(name)
  if task.terms != terms { fail :taken }
  :terms(name, task)
}

fn close(name: TaskName) -> Reply fails Refusal {
  claim if succeeds { shows_saved_task(result, name) }

  task = saved_task(name)
  if not task.is_closed { propose(name, Task { ..task, is_closed: true }) }
  show_task(name)
}

fn show_task(name: TaskName) -> Reply fails Refusal {
  claim if succeeds { shows_saved_task(result, name) }

  :terms(name, saved_task(name))
}

fn propose(name: TaskName, task: Task) {
  shared_state.change(Pending, (all, _) => all.propose(name, task))
}

// The task as it is on disk, once no change to it is waiting.
fn saved_task(name: TaskName) -> Task fails Refusal {
  claim before Archive.task(_, asked) { asked == name and saving.wait_for_task(name) returned true }
  claim if succeeds { last Archive.task returned some(saved) and saved == result }

  if not saving.wait_for_task(name) { fail :not_saved }
  database.state().task(name) else fail :no_task
}

// ## Marks

// Only what's on disk is shown, so a mark that has been seen can't be lost.
fn fetch_marks(roster: Roster, student: Str, name: TaskName, from_line: Size) -> Reply
    fails Refusal {
  just_me: List<Text> = [student]
  students = if roster.is_instructor(student) { roster.students } else { just_me }
  if not saving.wait_for_attempts(name, students) { fail :not_saved }
  saved = database.state()
  if saved.task(name) is none { fail :no_task }
  :sheet(name, saved.marks(name, students), from_line)
}
