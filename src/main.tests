// These tests run the real main on a simulated network and clock.
import tasks
import server/scenarios { set_disk_fault, wait }
import ./scenes/helpers { Client, field, log_in, number, restart, with_server }

with scenarios

// ## Keeping students apart

// Each student asks for a delay and a push of their own, so a trace shows whose it is.
table Student | delay: Int | push: Int {
  ann         | 2          | 1
  bob         | 4          | -2
}

// A run's number is counted from the student's latest, so it's often one that only the other has.
type Offset = Int where -1 <= it <= 1
type Sequence = Int where 1 <= it <= 3

type Step =
  | start_run(Student)
  | drive(Student, Offset, Sequence)
  | stop(Student, Offset)
  | steal_key(thief: Student)
  | let_time_run_out
  | restart
  | cut_power

type Steps = List<Step> where it.size <= 24

data ModelRun { highest_sequence: Int = 0, why: Text? = none, shown: Text? = none }

// One student's runs, by README.md. It knows nothing of anyone else, so a server that agrees with
// it gives nothing away.
type Model { student: Student, client: Client, runs: List<ModelRun> = [] }

fn Model.start_run(edit self) {
  reply = @client.ask("START", "delay={@student.delay}")
  if @runs.last() is some(run) and run.why is none {
    if run.highest_sequence > 0 {
      expect reply == "BUSY run={@runs.size}"
      return
    }
  } else {
    @runs.push(ModelRun {})
  }

  expect reply == "STARTED run={@runs.size} delay={@student.delay} loss=0"
}

fn Model.drive(edit self, offset: Offset, sequence: Int) {
  named = max(@runs.size + offset, 1)
  reply = @client.ask("DRIVE", "{named} {sequence} {@student.push}")
  if named != @runs.size {
    expect reply == "ERR no_run"
    return
  }

  edit run = @runs[named - 1]
  if run.why is some(why) {
    expect reply == "ENDED run={named} why={why}"
  } else {
    verdict = if sequence > run.highest_sequence { "applied" } else { "stale" }
    expect reply.starts_with("READING run={named} seq={sequence} command={verdict} ")
    run.highest_sequence = max(run.highest_sequence, sequence)
  }
}

fn Model.stop(edit self, offset: Offset) {
  named = max(@runs.size + offset, 1)
  reply = @client.ask("STOP", "{named}")
  if named != @runs.size {
    expect reply == "ERR no_run"
    return
  }

  @end_latest("stopped")
  expect reply == "ENDED run={named} why={@runs[named - 1].why else ""}"
}

fn Model.end_latest(edit self, why: Str) {
  if @runs.last() is some(run) and run.why is none { @runs[@runs.size - 1].why = why }
}

// A run that hadn't ended is lost, and so is the key.
fn Model.come_back(edit self) {
  @runs.retain(run => run.why is not none)
  expect @client.ask("RUNS") == "ERR bad_key"
  @client = log_in(@student.name)
}

// Asks for all that the student can see, including a run that they haven't had.
fn Model.check_runs(edit self) {
  saved = @runs.count(run => run.why is not none)
  expect @client.ask("RUNS") == if saved == 0 { "SAVED none" } else { "SAVED first=1 last={saved}" }
  expect @client.ask("TRACE", "{@runs.size + 1}") == "ERR no_run"
  if saved == @runs.size {
    for offset in -1..=1 {
      @stop(offset)
      @drive(offset, 1)
    }
  }

  for index in 0..@runs.size {
    page = @client.ask("TRACE", "{index + 1}")
    edit run = @runs[index]
    why = run.why else {
      expect page == "BUSY run={index + 1}"
      continue
    }

    expect field(page, "why") == why and number(page, "delay") == @student.delay
    expect (number(page, "ms") > 0) == (run.highest_sequence > 0)
    expect page.lines()[2..]
      .all(line => not line.starts_with("sample ") or line.ends_with(" {@student.push} student"))
    expect page == (run.shown else page)
    run.shown = page
  }
}

fn play(steps: [Step]) {
  var models = Student.all.map(student => Model { student, client: log_in(student.name) })
  for step in steps {
    match step {
      :start_run(student) => models[Int(student)].start_run()
      :drive(student, offset, sequence) => models[Int(student)].drive(offset, sequence)
      :stop(student, offset) => models[Int(student)].stop(offset)
      :steal_key(thief) => {
        owner = models[1 - Int(thief)]
        stolen = owner.client.stolen_by(thief.name)
        latest = max(owner.runs.size, 1)
        for (verb, rest) in [
          ("START", ""),
          ("DRIVE", "{latest} 9 9"),
          ("STOP", "{latest}"),
          ("RUNS", ""),
          ("TRACE", "{latest}"),
        ] {
          expect stolen.ask(verb, rest) == "ERR bad_key"
        }
      }
      :let_time_run_out => {
        wait(62s)
        for edit model in models {
          if model.runs.last() is some(run) and run.highest_sequence > 0 {
            model.end_latest("time_up")
          }
        }
      }
      :restart => {
        restart(:shutdown)
        for edit model in models {
          model.end_latest("shutdown")
          model.come_back()
        }
      }
      :cut_power => {
        restart(:power_cut)
        for edit model in models { model.come_back() }
      }
    }

    wait(100ms)
    for edit model in models { model.check_runs() }
  }
}

// Random steps seldom get a run going, so each student may begin with one.
test "each student is answered as if they were alone" (head_starts: [Bool; 2], steps: Steps) {
  var opening = List<Step>()
  for student in Student.all {
    if head_starts[Int(student)] { opening.extend([:start_run(student), :drive(student, 0, 1)]) }
  }

  with_server(() => play(opening + steps))
}

test "students whose runs start and stop together each get their own trace" {
  with_server(() => {
    clients = Student.all.map(student => log_in(student.name))
    pages = simulate(only: [], () => tasks.map(Student.all, student => {
      client = clients[Int(student)]
      _ = client.ask("START", "delay={student.delay}")
      _ = client.ask("DRIVE", "1 1 {student.push}")
      wait(100ms)
      _ = client.ask("STOP", "1")
      client.ask("TRACE", "1")
    }))

    for student in Student.all {
      page = pages[Int(student)]
      expect number(page, "delay") == student.delay and page.ends_with(" {student.push} student")
    }
  })
}

// ## Grading, against a model

type Person = ann | bob | prof

// Each task has a delay and a start of its own, so a summary shows whose terms a run was on.
table Task | attempts: Int | delay: Int | position: Int | launch: Str {
  quiz     | 1             | 2          | 0             | ""
  exam     | 2             | 4          | -300          | " position=-300 speed=40"
}

type GradingStep =
  | assign(Person, Task)
  | close(Person, Task)
  | start_run(Person, Task?)
  | drive(Person)
  | peek(Person)
  | stop(Person)
  | whole_run(Person, Task)
  | close_and_drive(Task)
  | let_time_run_out
  | restart
  | cut_power

type GradingSteps = List<GradingStep> where it.size <= 20

data GradedRun { task: Task?, has_begun: Bool = false, why: Text? = none }

fn GradedRun.is_attempt_at(self, task: Task) -> Bool {
  @task == task and @has_begun and (@why == "stopped" or @why == "time_up")
}

// A course by README.md. `clients` and `runs` have an item for each Person.
type Course { clients: List<Client>, runs: List<List<GradedRun>>, is_open: Map<Task, Bool> = Map() }

fn log_everyone_in() -> List<Client> { Person.all.map(person => log_in(person.name)) }

fn Course.ask(self, person: Person, verb: Str, rest: Str) -> Text {
  wait(5ms)
  @clients[Int(person)].ask(verb, rest)
}

fn Course.current(self, person: Person) -> GradedRun? {
  run = try @runs[Int(person)].last()
  if run.why is none { run } else { none }
}

fn Course.assign(edit self, person: Person, task: Task) {
  reply =
    @ask(person, "ASSIGN", "{task.name} attempts={task.attempts} delay={task.delay}{task.launch}")
  if person is not :prof {
    expect reply == "ERR forbidden"
    return
  }

  expect field(reply, "state") == if @is_open.get_or_insert(task, true) { "open" } else { "closed" }
}

fn Course.close(edit self, person: Person, task: Task) {
  reply = @ask(person, "CLOSE", task.name)
  if person is not :prof {
    expect reply == "ERR forbidden"
  } else if not @is_open.has(task) {
    expect reply == "ERR no_task"
  } else {
    expect field(reply, "state") == "closed"
    @is_open[task] = false
  }
}

fn Course.refusal(self, person: Person, task: Task) -> Text? {
  if not (@is_open.get(task) else return "ERR no_task") { return "ERR closed" }
  used = @runs[Int(person)].count(run => run.is_attempt_at(task))
  if used == task.attempts { "ERR no_attempts" } else { none }
}

fn Course.start_run(edit self, person: Person, task: Task?) {
  option = if task is some(it) { " task={it.name}" } else { "" }
  reply = @ask(person, "START", option)
  if task is some(it) and @refusal(person, it) is some(refusal) {
    expect reply == refusal
    return
  }

  if @current(person) is none { @runs[Int(person)].push(GradedRun { task }) }
  latest = @runs[Int(person)].size
  if @current(person) == (GradedRun { task }) {
    expect reply
      == "STARTED run={latest} delay={task?.delay else 0} loss=0{task?.launch else ""}{option}"
  } else {
    expect reply == "BUSY run={latest}"
  }
}

fn Course.drive(edit self, person: Person, sequence: Int = 1) {
  run = @current(person) else return
  latest = @runs[Int(person)].size
  reply = @ask(person, "DRIVE", "{latest} {sequence} 0")
  if not run.has_begun and run.task is some(task) and @is_open.get(task) == false {
    expect reply == "ERR closed"
  } else if not run.has_begun and run.task is not none and sequence == 0 {
    expect reply == "ERR not_begun"
  } else {
    expect reply.starts_with("READING run={latest} ")
    if not run.has_begun {
      expect number(reply, "position") == (run.task?.position else 0)
    }

    if sequence > 0 { @runs[Int(person)][latest - 1].has_begun = true }
  }
}

fn Course.stop(edit self, person: Person) {
  if @current(person) is none { return }
  latest = @runs[Int(person)].size
  expect @ask(person, "STOP", "{latest}") == "ENDED run={latest} why=stopped"
  @runs[Int(person)][latest - 1].why = "stopped"
}

fn Course.perform(edit self, step: GradingStep) {
  match step {
    :assign(person, task) => @assign(person, task)
    :close(person, task) => @close(person, task)
    :start_run(person, task) => @start_run(person, task)
    :drive(person) => @drive(person)
    :peek(person) => @drive(person, sequence: 0)
    :stop(person) => @stop(person)
    :whole_run(person, task) => {
      @start_run(person, task)
      @drive(person)
      wait(700ms)
      @stop(person)
    }
    :close_and_drive(task) => {
      @close(:prof, task)
      for person in Person.all { @drive(person) }
    }
    :let_time_run_out => {
      wait(62s)
      for edit runs in @runs {
        for edit run in runs {
          if run.has_begun and run.why is none { run.why = "time_up" }
        }
      }
    }
    :restart | :cut_power => {
      restart(if step is :restart { :shutdown } else { :power_cut })
      @clients = log_everyone_in()
      for edit runs in @runs {
        if step is :cut_power { runs.retain(run => run.why is not none) }
        for edit run in runs {
          if run.why is none { run.why = "shutdown" }
        }
      }
    }
  }
}

// Checks each of the person's runs at this task, and works out their mark from the traces.
fn Course.check_attempts(self, person: Person, task: Task) -> Text {
  var used = 0, best = 0, best_run = 0
  for index, run in @runs[Int(person)] {
    if not run.is_attempt_at(task) { continue }
    used += 1
    page = @ask(person, "TRACE", "{index + 1}")
    expect page.lines()[1]
      .ends_with(" delay={task.delay} loss=0{task.launch} task={task.name} attempt={used}")
    expect @ask(:prof, "REVIEW", "{person.name} {index + 1}") == page
    if used == 1 or number(page, "balance_ms") > best {
      (best, best_run) = (number(page, "balance_ms"), index + 1)
    }
  }

  "mark {person.name} used={used} best={best} run={best_run}"
}

fn Course.check(self) {
  for task, _ in @is_open {
    [ann, bob, _] =
      Person.all.map(person => @check_attempts(person, task))[..] else panic("there are three")
    expect @ask(:ann, "MARKS", task.name).lines()[1..].join("\n") == ann
    expect @ask(:bob, "MARKS", task.name).lines()[1..].join("\n") == bob
    expect @ask(:prof, "MARKS", task.name).lines()[1..].join("\n")
      == "{ann}\n{bob}\nmark cy used=0 best=0 run=0"
  }

  for person in Person.all {
    for index, run in @runs[Int(person)] {
      if Task.all.any(task => run.is_attempt_at(task)) { continue }
      expect not @ask(person, "TRACE", "{index + 1}").contains("task=")
      expect @ask(:prof, "REVIEW", "{person.name} {index + 1}") == "ERR no_run"
    }
  }
}

type HeadStart = Int where 0 <= it <= 3

// Random steps seldom get far, so the exam is set first, and each person may be partway through it.
test "attempts and marks are as README.md says, whatever is sent" (
  head_starts: [HeadStart; 3],
  steps: GradingSteps,
) {
  with_server(() => {
    var course = Course { clients: log_everyone_in(), runs: [[], [], []] }
    course.assign(:prof, :exam)
    for person in Person.all {
      opening: List<GradingStep> = [
        :whole_run(person, :exam),
        :start_run(person, :exam),
        :drive(person),
      ]
      for step in opening[..head_starts[Int(person)]] { course.perform(step) }
    }

    for step in steps {
      course.perform(step)
      course.check()
    }
  })
}

// ## Whole sheets

type Progress = waiting | stopped_waiting | under_way | stopped | out_of_time
type DiskState = healthy | full | failing | stalled

data LatestRun { task: Task?, progress: Progress }

// Brings each person's first run as far as it says. The disk is as given before any of them ends,
// and a run whose time is up has only just got there, in silence.
fn set_scene(clients: [Client], runs: [LatestRun], disk: DiskState) {
  for i, run in runs {
    _ = clients[i].ask("START", if run.task is some(task) { "task={task.name}" } else { "" })
    if run.progress is :out_of_time { _ = clients[i].ask("DRIVE", "1 1 0") }
  }

  time_up = Clock.monotonic() + 1m
  wait(55s)
  for i, run in runs {
    if run.progress is :under_way | :stopped { _ = clients[i].ask("DRIVE", "1 1 0") }
  }

  set_disk_fault(match disk {
    :healthy => :ok
    :full => :full
    :failing => :error
    :stalled => :slow(20s)
  })

  for i, run in runs {
    if run.progress is :stopped_waiting | :stopped { _ = clients[i].ask("STOP", "1") }
  }

  wait(time_up - Clock.monotonic())
  expect Clock.monotonic() == time_up
}

test "a sheet counts every attempt that has ended, and only an unsaved one of its own holds it up" (
  runs: [LatestRun; 3],
  disk: DiskState,
) {
  with_server(() => {
    clients = log_everyone_in()
    for task in Task.all {
      _ = clients[Int(Person.prof)].ask("ASSIGN", "{task.name} attempts=1")
    }

    // The runs' minute ends between two of the saver's looks, and well after the server's own first
    // minute, when the store makes syncs that block everything until a stall is over.
    wait(20.5s)
    set_scene(clients, runs, disk)

    for asker in Person.all {
      names: List<Text> = if asker is :prof { ["ann", "bob", "cy"] } else { [asker.name] }
      for task in Task.all {
        used = names.map(name => {
          run = runs[Int(Person.from_name(name) else return 0)]
          if run.task == task and run.progress is :stopped | :out_of_time { 1 } else { 0 }
        })

        for from in [0, names.size] {
          reply = clients[Int(asker)].ask("MARKS", "{task.name} {from}")
          if disk is not :healthy and used.has(1) {
            expect reply == "ERR not_saved"
          } else {
            expect reply.starts_with("SHEET ")
            expect reply.lines()[1..].map(line => number(line, "used")) == used[from..]
          }
        }
      }
    }
  })
}
