// Compares tasks, attempts and marks with a model of a course.
import server/scenarios { set_disk_fault, wait }
import ./helpers { Client, field, log_in, number, restart, with_server }

with scenarios

type Person = ann | bob | prof

// Each task has a delay and a start of its own, so a summary shows whose terms a run was on.
table Task | attempts: Int | delay: Int | position: Int | launch: Str {
  quiz     | 1             | 2          | 0             | ""
  exam     | 2             | 4          | -300          | " position=-300 speed=40"
}

type GradingStep =
  | assign(Person, Task)
  | close(Person, Task)
  | start_run(Person, Task?)
  | drive(Person)
  | peek(Person)
  | stop(Person)
  | whole_run(Person, Task)
  | close_and_drive(Task)
  | let_time_run_out
  | restart
  | cut_power

type GradingSteps = List<GradingStep> where it.size <= 20

data GradedRun { task: Task?, has_begun: Bool = false, why: Text? = none }

fn GradedRun.is_attempt_at(self, task: Task) -> Bool {
  @task == task and @has_begun and (@why == "stopped" or @why == "time_up")
}

// A course by README.md. `clients` and `runs` have an item for each Person.
type Course { clients: List<Client>, runs: List<List<GradedRun>>, is_open: Map<Task, Bool> = Map() }

fn log_everyone_in() -> List<Client> { Person.all.map(person => log_in(person.name)) }

fn Course.ask(self, person: Person, verb: Str, rest: Str) -> Text {
  wait(5ms)
  @clients[Int(person)].ask(verb, rest)
}

fn Course.current(self, person: Person) -> GradedRun? {
  run = try @runs[Int(person)].last()
  if run.why is none { run } else { none }
}

fn Course.assign(edit self, person: Person, task: Task) {
  reply =
    @ask(person, "ASSIGN", "{task.name} attempts={task.attempts} delay={task.delay}{task.launch}")
  if person is not :prof {
    expect reply == "ERR forbidden"
    return
  }

  expect field(reply, "state") == if @is_open.get_or_insert(task, true) { "open" } else { "closed" }
}

fn Course.close(edit self, person: Person, task: Task) {
  reply = @ask(person, "CLOSE", task.name)
  if person is not :prof {
    expect reply == "ERR forbidden"
  } else if not @is_open.has(task) {
    expect reply == "ERR no_task"
  } else {
    expect field(reply, "state") == "closed"
    @is_open[task] = false
  }
}

fn Course.refusal(self, person: Person, task: Task) -> Text? {
  if not (@is_open.get(task) else return "ERR no_task") { return "ERR closed" }
  used = @runs[Int(person)].count(run => run.is_attempt_at(task))
  if used == task.attempts { "ERR no_attempts" } else { none }
}

fn Course.start_run(edit self, person: Person, task: Task?) {
  option = if task is some(it) { " task={it.name}" } else { "" }
  reply = @ask(person, "START", option)
  if task is some(it) and @refusal(person, it) is some(refusal) {
    expect reply == refusal
    return
  }

  if @current(person) is none { @runs[Int(person)].push(GradedRun { task }) }
  latest = @runs[Int(person)].size
  if @current(person) == (GradedRun { task }) {
    expect reply
      == "STARTED run={latest} delay={task?.delay else 0} loss=0{task?.launch else ""}{option}"
  } else {
    expect reply == "BUSY run={latest}"
  }
}

fn Course.drive(edit self, person: Person, sequence: Int = 1) {
  run = @current(person) else return
  latest = @runs[Int(person)].size
  reply = @ask(person, "DRIVE", "{latest} {sequence} 0")
  if not run.has_begun and run.task is some(task) and @is_open.get(task) == false {
    expect reply == "ERR closed"
  } else if not run.has_begun and run.task is not none and sequence == 0 {
    expect reply == "ERR not_begun"
  } else {
    expect reply.starts_with("READING run={latest} ")
    if not run.has_begun {
      expect number(reply, "position") == (run.task?.position else 0)
    }

    if sequence > 0 { @runs[Int(person)][latest - 1].has_begun = true }
  }
}

fn Course.stop(edit self, person: Person) {
  if @current(person) is none { return }
  latest = @runs[Int(person)].size
  expect @ask(person, "STOP", "{latest}") == "ENDED run={latest} why=stopped"
  @runs[Int(person)][latest - 1].why = "stopped"
}

fn Course.perform(edit self, step: GradingStep) {
  match step {
    :assign(person, task) => @assign(person, task)
    :close(person, task) => @close(person, task)
    :start_run(person, task) => @start_run(person, task)
    :drive(person) => @drive(person)
    :peek(person) => @drive(person, sequence: 0)
    :stop(person) => @stop(person)
    :whole_run(person, task) => {
      @start_run(person, task)
      @drive(person)
      wait(700ms)
      @stop(person)
    }
    :close_and_drive(task) => {
      @close(:prof, task)
      for person in Person.all { @drive(person) }
    }
    :let_time_run_out => {
      wait(62s)
      for edit runs in @runs {
        for edit run in runs {
          if run.has_begun and run.why is none { run.why = "time_up" }
        }
      }
    }
    :restart | :cut_power => {
      restart(if step is :restart { :shutdown } else { :power_cut })
      @clients = log_everyone_in()
      for edit runs in @runs {
        if step is :cut_power { runs.retain(run => run.why is not none) }
        for edit run in runs {
          if run.why is none { run.why = "shutdown" }
        }
      }
    }
  }
}

// Checks each of the person's runs at this task, and works out their mark from the traces.
fn Course.check_attempts(self, person: Person, task: Task) -> Text {
  var used = 0, best = 0, best_run = 0
  for index, run in @runs[Int(person)] {
    if not run.is_attempt_at(task) { continue }
    used += 1
    page = @ask(person, "TRACE", "{index + 1}")
    expect page.lines()[1]
      .ends_with(" delay={task.delay} loss=0{task.launch} task={task.name} attempt={used}")
    expect @ask(:prof, "REVIEW", "{person.name} {index + 1}") == page
    if used == 1 or number(page, "balance_ms") > best {
      (best, best_run) = (number(page, "balance_ms"), index + 1)
    }
  }

  "mark {person.name} used={used} best={best} run={best_run}"
}

fn Course.check(self) {
  for task, _ in @is_open {
    [ann, bob, _] =
      Person.all.map(person => @check_attempts(person, task))[..] else panic("there are three")
    expect @ask(:ann, "MARKS", task.name).lines()[1..].join("\n") == ann
    expect @ask(:bob, "MARKS", task.name).lines()[1..].join("\n") == bob
    expect @ask(:prof, "MARKS", task.name).lines()[1..].join("\n")
      == "{ann}\n{bob}\nmark cy used=0 best=0 run=0"
  }

  for person in Person.all {
    for index, run in @runs[Int(person)] {
      if Task.all.any(task => run.is_attempt_at(task)) { continue }
      expect not @ask(person, "TRACE", "{index + 1}").contains("task=")
      expect @ask(:prof, "REVIEW", "{person.name} {index + 1}") == "ERR no_run"
    }
  }
}

type HeadStart = Int where 0 <= it <= 3

// Random steps seldom get far, so the exam is set first, and each person may be partway through it.
test "attempts and marks are as README.md says, whatever is sent" (
  head_starts: [HeadStart; 3],
  steps: GradingSteps,
) {
  with_server(() => {
    var course = Course { clients: log_everyone_in(), runs: [[], [], []] }
    course.assign(:prof, :exam)
    for person in Person.all {
      opening: List<GradingStep> = [
        :whole_run(person, :exam),
        :start_run(person, :exam),
        :drive(person),
      ]
      for step in opening[..head_starts[Int(person)]] { course.perform(step) }
    }

    for step in steps {
      course.perform(step)
      course.check()
    }
  })
}

// ## Whole sheets

type Progress = waiting | stopped_waiting | under_way | stopped | out_of_time
type DiskState = healthy | full | failing | stalled

data LatestRun { task: Task?, progress: Progress }

// Brings each person's first run as far as it says. The disk is as given before any of them ends,
// and a run whose time is up has only just got there, in silence.
fn set_scene(clients: [Client], runs: [LatestRun], disk: DiskState) {
  for i, run in runs {
    _ = clients[i].ask("START", if run.task is some(task) { "task={task.name}" } else { "" })
    if run.progress is :out_of_time { _ = clients[i].ask("DRIVE", "1 1 0") }
  }

  time_up = Clock.monotonic() + 1m
  wait(55s)
  for i, run in runs {
    if run.progress is :under_way | :stopped { _ = clients[i].ask("DRIVE", "1 1 0") }
  }

  set_disk_fault(match disk {
    :healthy => :ok
    :full => :full
    :failing => :error
    :stalled => :slow(20s)
  })

  for i, run in runs {
    if run.progress is :stopped_waiting | :stopped { _ = clients[i].ask("STOP", "1") }
  }

  wait(time_up - Clock.monotonic())
  expect Clock.monotonic() == time_up
}

test "a sheet counts every attempt that has ended, and only an unsaved one of its own holds it up" (
  runs: [LatestRun; 3],
  disk: DiskState,
) {
  with_server(() => {
    clients = log_everyone_in()
    for task in Task.all {
      _ = clients[Int(Person.prof)].ask("ASSIGN", "{task.name} attempts=1")
    }

    // The runs' minute ends between two of the saver's looks, and well after the server's own first
    // minute, when the store makes syncs that block everything until a stall is over.
    wait(20.5s)
    set_scene(clients, runs, disk)

    for asker in Person.all {
      names: List<Text> = if asker is :prof { ["ann", "bob", "cy"] } else { [asker.name] }
      for task in Task.all {
        used = names.map(name => {
          run = runs[Int(Person.from_name(name) else return 0)]
          if run.task == task and run.progress is :stopped | :out_of_time { 1 } else { 0 }
        })

        for from in [0, names.size] {
          reply = clients[Int(asker)].ask("MARKS", "{task.name} {from}")
          if disk is not :healthy and used.has(1) {
            expect reply == "ERR not_saved"
          } else {
            expect reply.starts_with("SHEET ")
            expect reply.lines()[1..].map(line => number(line, "used")) == used[from..]
          }
        }
      }
    }
  })
}
