// These tests run the real main on a simulated network and clock.
import tasks
import server/scenarios { set_disk_fault, wait }
import ./scenes/helpers {
  Client, field, lab1, lab1_closed, log_in, log_in_after, log_in_many, number, restart,
  start_with_roster, token_of, with_server,
}

with scenarios

// ## Attempts

test "a run is an attempt if a command starts its clock, and STOP or its time ends it" {
  with_server(() => {
    _ = log_in("prof").ask("ASSIGN", "quiz attempts=2")
    ann = log_in("ann")
    expect ann.ask("START", "task=quiz") == "STARTED run=1 delay=0 loss=0 task=quiz"
    expect ann.ask("DRIVE", "1 0 0") == "ERR not_begun"
    _ = ann.ask("STOP", "1")
    expect ann.summary(1).ends_with(" delay=0 loss=0")

    _ = ann.begin("quiz")
    again = log_in_after(:power_cut, "ann")
    _ = again.ask("STOP", "{again.begin("quiz")}")
    expect again.summary(2).starts_with("summary why=stopped ms=0 ")
    expect again.summary(2).ends_with(" loss=0 task=quiz attempt=1")

    _ = again.begin("quiz")
    expect again.ask("START", "task=quiz") == "BUSY run=3"
    wait(1m)
    expect again.ask("START", "task=quiz") == "ERR no_attempts"
    expect again.summary(3).starts_with("summary why=time_up ")
    expect again.summary(3).ends_with(" task=quiz attempt=2")
  })
}

test "a run on a task gives no reading until its attempt has begun" {
  with_server(() => {
    _ = log_in("prof").ask("ASSIGN", "lab1 attempts=2")
    ann = log_in("ann")
    _ = ann.ask("START", "task=lab1")
    for _ in 0..2 { expect ann.ask("DRIVE", "1 0 0") == "ERR not_begun" }
    wait(1s)
    expect ann.ask("DRIVE", "1 1 0").starts_with("READING run=1 seq=1 command=applied t=0 ")
    expect ann.ask("DRIVE", "1 0 0").starts_with("READING run=1 seq=0 command=stale ")
    _ = ann.ask("STOP", "1")
    expect number(ann.ask("MARKS", "lab1"), "used") == 1

    _ = ann.ask("START")
    expect ann.ask("DRIVE", "2 0 0").starts_with("READING run=2 seq=0 command=stale t=0 ")
  })
}

test "a run that never began costs no attempt and shows no pole, and `closed` comes first" {
  with_server(() => {
    (prof, bob) = (log_in("prof"), log_in("bob"))
    _ = prof.ask("ASSIGN", "lab1 attempts=2")
    _ = bob.ask("START", "task=lab1")
    expect bob.ask("DRIVE", "1 0 0") == "ERR not_begun"
    wait(1s)
    for (verb, rest) in [("STOP", "1"), ("DRIVE", "1 0 0")] {
      expect bob.ask(verb, rest) == "ENDED run=1 why=stopped"
    }

    expect bob.ask("MARKS", "lab1").ends_with("mark bob used=0 best=0 run=0")
    expect bob.trace(1) == [
      "summary why=stopped ms=0 balance_ms=0 guardian_ms=0 effort=0 interventions=0 delay=0 loss=0",
    ]

    _ = bob.ask("START", "task=lab1")
    _ = prof.ask("CLOSE", "lab1")
    expect bob.ask("DRIVE", "2 0 0") == "ERR closed"
  })
}

test "a task's refusals come ahead of BUSY, and two tasks with the same terms are kept apart" {
  with_server(() => {
    prof = log_in("prof")
    ann = log_in("ann")
    for name in ["one", "two", "three"] { _ = prof.ask("ASSIGN", "{name} attempts=1") }
    _ = ann.ask("STOP", "{ann.begin("one")}")
    expect ann.ask("START", "task=two") == "STARTED run=2 delay=0 loss=0 task=two"
    expect ann.ask("START", "task=three") == "BUSY run=2" and ann.ask("START") == "BUSY run=2"
    expect ann.ask("START", "task=four") == "ERR no_task"
    expect ann.ask("START", "task=one") == "ERR no_attempts"
    _ = prof.ask("CLOSE", "one")
    expect ann.ask("START", "task=one") == "ERR closed"
    expect ann.ask("DRIVE", "2 1 0").starts_with("READING")
  })
}

test "a command that's still in the delay when its task closes begins no attempt" {
  with_server(() => {
    prof = log_in("prof")
    ann = log_in("ann")
    _ = prof.ask("ASSIGN", "quiz attempts=1 delay=500")
    _ = ann.ask("START", "task=quiz")
    expect ann.ask("DRIVE", "1 1 0", limit: 1ms) == ""
    expect field(prof.ask("CLOSE", "quiz"), "state") == "closed"
    expect ann.next_reply() == "ERR closed"
    expect ann.ask("DRIVE", "1 {each(0, 2)} 0") == "ERR closed"
    _ = ann.ask("STOP", "1")
    expect ann.ask("DRIVE", "1 3 0") == "ENDED run=1 why=stopped"
    expect ann.summary(1).ends_with(" delay=500 loss=0")
  })
}

test "while a CLOSE waits for the disk, no attempt begins, and one that's under way goes on" {
  with_server(() => {
    (prof, ann, bob) = (log_in("prof"), log_in("ann"), log_in("bob"))
    _ = prof.ask("ASSIGN", "quiz attempts=1")
    _ = ann.begin("quiz")
    _ = bob.ask("START", "task=quiz")
    set_disk_fault(:full)
    expect prof.ask("CLOSE", "quiz") == "ERR not_saved"
    expect ann.ask("DRIVE", "1 2 0", limit: 1ms).starts_with("READING")
    expect bob.ask("DRIVE", "1 1 0") == "ERR not_saved"
    expect log_in("cy").ask("START", "task=quiz") == "ERR not_saved"

    set_disk_fault(:ok)
    wait(10s)
    expect bob.ask("DRIVE", "1 2 0") == "ERR closed"
  })
}

test "requests from several sockets at once get no extra attempt" {
  with_server(() => {
    _ = log_in("prof").ask("ASSIGN", "quiz attempts=1")
    clients = log_in_many(4, "ann")
    _ = clients[0].begin("quiz")
    replies = simulate(only: [], () => tasks.map_index(4, i => {
      if i == 0 { clients[i].ask("STOP", "1") } else { clients[i].ask("START", "task=quiz") }
    }))

    expect replies[1..].all(reply => reply == "BUSY run=1" or reply == "ERR no_attempts")
  })
}

// ## Marks

test "an instructor sees each student's mark in byte order, and a student only their own" {
  with_server(() => {
    roster = [("zoë", 0), ("prof", 1), ("ann", 2), ("Zed", 0), ("an", 0), ("éva", 0), ("ta", 1)]
    text = roster.map(((name, role)) => "{name} {role} {token_of("n{name.percent_encode()}")}\n")
    expect start_with_roster(text.join("")) is none
    (prof, ann) = (log_in("nprof"), log_in("nann"))
    _ = prof.ask("ASSIGN", "quiz attempts=1")
    for client in [prof, ann] {
      run = client.begin("quiz")
      wait(100ms)
      _ = client.ask("STOP", "{run}")
      expect client.ask("START", "task=quiz") == "ERR no_attempts"
    }

    expect prof.ask("MARKS", "quiz") == """
      SHEET task=quiz from=0 next=5 lines=5
      mark Zed used=0 best=0 run=0
      mark an used=0 best=0 run=0
      mark ann used=1 best=100 run=1
      mark zoë used=0 best=0 run=0
      mark éva used=0 best=0 run=0
      """
    expect prof.ask("MARKS", "quiz 4")
      == "SHEET task=quiz from=4 next=5 lines=5\nmark éva used=0 best=0 run=0"
    expect ann.ask("MARKS", "quiz")
      == "SHEET task=quiz from=0 next=1 lines=1\nmark ann used=1 best=100 run=1"
    expect ann.ask("MARKS", "quiz 1") == "SHEET task=quiz from=1 next=1 lines=1"
    expect ann.ask("MARKS", "exam") == "ERR no_task" and prof.ask("MARKS", "exam") == "ERR no_task"
  })
}

test "a sheet is refused while it would leave out an attempt that the disk hasn't taken" {
  with_server(() => {
    (prof, ann, bob) = (log_in("prof"), log_in("ann"), log_in("bob"))
    for name in ["lab1", "lab2"] { _ = prof.ask("ASSIGN", "{name} attempts=2") }
    _ = ann.begin("lab1")
    _ = bob.ask("START")
    _ = bob.ask("DRIVE", "1 1 0")
    blank = ["ann", "bob", "cy"].map(name => "mark {name} used=0 best=0 run=0")
    expect prof.all_lines("MARKS", "lab1") == blank

    set_disk_fault(:full)
    for client in [ann, bob] { expect client.ask("STOP", "1") == "ERR not_saved" }
    for (client, rest) in [(ann, "lab1"), (prof, "lab1"), (prof, "lab1 1")] {
      expect client.ask("MARKS", rest) == "ERR not_saved"
    }

    expect bob.all_lines("MARKS", "lab1") == [blank[1]]
    expect prof.all_lines("MARKS", "lab2") == blank

    set_disk_fault(:ok)
    wait(10s)
    line = prof.all_lines("MARKS", "lab1")[0]
    expect line.starts_with("mark ann used=1 ") and line.ends_with(" run=1")
  })
}

test "a run on a task that gets no command is practice" {
  with_server(() => {
    (prof, ann) = (log_in("prof"), log_in("ann"))
    _ = prof.ask("ASSIGN", lab1)
    for _ in 0..2 {
      expect ann.ask("START", "task=lab1") == "STARTED run=1 delay=40 loss=0 knock=800 task=lab1"
    }

    expect ann.ask("START", "delay=40 knock=800") == "BUSY run=1"
    expect ann.ask("START", "task=lab1 loss=0") == "ERR syntax"
    _ = ann.ask("STOP", "1")
    expect ann.summary(1).ends_with(" delay=40 loss=0 knock=800")
    expect ann.ask("MARKS", "lab1")
      == "SHEET task=lab1 from=0 next=1 lines=1\nmark ann used=0 best=0 run=0"
    expect prof.ask("REVIEW", "ann 1") == "ERR no_run"

    expect ann.make_attempt("lab1") == 2
    expect ann.summary(2).ends_with(" task=lab1 attempt=1")
  })
}

test "an attempt has its task's delay and knocks" {
  with_server(() => {
    _ = log_in("prof").ask("ASSIGN", lab1)
    ann = log_in("ann")
    lines = ann.trace(ann.make_attempt("lab1", 11s))
    expect lines[0].ends_with(" delay=40 loss=0 knock=800 task=lab1 attempt=1")
    expect lines[1].starts_with("knock t=5000 ") and lines[2].starts_with("knock t=10000 ")
    expect lines[1..3].all(line => number(line, "spin").abs() == 800)
    expect lines[3..].all(line => line.words().list() is ["sample", _, "0", _, _, _])
  })
}

test "at CLOSE, an attempt that's under way counts, and a run that's waiting can't begin" {
  with_server(() => {
    (prof, bob, cy) = (log_in("prof"), log_in("bob"), log_in("cy"))
    _ = prof.ask("ASSIGN", lab1)
    _ = bob.begin("lab1")
    _ = cy.ask("START", "task=lab1")
    expect prof.ask("CLOSE", "lab1") == lab1_closed
    expect bob.ask("DRIVE", "1 2 0").starts_with("READING")
    expect cy.ask("DRIVE", "1 1 0") == "ERR closed"
    for client in [bob, cy] { _ = client.ask("STOP", "1") }
    expect [bob, cy].map(client => number(client.ask("MARKS", "lab1"), "used")) == [1, 0]
  })
}

// ## Keeping students apart

// Each student asks for a delay and a push of their own, so a trace shows whose it is.
table Student | delay: Int | push: Int {
  ann         | 2          | 1
  bob         | 4          | -2
}

// A run's number is counted from the student's latest, so it's often one that only the other has.
type Offset = Int where -1 <= it <= 1
type Sequence = Int where 1 <= it <= 3

type Step =
  | start_run(Student)
  | drive(Student, Offset, Sequence)
  | stop(Student, Offset)
  | steal_key(thief: Student)
  | let_time_run_out
  | restart
  | cut_power

type Steps = List<Step> where it.size <= 24

data ModelRun { highest_sequence: Int = 0, why: Text? = none, shown: Text? = none }

// One student's runs, by README.md. It knows nothing of anyone else, so a server that agrees with
// it gives nothing away.
type Model { student: Student, client: Client, runs: List<ModelRun> = [] }

fn Model.start_run(edit self) {
  reply = @client.ask("START", "delay={@student.delay}")
  if @runs.last() is some(run) and run.why is none {
    if run.highest_sequence > 0 {
      expect reply == "BUSY run={@runs.size}"
      return
    }
  } else {
    @runs.push(ModelRun {})
  }

  expect reply == "STARTED run={@runs.size} delay={@student.delay} loss=0"
}

fn Model.drive(edit self, offset: Offset, sequence: Int) {
  named = max(@runs.size + offset, 1)
  reply = @client.ask("DRIVE", "{named} {sequence} {@student.push}")
  if named != @runs.size {
    expect reply == "ERR no_run"
    return
  }

  edit run = @runs[named - 1]
  if run.why is some(why) {
    expect reply == "ENDED run={named} why={why}"
  } else {
    verdict = if sequence > run.highest_sequence { "applied" } else { "stale" }
    expect reply.starts_with("READING run={named} seq={sequence} command={verdict} ")
    run.highest_sequence = max(run.highest_sequence, sequence)
  }
}

fn Model.stop(edit self, offset: Offset) {
  named = max(@runs.size + offset, 1)
  reply = @client.ask("STOP", "{named}")
  if named != @runs.size {
    expect reply == "ERR no_run"
    return
  }

  @end_latest("stopped")
  expect reply == "ENDED run={named} why={@runs[named - 1].why else ""}"
}

fn Model.end_latest(edit self, why: Str) {
  if @runs.last() is some(run) and run.why is none { @runs[@runs.size - 1].why = why }
}

// A run that hadn't ended is lost, and so is the key.
fn Model.come_back(edit self) {
  @runs.retain(run => run.why is not none)
  expect @client.ask("RUNS") == "ERR bad_key"
  @client = log_in(@student.name)
}

// Asks for all that the student can see, including a run that they haven't had.
fn Model.check_runs(edit self) {
  saved = @runs.count(run => run.why is not none)
  expect @client.ask("RUNS") == if saved == 0 { "SAVED none" } else { "SAVED first=1 last={saved}" }
  expect @client.ask("TRACE", "{@runs.size + 1}") == "ERR no_run"
  if saved == @runs.size {
    for offset in -1..=1 {
      @stop(offset)
      @drive(offset, 1)
    }
  }

  for index in 0..@runs.size {
    page = @client.ask("TRACE", "{index + 1}")
    edit run = @runs[index]
    why = run.why else {
      expect page == "BUSY run={index + 1}"
      continue
    }

    expect field(page, "why") == why and number(page, "delay") == @student.delay
    expect (number(page, "ms") > 0) == (run.highest_sequence > 0)
    expect page.lines()[2..]
      .all(line => not line.starts_with("sample ") or line.ends_with(" {@student.push} student"))
    expect page == (run.shown else page)
    run.shown = page
  }
}

fn play(steps: [Step]) {
  var models = Student.all.map(student => Model { student, client: log_in(student.name) })
  for step in steps {
    match step {
      :start_run(student) => models[Int(student)].start_run()
      :drive(student, offset, sequence) => models[Int(student)].drive(offset, sequence)
      :stop(student, offset) => models[Int(student)].stop(offset)
      :steal_key(thief) => {
        owner = models[1 - Int(thief)]
        stolen = owner.client.stolen_by(thief.name)
        latest = max(owner.runs.size, 1)
        for (verb, rest) in [
          ("START", ""),
          ("DRIVE", "{latest} 9 9"),
          ("STOP", "{latest}"),
          ("RUNS", ""),
          ("TRACE", "{latest}"),
        ] {
          expect stolen.ask(verb, rest) == "ERR bad_key"
        }
      }
      :let_time_run_out => {
        wait(62s)
        for edit model in models {
          if model.runs.last() is some(run) and run.highest_sequence > 0 {
            model.end_latest("time_up")
          }
        }
      }
      :restart => {
        restart(:shutdown)
        for edit model in models {
          model.end_latest("shutdown")
          model.come_back()
        }
      }
      :cut_power => {
        restart(:power_cut)
        for edit model in models { model.come_back() }
      }
    }

    wait(100ms)
    for edit model in models { model.check_runs() }
  }
}

// Random steps seldom get a run going, so each student may begin with one.
test "each student is answered as if they were alone" (head_starts: [Bool; 2], steps: Steps) {
  var opening = List<Step>()
  for student in Student.all {
    if head_starts[Int(student)] { opening.extend([:start_run(student), :drive(student, 0, 1)]) }
  }

  with_server(() => play(opening + steps))
}

test "students whose runs start and stop together each get their own trace" {
  with_server(() => {
    clients = Student.all.map(student => log_in(student.name))
    pages = simulate(only: [], () => tasks.map(Student.all, student => {
      client = clients[Int(student)]
      _ = client.ask("START", "delay={student.delay}")
      _ = client.ask("DRIVE", "1 1 {student.push}")
      wait(100ms)
      _ = client.ask("STOP", "1")
      client.ask("TRACE", "1")
    }))

    for student in Student.all {
      page = pages[Int(student)]
      expect number(page, "delay") == student.delay and page.ends_with(" {student.push} student")
    }
  })
}

// ## Grading, against a model

type Person = ann | bob | prof

// Each task has a delay and a start of its own, so a summary shows whose terms a run was on.
table Task | attempts: Int | delay: Int | position: Int | launch: Str {
  quiz     | 1             | 2          | 0             | ""
  exam     | 2             | 4          | -300          | " position=-300 speed=40"
}

type GradingStep =
  | assign(Person, Task)
  | close(Person, Task)
  | start_run(Person, Task?)
  | drive(Person)
  | peek(Person)
  | stop(Person)
  | whole_run(Person, Task)
  | close_and_drive(Task)
  | let_time_run_out
  | restart
  | cut_power

type GradingSteps = List<GradingStep> where it.size <= 20

data GradedRun { task: Task?, has_begun: Bool = false, why: Text? = none }

fn GradedRun.is_attempt_at(self, task: Task) -> Bool {
  @task == task and @has_begun and (@why == "stopped" or @why == "time_up")
}

// A course by README.md. `clients` and `runs` have an item for each Person.
type Course { clients: List<Client>, runs: List<List<GradedRun>>, is_open: Map<Task, Bool> = Map() }

fn log_everyone_in() -> List<Client> { Person.all.map(person => log_in(person.name)) }

fn Course.ask(self, person: Person, verb: Str, rest: Str) -> Text {
  wait(5ms)
  @clients[Int(person)].ask(verb, rest)
}

fn Course.current(self, person: Person) -> GradedRun? {
  run = try @runs[Int(person)].last()
  if run.why is none { run } else { none }
}

fn Course.assign(edit self, person: Person, task: Task) {
  reply =
    @ask(person, "ASSIGN", "{task.name} attempts={task.attempts} delay={task.delay}{task.launch}")
  if person is not :prof {
    expect reply == "ERR forbidden"
    return
  }

  expect field(reply, "state") == if @is_open.get_or_insert(task, true) { "open" } else { "closed" }
}

fn Course.close(edit self, person: Person, task: Task) {
  reply = @ask(person, "CLOSE", task.name)
  if person is not :prof {
    expect reply == "ERR forbidden"
  } else if not @is_open.has(task) {
    expect reply == "ERR no_task"
  } else {
    expect field(reply, "state") == "closed"
    @is_open[task] = false
  }
}

fn Course.refusal(self, person: Person, task: Task) -> Text? {
  if not (@is_open.get(task) else return "ERR no_task") { return "ERR closed" }
  used = @runs[Int(person)].count(run => run.is_attempt_at(task))
  if used == task.attempts { "ERR no_attempts" } else { none }
}

fn Course.start_run(edit self, person: Person, task: Task?) {
  option = if task is some(it) { " task={it.name}" } else { "" }
  reply = @ask(person, "START", option)
  if task is some(it) and @refusal(person, it) is some(refusal) {
    expect reply == refusal
    return
  }

  if @current(person) is none { @runs[Int(person)].push(GradedRun { task }) }
  latest = @runs[Int(person)].size
  if @current(person) == (GradedRun { task }) {
    expect reply
      == "STARTED run={latest} delay={task?.delay else 0} loss=0{task?.launch else ""}{option}"
  } else {
    expect reply == "BUSY run={latest}"
  }
}

fn Course.drive(edit self, person: Person, sequence: Int = 1) {
  run = @current(person) else return
  latest = @runs[Int(person)].size
  reply = @ask(person, "DRIVE", "{latest} {sequence} 0")
  if not run.has_begun and run.task is some(task) and @is_open.get(task) == false {
    expect reply == "ERR closed"
  } else if not run.has_begun and run.task is not none and sequence == 0 {
    expect reply == "ERR not_begun"
  } else {
    expect reply.starts_with("READING run={latest} ")
    if not run.has_begun {
      expect number(reply, "position") == (run.task?.position else 0)
    }

    if sequence > 0 { @runs[Int(person)][latest - 1].has_begun = true }
  }
}

fn Course.stop(edit self, person: Person) {
  if @current(person) is none { return }
  latest = @runs[Int(person)].size
  expect @ask(person, "STOP", "{latest}") == "ENDED run={latest} why=stopped"
  @runs[Int(person)][latest - 1].why = "stopped"
}

fn Course.perform(edit self, step: GradingStep) {
  match step {
    :assign(person, task) => @assign(person, task)
    :close(person, task) => @close(person, task)
    :start_run(person, task) => @start_run(person, task)
    :drive(person) => @drive(person)
    :peek(person) => @drive(person, sequence: 0)
    :stop(person) => @stop(person)
    :whole_run(person, task) => {
      @start_run(person, task)
      @drive(person)
      wait(700ms)
      @stop(person)
    }
    :close_and_drive(task) => {
      @close(:prof, task)
      for person in Person.all { @drive(person) }
    }
    :let_time_run_out => {
      wait(62s)
      for edit runs in @runs {
        for edit run in runs {
          if run.has_begun and run.why is none { run.why = "time_up" }
        }
      }
    }
    :restart | :cut_power => {
      restart(if step is :restart { :shutdown } else { :power_cut })
      @clients = log_everyone_in()
      for edit runs in @runs {
        if step is :cut_power { runs.retain(run => run.why is not none) }
        for edit run in runs {
          if run.why is none { run.why = "shutdown" }
        }
      }
    }
  }
}

// Checks each of the person's runs at this task, and works out their mark from the traces.
fn Course.check_attempts(self, person: Person, task: Task) -> Text {
  var used = 0, best = 0, best_run = 0
  for index, run in @runs[Int(person)] {
    if not run.is_attempt_at(task) { continue }
    used += 1
    page = @ask(person, "TRACE", "{index + 1}")
    expect page.lines()[1]
      .ends_with(" delay={task.delay} loss=0{task.launch} task={task.name} attempt={used}")
    expect @ask(:prof, "REVIEW", "{person.name} {index + 1}") == page
    if used == 1 or number(page, "balance_ms") > best {
      (best, best_run) = (number(page, "balance_ms"), index + 1)
    }
  }

  "mark {person.name} used={used} best={best} run={best_run}"
}

fn Course.check(self) {
  for task, _ in @is_open {
    [ann, bob, _] =
      Person.all.map(person => @check_attempts(person, task))[..] else panic("there are three")
    expect @ask(:ann, "MARKS", task.name).lines()[1..].join("\n") == ann
    expect @ask(:bob, "MARKS", task.name).lines()[1..].join("\n") == bob
    expect @ask(:prof, "MARKS", task.name).lines()[1..].join("\n")
      == "{ann}\n{bob}\nmark cy used=0 best=0 run=0"
  }

  for person in Person.all {
    for index, run in @runs[Int(person)] {
      if Task.all.any(task => run.is_attempt_at(task)) { continue }
      expect not @ask(person, "TRACE", "{index + 1}").contains("task=")
      expect @ask(:prof, "REVIEW", "{person.name} {index + 1}") == "ERR no_run"
    }
  }
}

type HeadStart = Int where 0 <= it <= 3

// Random steps seldom get far, so the exam is set first, and each person may be partway through it.
test "attempts and marks are as README.md says, whatever is sent" (
  head_starts: [HeadStart; 3],
  steps: GradingSteps,
) {
  with_server(() => {
    var course = Course { clients: log_everyone_in(), runs: [[], [], []] }
    course.assign(:prof, :exam)
    for person in Person.all {
      opening: List<GradingStep> = [
        :whole_run(person, :exam),
        :start_run(person, :exam),
        :drive(person),
      ]
      for step in opening[..head_starts[Int(person)]] { course.perform(step) }
    }

    for step in steps {
      course.perform(step)
      course.check()
    }
  })
}

// ## Whole sheets

type Progress = waiting | stopped_waiting | under_way | stopped | out_of_time
type DiskState = healthy | full | failing | stalled

data LatestRun { task: Task?, progress: Progress }

// Brings each person's first run as far as it says. The disk is as given before any of them ends,
// and a run whose time is up has only just got there, in silence.
fn set_scene(clients: [Client], runs: [LatestRun], disk: DiskState) {
  for i, run in runs {
    _ = clients[i].ask("START", if run.task is some(task) { "task={task.name}" } else { "" })
    if run.progress is :out_of_time { _ = clients[i].ask("DRIVE", "1 1 0") }
  }

  time_up = Clock.monotonic() + 1m
  wait(55s)
  for i, run in runs {
    if run.progress is :under_way | :stopped { _ = clients[i].ask("DRIVE", "1 1 0") }
  }

  set_disk_fault(match disk {
    :healthy => :ok
    :full => :full
    :failing => :error
    :stalled => :slow(20s)
  })

  for i, run in runs {
    if run.progress is :stopped_waiting | :stopped { _ = clients[i].ask("STOP", "1") }
  }

  wait(time_up - Clock.monotonic())
  expect Clock.monotonic() == time_up
}

test "a sheet counts every attempt that has ended, and only an unsaved one of its own holds it up" (
  runs: [LatestRun; 3],
  disk: DiskState,
) {
  with_server(() => {
    clients = log_everyone_in()
    for task in Task.all {
      _ = clients[Int(Person.prof)].ask("ASSIGN", "{task.name} attempts=1")
    }

    // The runs' minute ends between two of the saver's looks, and well after the server's own first
    // minute, when the store makes syncs that block everything until a stall is over.
    wait(20.5s)
    set_scene(clients, runs, disk)

    for asker in Person.all {
      names: List<Text> = if asker is :prof { ["ann", "bob", "cy"] } else { [asker.name] }
      for task in Task.all {
        used = names.map(name => {
          run = runs[Int(Person.from_name(name) else return 0)]
          if run.task == task and run.progress is :stopped | :out_of_time { 1 } else { 0 }
        })

        for from in [0, names.size] {
          reply = clients[Int(asker)].ask("MARKS", "{task.name} {from}")
          if disk is not :healthy and used.has(1) {
            expect reply == "ERR not_saved"
          } else {
            expect reply.starts_with("SHEET ")
            expect reply.lines()[1..].map(line => number(line, "used")) == used[from..]
          }
        }
      }
    }
  })
}

// A sync takes a while, so at every moment some attempt is waiting for one.
test "a sheet comes while a class keeps ending attempts, and has those that had ended" {
  names = List.filled_by(20, i => "s{i.zero_pad(2)}")
  roster = names.map(name => "{name} 0 {token_of(name)}\n").join("") + "prof 1 {token_of("prof")}\n"
  with_server(() => {
    expect start_with_roster(roster) is none
    prof = log_in("prof")
    _ = prof.ask("ASSIGN", "quiz attempts=10")
    clients = names.map(name => log_in(name))
    set_disk_fault(:slow(200ms))
    since = Clock.monotonic()
    (stop_times, sheets) = tasks.all(
      () => tasks.map_index(clients.size, i => {
        wait(20ms * i)
        List.filled_by(10, _ => {
          run = clients[i].begin("quiz")
          sent = Clock.monotonic()
          expect clients[i].ask("STOP", "{run}") == "ENDED run={run} why=stopped"
          sent
        })
      }),
      () => List.filled_by(5, _ => {
        wait(110ms)
        (Clock.monotonic(), prof.ask("MARKS", "quiz"))
      }),
    )

    expect stop_times.all(times => times[9] - since > 2s)
    for (asked, sheet) in sheets {
      expect sheet.starts_with("SHEET task=quiz from=0 next=20 ")
      for i, line in sheet.lines()[1..] {
        expect number(line, "used") >= stop_times[i].count(sent => sent < asked)
      }
    }
  })
}
