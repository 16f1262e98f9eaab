// Compares the server with a model of each student alone, which shows that they're kept apart.
import tasks
import server/scenarios { wait }
import ./helpers { Client, field, log_in, number, restart, with_server }

with scenarios

// Each student asks for a delay and a push of their own, so a trace shows whose it is.
table Student | delay: Int | push: Int {
  ann         | 2          | 1
  bob         | 4          | -2
}

// A run's number is counted from the student's latest, so it's often one that only the other has.
type Offset = Int where -1 <= it <= 1
type Sequence = Int where 1 <= it <= 3

type Step =
  | start_run(Student)
  | drive(Student, Offset, Sequence)
  | stop(Student, Offset)
  | steal_key(thief: Student)
  | let_time_run_out
  | restart
  | cut_power

type Steps = List<Step> where it.size <= 24

data ModelRun { highest_sequence: Int = 0, why: Text? = none, shown: Text? = none }

// One student's runs, by README.md. It knows nothing of anyone else, so a server that agrees with
// it gives nothing away.
type Model { student: Student, client: Client, runs: List<ModelRun> = [] }

fn Model.start_run(edit self) {
  reply = @client.ask("START", "delay={@student.delay}")
  if @runs.last() is some(run) and run.why is none {
    if run.highest_sequence > 0 {
      expect reply == "BUSY run={@runs.size}"
      return
    }
  } else {
    @runs.push(ModelRun {})
  }

  expect reply == "STARTED run={@runs.size} delay={@student.delay} loss=0"
}

fn Model.drive(edit self, offset: Offset, sequence: Int) {
  named = max(@runs.size + offset, 1)
  reply = @client.ask("DRIVE", "{named} {sequence} {@student.push}")
  if named != @runs.size {
    expect reply == "ERR no_run"
    return
  }

  edit run = @runs[named - 1]
  if run.why is some(why) {
    expect reply == "ENDED run={named} why={why}"
  } else {
    verdict = if sequence > run.highest_sequence { "applied" } else { "stale" }
    expect reply.starts_with("READING run={named} seq={sequence} command={verdict} ")
    run.highest_sequence = max(run.highest_sequence, sequence)
  }
}

fn Model.stop(edit self, offset: Offset) {
  named = max(@runs.size + offset, 1)
  reply = @client.ask("STOP", "{named}")
  if named != @runs.size {
    expect reply == "ERR no_run"
    return
  }

  @end_latest("stopped")
  expect reply == "ENDED run={named} why={@runs[named - 1].why else ""}"
}

fn Model.end_latest(edit self, why: Str) {
  if @runs.last() is some(run) and run.why is none { @runs[@runs.size - 1].why = why }
}

// A run that hadn't ended is lost, and so is the key.
fn Model.come_back(edit self) {
  @runs.retain(run => run.why is not none)
  expect @client.ask("RUNS") == "ERR bad_key"
  @client = log_in(@student.name)
}

// Asks for all that the student can see, including a run that they haven't had.
fn Model.check_runs(edit self) {
  saved = @runs.count(run => run.why is not none)
  expect @client.ask("RUNS") == if saved == 0 { "SAVED none" } else { "SAVED first=1 last={saved}" }
  expect @client.ask("TRACE", "{@runs.size + 1}") == "ERR no_run"
  if saved == @runs.size {
    for offset in -1..=1 {
      @stop(offset)
      @drive(offset, 1)
    }
  }

  for index in 0..@runs.size {
    page = @client.ask("TRACE", "{index + 1}")
    edit run = @runs[index]
    why = run.why else {
      expect page == "BUSY run={index + 1}"
      continue
    }

    expect field(page, "why") == why and number(page, "delay") == @student.delay
    expect (number(page, "ms") > 0) == (run.highest_sequence > 0)
    expect page.lines()[2..]
      .all(line => not line.starts_with("sample ") or line.ends_with(" {@student.push} student"))
    expect page == (run.shown else page)
    run.shown = page
  }
}

fn play(steps: [Step]) {
  var models = Student.all.map(student => Model { student, client: log_in(student.name) })
  for step in steps {
    match step {
      :start_run(student) => models[Int(student)].start_run()
      :drive(student, offset, sequence) => models[Int(student)].drive(offset, sequence)
      :stop(student, offset) => models[Int(student)].stop(offset)
      :steal_key(thief) => {
        owner = models[1 - Int(thief)]
        stolen = owner.client.stolen_by(thief.name)
        latest = max(owner.runs.size, 1)
        for (verb, rest) in [
          ("START", ""),
          ("DRIVE", "{latest} 9 9"),
          ("STOP", "{latest}"),
          ("RUNS", ""),
          ("TRACE", "{latest}"),
        ] {
          expect stolen.ask(verb, rest) == "ERR bad_key"
        }
      }
      :let_time_run_out => {
        wait(62s)
        for edit model in models {
          if model.runs.last() is some(run) and run.highest_sequence > 0 {
            model.end_latest("time_up")
          }
        }
      }
      :restart => {
        restart(:shutdown)
        for edit model in models {
          model.end_latest("shutdown")
          model.come_back()
        }
      }
      :cut_power => {
        restart(:power_cut)
        for edit model in models { model.come_back() }
      }
    }

    wait(100ms)
    for edit model in models { model.check_runs() }
  }
}

// Random steps seldom get a run going, so each student may begin with one.
test "each student is answered as if they were alone" (head_starts: [Bool; 2], steps: Steps) {
  var opening = List<Step>()
  for student in Student.all {
    if head_starts[Int(student)] { opening.extend([:start_run(student), :drive(student, 0, 1)]) }
  }

  with_server(() => play(opening + steps))
}

test "students whose runs start and stop together each get their own trace" {
  with_server(() => {
    clients = Student.all.map(student => log_in(student.name))
    pages = simulate(only: [], () => tasks.map(Student.all, student => {
      client = clients[Int(student)]
      _ = client.ask("START", "delay={student.delay}")
      _ = client.ask("DRIVE", "1 1 {student.push}")
      wait(100ms)
      _ = client.ask("STOP", "1")
      client.ask("TRACE", "1")
    }))

    for student in Student.all {
      page = pages[Int(student)]
      expect number(page, "delay") == student.delay and page.ends_with(" {student.push} student")
    }
  })
}
