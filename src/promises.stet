// The terms that the claims on `perform` use, in the same order. None of this runs.
part of actions

// ## Privacy

spec fn asks_to_start(action: Action, setup: Setup) -> Bool {
  action
    == if setup.planned_attempt is some(attempt) {
      Action.start_task(attempt.task)
    } else {
      Action.start(setup.conditions)
    }
}

spec fn asks_for_task(action: Action, name: TaskName, task: Task) -> Bool {
  action == if task.is_closed { Action.close(name) } else { Action.assign(name, task.terms) }
}

spec fn is_just(names: [Text], student: Str) -> Bool { names.size == 1 and names[0] == student }

// ## Runs

// Whether this is what the lab answered to the DRIVE, or else how the archived run ended.
spec fn answers_drive(reply: Reply, student: Str, action: Action) -> Bool {
  (any Lab.drive returned given { identical(given, reply) })
    or (Lab.drive never called and shows_saved_ending(reply, student, action))
}

// The same, for a STOP.
spec fn answers_stop(reply: Reply, student: Str, action: Action) -> Bool {
  (any Lab.stop returned given { identical(given, reply) })
    or (Lab.stop never called and shows_saved_ending(reply, student, action))
}

spec fn shows_saved_ending(reply: Reply, student: Str, action: Action) -> Bool {
  action is :stop(number) | :drive(number, _)
    and any latest_run(who, asked) returned :archived(record) {
      who == student and asked == number and reply == :ended(number, record.ending)
    }
}

// Whether this is the page that was asked for, of the run as the archive has it.
spec fn is_page_asked_for(action: Action, number: RunNumber, record: Record, from: Size) -> Bool {
  if action is :review(owner, _, _) {
    action == :review(owner, number, from)
      and any Archive.attempt(_, who, asked) returned some(saved) {
        who == owner and asked == number and saved == record
      }
  } else {
    action == :fetch_trace(number, from)
      and any Archive.record(_, _, asked) returned some(saved) {
        asked == number and saved == record
      }
  }
}

// ## Restarts

// Whether the student's run was found to be saved, after anything that could have ended it.
spec fn saw_run_saved(student: Str) -> Bool {
  saving.wait_for_run(student) returned true
    and (after Lab.drive returned _ { saving.wait_for_run(student) returned true })
    and (after Lab.stop returned _ { saving.wait_for_run(student) returned true })
}

// Whether the run was found not to be the student's latest, or was on their bench and has been
// replaced since.
spec fn saw_it_is_not_latest(student: Str, number: RunNumber) -> Bool {
  latest_run(student, number) failed _
    or (latest_run(student, number) returned :on_bench(_)
      and (Lab.drive failed _ or Lab.stop failed _))
}

// ## Sheets

// Whether these are the archive's marks for the task: every student's for an instructor, and
// otherwise just the asker's own.
spec fn are_marks_for(roster: Roster, student: Str, task: TaskName, marks: [Mark]) -> Bool {
  any Archive.marks(_, asked, names) returned found {
    asked == task
      and found == marks
      and if roster.is_instructor(student) {
        names == roster.students
      } else {
        is_just(names, student)
      }
  }
}
