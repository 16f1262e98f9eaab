// The tasks that instructors set, the attempts that students make at them, and their marks.
must only panic explicitly

import ./archive { RunNumber }
import ./conditions { Conditions }
import ./trace { Ticks }

const name_bytes = ascii_set("abcdefghijklmnopqrstuvwxyz0123456789-")

pub type TaskName = Text where 1 <= it.size <= 20 and it.bytes.all(byte => name_bytes.has(byte))
pub type AttemptCount = Int where 1 <= it <= 10

pub data Terms { attempts: AttemptCount, conditions: Conditions }
pub data Task { terms: Terms, is_closed: Bool = false }

// Terms never change, and a task is closed for good.
pub fn Task.may_become(self, next: Task) -> Bool {
  claim result == (next == self or next == Task { ..self, is_closed: true })

  next.terms == @terms and (next.is_closed or not @is_closed)
}

// A student's attempts at each task are numbered from 1.
pub data Attempt { task: TaskName, number: AttemptCount }

// What a run was started with. A run on a task has the attempt that it may become, though it can
// still end as practice.
pub data Setup { conditions: Conditions, planned_attempt: Attempt? = none }

// How an attempt went.
pub data Score { run: RunNumber, balanced: Ticks }

// Returns none if a student who has had `used` attempts has no more.
pub fn Terms.next_setup(self, name: TaskName, used: Size) -> Setup? {
  claim (result is none) == (used >= @attempts)
  claim if result is some(setup) {
    setup.conditions == @conditions
      and setup.planned_attempt is some(attempt)
      and attempt.task == name
      and attempt.number == used + 1
  }

  if used >= @attempts { return none }
  Setup { conditions: @conditions, planned_attempt: Attempt { task: name, number: used + 1 } }
}

// A line of the sheet. All three numbers are 0 for a student who has had no attempt.
pub data Mark { student: Text, used: Size, best: Ticks, run: Int }

// Whether this is the best of the scores, and the earliest run to get it.
pub spec fn is_best(mark: Mark, scores: [Score]) -> Bool {
  mark.used == scores.size
    and if scores.size == 0 {
      mark.best == 0 and mark.run == 0
    } else {
      (any score in scores { score.balanced == mark.best and score.run == mark.run })
        and every score in scores {
          score.balanced < mark.best or (score.balanced == mark.best and score.run >= mark.run)
        }
    }
}

pub fn mark(student: Str, scores: [Score]) -> Mark {
  claim result.student == student and is_best(result, scores)

  best = scores.max_by(score => (score.balanced, -score.run))
    else return Mark { student, used: 0, best: 0, run: 0 }
  Mark { student, used: scores.size, best: best.balanced, run: best.run }
}

pub proof fn a_mark_never_falls(before: Mark, after: Mark, scores: [Score], more: [Score]) {
  require is_best(before, scores) and is_best(after, scores + more)
  claim after.best >= before.best
}
