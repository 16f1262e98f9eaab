// The tasks that instructors set, and the attempts that students make at them.
must only panic explicitly

import ./conditions { Conditions }
import ./trace { Ticks }

const name_bytes = ascii_set("abcdefghijklmnopqrstuvwxyz0123456789-")

pub type TaskName = Text where 1 <= it.size <= 20 and it.bytes.all(byte => name_bytes.has(byte))
pub type AttemptCount = Int where 1 <= it <= 10

pub data Terms { attempts: AttemptCount, conditions: Conditions }
pub data Task { terms: Terms, is_closed: Bool = false }

// Terms never change, and a task is closed for good.
pub fn Task.may_become(self, next: Task) -> Bool {
  claim result == (next == self or next == Task { ..self, is_closed: true })

  next.terms == @terms and (next.is_closed or not @is_closed)
}

// A student's attempts at each task are numbered from 1.
pub data Attempt { task: TaskName, number: AttemptCount }

// What a run was started with. `attempt` is the one that it will be, if it counts.
pub data Setup { conditions: Conditions, attempt: Attempt? = none }

// How an attempt went.
pub data Score { run: Int, balanced: Ticks }

// Returns none if a student who has had `used` attempts has no more.
pub fn Terms.next_setup(self, name: TaskName, used: Size) -> Setup? {
  claim (result is none) == (used >= @attempts)
  claim if result is some(setup) {
    setup.conditions == @conditions
      and setup.attempt is some(attempt)
      and attempt.task == name
      and attempt.number == used + 1
  }

  if used >= @attempts { return none }
  Setup { conditions: @conditions, attempt: Attempt { task: name, number: used + 1 } }
}
