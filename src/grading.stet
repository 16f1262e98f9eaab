// The tasks that instructors set.
must only panic explicitly

import ./conditions { Conditions }

const name_bytes = ascii_set("abcdefghijklmnopqrstuvwxyz0123456789-")

pub type TaskName = Text where 1 <= it.size <= 20 and it.bytes.all(byte => name_bytes.has(byte))
pub type AttemptCount = Int where 1 <= it <= 10

pub data Terms { attempts: AttemptCount, conditions: Conditions }
pub data Task { terms: Terms, is_closed: Bool = false }

// Terms never change, and a task is closed for good.
pub fn Task.may_become(self, next: Task) -> Bool {
  claim result == (next == self or next == Task { ..self, is_closed: true })

  next.terms == @terms and (next.is_closed or not @is_closed)
}
