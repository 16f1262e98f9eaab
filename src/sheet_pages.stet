// Writes a task's marks as lines of text, a datagram's worth at a time.
must only panic explicitly

import ./grading { Mark, TaskName }
import ./paging
import ./trace { milliseconds }

// The lines as README.md gives them. A tick is 10 ms.
spec fn lines_text(marks: [Mark], from: Int, next: Int) -> [u8] {
  decreases next - from

  if next <= from { return "" }
  mark = marks.get(next - 1) else return ""
  lines_text(marks, from, next - 1)
    + "mark {mark.student} used={mark.used} best={mark.best * 10} run={mark.run}\n"
}

// As in a trace, a page has at least one line unless there are none left.
pub spec fn is_page(text: [u8], task: Str, marks: [Mark], from: Int) -> Bool {
  any next in from..=max(from, marks.size) {
    (next > from or from >= marks.size)
      and text
        == "SHEET task={task} from={from} next={next} lines={marks.size}\n"
          + lines_text(marks, from, next)
  }
}

// The first line always fits, since the roster's names have at most 255 bytes.
pub fn page(task: TaskName, marks: [Mark], from: Size) -> Text {
  claim is_page(result, task, marks, from)

  var filled = paging.starting_at(from)
  while filled.next < marks.size and filled.add(line(marks[filled.next])) {
    invariant filled.body == lines_text(marks, from, filled.next)
  }

  filled.text("SHEET task={task}", marks.size)
}

fn line(mark: Mark) -> Text {
  "mark {mark.student} used={mark.used} best={milliseconds(mark.best)} run={mark.run}\n"
}
