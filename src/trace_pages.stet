// Writes a saved run as lines of text, a datagram's worth at a time. Line 0 is the summary, and
// then come the interventions, the knocks and the samples.
must only panic explicitly

import ./archive { Record, RunNumber }
import ./cart
import ./paging
import ./pole { Knock }
import ./trace { Intervention, Sample, milliseconds }

pub fn line_count(record: Record) -> Int {
  1 + record.trace.interventions.size + record.trace.knocks.size + record.trace.samples.size
}

// The summary as README.md gives it. A tick is 10 ms.
spec fn summary_text(record: Record) -> [u8] {
  (whole, spells) = (record.trace, record.trace.interventions)
  knock = if record.knock == 0 { "" } else { " knock={record.knock}" }
  position = if record.launch.position == 0 { "" } else { " position={record.launch.position}" }
  speed = if record.launch.speed == 0 { "" } else { " speed={record.launch.speed}" }
  attempt = if record.attempt is some(it) { " task={it.task} attempt={it.number}" } else { "" }
  "summary why={record.ending.name} ms={whole.elapsed * 10} balance_ms={whole.balanced * 10} "
    + "guardian_ms={spells.sum(spell => spell.length) * 10} effort={whole.effort / 100} "
    + "interventions={spells.size} delay={record.link.delay_ms} loss={record.link.loss}"
    + "{knock}{position}{speed}{attempt}\n"
}

spec fn line_text(record: Record, index: Int) -> [u8] {
  if index == 0 { return summary_text(record) }
  if record.trace.interventions.get(index - 1) is some(spell) {
    return "intervention t={spell.start * 10} ms={spell.length * 10} seq={spell.cause.sequence} "
      + "push={spell.cause.push} replaced={spell.replaced}\n"
  }

  nth_knock = index - record.trace.interventions.size
  if record.trace.knocks.get(nth_knock - 1) is some(knock) {
    return "knock t={nth_knock * 5000} spin={knock}\n"
  }

  nth = nth_knock - record.trace.knocks.size
  sample = record.trace.samples.get(nth - 1) else return ""
  driver = if sample.is_guardian_driving { "guardian" } else { "student" }
  "sample {nth * 50} {sample.reading.position} {sample.reading.angle} {sample.push} {driver}\n"
}

spec fn lines_text(record: Record, from: Int, next: Int) -> [u8] {
  decreases next - from

  if next <= from {
    ""
  } else {
    lines_text(record, from, next - 1) + line_text(record, next - 1)
  }
}

// Whether this text has the lines from `from` up to the `next` that its heading gives. That's at
// least one unless there are none left, so a student who keeps asking gets them all.
pub spec fn is_page(text: [u8], number: Int, record: Record, from: Int) -> Bool {
  lines = 1 + record.trace.interventions.size + record.trace.knocks.size + record.trace.samples.size
  any next in from..=max(from, lines) {
    (next > from or from >= lines)
      and text
        == "PAGE run={number} from={from} next={next} lines={lines}\n"
          + lines_text(record, from, next)
  }
}

// Returns as many lines as fit, starting at `from`, under a heading that says where to go on.
pub fn page(number: RunNumber, record: Record, from: Size) -> Text {
  claim is_page(result, number, record, from)

  lines = line_count(record)
  var filled = paging.starting_at(from)
  while filled.next < lines and filled.add(line(record, filled.next)) {
    invariant filled.body == lines_text(record, from, filled.next)
  }

  filled.text("PAGE run={number}", lines)
}

fn line(record: Record, index: Size) -> Text {
  require index < line_count(record)
  claim result == line_text(record, index)
  claim result.size <= paging.max_body_size

  (interventions, knocks) = (record.trace.interventions, record.trace.knocks)
  if index == 0 { return summary_line(record) }
  if index <= interventions.size { return intervention_line(interventions[index - 1]) }
  at = index - 1 - interventions.size
  if at < knocks.size { return knock_line(knocks, at) }
  sample_line(at - knocks.size, record.trace.samples[at - knocks.size])
}

fn summary_line(record: Record) -> Text {
  whole = record.trace
  effort = whole.effort * cart.tick_ms / 1000  // in mm/s
  attempt = if record.attempt is some(it) { " task={it.task} attempt={it.number}" } else { "" }
  "summary why={record.ending.name} ms={milliseconds(whole.elapsed)} "
    + "balance_ms={milliseconds(whole.balanced)} guardian_ms={milliseconds(whole.guardian_ticks())} "
    + "effort={effort} interventions={whole.interventions.size} {record.conditions().describe()}"
    + "{attempt}\n"
}

fn intervention_line(spell: Intervention) -> Text {
  "intervention t={milliseconds(spell.start)} ms={milliseconds(spell.length)} "
    + "seq={spell.cause.sequence} push={spell.cause.push} replaced={spell.replaced}\n"
}

fn knock_line(knocks: [Knock], index: Size) -> Text {
  require index < knocks.size

  "knock t={(index + 1) * trace.ticks_per_knock * cart.tick_ms} spin={knocks[index]}\n"
}

// There are over a thousand of these, so their fields have no names.
fn sample_line(index: Size, sample: Sample) -> Text {
  time = (index + 1) * trace.ticks_per_sample * cart.tick_ms
  driver = if sample.is_guardian_driving { "guardian" } else { "student" }
  "sample {time} {sample.reading.position} {sample.reading.angle} {sample.push} {driver}\n"
}
