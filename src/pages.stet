// Writes a saved run as lines of text, a datagram's worth at a time. Line 0 is the summary, and
// then come the interventions and the samples.
must only panic explicitly

import ./archive { Record, RunNumber }
import ./cart
import ./trace { Intervention, Sample, milliseconds }

// With its heading, a page fits in 1,200 bytes, which any path carries without fragments.
const max_body_size = 1100

pub fn line_count(record: Record) -> Int {
  1 + record.trace.interventions.size + record.trace.samples.size
}

// Returns as many lines as fit, starting at `from`, under a heading that says where to go on.
pub fn page(number: RunNumber, record: Record, from: Size) -> Text {
  lines = line_count(record)
  var body = "", next = from
  while next < lines {
    text = line(record, next)
    if body.size + text.size > max_body_size { break }
    body.add(text)
    next += 1
  }

  "PAGE run={number} from={from} next={next} lines={lines}\n{body}"
}

fn line(record: Record, index: Size) -> Text {
  require index < line_count(record)

  interventions = record.trace.interventions
  if index == 0 { return summary_line(record) }
  if index <= interventions.size { return intervention_line(interventions[index - 1]) }
  at = index - 1 - interventions.size
  sample_line(at, record.trace.samples[at])
}

fn summary_line(record: Record) -> Text {
  whole = record.trace
  effort = whole.effort * cart.tick_ms / 1000  // in mm/s
  "summary why={record.ending.name} ms={milliseconds(whole.elapsed)} "
    + "balance_ms={milliseconds(whole.balanced)} guardian_ms={milliseconds(whole.guardian_ticks())} "
    + "effort={effort} interventions={whole.interventions.size} {record.link.describe()}\n"
}

fn intervention_line(spell: Intervention) -> Text {
  "intervention t={milliseconds(spell.start)} ms={milliseconds(spell.length)} "
    + "seq={spell.cause.sequence} push={spell.cause.push} replaced={spell.replaced}\n"
}

// There are over a thousand of these, so their fields have no names.
fn sample_line(index: Size, sample: Sample) -> Text {
  time = (index + 1) * trace.ticks_per_sample * cart.tick_ms
  driver = if sample.is_guardian_driving { "guardian" } else { "student" }
  "sample {time} {sample.reading.position} {sample.reading.angle} {sample.push} {driver}\n"
}
