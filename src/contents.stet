// Reads the input to find out what sets the costly stretches apart.
import ./comparison { Comparison, Counts, Nominees }
import ./features
import ./index { Index }
import ./input { Input }
import ./range { Range }
import ./records { Format, Record, Span }
import ./suspects { Survey }

// `index` has to cover each suspect's costly range. A record is left out if it may be on either
// side: if it's in the margin that a suspect was widened by, or if the program may not have read
// it.
pub fn compare(input: Input, format: Format, index: Index, survey: Survey) -> Comparison {
  suspects = survey.suspects
  var nominees = Nominees.new(format)
  if suspects.is_empty() { return Counts.of(nominees).compare() }

  // A record that several stretches share is only counted in the first, so the others pass over it.
  var done = index.header
  for number, suspect in suspects {
    span = after(done, index.span_of(suspect.costly)) else continue
    input.each_record(format, span, record => nominees.add(record, number))
    done = span
  }

  var counts = Counts.of(nominees), next = 0
  input.each_record(format, none, record => {
    if record.span == index.header { return }
    range = record.span.range
    while next < suspects.size and suspects[next].range.to <= range.from { next += 1 }
    if suspects.get(next) is some(suspect) and suspect.range.overlaps(range) {
      if suspect.costly.overlaps(range) { return counts.add(record, :stretch(next)) }
    } else if survey.covered.overlaps(range) {
      return counts.add(record, :elsewhere)
    }

    counts.leave_out(record)
  })

  counts.compare()
}

// The records of `span` that come after those of `done`, if there are any.
fn after(done: Span?, span: Span) -> Span? {
  earlier = done else return span
  if earlier.range.to <= span.range.from { return span }
  if earlier.range.to >= span.range.to { return none }
  Span {
    ..span,
    range: Range { ..span.range, from: earlier.range.to },
    first_line: earlier.last_line + 1,
  }
}

pub fn column_names(input: Input, format: Format, index: Index) -> List<Text> {
  var names = List<Text>()
  span = index.header else return names
  bytes = input.read(span.range)
  Record { span, bytes }.each_field(
    format,
    (_, name) => names.push(features.shortened(name.trim())),
  )
  names
}
