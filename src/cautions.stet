// Notices the ways in which a report might mislead its reader.
import ./analysis { Analysis }
import ./measure { Measure }
import ./plot { cost_text, size }
import ./range { BufferSize }
import ./trace { Trace, nanos_per_tick }

// With fewer different offsets, they could share a large divisor by chance.
const min_offsets_for_read_size = 8

// A tick or two may be lost whenever one reader takes over from another.
const min_unclear_ticks = 5

// The size of the program's reads, if they all ended on multiples of something above the buffer.
fn read_size_above(buffer: BufferSize, seen: [Size], input_size: Size) -> Int? {
  offsets = Set.of(seen.filter(offset => 0 < offset < input_size))
  var divisor = 0
  for offset in offsets { divisor = divisor.gcd(offset) }
  if offsets.size >= min_offsets_for_read_size and divisor > buffer { divisor } else { none }
}

fn mostly_waited(trace: Trace) -> Bool {
  trace.elapsed_ms() >= 1000 and trace.ticks() * nanos_per_tick / 1_000_000 < trace.elapsed_ms() / 2
}

// If the clock's time has a place, the offset could be followed, and there was just no growth.
fn did_not_grow(analysis: Analysis) -> Bool {
  if analysis.settings.measure is not :memory or not analysis.ledger.charges.is_empty() {
    return false
  }

  analysis.ledger_for(analysis.trace, :clock).placed_total() > 0
}

fn partial_extract_caution(whole_size: Size) -> Text {
  "An extract that is only part of its suspect may leave out the costly records. Report again with "
    + "--extract-size {whole_size} to get them all."
}

fn start_caution(rank: Int, measure: Measure) -> Text {
  "Suspect {rank} reaches the start of the input, so its {measure.noun} may be start-up work, or "
    + "work on bytes read by mmap or pread."
}

pub fn list(analysis: Analysis) -> List<Text> {
  // The user is told whenever an extract is only part of its suspect, and of a size that holds any.
  claim if analysis.listings.any(listing => listing.extract != listing.span) {
    any whole_size: Size {
      result.has(partial_extract_caution(whole_size))
        and every listing in analysis.listings { listing.span.range.size() <= whole_size }
    }
  }

  // The first bytes are never blamed without a warning.
  claim every index, listing in analysis.listings {
    if listing.suspect.range.has(0) {
      result.has(start_caution(index + 1, analysis.settings.measure))
    }
  }

  input_size = analysis.profile.input_size
  buffer = analysis.settings.buffer
  covered = analysis.survey.covered
  measure = analysis.settings.measure
  var cautions = List<Text>()
  if did_not_grow(analysis) {
    cautions.push("Memory didn't grow while the program's offset could be followed.")
  } else if analysis.ledger.charges.is_empty() {
    cautions.push(
      "No {measure.noun} could be placed. The program may have finished between two samples, or "
        + "may read without moving its offset, as mmap and pread do."
    )
  } else if input_size < 2 * buffer {
    cautions.push("The input is under two buffers long, so its parts can't be told apart.")
  } else if covered.size() < input_size {
    cautions.push(
      "The run didn't cover the whole input. Only bytes {covered.from}-{covered.to - 1} were compared."
    )
  }

  if 0 < analysis.ledger.placed_total() < analysis.ledger.unplaced_total() {
    cautions.push(
      "Most of the {measure.noun} has no place in the input. If the program reads everything "
        + "before it handles any of it, the plot shows only the reading."
    )
  }

  unclear = analysis.profile.unclear_cost
  if unclear >= min_unclear_ticks * measure.tick {
    (growth, costly) = if measure is :memory { (" of growth", "growing") } else { ("", "slow") }
    cautions.push(
      "For {cost_text(measure, unclear)}{growth}, several readers were at work or the offset was "
        + "hidden. A {costly} part may be missing, or blamed on another reader's lines."
    )
  }

  trusting = analysis.ledger_for(analysis.trace.with_one_reader(), measure)
  further = (trusting.placed_total() - analysis.ledger.placed_total()) * measure.cost_per_unit
  if further >= min_unclear_ticks * measure.tick {
    cautions.push(
      "The input was open at several offsets. If each process works only at the descriptor that "
        + "last moved, report again with --one-reader to place {cost_text(measure, further)} more."
    )
  }

  // A stall in one place stands out whatever the rest would have cost. And it's usual for most of
  // an input to cause no growth.
  if measure is not :memory
      and analysis.survey.is_typical_a_guess(analysis.profile)
      and analysis.listings.any(listing => listing.suspect.costly.size() > 2 * buffer) {
    cautions.push(
      "Most of the input took too little time to measure. If the program skipped it or stopped "
        + "early, a long suspect may only be the part that it read."
    )
  }

  if analysis.listings.any(listing => listing.is_partial()) {
    largest = analysis.listings.map(listing => listing.span.range.size()).max()
      else panic("there's a listing")
    cautions.push(partial_extract_caution(largest))
  }

  for index, listing in analysis.listings {
    if listing.suspect.range.from == 0 { cautions.push(start_caution(index + 1, measure)) }
  }

  if analysis.listings.find_where(listing => listing.suspect.costly.to == input_size)
      is some(index) {
    cautions.push(
      "Suspect {index + 1} reaches the end of the input, so its {measure.noun} may be work "
        + "that came after the reading, such as sorting or saving."
    )
  }

  if read_size_above(buffer, measure.offsets(analysis.trace.samples), input_size)
      is some(read_size) {
    cautions.push(
      "The program seems to read {size(read_size)} at a time, so the suspects may start too late. "
        + "Report again with --buffer {read_size}."
    )
  }

  if analysis.unclosed is some(span) {
    cautions.push(
      "A quote is never closed, so everything from line {span.first_line.with_commas()} on counts "
        + "as one record. If each line is a record, report again with --no-quotes."
    )
  }

  if measure is not :cpu { return cautions }
  if mostly_waited(analysis.trace) {
    cautions.push("The program waited for over half of the run, and waiting isn't plotted.")
  }

  for other in [Measure.clock, Measure.memory] {
    if not other.can_count(analysis.trace.samples) { continue }
    missed = analysis.count_missed(other)
    if missed > 0 {
      stretches = missed.with_noun("more stretch", "more stretches")
      cautions.push("Report again with --by {other.name} to see {stretches}.")
    }
  }

  cautions
}
