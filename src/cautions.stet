// Notices the ways in which a report might mislead its reader.
import ./analysis { Analysis }
import ./ledger { Ledger }
import ./plot { seconds, size }
import ./range { BufferSize }
import ./trace { Trace, nanos_per_tick }

// With fewer different offsets, they could share a large divisor by chance.
const min_offsets_for_read_size = 8

// A tick or two may be lost whenever one reader takes over from another.
const min_unclear_ticks = 5

// The size of the program's reads, if they all ended on multiples of something above the buffer.
fn read_size_above(buffer: BufferSize, trace: Trace, input_size: Size) -> Int? {
  offsets = Set.of(trace.offsets().filter(offset => 0 < offset < input_size))
  var divisor = 0
  for offset in offsets { divisor = divisor.gcd(offset) }
  if offsets.size >= min_offsets_for_read_size and divisor > buffer { divisor } else { none }
}

fn mostly_waited(trace: Trace) -> Bool {
  trace.elapsed_ms() >= 1000 and trace.ticks() * nanos_per_tick / 1_000_000 < trace.elapsed_ms() / 2
}

pub fn list(analysis: Analysis) -> List<Text> {
  input_size = analysis.profile.input_size
  buffer = analysis.settings.buffer
  covered = analysis.survey.covered
  var cautions = List<Text>()
  if analysis.ledger.charges.is_empty() {
    cautions.push(
      "No time could be placed. The program may have finished between two samples, or may read "
        + "without moving its offset, as mmap and pread do."
    )
  } else if input_size < 2 * buffer {
    cautions.push("The input is under two buffers long, so its parts can't be told apart.")
  } else if covered.size() < input_size {
    cautions.push(
      "The run didn't cover the whole input. Only bytes {covered.from}-{covered.to - 1} were compared."
    )
  }

  if 0 < analysis.ledger.placed_total() < analysis.ledger.unplaced_total() {
    cautions.push(
      "Most of the time has no place in the input. If the program reads everything before it "
        + "handles any of it, the plot shows only the reading."
    )
  }

  unclear_ticks = analysis.ledger.unplaced_for(:unclear)
  if unclear_ticks >= min_unclear_ticks {
    cautions.push(
      "For {seconds(unclear_ticks * nanos_per_tick)}, several readers were at work or the offset "
        + "was hidden. A slow part may be missing, or blamed on another reader's lines."
    )
  }

  further_ticks = Ledger.of(analysis.trace.with_one_reader().samples, :cpu, buffer, input_size)
      .placed_total()
    - analysis.ledger.placed_total()
  if further_ticks >= min_unclear_ticks {
    cautions.push(
      "The input was open at several offsets. If each process works only at the descriptor that "
        + "last moved, report again with --one-reader to place {seconds(further_ticks * nanos_per_tick)} more."
    )
  }

  // A stall in one place stands out whatever the rest would have cost.
  if analysis.survey.is_typical_a_guess(analysis.profile)
      and analysis.listings.any(listing => listing.suspect.costly.size() > 2 * buffer) {
    cautions.push(
      "Most of the input took too little time to measure. If the program skipped it or stopped "
        + "early, a long suspect may only be the part that it read."
    )
  }

  if analysis.listings.find_where(listing => listing.suspect.costly.to == input_size)
      is some(index) {
    cautions.push(
      "Suspect {index + 1} reaches the end of the input, so its time may be work that came after "
        + "the reading, such as sorting or saving."
    )
  }

  if read_size_above(buffer, analysis.trace, input_size) is some(read_size) {
    cautions.push(
      "The program seems to read {size(read_size)} at a time, so the suspects may start too late. "
        + "Report again with --buffer {read_size}."
    )
  }

  if analysis.unclosed is some(span) {
    cautions.push(
      "A quote is never closed, so everything from line {span.first_line.with_commas()} on counts "
        + "as one record. If each line is a record, report again with --no-quotes."
    )
  }

  if mostly_waited(analysis.trace) {
    cautions.push("The program waited for over half of the run, and waiting isn't plotted.")
  }

  cautions
}
