// Notices the ways in which a report might mislead its reader. Each caution becomes one of the
// report's notes. `list` puts them in order, a function for each decides whether it applies, and
// `Caution.text` words them.
import ./analysis { Analysis }
import ./measure { Measure }
import ./plot { cost_text, size }
import ./range { Range }
import ./trace { nanos_per_tick }

// A tick or two may be lost whenever one reader takes over from another. So both of the notes about
// several readers, on unclear cost and on `--one-reader`, need this many.
const min_ticks_for_reader_notes = 5

// With fewer different offsets, they could share a large divisor by chance.
const min_offsets_for_read_size = 8

// A suspect's rank is its number in the report's table.
pub type Caution =
  | no_growth
  | nothing_placed
  | tiny_input
  | partly_covered(covered: Range)
  | mostly_unplaced
  | unclear_position(cost: Int)
  | one_reader_places_more(cost: Int)
  | too_quick_to_measure
  | partial_extract(whole_size: Size)
  | suspect_at_start(rank: Int)
  | suspect_at_end(rank: Int)
  | long_reads(read_size: Int)
  | unclosed_quote(line: Size)
  | mostly_waited
  | other_measure_finds_more(other: Measure, count: Size)

pub fn list(analysis: Analysis) -> List<Caution> {
  // The user is told whenever an extract is only part of its suspect, and of a size that holds any.
  claim if analysis.listings.any(listing => listing.extract != listing.span) {
    any whole_size: Size {
      result.has(:partial_extract(whole_size))
        and every listing in analysis.listings { listing.span.range.size() <= whole_size }
    }
  }

  // The first bytes are never blamed without a warning.
  claim every index, listing in analysis.listings {
    if listing.suspect.range.has(0) { result.has(:suspect_at_start(index + 1)) }
  }

  var cautions = List<Caution>()
  add(edit cautions, limited_comparison(analysis))
  add(edit cautions, mostly_unplaced(analysis))
  add(edit cautions, unclear_position(analysis))
  add(edit cautions, one_reader_places_more(analysis))
  add(edit cautions, too_quick_to_measure(analysis))
  add(edit cautions, partial_extract(analysis))
  cautions.extend(suspects_at_start(analysis))
  add(edit cautions, suspect_at_end(analysis))
  add(edit cautions, long_reads(analysis))
  add(edit cautions, unclosed_quote(analysis))
  if analysis.settings.measure is :cpu {
    add(edit cautions, mostly_waited(analysis))
    add(edit cautions, other_measure_finds_more(analysis, :clock))
    add(edit cautions, other_measure_finds_more(analysis, :memory))
  }

  cautions
}

fn add(edit cautions: List<Caution>, caution: Caution?) {
  if caution is some(found) { cautions.push(found) }
}

// The first reason, if any, why the parts of the input couldn't all be compared.
fn limited_comparison(analysis: Analysis) -> Caution? {
  if analysis.ledger.charges.is_empty() {
    // If the clock's time has a place, the offset could be followed, and there was just no growth.
    did_not_grow = analysis.settings.measure is :memory
      and analysis.ledger_for(analysis.trace, :clock).placed_total() > 0
    return if did_not_grow { :no_growth } else { :nothing_placed }
  }

  (input_size, covered) = (analysis.profile.input_size, analysis.survey.covered)
  if input_size < 2 * analysis.settings.buffer { return :tiny_input }
  if covered.size() < input_size { :partly_covered(covered) } else { none }
}

fn mostly_unplaced(analysis: Analysis) -> Caution? {
  ledger = analysis.ledger
  if 0 < ledger.placed_total() < ledger.unplaced_total() { :mostly_unplaced } else { none }
}

fn unclear_position(analysis: Analysis) -> Caution? {
  cost = analysis.profile.unclear_cost
  if is_worth_a_reader_note(cost, analysis.settings.measure) {
    :unclear_position(cost)
  } else {
    none
  }
}

fn one_reader_places_more(analysis: Analysis) -> Caution? {
  measure = analysis.settings.measure
  trusting = analysis.ledger_for(analysis.trace.with_one_reader(), measure)
  cost = (trusting.placed_total() - analysis.ledger.placed_total()) * measure.cost_per_unit
  if is_worth_a_reader_note(cost, measure) { :one_reader_places_more(cost) } else { none }
}

fn is_worth_a_reader_note(cost: Int, measure: Measure) -> Bool {
  cost >= min_ticks_for_reader_notes * measure.tick
}

fn too_quick_to_measure(analysis: Analysis) -> Caution? {
  // It's usual for most of an input to cause no growth.
  if analysis.settings.measure is :memory { return none }
  if not analysis.survey.is_typical_a_guess(analysis.profile) { return none }

  // A stall in one place stands out whatever the rest would have cost.
  has_long_suspect =
    analysis.listings.any(listing => listing.suspect.costly.size() > 2 * analysis.settings.buffer)
  if has_long_suspect { :too_quick_to_measure } else { none }
}

fn partial_extract(analysis: Analysis) -> Caution? {
  if not analysis.listings.any(listing => listing.is_partial()) { return none }
  largest = analysis.listings.map(listing => listing.span.range.size()).max()
    else panic("there's a listing")
  :partial_extract(largest)
}

fn suspects_at_start(analysis: Analysis) -> List<Caution> {
  var cautions = List<Caution>()
  for index, listing in analysis.listings {
    if listing.suspect.range.from == 0 { cautions.push(:suspect_at_start(index + 1)) }
  }

  cautions
}

fn suspect_at_end(analysis: Analysis) -> Caution? {
  input_size = analysis.profile.input_size
  index = try analysis.listings.find_where(listing => listing.suspect.costly.to == input_size)
  :suspect_at_end(index + 1)
}

// The program's reads all ended on multiples of something that's larger than the buffer.
fn long_reads(analysis: Analysis) -> Caution? {
  seen = analysis.settings.measure.offsets(analysis.trace.samples)
  offsets = Set.of(seen.filter(offset => 0 < offset < analysis.profile.input_size))
  if offsets.size < min_offsets_for_read_size { return none }

  var divisor = 0
  for offset in offsets { divisor = divisor.gcd(offset) }
  if divisor > analysis.settings.buffer { :long_reads(divisor) } else { none }
}

fn unclosed_quote(analysis: Analysis) -> Caution? {
  record = try analysis.index.unclosed
  :unclosed_quote(record.first_line)
}

fn mostly_waited(analysis: Analysis) -> Caution? {
  elapsed_ms = analysis.trace.elapsed_ms()
  busy_ms = analysis.trace.ticks() * nanos_per_tick / 1_000_000
  if elapsed_ms >= 1000 and busy_ms < elapsed_ms / 2 { :mostly_waited } else { none }
}

fn other_measure_finds_more(analysis: Analysis, other: Measure) -> Caution? {
  if not other.can_count(analysis.trace.samples) { return none }
  count = analysis.count_missed(other)
  if count > 0 { :other_measure_finds_more(other, count) } else { none }
}

// `measure` is the report's own.
pub fn Caution.text(self, measure: Measure) -> Text {
  match self {
    :no_growth => "Memory didn't grow while the program's offset could be followed."
    :nothing_placed =>
      "No {measure.noun} could be placed. The program may have finished between two samples, or "
        + "may read without moving its offset, as mmap and pread do."
    :tiny_input => "The input is under two buffers long, so its parts can't be told apart."
    :partly_covered(covered) =>
      "The run didn't cover the whole input. Only bytes {covered.from}-{covered.to - 1} were "
        + "compared."
    :mostly_unplaced =>
      "Most of the {measure.noun} has no place in the input. If the program reads everything "
        + "before it handles any of it, the plot shows only the reading."
    :unclear_position(cost) => {
      (growth, costly) = if measure is :memory { (" of growth", "growing") } else { ("", "slow") }
      "For {cost_text(measure, cost)}{growth}, several readers were at work or the offset was "
        + "hidden. A {costly} part may be missing, or blamed on another reader's lines."
    }
    :one_reader_places_more(cost) =>
      "The input was open at several offsets. If each process works only at the descriptor that "
        + "last moved, report again with --one-reader to place {cost_text(measure, cost)} more."
    :too_quick_to_measure =>
      "Most of the input took too little time to measure. If the program skipped it or stopped "
        + "early, a long suspect may only be the part that it read."
    :partial_extract(whole_size) =>
      "An extract that is only part of its suspect may leave out the costly records. Report again "
        + "with --extract-size {whole_size} to get them all."
    :suspect_at_start(rank) =>
      "Suspect {rank} reaches the start of the input, so its {measure.noun} may be start-up work, "
        + "or work on bytes read by mmap or pread."
    :suspect_at_end(rank) =>
      "Suspect {rank} reaches the end of the input, so its {measure.noun} may be work that came "
        + "after the reading, such as sorting or saving."
    :long_reads(read_size) =>
      "The program seems to read {size(read_size)} at a time, so the suspects may start too late. "
        + "Report again with --buffer {read_size}."
    :unclosed_quote(line) =>
      "A quote is never closed, so everything from line {line.with_commas()} on counts as one "
        + "record. If each line is a record, report again with --no-quotes."
    :mostly_waited => "The program waited for over half of the run, and waiting isn't plotted."
    :other_measure_finds_more(other, count) => {
      stretches = count.with_noun("more stretch", "more stretches")
      "Report again with --by {other.name} to see {stretches}."
    }
  }
}
