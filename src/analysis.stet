// Puts the measurements together with the input's contents.
import ./comparison { Comparison }
import ./contents
import ./extracts
import ./index { Index }
import ./input { Input }
import ./ledger { Ledger }
import ./measure { Measure }
import ./plot { Chart, Mark }
import ./profile { Bins, Profile }
import ./range { BufferSize, Range }
import ./records { Format, Span }
import ./suspects { Factor, Survey, Suspect, is_widened }
import ./trace { Trace }

pub data Settings {
  measure: Measure,
  format: Format,
  buffer: BufferSize,
  factor: Factor,
  top: Int,
  extract_size: Int,
}

// A suspect as it's reported. `memory_rise` is how far its peak is above the level just before it.
pub data Listing {
  suspect: Suspect,
  span: Span,
  extract: Span,
  times_typical: F64,
  peak_memory: Size?,
  memory_rise: Int?,
}

pub fn Listing.is_partial(self) -> Bool { @extract != @span }

// `listings` has the costliest suspects, costliest first.
pub data Analysis {
  settings: Settings,
  trace: Trace,
  ledger: Ledger,
  profile: Profile,
  survey: Survey,
  index: Index,
  listings: List<Listing>,
  column_names: List<Text>,
  comparison: Comparison,
  axis_marks: List<Mark>,
}

// Its lines are those of every record that touches the widened range. Its extract is whole records
// from among them, and is all of them unless the range is too large.
spec fn Listing.describes(self, source: [u8], settings: Settings) -> Bool {
  is_widened(@suspect, settings.buffer)
    and settings.format.rounds_out(source, @suspect.range, @span)
    and settings.format.is_whole(source, @extract)
    and @span.range.from <= @extract.range.from
    and @extract.range.to <= @span.range.to
    and (@suspect.range.size() > settings.extract_size or @extract == @span)
}

// Whether what it says of records and lines is true of this source.
pub spec fn Analysis.describes(self, source: [u8]) -> Bool {
  @profile.input_size == source.size
    and @index.describes(source, @settings.format)
    and every listing in @listings { listing.describes(source, @settings) }
}

pub fn Analysis.of(trace: Trace, input: Input, settings: Settings) -> Analysis {
  claim never uses files except [files.read]
  claim every source: List<u8> {
    if succeeds and input.holds(source) { result.describes(source) }
  }

  // Each stage is given what the one before it found, and the stated buffer.
  claim if succeeds {
    identical(result.settings, settings)
      and result.trace == trace
      and result.ledger == Ledger.of(trace.samples, settings.measure, settings.buffer, input.size())
      and result.profile == Profile.of(trace, result.ledger, settings.buffer, input.size())
      and identical(
        result.survey,
        suspects.survey(trace, result.profile, settings.buffer, settings.factor),
      )
  }

  claim if succeeds {
    result.listings.map(listing => listing.suspect)
      == costliest(result.survey.suspects, settings.top)
  }

  ledger = Ledger.of(trace.samples, settings.measure, settings.buffer, input.size())
  profile = Profile.of(trace, ledger, settings.buffer, input.size())
  survey = suspects.survey(trace, profile, settings.buffer, settings.factor)
  listed = costliest(survey.suspects, settings.top)
  parts =
    listed.map(suspect => extracts.costliest_part(profile, suspect.range, settings.extract_size))

  ranges = listed.map(suspect => suspect.range) + survey.suspects.map(suspect => suspect.costly)
  axis_bytes = plot.mark_offsets(input.size()).map(offset => Range { from: offset, to: offset + 1 })
  index = Index.of(input, settings.format, ranges + parts + axis_bytes)
  axis_marks =
    axis_bytes.map(byte => Mark { offset: byte.from, line: index.span_of(byte).first_line })
  column_names = contents.column_names(input, settings.format, index)
  comparison = contents.compare(input, settings.format, index, survey)
  input.check_unchanged()
  listings =
    List.filled_by(listed.size, rank => listing(listed[rank], parts[rank], index, profile, survey))
  Analysis {
    settings,
    trace,
    ledger,
    profile,
    survey,
    index,
    listings,
    column_names,
    comparison,
    axis_marks,
  }
}

// The accounts for another trace or measure, with the same input and buffer.
pub fn Analysis.ledger_for(self, trace: Trace, measure: Measure) -> Ledger {
  Ledger.of(trace.samples, measure, @settings.buffer, @profile.input_size)
}

// How many suspects another measure would find that share no byte with any of these.
pub fn Analysis.count_missed(self, measure: Measure) -> Size {
  // They're found from the same samples and options, and none is left out for being unlisted.
  spec size = @profile.input_size
  spec ahead = @settings.buffer
  claim before suspects.survey(surveyed, binned, buffer, factor) {
    surveyed == @trace
      and buffer == ahead
      and identical(factor, @settings.factor)
      and binned == Profile.of(@trace, Ledger.of(@trace.samples, measure, ahead, size), ahead, size)
  }

  claim last suspects.survey(_, _, _, _) returned found
    and result == found.suspects.count(other => {
      not @survey.suspects.any(own => own.range.overlaps(other.range))
    })

  profile = Profile.of(@trace, @ledger_for(@trace, measure), @settings.buffer, @profile.input_size)
  survey = suspects.survey(@trace, profile, @settings.buffer, @settings.factor)
  suspects.count_apart(survey.suspects, @survey.suspects)
}

fn costliest(all: [Suspect], top: Int) -> List<Suspect> {
  claim result.size == min(top, all.size) and every suspect in result { all.has(suspect) }
  claim every next in 1..result.size { result[next - 1].cost >= result[next].cost }

  // None is left out for a cheaper one.
  claim every suspect in all {
    result.has(suspect)
      or (top < all.size and every listed in result { listed.cost >= suspect.cost })
  }

  var sorted = all.sorted_by(suspect => -suspect.cost)
  sorted.truncate(top)
  sorted
}

// There's nothing to draw unless some cost was placed.
pub fn Analysis.chart(self) -> Chart? {
  if @ledger.charges.is_empty() { return none }
  Chart {
    profile: @profile,
    marks: @axis_marks,
    suspects: @listings.map(each => each.suspect.range),
  }
}

fn listing(
  suspect: Suspect,
  extract: Range,
  index: Index,
  profile: Profile,
  survey: Survey,
) -> Listing {
  claim result.suspect == suspect
  claim every source: List<u8>, settings: Settings {
    if index.describes(source, settings.format)
        and is_widened(suspect, settings.buffer)
        and suspect.range.from <= extract.from < extract.to <= suspect.range.to
        and (suspect.range.size() > settings.extract_size or extract == suspect.range) {
      result.describes(source, settings)
    }
  }

  bins = profile.bins_of(suspect.costly)
  peak_memory = profile.peak_memory_in(bins)
  lead_in = Bins { from: profile.bins_of(suspect.range).from, to: bins.from }
  before = profile.memory[lead_in.from..lead_in.to].filter_map(peak => peak).min()
  Listing {
    suspect,
    span: index.span_of(suspect.range),
    extract: index.span_of(extract),
    times_typical: F64(suspect.cost) / F64(bins.count()) / survey.typical,
    peak_memory,
    memory_rise: if peak_memory is some(peak) and before is some(low) { peak - low } else { none },
  }
}
