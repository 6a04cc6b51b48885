// Puts the measurements together with the input's contents.
import ./comparison { Comparison }
import ./contents
import ./extracts
import ./index { Index }
import ./input { Input }
import ./ledger { Ledger }
import ./plot { Chart, Mark }
import ./profile { Profile }
import ./range { BufferSize, Range }
import ./records { Format, Span }
import ./suspects { Factor, Survey, Suspect }
import ./trace { Trace }

pub data Settings {
  format: Format,
  buffer: BufferSize,
  factor: Factor,
  top: Int,
  extract_size: Int,
}

// A suspect as it's reported. `memory_rise` is how far its peak is above the level just before it.
pub data Listing {
  suspect: Suspect,
  span: Span,
  extract: Span,
  times_typical: F64,
  peak_memory: Size?,
  memory_rise: Int?,
}

// `listings` has the costliest suspects, costliest first.
pub data Analysis {
  settings: Settings,
  trace: Trace,
  ledger: Ledger,
  profile: Profile,
  survey: Survey,
  header: Span?,
  unclosed: Span?,
  line_count: Size,
  listings: List<Listing>,
  column_names: List<Text>,
  comparison: Comparison,
  marks: List<Mark>,
}

pub fn Analysis.of(trace: Trace, input: Input, settings: Settings) -> Analysis {
  ledger = Ledger.of(trace.samples, settings.buffer, input.size())
  profile = Profile.of(trace, ledger, settings.buffer, input.size())
  survey = suspects.survey(trace, profile, settings.buffer, settings.factor)
  var listed = survey.suspects.sorted_by(suspect => -suspect.nanos)
  listed.truncate(settings.top)

  parts =
    listed.map(suspect => extracts.costliest_part(profile, suspect.range, settings.extract_size))

  ranges = listed.map(suspect => suspect.range) + survey.suspects.map(suspect => suspect.costly)
  marked = plot.mark_offsets(input.size()).map(offset => Range { from: offset, to: offset + 1 })
  index = Index.of(input, settings.format, ranges + parts + marked)
  marks = marked.map(byte => Mark { offset: byte.from, line: index.span_of(byte).first_line })
  column_names = contents.column_names(input, settings.format, index)
  comparison = contents.compare(input, settings.format, index, survey)
  input.check_unchanged()
  listings =
    List.filled_by(listed.size, rank => listing(listed[rank], parts[rank], index, profile, survey))
  Analysis {
    settings,
    trace,
    ledger,
    profile,
    survey,
    header: index.header,
    unclosed: index.unclosed,
    line_count: index.line_count,
    listings,
    column_names,
    comparison,
    marks,
  }
}

// There's nothing to draw unless some time was placed.
pub fn Analysis.chart(self) -> Chart? {
  if @ledger.charges.is_empty() { return none }
  Chart { profile: @profile, marks: @marks, suspects: @listings.map(each => each.suspect.range) }
}

fn listing(
  suspect: Suspect,
  extract: Range,
  index: Index,
  profile: Profile,
  survey: Survey,
) -> Listing {
  bins = profile.bins_of(suspect.costly)
  peak_memory = profile.peak_memory_in(bins)
  lead_in = Range { from: profile.bins_of(suspect.range).from, to: bins.from }
  before = profile.memory[lead_in.from..lead_in.to].filter_map(peak => peak).min()
  Listing {
    suspect,
    span: index.span_of(suspect.range),
    extract: index.span_of(extract),
    times_typical: F64(suspect.nanos) / F64(bins.size()) / survey.typical_nanos,
    peak_memory,
    memory_rise: if peak_memory is some(peak) and before is some(low) { peak - low } else { none },
  }
}
