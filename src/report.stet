// Words what was found, for a person to read.
import unicode
import unicode/wrapping
import ./analysis { Analysis, Listing }
import ./cautions { Caution }
import ./comparison { Clue }
import ./extracts
import ./ledger { Ledger, Reason }
import ./measure { Measure }
import ./plot { cost_text, size }
import ./records { Span }
import ./trace { Ending, Trace }

const max_clues = 10

fn percent(part: Int, whole: Int) -> Text {
  share = 100.0 * F64(part) / F64(whole)
  if 0.0 < share < 0.1 { "<0.1%" } else { "{share.to_fixed(1)}%" }
}

expect [percent(0, 7), percent(1, 5000), percent(1, 3)] == ["0.0%", "<0.1%", "33.3%"]

spec fn lines_due(span: Span) -> [u8] {
  decimal_with_commas(span.first_line) + ['-'] + decimal_with_commas(span.last_line)
}

fn lines(span: Span) -> Text {
  claim result.bytes == lines_due(span)

  "{span.first_line.with_commas()}-{span.last_line.with_commas()}"
}

fn ending_sentence(ending: Ending) -> Text {
  match ending {
    :exited(code) => "The program exited with code {code}"
    :killed(signal) => "The program was killed by signal {signal}"
    :gone => "The program ended"
    :interrupted => "The watch was interrupted"
  }
}

fn account_row(label: Str, measure: Measure, amount: Int) -> List<Text> {
  ["  {label}", amount.with_commas(), cost_text(measure, amount * measure.cost_per_unit)]
}

fn accounts(trace: Trace, ledger: Ledger) -> Text {
  measure = ledger.measure
  var rows: List<List<Text>> = [
    [measure.title, measure.unit],
    account_row("measured", measure, measure.total(trace.samples)),
    account_row("placed in byte ranges", measure, ledger.placed_total()),
    account_row("unplaced", measure, ledger.unplaced_total()),
  ]

  for reason in Reason.all {
    amount = ledger.unplaced_for(reason)
    if amount > 0 {
      rows.push(account_row("  {reason.explanation}", measure, amount))
    }
  }

  elapsed = F64(trace.elapsed_ms()) / 1000.0
  "{ending_sentence(trace.ending)} after {elapsed.to_fixed(2)} s.\n\n"
    + unicode.format_table(rows, [:left, :right, :right])
}

// Whether a row gives the lines of a span, and then its first and last byte.
spec fn locates(row: [Text], span: Span) -> Bool {
  row.size > 2
    and row[1].bytes == lines_due(span)
    and row[2].bytes == signed_decimal(span.range.from) + ['-'] + signed_decimal(span.range.to - 1)
}

fn suspect_row(rank: Int, listing: Listing, analysis: Analysis) -> List<Text> {
  claim locates(result, listing.span)

  measure = analysis.settings.measure
  range = listing.span.range
  rise = if listing.memory_rise is some(bytes) and bytes > 0 { "+{size(bytes)}" } else { "" }
  [
    "  {rank}",
    lines(listing.span),
    "{range.from}-{range.to - 1}",
    cost_text(measure, listing.suspect.cost),
    percent(listing.suspect.cost, measure.total(analysis.trace.samples) * measure.cost_per_unit),
    "{listing.times_typical.to_fixed(0)}x",
    listing.peak_memory.map(bytes => size(bytes)) else "",
    rise,
  ]
}

fn suspect_table(analysis: Analysis) -> Text {
  // Under its headings, the table has a row for each listing.
  claim before unicode.format_table(rows, _) {
    rows.size == analysis.listings.size + 1
      and every index, listing in analysis.listings { locates(rows[index + 1], listing.span) }
  }

  claim if analysis.survey.suspects.size > 0 {
    last unicode.format_table(_, _) returned table and result.contains(table)
  }

  found = analysis.survey.suspects.size
  if found == 0 {
    return "No stretch was measured to cost over {analysis.settings.factor} times the typical rate.\n"
  }

  cost = analysis.settings.measure.noun
  var rows: List<List<Text>> = [["", "lines", "bytes", cost, "share", "rate", "memory", "rise"]]
  for index, listing in analysis.listings { rows.push(suspect_row(index + 1, listing, analysis)) }

  var text = "Suspects, each widened backward by the {size(analysis.settings.buffer)} buffer\n"
  text += unicode.format_table(rows, [:right, :left, :left, :right, :right, :right, :right, :right])
  unlisted = found - analysis.listings.size
  if unlisted > 0 {
    text += "  and {unlisted.with_commas()} more, which a larger --top lists\n"
  }

  text
}

fn clue_row(clue: Clue, analysis: Analysis) -> List<Text> {
  totals = analysis.comparison
  subject: Text = match clue.question.column() {
    none => "the record"
    some(column) if analysis.column_names.get(column) is some(name) and name != "" => name
    some(column) => "field {column + 1}"
  }

  [
    "  {subject} {clue.description}",
    percent(clue.costly, totals.costly),
    "({clue.costly.with_commas()})",
    percent(clue.elsewhere, totals.elsewhere),
    "({clue.elsewhere.with_commas()})",
    "{clue.stretches} of {totals.stretches}",
  ]
}

fn clue_table(analysis: Analysis) -> Text {
  totals = analysis.comparison
  if analysis.listings.is_empty() { return "" }
  title = "Fields of {totals.costly.with_noun("record", "records")} in costly stretches, "
    + "against {totals.elsewhere.with_commas()} elsewhere\n"
  if totals.clues.is_empty() { return title + "  Nothing stands out.\n" }

  var rows: List<List<Text>> = [["", "costly", "", "elsewhere", "", "stretches"]]
  for clue in totals.clues.first_items(max_clues) { rows.push(clue_row(clue, analysis)) }
  title + unicode.format_table(rows, [:left, :right, :left, :right, :left, :left])
}

fn combined_row(input_name: Str, contents: [u8]) -> List<Text> {
  line_count = contents.count(byte => byte == '\n') + if contents.ends_with("\n") { 0 } else { 1 }
  [
    "  {extracts.combined_file_name(input_name)}",
    line_count.with_noun("line", "lines"),
    size(contents.size),
  ]
}

fn extract_table(input_name: Str, analysis: Analysis, combined: [u8]?) -> Text {
  claim before unicode.format_table(rows, _) {
    rows.size == analysis.listings.size + (if combined is none { 0 } else { 1 })
      and every index, listing in analysis.listings {
        rows[index].size > 1 and rows[index][1].bytes == "lines ".bytes + lines_due(listing.extract)
      }
  }

  if analysis.listings.is_empty() { return "" }
  var rows = List<List<Text>>()
  for index, listing in analysis.listings {
    rows.push([
      "  {extracts.file_name(index + 1, input_name)}",
      "lines {lines(listing.extract)}",
      size(listing.extract.range.size()),
      if listing.is_partial() { "(its costliest part)" } else { "" },
    ])
  }

  if combined is some(contents) { rows.push(combined_row(input_name, contents)) }

  title = if analysis.index.header is none { "Extracts" } else { "Extracts, each with the header" }
  "{title}\n" + unicode.format_table(rows, [:left, :left, :right])
}

fn note(caution: Caution, measure: Measure) -> Text {
  wrapped = wrapping.at_spaces(caution.text(measure), 74.0, words => F64(words.size))
  "Note: {wrapped.join("\n      ")}\n"
}

// `combined` is the contents of the combined extract, if one was saved.
pub fn text(input_name: Str, analysis: Analysis, combined: [u8]?) -> Text {
  claim result.contains(suspect_table(analysis))
  claim every caution in cautions.list(analysis) {
    result.contains(note(caution, analysis.settings.measure))
  }

  heading = "{input_name}: {size(analysis.profile.input_size)}, "
    + "{analysis.index.line_count.with_noun("line", "lines")}\n"
  sections = [
    heading + accounts(analysis.trace, analysis.ledger),
    analysis.chart().map(chart => chart.text()) else "",
    suspect_table(analysis),
    clue_table(analysis),
    extract_table(input_name, analysis, combined),
    cautions.list(analysis).map(caution => note(caution, analysis.settings.measure)).join(""),
  ]

  sections.filter(section => not section.is_empty()).join("\n")
}
