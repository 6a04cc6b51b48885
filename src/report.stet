// Words what was found, for a person to read.
import unicode
import ./ledger { Ledger, Reason }
import ./trace { Ending, Trace, nanos_per_tick }

fn seconds(nanos: Int) -> Text { "{(F64(nanos) / 1e9).to_fixed(2)} s" }

fn ending_sentence(ending: Ending) -> Text {
  match ending {
    :exited(code) => "The program exited with code {code}"
    :killed(signal) => "The program was killed by signal {signal}"
    :gone => "The program ended"
    :interrupted => "The watch was interrupted"
  }
}

fn tick_row(label: Str, ticks: Int) -> List<Text> {
  ["  {label}", ticks.with_commas(), seconds(ticks * nanos_per_tick)]
}

pub fn accounts(trace: Trace, ledger: Ledger) -> Text {
  var rows: List<List<Text>> = [
    ["Processor time", "ticks"],
    tick_row("measured", trace.samples.last()?.ticks else 0),
    tick_row("placed in byte ranges", ledger.placed_ticks()),
    tick_row("unplaced", ledger.unplaced_ticks()),
  ]

  for reason in Reason.all {
    ticks = ledger.unplaced_for(reason)
    if ticks > 0 { rows.push(tick_row("  {reason.explanation}", ticks)) }
  }

  elapsed = F64(trace.samples.last()?.elapsed_ms else 0) / 1000.0
  "{ending_sentence(trace.ending)} after {elapsed.to_fixed(2)} s.\n\n"
    + unicode.format_table(rows, [:left, :right, :right])
}
