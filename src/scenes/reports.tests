// Runs `report`, and reads back what it printed.
import server/scenarios { run_command }

// The report on the run that was written last, which has to succeed.
pub fn report_with(options: Str) -> Text {
  result = run_command("report in.csv samples.json {options}")
  expect result.exit_code == 0
  result.stdout
}

// The amount in a row of a report's accounts.
pub fn amount_in(report: Str, label: Str) -> Int {
  row = report.lines().first_where(line => line.trim().starts_with(label)) else return 0
  row.trim().trim_prefix(label).words().first()?.replace(",", "").to_int()
    else panic("it's a count")
}

// The notes at the end of a report, each on one line.
pub fn notes_in(report: Str) -> List<Text> {
  report.replace("\n      ", " ")
    .lines()
    .filter_map(line => line.strip_prefix("Note: "))
    .map(note => copy note)
}

pub fn partial_note(size: Int) -> Text {
  "An extract that is only part of its suspect may leave out the costly records. Report again with "
    + "--extract-size {size} to get them all."
}

pub fn start_note(rank: Int, noun: Str) -> Text {
  "Suspect {rank} reaches the start of the input, so its {noun} may be start-up work, or work on "
    + "bytes read by mmap or pread."
}
