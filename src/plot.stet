// Draws cost and memory against position in the input.
import printf
import ./measure { Measure }
import ./profile { Bins, Cost, Profile }
import ./range { Range }

// An equal slice of the input, and what it cost.
pub data Column { bytes: Range, cost: Cost, memory: Size? }

// At most `count` columns, which together hold every bin once.
pub fn columns(profile: Profile, count: Int) -> List<Column> {
  require count >= 1

  bin_count = profile.costs.size
  width = max(bin_count.ceil_div(count), 1)
  List.filled_by(bin_count.ceil_div(width), index => {
    bins = Bins { from: index * width, to: min((index + 1) * width, bin_count) }
    Column {
      bytes: profile.bytes_of(bins),
      cost: profile.cost_in(bins),
      memory: profile.peak_memory_in(bins),
    }
  })
}

// A place on the horizontal axis.
pub data Mark { offset: Size, line: Size }

// Evenly spaced offsets, from the first byte to the last.
pub fn mark_offsets(input_size: Size) -> List<Size> {
  if input_size == 0 { [] } else { List.filled_by(5, index => (input_size - 1) * index / 4) }
}

// `suspects` are in the order of their ranks.
pub data Chart { profile: Profile, marks: List<Mark>, suspects: List<Range> }

fn seconds(nanos: Int) -> Text { "{(F64(nanos) / 1e9).to_fixed(2)} s" }

pub fn size(bytes: Int) -> Text { printf.format_size(bytes, :binary) }

pub fn cost_text(measure: Measure, cost: Int) -> Text {
  match measure {
    :cpu | :clock => seconds(cost)
    :memory => size(cost)
  }
}

const text_columns = 64
const label_width = 11
const eighths: List<Text> = [" ", "▁", "▂", "▃", "▄", "▅", "▆", "▇", "█"]

// The chart as lines for a terminal.
pub fn Chart.text(self) -> Text {
  all = columns(@profile, text_columns)
  first = all.first() else return ""
  width = first.bytes.size()
  costs: List<Int> = all.map(column => column.cost)
  memory: List<Int> = all.map(column => column.memory else 0)

  // The costlier of two suspects is written last, in case they share a column.
  var ranks: List<Text> = List.filled(all.size, "─")
  for index, range in reverse @suspects {
    for column in range.from / width..range.to.ceil_div(width) {
      ranks[column] = if index < 9 { "{index + 1}" } else { "+" }
    }
  }

  var axis = "line".pad_start(label_width)
  for mark in @marks {
    label = mark.line.with_commas()
    start = label_width
      + 1
      + mark.offset / width
      - if mark.offset == 0 { 0 } else { label.size / 2 }
    if start > axis.size { axis = axis.pad_end(start) + label }
  }

  measure = @profile.measure
  "{measure.title} for each {size(width)} of input\n"
    + bars(costs, 8, cost => cost_text(measure, cost))
    + "{"suspect └".pad_start(label_width + 1)}{ranks.join("")}\n"
    + "Resident memory\n{bars(memory, 4, size)}{axis}\n"
}

// Any value above 0 gets a bar, however small.
fn bars(values: [Int], height: Int, describe: fn(Int) -> Text) -> Text {
  top = values.max() else 0
  var text = ""
  for row in reverse 0..height {
    label = if row == height - 1 { describe(top) } else if row == 0 { "0" } else { "" }
    var line = label.pad_start(label_width - 1) + if label == "" { " │" } else { " ┤" }
    for value in values {
      level = if value == 0 { 0 } else { Int((i128(value) * height * 8 + top - 1) / top) }
      line += eighths[(level - row * 8).clamp(0, 8)]
    }

    text += "{line.trim_end()}\n"
  }

  text
}
