// Draws the chart as an SVG picture, in more detail than a terminal has room for.
import markup
import ./plot { Chart, Column }

const width = 1000
const height = 560

// Where the panels start, and how wide they are.
const left = 90.0
const span = 850.0
const column_count = 425

data Panel { title: Text, top: F64, height: F64, color: Text }

fn coordinate(value: F64) -> Int { value.round().to_int_clamped(0, width) }

fn x_of(chart: Chart, offset: Size) -> Int {
  coordinate(left + span * F64(offset) / F64(chart.profile.input_size))
}

fn label(x: Int, y: Int, anchor: Str, text: Str) -> Html {
  "<text x='{x}' y='{y}' text-anchor='{anchor}'>{text}</text>\n"
}

fn rectangle(x: Int, y: Int, right: Int, bottom: Int, color: Str) -> Html {
  "<rect x='{x}' y='{y}' width='{max(right - x, 1)}' height='{max(bottom - y, 1)}' fill='{color}'/>\n"
}

fn draw_panel(
  chart: Chart,
  panel: Panel,
  columns: [Column],
  value_of: fn(Column) -> Int,
  describe: fn(Int) -> Text,
) -> Html {
  peak = columns.map(value_of).max() else 0
  top = coordinate(panel.top)
  bottom = coordinate(panel.top + panel.height)
  var parts: List<Html> = [label(x_of(chart, 0), top - 26, "start", panel.title)]
  for range in chart.suspects {
    parts.push(
      rectangle(x_of(chart, range.from) - 2, top, x_of(chart, range.to) + 2, bottom, "#fde3b4")
    )
  }

  for halves in 0..=2 {
    y = coordinate(panel.top + panel.height * (1.0 - F64(halves) / 2.0))
    parts.push(rectangle(x_of(chart, 0), y, x_of(chart, chart.profile.input_size), y, "#d0d0d0"))
    parts.push(label(x_of(chart, 0) - 8, y + 4, "end", describe([0, peak / 2, peak][halves])))
  }

  for column in columns {
    value = value_of(column)
    if value == 0 { continue }
    y = coordinate(panel.top + panel.height * (1.0 - F64(value) / F64(peak)))
    parts.push(
      rectangle(
        x_of(chart, column.bytes.from),
        y,
        x_of(chart, column.bytes.to),
        bottom,
        panel.color,
      )
    )
  }

  "{parts}"
}

pub fn draw(chart: Chart, input_name: Str) -> Text {
  require chart.profile.input_size > 0

  columns = plot.columns(chart.profile, column_count)
  measure = chart.profile.measure
  upper = Panel {
    title: "{measure.title} for each {plot.size(columns[0].bytes.size())} of {input_name}",
    top: 56.0,
    height: 240.0,
    color: "#b5341f",
  }

  memory = Panel { title: "Resident memory", top: 360.0, height: 140.0, color: "#5b87b5" }
  var parts: List<Html> = [
    draw_panel(chart, upper, columns, column => column.cost, cost => plot.cost_text(measure, cost)),
    draw_panel(chart, memory, columns, column => column.memory else 0, plot.size),
  ]

  for index, range in chart.suspects {
    middle = x_of(chart, (range.from + range.to) / 2)
    parts.push(label(middle, coordinate(upper.top) - 6, "middle", "{index + 1}"))
  }

  axis = coordinate(memory.top + memory.height)
  for mark in chart.marks {
    x = x_of(chart, mark.offset)
    parts.push(rectangle(x, axis, x, axis + 6, "#555555"))
    parts.push(label(x, axis + 22, "middle", "line {mark.line.with_commas()}"))
    parts.push(label(x, axis + 38, "middle", plot.size(mark.offset)))
  }

  picture: Html = """
    <svg xmlns="http://www.w3.org/2000/svg" viewBox="0 0 {width} {height}" font-family="sans-serif" font-size="12">
    {rectangle(0, 0, width, height, "#ffffff")}{parts}</svg>

    """
  picture.xml()
}
