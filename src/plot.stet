// Draws a control chart in braille dots, of which a cell has two across and four down.
import extra/tui { Frame, Run, Style }
import ./styles

// A note under the chart, about one sample.
pub table Mark | symbol: Str | style: Style {
  blank        | "─"         | styles.muted
  baseline     | "═"         | styles.accent
  suspect      | "▒"         | styles.caution
  signal       | "!"         | styles.alarm
  swap         | "S"         | styles.good
}

// One sample. `value` is none if it lacks this mold, and `reach` if there are no limits yet.
pub data Column { tray: Int, value: Int?, reach: Int?, mark: Mark = :blank }

pub fn Column.is_outside(self) -> Bool {
  @value is some(value) and @reach is some(reach) and value.abs() > reach
}

const label_width = 8
const rows_below = 2

// Thousandths of a unit, to two places, or three if it's under one unit.
pub fn amount_text(thousandths: Int) -> Text {
  (F64(thousandths) / 1000.0).to_fixed(if thousandths.abs() < 1000 { 3 } else { 2 })
}

pub fn offset_text(thousandths: Int) -> Text {
  "{if thousandths > 0 { "+" } else { "" }}{amount_text(thousandths)}"
}

fn cells_per_sample(width: Int) -> Int {
  if width >= 80 { 2 } else { 1 }
}

// How many samples fit in a chart of this width.
pub fn capacity(width: Size) -> Size { max(width - label_width, 0) / cells_per_sample(width) }

// `middle` is drawn in `middle_row`, and a value that's `unit` higher, `unit_rows` above it.
data Scale { middle: Int, unit: Int, middle_row: Int, unit_rows: Int }

fn Scale.fitting(columns: [Column], middle_row: Int) -> Scale {
  values = columns.filter_map(column => column.value)
  (low, high) = (values.min() else 0, values.max() else 0)
  reach = columns.filter_map(column => column.reach).last() else {
    unit = max((high - low).ceil_div(2), 1)
    return Scale { middle: (low + high) / 2, unit, middle_row, unit_rows: middle_row }
  }

  // The limits close in to make room for outliers, but one wild value mustn't flatten the rest.
  rows = middle_row * reach / max(max(high, -low), reach + 1)
  Scale { middle: 0, unit: reach, middle_row, unit_rows: max(rows, middle_row.ceil_div(3)) }
}

// The row of dots for a value, from the top. A value that's off the scale is drawn at the edge.
fn Scale.dot_row(self, value: Int) -> Int {
  rise = ((value - @middle) * @unit_rows * 4).floor_div(@unit)
  (@middle_row * 4 + 1 - rise).clamp(0, @middle_row * 8 + 3)
}

fn Scale.row(self, value: Int) -> Int { @dot_row(value) / 4 }

// `cursor` is an index into `columns`.
pub fn draw(edit frame: Frame, columns: [Column], cursor: Int) {
  middle_row = (frame.rows - rows_below - 1) / 2
  if columns.is_empty() or middle_row < 1 { return }

  scale = Scale.fitting(columns, middle_row)
  step = cells_per_sample(frame.columns)
  draw_labels(edit frame, scale, has_limits: columns.any(column => column.reach is not none))
  draw_limits(edit frame, scale, columns, step)
  draw_line(edit frame, scale, columns, step)
  draw_axis(edit frame, columns, cursor, step)
}

fn draw_labels(edit frame: Frame, scale: Scale, has_limits: Bool) {
  for units in -1..=1 {
    value = scale.middle + units * scale.unit
    label = if has_limits { offset_text(value) } else { amount_text(value) }
    frame.put(0, scale.row(value), label.pad_start(label_width - 1), styles.muted)
  }
}

fn draw_limits(edit frame: Frame, scale: Scale, columns: [Column], step: Int) {
  for index, column in columns {
    reach = column.reach else continue
    x = label_width + index * step
    frame.put(x, scale.row(0), "┄".repeat(step), styles.muted)
    for limit in [reach, -reach] {
      frame.put(x, scale.row(limit), "─".repeat(step), styles.limit)
    }
  }
}

// The bit for each dot of a braille cell, by row and then column.
const dot_bits: [[u32; 2]; 4] = [[0x01, 0x08], [0x02, 0x10], [0x04, 0x20], [0x40, 0x80]]

fn draw_line(edit frame: Frame, scale: Scale, columns: [Column], step: Int) {
  var cells = Map<(Int, Int), u32>(), previous: (Int, Int)? = none
  for index, column in columns {
    dot = column.value.map(value => (index * step * 2, scale.dot_row(value)))
    if dot is some(to) { join(edit cells, previous else to, to) }
    previous = dot
  }

  for (x, y), dots in cells {
    glyph = Char.of(0x2800 + dots) else panic("braille has every pattern of eight dots")
    frame.put(label_width + x, y, "{glyph}", styles.plain)
  }

  for index, column in columns {
    if column.is_outside() and column.value is some(value) {
      symbol = if value > 0 { "▲" } else { "▼" }
      frame.put(label_width + index * step, scale.row(value), symbol, styles.alarm)
    }
  }
}

fn join(edit cells: Map<(Int, Int), u32>, from: (Int, Int), to: (Int, Int)) {
  (across, down) = (to.0 - from.0, to.1 - from.1)
  steps = max(max(across, down.abs()), 1)
  for done in 0..=steps {
    x = from.0 + (2 * across * done + steps).floor_div(2 * steps)
    y = from.1 + (2 * down * done + steps).floor_div(2 * steps)
    cells.get_or_insert((x / 2, y / 4), 0) |= dot_bits[y % 4][x % 2]
  }
}

fn draw_axis(edit frame: Frame, columns: [Column], cursor: Int, step: Int) {
  row = frame.rows - rows_below
  for index, column in columns {
    frame.put(label_width + index * step, row, column.mark.symbol.repeat(step), column.mark.style)
  }

  first = "{columns[0].tray}"
  frame.put(label_width - 5, row + 1, "tray", styles.muted)
  label = "{columns[cursor].tray}"
  x = label_width + cursor * step
  if x - label.size - 1 > label_width + first.size {
    frame.put(label_width, row + 1, first, styles.muted)
    frame.put(x - label.size - 1, row + 1, "{label} ↑", styles.strong)
  } else {
    frame.put(x, row + 1, "↑ {label}", styles.strong)
  }
}

const bars = ["▁", "▂", "▃", "▄", "▅", "▆", "▇"]

// The chart in one row, from the lower limit to the upper.
pub fn sparkline(columns: [Column]) -> List<Run> {
  columns.map(column => {
    (some(value), some(reach)) = (column.value, column.reach) else return Run { text: " " }
    if value > reach { return Run { text: "▲", style: styles.alarm } }
    if value < -reach { return Run { text: "▼", style: styles.alarm } }
    Run { text: bars[(value + reach) * bars.size / (2 * reach + 1)], style: styles.muted }
  })
}
