fn columns_of(values: [Int?], reach: Int?) -> List<Column> {
  List.filled_by(values.size, index => Column { tray: index + 1, value: values[index], reach })
}

fn drawn(columns: [Column]) -> List<Text> {
  var frame = Frame.new((30, 9))
  draw(edit frame, columns, cursor: columns.size - 1)
  frame.text().lines().map(line => "{line.trim_end()}")
}

test "a chart has its limits, a gap for a missing mold, and an arrow for each outlier" {
  expect drawn(columns_of([0, 0, none, 1500, none, -900_000, none], reach: 1000)) == [
    "",
    "           ▲",
    "  +1.00 ───────",
    "  0.000 ⠒⠂┄┄┄┄┄",
    "  -1.00 ───────",
    "",
    "             ▼",
    "        ───────",
    "   tray 1   7 ↑",
  ]
}

test "with no limits, the scale fits the amounts" {
  lines = drawn(columns_of([300_000, 302_000], reach: none))
  expect lines[0].starts_with(" 302.00") and lines[6].starts_with(" 300.00")
  expect drawn(columns_of([300_000], reach: none))[3] == " 300.00 ⠂"
}

test "a sparkline runs from one limit to the other" {
  runs = sparkline(columns_of([-11, -10, 0, none, 10, 11], reach: 10))
  expect runs.map(run => run.text).join("") == "▼▁▄ ▇▲"
}
