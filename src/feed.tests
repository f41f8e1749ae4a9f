import ./works { file_of, header, lines_of, steady }

fn feed_of(bytes: [u8]) -> Feed {
  var gauge = Feed.new()
  _ = gauge.add_lines(bytes)
  gauge
}

fn Feed.trays(self) -> List<Int> { @samples.map(taken => Int(taken.tray)) }

fn three_molds(tray: Int) -> Text { "{tray},1,300,80\n{tray},2,300,80\n{tray},3,300,80\n" }

test "samples read back the same, wherever the gauge pauses" (pause: u16) {
  text = file_of(steady(1, 3))
  var gauge = Feed.new()
  used = gauge.add_lines(text.bytes[..pause % text.size])
  expect used + gauge.add_lines(text.bytes[used..]) == text.size
  expect gauge.samples == steady(1, 3) and gauge.skipped.is_empty()
}

test "columns are found by name, as a spreadsheet might write them" {
  var text = "\u{feff}Mold, Diameter_mm ,note,weight_g,tray\r\n\r\n"
  for mold in 1..=12 { text.add("{mold}, 80.0126,\"cold, dull\",301.5,007\r\n") }
  expect feed_of(text).trays() == [7]
  expect feed_of(text).samples[0].tumblers[11]
    == Tumbler { mold: 12, amounts: PerMeasure { weight: 301_500, diameter: 80_013 } }
}

test "a sample is complete when every mold has a line, or the next tray has two" {
  var text = header + three_molds(5)
  expect feed_of(text).trays() == [] and feed_of(text).in_progress() == (5, 3)
  expect feed_of(text + "6,1,300,80\n6,2,300,80\n").trays() == [5]

  for mold in 4..=12 { text.add("5,{mold},,\n") }
  expect feed_of(text).samples[0].tumblers.size == 3 and feed_of(text).in_progress() is none
}

test "a bad line is skipped, with its number and the reason" {
  (line, problem) = each(
    ("5,\"4,300,80", Problem.not_csv),
    ("5,4,300,5,80", Problem.cell_count),
    ("-5,4,300,80", Problem.bad_tray),
    ("5,13,300,80", Problem.bad_mold),
    ("5,4,0,80", Problem.bad_amount),
    ("5,4,300,", Problem.bad_amount),
    ("5,4,nan,80", Problem.bad_amount),
    ("5,4,1e300,80", Problem.bad_amount),
    ("4,4,300,80", Problem.late),
    ("5,3,300,80", Problem.repeated_mold),
  )
  gauge = feed_of("{header}{three_molds(5)}{line}\n5,4,300,80\n")
  expect gauge.skipped == [Skipped { line: 5, problem }] and gauge.in_progress() == (5, 4)
}

test "lines before the header, or for a tray that's complete, are skipped" {
  gauge = feed_of("Gauge 2\n{header}{lines_of(steady(1, 1))}10,1,300,80\n")
  expect gauge.skipped
    == [Skipped { line: 1, problem: :no_header }, Skipped { line: 15, problem: :late }]
}

test "one mistyped tray doesn't block the trays after it" {
  gauge = feed_of("{header}{three_molds(5)}6000,4,300,80\n{three_molds(6)}{three_molds(7)}")
  expect gauge.trays() == [5, 6] and gauge.skipped == [Skipped { line: 5, problem: :too_few_molds }]
}

test "a line that's mistyped as the next tray doesn't get into that sample" {
  gauge = feed_of(file_of(steady(1, 3)).replace("10,4,", "20,4,"))
  expect gauge.samples[1..] == steady(2, 3)
}

test "a mistyped tray costs only its own line, wherever that is in the sample" {
  at = each(0..12)
  tray = each(2, 10, 15, 25, 35, 2000)
  gauge = feed_of(file_of(steady(1, 3)).replace("\n20,{at + 1},", "\n{tray},{at + 1},"))

  var expected = steady(1, 3)
  expected[1].tumblers.remove(at)
  expect gauge.samples == expected
  expect gauge.skipped.map(skipped => Int(skipped.line)) == [14 + at]
}

table Elsewhere | tray: Int {
  long_past     | 2
  previous      | 10
  just_before   | 15
  just_after    | 25
  next          | 30
  far_ahead     | 2000
}

test "a line that stands alone in the middle of another tray is the only one skipped" (
  place: u8,
  stray: Elsewhere,
  mold: Mold,
  unmeasured: [Mold?; 3],
  is_blank: Bool,
) {
  var samples = steady(1, 3)
  samples[1] = samples[1].without(unmeasured.filter_map(lacked => lacked))
  text = file_of(samples)
  var lines = text.lines().map(line => "{line}\n")
  at = 14 + place % (samples[1].tumblers.size - 1)
  lines.insert(at, "{stray.tray},{mold},{if is_blank { "," } else { "300,80" }}\n")

  var gauge = Feed.new()
  for line in lines { _ = gauge.add_lines(line) }
  expect gauge.skipped.map(skipped => Int(skipped.line)) == [at + 1]
  expect gauge.samples == samples and gauge == feed_of(lines.join(""))
}

test "a repeated mold doesn't decide whether the line before it was a stray" {
  text = "{header}{three_molds(5)}6,3,300,80\n5,3,300,80\n"
  expect feed_of("{text}5,4,300,80\n").in_progress() == (5, 4)
  expect feed_of("{text}6,4,300,80\n").in_progress() == (6, 2)
}

test "after a sample that lacks a mold, the next tray begins at its second line" {
  text = "{header}{three_molds(5)}6,{each(2, 4)},300,80\n"
  expect feed_of(text).trays() == [] and feed_of(text).latest_tray_begun() == 6

  gauge = feed_of("{text}6,{each(1, 5)},300,80\n")
  expect gauge.trays() == [5] and gauge.in_progress() == (6, 2) and gauge.skipped.is_empty()
}

type FewTrays = Int where 1 <= it <= 3

test "in any order of lines, trays rise and no sample has a mold twice" (
  lines: List<(FewTrays, Mold)>,
) {
  var text: Text = header
  for (tray, mold) in lines {
    text.add("{tray},{mold},300,80\n{tray},{13 - mold},300,80\n")
  }

  samples = feed_of(text).samples
  for index, taken in samples {
    expect index == 0 or samples[index - 1].tray < taken.tray
    expect Set.of(taken.tumblers.map(tumbler => tumbler.mold)).size == taken.tumblers.size
  }
}

test "a damaged byte in one sample spares the ones after it" (position: u8, byte: u8) {
  var bytes = file_of(steady(1, 3)).into_bytes()
  bytes[header.size + position % 200] = byte
  expect feed_of(bytes).samples.last_items(2) == steady(2, 3)
}
