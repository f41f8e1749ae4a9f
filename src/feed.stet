// Turns the gauge's CSV lines into samples.
import csv
import ./compare
import ./sample { Amount, Mold, PerMeasure, Sample, Tray, Tumbler, mold_count }

pub table Problem | message: Str {
  not_csv         | "this isn't a line of CSV"
  no_header       | "expected a header with tray, mold, weight_g and diameter_mm"
  cell_count      | "the number of cells differs from the header's"
  bad_tray        | "the tray isn't a whole number"
  bad_mold        | "the mold isn't a number from 1 to 12"
  bad_amount      | "the weight and diameter must be from 0.001 to 1000000"
  late            | "this tray's sample, or a later one, is already complete"
  stray           | "the lines before and after this one are for another tray"
  repeated_mold   | "this mold already has a line for this tray"
  too_few_molds   | "this tray has under 3 molds, so they can't be compared"
}

pub data Skipped { line: Size, problem: Problem }

// Where each cell is in a line, and how many there are.
data Columns { tray: Size, mold: Size, weight: Size, diameter: Size, count: Size }

// What one line says. It has no amounts if the mold is out of use.
data Reading { line: Size, tray: Tray, mold: Mold, amounts: PerMeasure<Amount>? }

// A sample that's still being measured. `molds` includes those that were reported as out of use.
data Pending { taken: Sample, molds: List<Mold>, first_line: Size }

pub type Feed {
  // The samples that are complete.
  pub readonly samples: List<Sample> = [],
  pub readonly skipped: List<Skipped> = [],
  columns: Columns? = none,
  pending: Pending? = none,
  // A line for another tray than `pending`'s. The line after it will show whether that tray has
  // begun, or this one was a stray.
  held: Reading? = none,
  line_count: Size = 0,
}
  // Whatever the file holds, trays rise, and each sample has enough different molds to compare.
  claim sample.is_in_tray_order(@samples)
  claim every taken in @samples {
    taken.tumblers.size >= compare.fewest_molds and taken.has_no_mold_twice()
  }
  claim if @pending is some(pending) {
    pending.taken.has_no_mold_twice()
      and every tumbler in pending.taken.tumblers { pending.molds.has(tumbler.mold) }
      and every taken in @samples { taken.tray < pending.taken.tray }
  }
  claim if @held is some(held) {
    every taken in @samples { taken.tray < held.tray }
  }

pub fn Feed.new() -> Feed { Feed {} }

pub fn Feed.latest_tray(self) -> Tray? { @samples.last()?.tray }

// The earliest tray that could be judged next.
pub fn Feed.next_tray(self) -> Int {
  claim result == sample.tray_after(@samples)

  if @latest_tray() is some(tray) { tray + 1 } else { 0 }
}

pub fn Feed.latest_tray_begun(self) -> Tray? {
  @held?.tray else @pending?.taken.tray else @latest_tray()
}

// The tray that's being measured, and how many of its molds are done.
pub fn Feed.in_progress(self) -> (Tray, Size)? {
  pending = try @pending
  (pending.taken.tray, pending.molds.size)
}

// Reads the whole lines in `bytes`, and returns their size. The gauge may be halfway through
// writing whatever follows the last line break.
pub fn Feed.add_lines(edit self, bytes: [u8]) -> Size {
  claim (old @samples).is_prefix_of(@samples)

  end = bytes.find_last('\n') else return 0
  for line in bytes[..end].split('\n') {
    @line_count += 1
    @add_line(line) catch problem { @skipped.push(Skipped { line: @line_count, problem }) }
  }

  end + 1
}

fn Feed.add_line(edit self, line: [u8]) {
  // The cells that matter are ASCII, so another column's encoding is no reason to skip a line.
  rows = csv.rows(line.trim().utf8_lossy(), ',') catch _ { fail Problem.not_csv }
  cells = rows.first() else return
  columns = @columns else {
    @columns = Columns.of_header(cells) else fail Problem.no_header
    return
  }

  if cells.size != columns.count { fail Problem.cell_count }

  tray = parse_tray(cells[columns.tray]) else fail Problem.bad_tray
  mold = parse_mold(cells[columns.mold]) else fail Problem.bad_mold
  amounts = parse_amounts(cells[columns.weight], cells[columns.diameter])
  reading = Reading { line: @line_count, tray, mold, amounts }

  // A repeat is skipped whichever tray is being measured, so it says nothing about a held line.
  if @is_repeat(reading) { fail Problem.repeated_mold }

  @release_held(tray)
  if @pending is some(begun) and begun.taken.tray != tray and not @is_past(tray) {
    @held = reading
  } else {
    @add_reading(reading)
  }
}

fn Feed.is_repeat(self, reading: Reading) -> Bool {
  @pending is some(begun) and begun.taken.tray == reading.tray and begun.molds.has(reading.mold)
}

fn Feed.release_held(edit self, next: Tray) {
  held = @held.take() else return
  if @pending?.taken.tray == next {
    @skipped.push(Skipped { line: held.line, problem: :stray })
  } else {
    @add_reading(held) catch problem { @skipped.push(Skipped { line: held.line, problem }) }
  }
}

fn Feed.add_reading(edit self, reading: Reading) {
  proved require @held is none

  Reading { line, tray, mold, amounts } = reading
  if @is_past(tray) { fail Problem.late }
  if @pending?.taken.tray != tray { @finish_sample() }
  if @is_repeat(reading) { fail Problem.repeated_mold }

  var pending = @pending.take()
    else Pending { taken: Sample { tray, tumblers: [] }, molds: [], first_line: line }
  pending.molds.push(mold)
  if amounts is some(measured) {
    pending.taken.tumblers.push(Tumbler { mold, amounts: measured })
  }

  is_complete = pending.molds.size == mold_count
  @pending = pending
  if is_complete { @finish_sample() }
}

// A line or two with a mistyped, much higher tray mustn't make every later line seem late.
fn Feed.is_past(self, tray: Tray) -> Bool {
  if @pending is some(pending) and pending.can_be_compared() { return tray < pending.taken.tray }
  @latest_tray() is some(latest) and tray <= latest
}

fn Feed.finish_sample(edit self) {
  proved require @held is none

  pending = @pending.take() else return
  if pending.can_be_compared() {
    @samples.push(pending.taken)
  } else {
    @skipped.push(Skipped { line: pending.first_line, problem: :too_few_molds })
  }
}

fn Pending.can_be_compared(self) -> Bool { @taken.tumblers.size >= compare.fewest_molds }

fn Columns.of_header(cells: [Text]) -> Columns? {
  names = cells.map(cell => cell.trim().lower_ascii())
  Columns {
    tray: try names.find("tray"),
    mold: try names.find("mold"),
    weight: try names.find("weight_g"),
    diameter: try names.find("diameter_mm"),
    count: cells.size,
  }
}

fn parse_tray(cell: Str) -> Tray? { Tray.of(try cell.trim().to_int()) }

fn parse_mold(cell: Str) -> Mold? { Mold.of(try cell.trim().to_int()) }

// Two blank cells say that the mold is out of use, so that its sample needn't wait for it.
fn parse_amounts(weight: Str, diameter: Str) -> PerMeasure<Amount>? {
  if weight.is_blank() and diameter.is_blank() { return none }
  PerMeasure {
    weight: parse_amount(weight) else fail Problem.bad_amount,
    diameter: parse_amount(diameter) else fail Problem.bad_amount,
  }
}

fn parse_amount(cell: Str) -> Amount? {
  thousandths = (try cell.trim().to_float()) * 1000.0
  Amount.of(try thousandths.round().to_int())
}
