// What the gauge measures.
import json { Json }

pub const mold_count = 12

pub type Mold = Int where 1 <= it <= mold_count

// Trays are numbered in the order that they're filled. The bound keeps a tray's neighbors in range.
pub type Tray = Int where 0 <= it < 1_000_000_000_000_000_000

// A weight or a length, in thousandths of its unit. The bound, a tonne or a kilometer, keeps sums
// in range.
pub type Amount = Int where 1 <= it <= 1_000_000_000

pub table Measure | unit: Str {
  weight          | "g"
  diameter        | "mm"
}

pub data PerMeasure<T> { weight: T, diameter: T }

pub fn PerMeasure.get(self, measure: Measure) -> read T {
  match measure {
    :weight => @weight
    :diameter => @diameter
  }
}

// Where a change can come from. Each source has a chart of its own.
pub type Source = furnace | mold(Mold)

pub Source is Json

pub const source_count = mold_count + 1

// The furnace comes first, so a mold's index is its number.
pub fn Source.index(self) -> Size {
  claim result < source_count

  if self is :mold(mold) { mold } else { 0 }
}

pub fn Source.at(index: Int) -> Source {
  require 0 <= index < source_count

  claim result.index() == index

  if index == 0 { :furnace } else { :mold(index) }
}

pub fn Source.title(self) -> Text {
  if self is :mold(mold) { "Mold {mold}" } else { "Furnace" }
}

pub data Tumbler { mold: Mold, amounts: PerMeasure<Amount> }

// Tumblers that were made at the same time and taken from one tray, at most one for each mold.
pub data Sample { tray: Tray, tumblers: List<Tumbler> }

pub fn Sample.amount(self, mold: Mold, measure: Measure) -> Int? {
  tumbler = try @tumblers.first_where(tumbler => tumbler.mold == mold)
  tumbler.amounts.get(measure)
}

pub fn Sample.holds(self, mold: Mold) -> Bool { @tumblers.any(tumbler => tumbler.mold == mold) }

pub fn Sample.without(self, molds: [Mold]) -> Sample {
  Sample { tray: @tray, tumblers: @tumblers.filter(tumbler => not molds.has(tumbler.mold)) }
}

// The trays of those samples that have a tumbler from this mold.
pub fn trays_holding(samples: [Sample], mold: Mold) -> List<Tray> {
  samples.filter_map(taken => if taken.holds(mold) { taken.tray } else { none })
}

pub spec fn Sample.has_no_mold_twice(self) -> Bool {
  every later in 0..@tumblers.size {
    every earlier in 0..later { @tumblers[earlier].mold != @tumblers[later].mold }
  }
}

pub spec fn is_in_tray_order(samples: [Sample]) -> Bool {
  every later in 0..samples.size {
    every earlier in 0..later { samples[earlier].tray < samples[later].tray }
  }
}

// The earliest tray that could be sampled next.
pub spec fn tray_after(samples: [Sample]) -> Int {
  if samples.last() is some(taken) { taken.tray + 1 } else { 0 }
}
