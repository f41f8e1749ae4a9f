// One mold's own baseline, which amends the whole one.
part of baseline

// Both ends of its period are samples that hold the mold.
pub data OwnBaseline { mold: Mold, first_tray: Tray, last_tray: Tray, usual: PerMeasure<Amount> }

// A mold whose tumblers after this tray aren't from the one that its usual amounts are for. The
// screen calls it a new mold, but in these names "new" is kept for an unacknowledged signal.
pub data ReplacedMold { mold: Mold, after_tray: Tray }

// With fewer others to set a mold against, one worn one would move their median.
const fewest_others = 3

// Why a mold can't have its own baseline.
pub type Refusal =
  | no_baseline
  | too_short(count: Size)
  | out_of_range(Measure)
  | before_swap(after_tray: Tray)
  | open_signal

pub fn Refusal.message(self) -> Text {
  match self {
    :no_baseline => "A mold's own baseline needs a whole one first. Press b to choose it."
    :too_short(count) => "Its own baseline needs {fewest_tumblers} tumblers from this mold, and the period has {count}."
    :out_of_range(measure) => "Its usual {measure.name} wouldn't be from 0.001 to 1000000."
    :before_swap(tray) => "The period starts before this mold's swap after tray {tray}."
    :open_signal => "This mold has an open signal, and no swap since its present period began."
  }
}

// The mold's own baseline from this period, with the other molds' usual amounts as they are here.
pub fn Baseline.own_from(
  self,
  period: [Sample],
  mold: Mold,
  replaced_molds: [ReplacedMold],
) -> OwnBaseline {
  require every taken in period { taken.tumblers.size >= compare.fewest_molds }

  claim if succeeds {
    result.mold == mold and every measure: Measure {
      result.usual.get(measure) == @own_amount(period, mold, replaced_molds, measure)
    }
  }

  trays = sample.trays_holding(period, mold)
  if trays.size < fewest_tumblers { fail Refusal.too_short(trays.size) }

  weight = Amount.of(@own_amount(period, mold, replaced_molds, :weight))
    else fail Refusal.out_of_range(:weight)
  diameter = Amount.of(@own_amount(period, mold, replaced_molds, :diameter))
    else fail Refusal.out_of_range(:diameter)
  usual = PerMeasure { weight, diameter }
  OwnBaseline { mold, first_tray: trays[0], last_tray: trays[trays.size - 1], usual }
}

// The usual amount that would make the mold's changes over the period average zero.
fn Baseline.own_amount(
  self,
  period: [Sample],
  mold: Mold,
  replaced_molds: [ReplacedMold],
  measure: Measure,
) -> Int {
  usual = @normals.get(measure).usual
  usual[mold - 1] + mean(
    period.filter_map(taken => change_among_unreplaced(usual, taken, mold, replaced_molds, measure))
  )
}

fn change_among_unreplaced(
  usual: [Amount; mold_count],
  taken: Sample,
  mold: Mold,
  replaced_molds: [ReplacedMold],
  measure: Measure,
) -> Int? {
  change(usual, without_replaced(taken, mold, replaced_molds) else taken, :mold(mold), measure)
}

// The sample without the other molds that had been replaced by then, or none if too many had.
fn without_replaced(taken: Sample, mold: Mold, replaced_molds: [ReplacedMold]) -> Sample? {
  rest = taken.without(replaced_others(taken.tray, mold, replaced_molds))
  left = rest.tumblers.size
  if left - 1 >= fewest_others or left == taken.tumblers.size { rest } else { none }
}

fn replaced_others(tray: Tray, mold: Mold, replaced_molds: [ReplacedMold]) -> List<Mold> {
  replaced_molds
    .filter(other => other.mold != mold and other.after_tray < tray)
    .map(other => other.mold)
}

// Whether some tumbler of this mold has to be set against other replaced molds.
pub fn has_too_many_replaced(period: [Sample], mold: Mold, replaced_molds: [ReplacedMold]) -> Bool {
  period.any(taken => taken.holds(mold) and without_replaced(taken, mold, replaced_molds) is none)
}

pub fn Baseline.amend(edit self, own: OwnBaseline) {
  @normals.weight.recenter(own.mold, own.usual.weight)
  @normals.diameter.recenter(own.mold, own.usual.diameter)
}

fn Normal.recenter(edit self, mold: Mold, usual: Amount) {
  @usual[mold - 1] = usual
  @limits[mold].center = 0
}

// The rules as README.md words them, for the claims.

// It has the whole baseline's period, and its limits for the furnace.
pub spec fn Baseline.has_furnace_of(self, whole: Baseline) -> Bool {
  @first_tray == whole.first_tray and @last_tray == whole.last_tray and every measure: Measure {
    @normals.get(measure).limits[0] == whole.normals.get(measure).limits[0]
  }
}

// It has the whole baseline's figures for this mold, except that `own` gives it new usual amounts
// and a center line of zero.
pub spec fn Baseline.has_mold_of(self, whole: Baseline, mold: Mold, own: OwnBaseline?) -> Bool {
  every measure: Measure {
    (now, was) = (@normals.get(measure), whole.normals.get(measure))
    if own is some(approved) {
      now.usual[mold - 1] == approved.usual.get(measure)
        and now.limits[mold] == Limits { ..was.limits[mold], center: 0 }
    } else {
      now.usual[mold - 1] == was.usual[mold - 1] and now.limits[mold] == was.limits[mold]
    }
  }
}
