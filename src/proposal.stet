// A period that the inspector is considering as the whole baseline, or as one mold's own.
import ./baseline { Baseline, OwnBaseline, ReplacedMold }
import ./sample { Mold, Sample, Source, Tray, source_count }

// The customary size of a baseline.
pub const advised_samples = 25

pub data Proposal {
  kind: Kind,
  first: Tray,
  last: Tray,
  // How many of the period's samples count, which for an own baseline are those that hold its mold.
  sample_count: Size,
  outcome: Outcome,
}

pub type Kind = whole | own(OwnDetails)

// `in_force` is the baseline that the mold's own would amend.
pub data OwnDetails { mold: Mold, in_force: Baseline, has_too_many_replaced: Bool }

pub type Outcome = usable(Figures) | unusable(reason: Text)

pub data Figures {
  // What the charts would be judged against.
  limits: Baseline,
  // For an own baseline, the part of `limits` that's to be approved.
  own: OwnBaseline? = none,
  // How many of the samples that count would be rejected, on the charts that get new limits.
  outliers: Size,
}

pub fn Proposal.whole(samples: [Sample], first: Tray, last: Tray) -> Proposal {
  period = samples_between(samples, first, last)
  Proposal { kind: :whole, first, last, sample_count: period.size, outcome: whole_outcome(period) }
}

// The period's ends move inward to samples that hold the mold, if there are any.
pub fn Proposal.own(
  samples: [Sample],
  in_force: Baseline,
  replaced_molds: [ReplacedMold],
  mold: Mold,
  first: Tray,
  last: Tray,
) -> Proposal {
  period = samples_between(samples, first, last)
  trays = sample.trays_holding(period, mold)
  has_too_many_replaced = baseline.has_too_many_replaced(period, mold, replaced_molds)
  Proposal {
    kind: :own(OwnDetails { mold, in_force, has_too_many_replaced }),
    first: trays.first() else first,
    last: trays.last() else last,
    sample_count: trays.size,
    outcome: own_outcome(period, in_force, replaced_molds, mold),
  }
}

fn samples_between(samples: [Sample], first: Tray, last: Tray) -> [Sample] {
  require first <= last

  start = samples.partition_point(taken => taken.tray < first)
  samples[start..samples.partition_point(taken => taken.tray <= last)]
}

fn whole_outcome(period: [Sample]) -> Outcome {
  limits = Baseline.of(period) catch reason { return :unusable(reason.message()) }
  sources = List.filled_by(source_count, index => Source.at(index))
  :usable(Figures { limits, outliers: count_outliers(period, limits, sources) })
}

fn own_outcome(
  period: [Sample],
  in_force: Baseline,
  replaced_molds: [ReplacedMold],
  mold: Mold,
) -> Outcome {
  own = in_force.own_from(period, mold, replaced_molds) catch reason {
    return :unusable(reason.message())
  }

  var limits = in_force
  limits.amend(own)
  :usable(Figures { limits, own, outliers: count_outliers(period, limits, [Source.mold(mold)]) })
}

// How many samples are outside these limits, for any of these sources.
fn count_outliers(period: [Sample], limits: Baseline, sources: [Source]) -> Size {
  period.count(taken => {
    sources.any(source => limits.point(taken, source) is some(point) and point.is_outside())
  })
}

pub fn Proposal.figures(self) -> read Figures? {
  if @outcome is :usable(figures) { figures } else { none }
}

// Whether this would become the period that the source is judged by.
pub fn Proposal.applies_to(self, source: Source) -> Bool {
  match @kind {
    :whole => true
    :own(details) => source == :mold(details.mold)
  }
}

// Why the inspector can't approve this period, or should think twice.
pub fn Proposal.objection(self) -> Text? {
  outliers = match @outcome {
    :usable(figures) => figures.outliers
    :unusable(reason) => return reason
  }

  is_short = @sample_count < advised_samples
  match @kind {
    :whole => whole_doubt(outliers, is_short)
    :own(_) => own_doubts(outliers, is_short)
  }
}

fn whole_doubt(outliers: Size, is_short: Bool) -> Text? {
  if outliers > 0 {
    "This period has {outliers.with_noun("sample", "samples")} outside its own limits."
  } else if is_short {
    "Fewer than {advised_samples} samples will cause more false alarms."
  } else {
    none
  }
}

fn own_doubts(outliers: Size, is_short: Bool) -> Text? {
  var doubts = List<Text>()
  if is_short { doubts.push("fewer than {advised_samples} tumblers") }
  if outliers > 0 {
    doubts.push("{outliers.with_noun("tumbler", "tumblers")} outside its limits")
  }

  if doubts.is_empty() { none } else { "This period has {doubts.join(", and ")}." }
}
