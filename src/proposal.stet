// A period that the inspector is considering as the baseline, or as one mold's own.
import ./baseline { Baseline, NewMold, OwnBaseline, Refusal, Unusable }
import ./sample { Mold, Sample, Source, Tray, source_count }

// The customary size of a baseline.
pub const advised_samples = 25

// `outliers` counts the period's own samples that its limits would reject.
pub type Outcome = usable(limits: Baseline, outliers: Size) | unusable(Unusable)

pub data Proposal { first: Tray, last: Tray, sample_count: Size, outcome: Outcome }

pub fn Proposal.of(samples: [Sample], first: Tray, last: Tray) -> Proposal {
  period = samples_between(samples, first, last)
  Proposal { first, last, sample_count: period.size, outcome: outcome_of(period) }
}

fn samples_between(samples: [Sample], first: Tray, last: Tray) -> [Sample] {
  require first <= last

  start = samples.partition_point(taken => taken.tray < first)
  samples[start..samples.partition_point(taken => taken.tray <= last)]
}

fn outcome_of(period: [Sample]) -> Outcome {
  limits = Baseline.of(period) catch reason { return :unusable(reason) }
  :usable(limits, period.count(taken => has_outlier(limits, taken)))
}

fn has_outlier(limits: Baseline, taken: Sample) -> Bool {
  for index in 0..source_count {
    if limits.point(taken, Source.at(index)) is some(point) and point.is_outside() { return true }
  }

  false
}

// Why the inspector can't approve this period, or should think twice.
pub fn Proposal.objection(self) -> Text? {
  match @outcome {
    :unusable(reason) => reason.message()
    :usable(_, outliers) if outliers > 0 =>
      "This period has {outliers.with_noun("sample", "samples")} outside its own limits."
    :usable(_, _) if @sample_count < advised_samples =>
      "Fewer than {advised_samples} samples will cause more false alarms."
    :usable(_, _) => none
  }
}

// `limits` is the baseline as `own` would amend it, and `outliers` counts the mold's tumblers in
// the period that it would reject.
pub type OwnOutcome = usable(own: OwnBaseline, limits: Baseline, outliers: Size) | unusable(Refusal)

pub data OwnProposal {
  mold: Mold,
  first: Tray,
  last: Tray,
  tumbler_count: Size,
  has_too_many_new: Bool,
  in_force: Baseline,
  outcome: OwnOutcome,
}

// The period's ends move inward to samples that hold the mold, if there are any.
pub fn OwnProposal.of(
  samples: [Sample],
  in_force: Baseline,
  new_molds: [NewMold],
  mold: Mold,
  first: Tray,
  last: Tray,
) -> OwnProposal {
  period = samples_between(samples, first, last)
  trays = sample.trays_holding(period, mold)
  OwnProposal {
    mold,
    first: trays.first() else first,
    last: trays.last() else last,
    tumbler_count: trays.size,
    has_too_many_new: baseline.has_too_many_new(period, mold, new_molds),
    in_force,
    outcome: own_outcome_of(period, in_force, new_molds, mold),
  }
}

fn own_outcome_of(
  period: [Sample],
  in_force: Baseline,
  new_molds: [NewMold],
  mold: Mold,
) -> OwnOutcome {
  own = in_force.own_from(period, mold, new_molds) catch reason { return :unusable(reason) }
  var limits = in_force
  limits.amend(own)
  outliers =
    period.count(taken => limits.point(taken, :mold(mold)) is some(point) and point.is_outside())
  :usable(own, limits, outliers)
}

// Why the inspector can't approve these figures, or should think twice.
pub fn OwnProposal.objection(self) -> Text? {
  outliers = match @outcome {
    :usable(_, _, count) => count
    :unusable(reason) => return reason.message()
  }

  var doubts = List<Text>()
  if @tumbler_count < advised_samples { doubts.push("fewer than {advised_samples} tumblers") }
  if outliers > 0 {
    doubts.push("{outliers.with_noun("tumbler", "tumblers")} outside its limits")
  }

  if doubts.is_empty() { none } else { "This period has {doubts.join(", and ")}." }
}
