// A period that the inspector is considering as the baseline.
import ./baseline { Baseline, Unusable }
import ./sample { Sample, Source, Tray, source_count }

// The customary size of a baseline.
pub const advised_samples = 25

// `outliers` counts the period's own samples that its limits would reject.
pub type Outcome = usable(limits: Baseline, outliers: Size) | unusable(Unusable)

pub data Proposal { first: Tray, last: Tray, sample_count: Size, outcome: Outcome }

pub fn Proposal.of(samples: [Sample], first: Tray, last: Tray) -> Proposal {
  require first <= last

  start = samples.partition_point(taken => taken.tray < first)
  period = samples[start..samples.partition_point(taken => taken.tray <= last)]
  Proposal { first, last, sample_count: period.size, outcome: outcome_of(period) }
}

fn outcome_of(period: [Sample]) -> Outcome {
  limits = Baseline.of(period) catch reason { return :unusable(reason) }
  :usable(limits, period.count(taken => has_outlier(limits, taken)))
}

fn has_outlier(limits: Baseline, taken: Sample) -> Bool {
  for index in 0..source_count {
    if limits.point(taken, Source.at(index)) is some(point) and point.is_outside() { return true }
  }

  false
}

// Why the inspector can't approve this period, or should think twice.
pub fn Proposal.objection(self) -> Text? {
  match @outcome {
    :unusable(reason) => reason.message()
    :usable(_, outliers) if outliers > 0 =>
      "This period has {outliers.with_noun("sample", "samples")} outside its own limits."
    :usable(_, _) if @sample_count < advised_samples =>
      "Fewer than {advised_samples} samples will cause more false alarms."
    :usable(_, _) => none
  }
}
