// The proof that a late swap erases no signal, and changes no other chart. It goes through the
// samples in turn, and rejudging_step.stet has the step for one point.
part of monitor

// After a late swap, its mold's chart has every signal that it had, and the other charts are the
// same. Each pair is from before the swap and after it.
pub proof fn late_swap_keeps_signals(
  mold: Mold,
  after_tray: Tray,
  samples: [Sample],
  before: Logbook,
  after: Logbook,
  was: Monitor,
  now: Monitor,
) {
  spec swapped = Source.mold(mold)

  require sample.is_in_tray_order(samples)
  require was.has_judged(samples, before), now.has_judged(samples, after)
  require after.approvals == before.approvals, after.own_approvals == before.own_approvals
  require after.adds_swap_to(before, mold, after_tray),
    not before.is_swapped_after(mold, after_tray)
  require after.keeps_patterns_of(was.chart_of(swapped), before, after_tray)
  require every id: SignalId {
    id.source == swapped or after.kept_patterns.get(id) == before.kept_patterns.get(id)
  }

  claim every id: SignalId {
    not was.chart_of(swapped).has_id(id) or now.chart_of(swapped).has_id(id)
  }

  claim every source: Source {
    source == swapped or now.chart_of(source) == was.chart_of(source)
  }

  replay_keeps_signals(
    swapped,
    samples,
    before,
    after,
    was.chart_of(swapped),
    now.chart_of(swapped),
  )
  prove every source: Source {
    if source != swapped { now.chart_of(source) == was.chart_of(source) }
  } by {
    ignores_other_swaps(source, samples, before, after)
  }
}

spec fn is_late_at(tray: Tray, before: Logbook, after: Logbook, was: Chart) -> Bool {
  earlier = context_at(was.source, tray, before) else return true
  later = context_at(was.source, tray, after) else return true
  later.is_late_form_of(earlier, was, tray)
}

proof fn replay_keeps_signals(
  source: Source,
  samples: [Sample],
  before: Logbook,
  after: Logbook,
  was: Chart,
  now: Chart,
) {
  require sample.is_in_tray_order(samples)
  require replayed(source, samples, before) == was, replayed(source, samples, after) == now
  require after.approvals == before.approvals, after.own_approvals == before.own_approvals
  require every taken in samples { is_late_at(taken.tray, before, after, was) }

  claim now.keeps_signals_of(was)

  latest = samples.last() else return
  rest = samples[..samples.size - 1]
  was_shorter = replayed(source, rest, before) else return
  now_shorter = replayed(source, rest, after) else return
  prove before.baseline_for(latest.tray) == after.baseline_for(latest.tray)
  point = before.baseline_for(latest.tray)?.point(latest, source) else {
    replay_keeps_signals(source, rest, before, after, was_shorter, now_shorter)
    return
  }

  earlier = context_at(source, latest.tray, before) else return
  later = context_at(source, latest.tray, after) else return
  chart.raises_only_at_its_tray(was_shorter, point, earlier, was)
  prove every taken in rest { is_late_at(taken.tray, before, after, was_shorter) } by {
    prove taken.tray != point.tray and is_late_at(taken.tray, before, after, was)
  }

  replay_keeps_signals(source, rest, before, after, was_shorter, now_shorter)
  chart.next_point_keeps_signals(point, was_shorter, now_shorter, earlier, later, was, now)
}

// A chart is the same whatever swaps the other molds have had.
proof fn ignores_other_swaps(source: Source, samples: [Sample], before: Logbook, after: Logbook) {
  require after.approvals == before.approvals, after.own_approvals == before.own_approvals
  require every tray: Tray {
    before.swap_before(source, tray) == after.swap_before(source, tray)
      and before.kept_at(source, tray) == after.kept_at(source, tray)
  }

  claim replayed(source, samples, before) == replayed(source, samples, after)

  latest = samples.last() else return
  ignores_other_swaps(source, samples[..samples.size - 1], before, after)

  // Besides the kept patterns, these four are all that `judged` reads from a logbook.
  prove before.approval_for(latest.tray) == after.approval_for(latest.tray)
  prove before.baseline_for(latest.tray) == after.baseline_for(latest.tray)
  prove before.period_for(source, latest.tray) == after.period_for(source, latest.tray)
  prove before.renewal_before(source, latest.tray) == after.renewal_before(source, latest.tray)
}
