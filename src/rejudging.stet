// The proof that a late swap erases no signal, and changes no other chart. It goes through the
// samples in turn, and rejudging_step.stet has the step for one point.
part of monitor

// After a late swap, a mold's chart has every signal that it had.
pub proof fn late_swap_erases_no_signal(
  mold: Mold,
  after_tray: Tray,
  samples: [Sample],
  before: Logbook,
  after: Logbook,
  was: Chart,
  now: Chart,
) {
  require sample.is_in_tray_order(samples)
  require replayed(:mold(mold), samples, before) == was,
    replayed(:mold(mold), samples, after) == now
  require after.approvals == before.approvals, after.own_approvals == before.own_approvals
  require after.adds_swap_to(before, mold, after_tray),
    not before.is_swapped_after(mold, after_tray)
  require after.keeps_patterns_of(was, before, after_tray)

  claim every id: SignalId { not was.has_id(id) or now.has_id(id) }

  replay_keeps_signals(:mold(mold), samples, before, after, was, now)
}

spec fn is_late_at(tray: Tray, before: Logbook, after: Logbook, was: Chart) -> Bool {
  earlier = context_at(was.source, tray, before) else return true
  later = context_at(was.source, tray, after) else return true
  later.is_late_form_of(earlier, was, tray)
}

proof fn replay_keeps_signals(
  source: Source,
  samples: [Sample],
  before: Logbook,
  after: Logbook,
  was: Chart,
  now: Chart,
) {
  require sample.is_in_tray_order(samples)
  require replayed(source, samples, before) == was, replayed(source, samples, after) == now
  require after.approvals == before.approvals, after.own_approvals == before.own_approvals
  require every taken in samples { is_late_at(taken.tray, before, after, was) }

  claim now.keeps_signals_of(was)

  latest = samples.last() else return
  rest = samples[..samples.size - 1]
  was_shorter = replayed(source, rest, before) else return
  now_shorter = replayed(source, rest, after) else return
  prove before.baseline_for(latest.tray) == after.baseline_for(latest.tray)
  point = before.baseline_for(latest.tray)?.point(latest, source) else {
    replay_keeps_signals(source, rest, before, after, was_shorter, now_shorter)
    return
  }

  earlier = context_at(source, latest.tray, before) else return
  later = context_at(source, latest.tray, after) else return
  chart.raises_only_at_its_tray(was_shorter, point, earlier, was)
  prove every taken in rest { is_late_at(taken.tray, before, after, was_shorter) } by {
    prove taken.tray != point.tray and is_late_at(taken.tray, before, after, was)
  }

  replay_keeps_signals(source, rest, before, after, was_shorter, now_shorter)
  chart.next_point_keeps_signals(point, was_shorter, now_shorter, earlier, later, was, now)
}

// A chart is the same whatever swaps the other molds have had.
pub proof fn ignores_other_swaps(
  source: Source,
  samples: [Sample],
  before: Logbook,
  after: Logbook,
) {
  require after.approvals == before.approvals, after.own_approvals == before.own_approvals
  require every tray: Tray {
    before.swap_before(source, tray) == after.swap_before(source, tray)
      and before.kept_at(source, tray) == after.kept_at(source, tray)
  }

  claim replayed(source, samples, before) == replayed(source, samples, after)

  latest = samples.last() else return
  ignores_other_swaps(source, samples[..samples.size - 1], before, after)

  // Besides the kept patterns, these four are all that `judged` reads from a logbook.
  prove before.approval_for(latest.tray) == after.approval_for(latest.tray)
  prove before.baseline_for(latest.tray) == after.baseline_for(latest.tray)
  prove before.period_for(source, latest.tray) == after.period_for(source, latest.tray)
  prove before.renewal_before(source, latest.tray) == after.renewal_before(source, latest.tray)
}
