// Everything that the inspectors have decided. Signals aren't stored, since they follow from the
// measurements and this.
part in_force, rechecks

import json { Json }
import ./baseline { Baseline, OwnBaseline, ReplacedMold }
import ./chart { Chart, Signal, SignalId, TrayRange }
import ./rules { Finding }
import ./sample { Measure, Mold, Source, Tray, mold_count }
import ./severity { Severity }

// A baseline is stored as numbers, so that no later edit to the measurements can move its limits.
pub data Approval { time: Moment, watched_after: Tray, baseline: Baseline }

pub data OwnApproval {
  time: Moment,
  watched_after: Tray,
  // How many whole baselines had been approved. The next one replaces this.
  approvals_before: Size,
  baseline: OwnBaseline,
}

// It covers only what its signal had shown.
pub data Acknowledgment { time: Moment, shown: Severity }

pub data Swap { time: Moment, mold: Mold, after_tray: Tray }

pub type Logbook {
  pub readonly approvals: List<Approval> = [],
  pub readonly own_approvals: List<OwnApproval> = [],
  // Each signal's, from the oldest.
  pub readonly acknowledgments: Map<SignalId, List<Acknowledgment>> = Map(),
  // Those from an earlier version's logbook, which didn't record what a signal had shown. None is
  // ever added.
  pub readonly old_acknowledgments: Map<SignalId, Moment> = Map(),
  pub readonly swaps: List<Swap> = [],
  // The patterns that had raised each signal when a swap at an earlier tray was recorded.
  pub readonly kept_patterns: Map<SignalId, List<Finding>> = Map(),
  pub readonly rechecks: Map<SignalId, Recheck> = Map(),
}
  claim every own in @own_approvals { own.approvals_before <= @approvals.size }
  claim every method except [approve] { @approvals == old @approvals }
  claim every method except [approve_own] { @own_approvals == old @own_approvals }
  claim every method except [remove_recheck] { @lists_all_of(old self) }
  // No approval, swap or acknowledgment is ever lost.
  claim every method {
    (old @approvals).is_prefix_of(@approvals)
      and (old @own_approvals).is_prefix_of(@own_approvals)
      and (old @swaps).is_prefix_of(@swaps)
      and @old_acknowledgments == old @old_acknowledgments
      and every id, given in old @acknowledgments {
        @acknowledgments.get(id) is some(now) and given.is_prefix_of(now)
      }
  }

pub Logbook is Json {
  is_saved = true
  old_acknowledgments as "acknowledged"
}

pub fn Logbook.new() -> Logbook { Logbook {} }

// Whether saving this in place of `other` would lose none of its decisions.
pub fn Logbook.has_decisions_of(self, other: Logbook) -> Bool {
  other.approvals == @approvals.first_items(other.approvals.size)
    and other.own_approvals == @own_approvals.first_items(other.own_approvals.size)
    and other.swaps == @swaps.first_items(other.swaps.size)
    and other.acknowledgments.all(
      (id, given) => @acknowledgments.get(id)?.first_items(given.size) == given
    )
    and other.old_acknowledgments.all((id, _) => @old_acknowledgments.has(id))
    and other.rechecks.all((id, _) => @rechecks.has(id))
}

// The first baseline judges every tray after its period. A later one takes over after `latest`, the
// last tray that has been judged, so that it can't erase a signal.
pub fn Logbook.approve(edit self, approved: Baseline, latest: Tray, time: Moment) {
  require approved.last_tray <= latest

  claim every tray: Tray {
    if tray > latest {
      @approval_for(tray) is some(approval) and approval.baseline == approved
    } else {
      (old @approvals).is_empty() or @approval_for(tray) == (old self).approval_for(tray)
    }
  }

  claim every tray: Tray {
    if tray <= latest and not (old @approvals).is_empty() { (old self).agrees_on(tray, self) }
  }

  // It replaces every mold's own.
  claim every tray: Tray {
    every source: Source { tray <= latest or @own_for(source, tray) is none }
  }

  claim @approvals.last()?.watched_after
    == if (old @approvals).is_empty() { approved.last_tray } else { latest }

  watched_after = if @approvals.is_empty() { approved.last_tray } else { latest }
  @approvals.push(Approval { time, watched_after, baseline: approved })
}

// Like a later whole baseline, it takes over after `latest`.
pub fn Logbook.approve_own(edit self, approved: OwnBaseline, latest: Tray, time: Moment) {
  require not @approvals.is_empty(), approved.last_tray <= latest

  claim every tray: Tray { tray > latest or (old self).agrees_on(tray, self) }

  // It judges all of that mold's later trays, whose runs start afresh.
  spec chosen = Source.mold(approved.mold)
  claim every tray: Tray {
    if tray > latest {
      @own_for(chosen, tray)?.baseline == approved
        and @renewal_before(chosen, tray) == max(latest, @swap_before(chosen, tray) else 0)
    }
  }

  claim every tray: Tray {
    every source: Source { source == chosen or @charts_alike(source, tray, old self) }
  }

  approvals_before = @approvals.size
  @own_approvals.push(OwnApproval {
    time,
    watched_after: latest,
    approvals_before,
    baseline: approved,
  })
}

pub fn Logbook.acknowledge(edit self, id: SignalId, take given: Acknowledgment) {
  @acknowledgments.get_or_insert(id, []).push(given)
}

// What the signal had shown when it was last acknowledged, if it has been.
pub fn Logbook.last_acknowledged(self, signal: Signal) -> read Severity? {
  if @acknowledgments.get(signal.id)?.last() is some(given) { return given.shown }
  if @old_acknowledgments.has(signal.id) { return signal.reached_at_first }
  none
}

// Records what each old acknowledgment of these signals covers, so that a later correction of the
// tray that raised one can't widen it.
pub fn Logbook.pin_old_acknowledgments(edit self, signals: [Signal]) {
  for signal in signals {
    time = @old_acknowledgments.get(signal.id) else continue
    if @acknowledgments.has(signal.id) { continue }
    @acknowledge(signal.id, Acknowledgment { time, shown: signal.reached_at_first })
  }
}

// The new mold is held to the old one's limits, until another baseline is approved.
pub fn Logbook.record_swap(edit self, swapped: Swap) { @swaps.push(swapped) }

// Keeps a late swap from erasing those of its mold's signals that were raised after its tray.
pub fn Logbook.keep_signals(edit self, plotted: Chart, after_tray: Tray) {
  claim @keeps_patterns_of(plotted, old self, after_tray)
  claim every id: SignalId {
    id.source == plotted.source or @kept_patterns.get(id) == (old @kept_patterns).get(id)
  }

  signals = plotted.signals()
  for at, signal in signals {
    invariant every id: SignalId {
      if id.raised_at > after_tray and signals[..at].any(done => done.id == id) {
        any done in signals[..at] { done.id == id and @kept_patterns.get(id) == done.raised_by }
      } else {
        @kept_patterns.get(id) == (old @kept_patterns).get(id)
      }
    }

    if signal.id.raised_at > after_tray { @kept_patterns[signal.id] = signal.raised_by }
  }
}

// It keeps what raised the chart's signals after that tray, and adds nothing else to `earlier`.
pub spec fn Logbook.keeps_patterns_of(
  self,
  plotted: Chart,
  earlier: Logbook,
  after_tray: Tray,
) -> Bool {
  every tray: Tray {
    (now, was) = (@kept_at(plotted.source, tray), earlier.kept_at(plotted.source, tray))
    if tray <= after_tray {
      now == was
    } else {
      every finding: Finding {
        if plotted.has_raised(tray, finding) {
          now.has(finding)
        } else {
          was.has(finding) or not now.has(finding)
        }
      }
    }
  }
}

// It has the earlier logbook's swaps, and just this one more.
pub spec fn Logbook.adds_swap_to(self, earlier: Logbook, mold: Mold, after_tray: Tray) -> Bool {
  @swaps.last() is some(added)
    and @swaps.size == earlier.swaps.size + 1
    and earlier.swaps.is_prefix_of(@swaps)
    and added.mold == mold
    and added.after_tray == after_tray
}
