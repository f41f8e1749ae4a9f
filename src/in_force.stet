// What the decisions mean at a tray: which baseline is in force, and when each mold was renewed.
part of logbook

// The trays that a baseline was worked out from.
pub data Period { first: Tray, last: Tray }

fn OwnApproval.precedes(self, source: Source, tray: Int) -> Bool {
  source == :mold(@baseline.mold) and @watched_after < tray
}

// The approval of the whole baseline that a tray is charted against. Trays from before the first
// approval are drawn against that one, though it doesn't judge them.
pub fn Logbook.approval_for(self, tray: Int) -> read Approval? {
  claim (result is none) == @approvals.is_empty()
  claim every at, approval in @approvals {
    is_replaced = any later in @approvals[at + 1..] { later.watched_after < tray }
    if (at == 0 or approval.watched_after < tray) and not is_replaced { result == approval }
  }

  @approvals.get(@approval_index(tray))
}

fn Logbook.approval_index(self, tray: Int) -> Size {
  @approvals.find_last_where(approval => approval.watched_after < tray) else 0
}

// The mold's own baseline for this tray, if it has one that no whole baseline has replaced.
fn Logbook.own_for(self, source: Source, tray: Int) -> read OwnApproval? {
  claim if result is some(own) {
    @own_approvals.has(own) and source == :mold(own.baseline.mold) and own.watched_after < tray
  }

  whole = @approval_index(tray)
  @own_approvals.last_where(own => own.precedes(source, tray) and own.approvals_before > whole)
}

// The whole baseline for this tray, as the molds' own have amended it.
pub fn Logbook.baseline_for(self, tray: Int) -> Baseline? {
  claim (result is none) == @approvals.is_empty()
  claim if result is some(amended) and @approval_for(tray) is some(approval) {
    amended.has_furnace_of(approval.baseline) and every mold: Mold {
      amended.has_mold_of(approval.baseline, mold, @own_for(:mold(mold), tray)?.baseline)
    }
  }

  whole = (try @approval_for(tray)).baseline
  var amended = whole
  for mold in 1..mold_count + 1 {
    invariant amended.has_furnace_of(whole) and every other: Mold {
      amended.has_mold_of(
        whole,
        other,
        if other < mold { @own_for(:mold(other), tray)?.baseline } else { none },
      )
    }

    if @own_for(:mold(mold), tray) is some(own) { amended.amend(own.baseline) }
  }

  amended
}

// The period, whole or own, that a source is judged by at this tray.
pub fn Logbook.period_for(self, source: Source, tray: Int) -> Period? {
  spec its = @own_for(source, tray)
  claim result?.first == (its?.baseline.first_tray else @approval_for(tray)?.baseline.first_tray)
  claim result?.last == (its?.baseline.last_tray else @approval_for(tray)?.baseline.last_tray)

  whole = (try @approval_for(tray)).baseline
  if @own_for(source, tray)?.baseline is some(own) {
    Period { first: own.first_tray, last: own.last_tray }
  } else {
    Period { first: whole.first_tray, last: whole.last_tray }
  }
}

// Every approval has taken over by this tray. What was approved last usually judges the next sample
// too, but not while the gauge's file is cut short, to before the tray where that takes over.
const after_every_approval = Int.max_value()

// The source's period, whole or own, that was approved last.
pub fn Logbook.last_approved_period(self, source: Source) -> Period? {
  @period_for(source, after_every_approval)
}

// The mold's own baseline that was approved last, unless a whole one came later.
pub fn Logbook.last_approved_own(self, mold: Mold) -> read OwnApproval? {
  @own_for(:mold(mold), after_every_approval)
}

// The tray that the mold's last recorded swap came after.
pub fn Logbook.last_swap(self, mold: Mold) -> Tray? {
  @swaps.last_where(swapped => swapped.mold == mold)?.after_tray
}

pub fn Logbook.is_swapped_after(self, mold: Mold, tray: Tray) -> Bool {
  @last_swap(mold) is some(after_tray) and after_tray >= tray
}

// The molds that have been swapped since their last approved periods began, each with the earliest
// such swap.
pub fn Logbook.replaced_molds(self) -> List<ReplacedMold> {
  var found = List<ReplacedMold>()
  for mold in 1..=mold_count {
    period = @last_approved_period(:mold(mold)) else continue
    if not @is_swapped_after(mold, period.first) { continue }

    since = @swaps.filter(swapped => swapped.mold == mold and swapped.after_tray >= period.first)
    after_tray = since.map(swapped => swapped.after_tray).min() else panic("it has been swapped")
    found.push(ReplacedMold { mold, after_tray })
  }

  found
}

spec fn Swap.precedes(self, source: Source, tray: Tray) -> Bool {
  source == :mold(@mold) and @after_tray < tray
}

// The last tray before the mold that made this tray's glass was put in, if that was by a swap.
pub fn Logbook.swap_before(self, source: Source, tray: Tray) -> Tray? {
  claim (result is not none) == any swapped in @swaps { swapped.precedes(source, tray) }
  claim every at, swapped in @swaps {
    is_replaced = any later in @swaps[at + 1..] { later.precedes(source, tray) }
    if swapped.precedes(source, tray) and not is_replaced { result == swapped.after_tray }
  }

  :mold(mold) = source else return none
  @swaps.last_where(swapped => swapped.mold == mold and swapped.after_tray < tray)?.after_tray
}

// The last tray before the mold's latest renewal, which is a swap or the approval of its own
// baseline. An approval still counts once it's replaced, or the swap before it would count again.
pub fn Logbook.renewal_before(self, source: Source, tray: Tray) -> Tray? {
  claim result == @swap_before(source, tray) or any own in @own_approvals {
    source == :mold(own.baseline.mold)
      and result == own.watched_after
      and (@swap_before(source, tray) else 0) <= own.watched_after < tray
  }

  swapped = @swap_before(source, tray)
  approval = @own_approvals.last_where(own => own.precedes(source, tray)) else return swapped
  max(approval.watched_after, swapped else 0)
}

pub fn Logbook.kept_at(self, source: Source, tray: Tray) -> List<Finding> {
  @kept_patterns.get(SignalId { source, raised_at: tray }) else []
}

// Both logbooks give this tray the same limits, molds and kept patterns.
pub spec fn Logbook.agrees_on(self, tray: Tray, other: Logbook) -> Bool {
  @approval_for(tray) == other.approval_for(tray) and every source: Source {
    @own_for(source, tray) == other.own_for(source, tray)
      and @renewal_before(source, tray) == other.renewal_before(source, tray)
      and @kept_at(source, tray) == other.kept_at(source, tray)
  }
}

pub proof fn Logbook.gives_same_limits(self, tray: Tray, other: Logbook) {
  require @agrees_on(tray, other)

  claim @baseline_for(tray) == other.baseline_for(tray)
}

// At this tray, both logbooks give a source's charts the same limits, usual amounts and period, and
// start its runs at the same tray.
pub spec fn Logbook.charts_alike(self, source: Source, tray: Tray, other: Logbook) -> Bool {
  @approval_for(tray) == other.approval_for(tray)
    and @period_for(source, tray) == other.period_for(source, tray)
    and @renewal_before(source, tray) == other.renewal_before(source, tray)
    and @baseline_for(tray) is some(ours)
    and other.baseline_for(tray) is some(theirs)
    and match source {
      :furnace => ours.has_furnace_of(theirs)
      :mold(mold) => ours.has_mold_of(theirs, mold, none)
    }
}
