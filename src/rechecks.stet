// The saved ranges of trays to recheck, which widen as their signals go on.
part of logbook

// All that a signal has put in doubt, which stays on the list even if its measurements are removed.
pub data Recheck {
  trays: TrayRange,
  reason: Text,
  // If `trays` has no end yet, the earliest that it may be given.
  suspect_through: Tray = 0,
}

fn Recheck.of(signal: Signal) -> Recheck {
  Recheck {
    trays: signal.trays,
    reason: rules.describe(signal.findings),
    suspect_through: signal.suspect_through(),
  }
}

fn Recheck.earliest_end(self) -> Tray { @trays.last else @suspect_through }

pub fn Recheck.widened_by(self, signal: Signal) -> Recheck {
  suspect_through = max(@earliest_end(), signal.suspect_through())
  trays = TrayRange {
    first: min(@trays.first, signal.trays.first),
    last: if signal.trays.last is none { none } else { suspect_through },
  }

  var found = rules.described_in(@reason)
  for finding in signal.findings { found.push_unique(finding) }
  Recheck { trays, reason: rules.describe(found), suspect_through }
}

// The range starts no later than it did, and can end no sooner.
spec fn Recheck.keeps(self, earlier: Recheck) -> Bool {
  @trays.first <= earlier.trays.first
    and (@trays.last else @suspect_through) >= (earlier.trays.last else earlier.suspect_through)
}

// The range has all of the signal's trays, and runs onward just while that's open.
pub spec fn Recheck.follows(self, signal: Signal) -> Bool {
  @trays.first <= signal.trays.first
    and if signal.trays.last is some(end) {
      @trays.last is some(last) and last >= end
    } else {
      @trays.last is none and @suspect_through >= signal.last_seen_at
    }
}

pub spec fn Logbook.lists_all_of(self, earlier: Logbook) -> Bool {
  every id: SignalId {
    if earlier.rechecks.get(id) is some(was) { @rechecks.get(id) is some(now) and now.keeps(was) }
  }
}

pub fn Logbook.save_recheck(edit self, signal: Signal) {
  claim @rechecks.get(signal.id) is some(saved) and saved.follows(signal)

  // It adds no tray that isn't the signal's.
  claim if @rechecks.get(signal.id) is some(saved) {
    was = (old @rechecks).get(signal.id)
    (saved.trays.first == signal.trays.first or saved.trays.first == was?.trays.first)
      and (saved.trays.last == signal.trays.last or saved.trays.last == was?.earliest_end())
  }

  claim every other: SignalId {
    other == signal.id or @rechecks.get(other) == (old @rechecks).get(other)
  }

  @rechecks[signal.id] = @rechecks.get(signal.id)?.widened_by(signal) else Recheck.of(signal)
}

pub fn Logbook.save_rechecks(edit self, signals: [Signal]) {
  claim @swaps == old @swaps
  claim every id: SignalId {
    if signals.any(signal => signal.id == id) {
      @rechecks.get(id) is some(saved)
        and any signal in signals { signal.id == id and saved.follows(signal) }
    } else {
      @rechecks.get(id) == (old @rechecks).get(id)
    }
  }

  for signal in signals { @save_recheck(signal) }
}

// `signals` are one chart's, from the oldest. If one whose range ran onward has been split, the
// later ones take over its trays.
pub fn Logbook.save_split_signals(edit self, signals: [Signal]) {
  claim @swaps == old @swaps

  first = signals.find_where(signal => @runs_onward(signal.id)) else return
  @save_rechecks(signals[first..])
}

fn Logbook.runs_onward(self, id: SignalId) -> Bool {
  @rechecks.get(id) is some(saved) and saved.trays.last is none
}

pub fn Logbook.remove_recheck(edit self, signal: SignalId) {
  claim every id: SignalId {
    @rechecks.get(id) == if id == signal { none } else { (old @rechecks).get(id) }
  }

  @rechecks.retain((id, _) => id != signal)
}
