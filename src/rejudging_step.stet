// One step of the proof in rejudging.stet that a late swap erases no signal: a chart that's being
// judged again, and has kept its signals so far, still has them after its next point. A signal
// could go if its pattern stopped counting, or if an earlier one stayed open and took it in.
part of chart

pub spec fn Chart.has_id(self, id: SignalId) -> Bool {
  @open?.id == id or any signal in @ended { signal.id == id }
}

// This pattern was one of those that raised a signal at this tray.
pub spec fn Chart.has_raised(self, tray: Tray, finding: Finding) -> Bool {
  (@open is some(latest) and latest.id.raised_at == tray and latest.raised_by.has(finding))
    or any signal in @ended {
      signal.id.raised_at == tray and signal.raised_by.has(finding)
    }
}

// It has each signal that `was` has, and any that's open is part of the one that's open there.
pub spec fn Chart.keeps_signals_of(self, was: Chart) -> Bool {
  @source == was.source
    and @points == was.points
    and (every id: SignalId { not was.has_id(id) or @has_id(id) })
    and if @open is some(signal) {
      was.open is some(whole) and is_part_of(signal, whole) and has_never_settled(signal, @points)
    }
}

spec fn is_part_of(signal: Signal, whole: Signal) -> Bool {
  whole.id.raised_at <= signal.id.raised_at <= signal.last_seen_at <= whole.last_seen_at
    and (signal.last_uncut_at else 0) <= (whole.last_uncut_at else 0)
    and every finding in signal.findings { whole.findings.has(finding) }
}

spec fn has_never_settled(signal: Signal, points: [Point]) -> Bool {
  every end in 0..=points.size { not has_settled(signal, points[..end]) }
}

// What a late swap may make of the context `earlier` at this tray. `judged` is the chart as it was
// before the swap, through that tray or further.
pub spec fn Context.is_late_form_of(self, earlier: Context, judged: Chart, tray: Tray) -> Bool {
  @watched_after == earlier.watched_after
    and (if earlier.renewed_after is some(was) {
      @renewed_after is some(now) and was <= now < tray
    })
    and every finding: Finding {
      if judged.has_raised(tray, finding) {
        @kept.has(finding)
          or (@renewed_after == earlier.renewed_after and not earlier.kept.has(finding))
      } else {
        earlier.kept.has(finding) or not @kept.has(finding)
      }
    }
}

// A new point doesn't change what was raised at any other tray.
pub proof fn raises_only_at_its_tray(was: Chart, point: Point, context: Context, next: Chart) {
  require was.with_point(point, context) == next

  claim every id: SignalId { next.has_id(id) == (was.has_id(id) or next.open?.id == id) }
  claim every tray: Tray {
    every finding: Finding {
      next.has_raised(tray, finding)
        == if tray == point.tray {
          was.open is none and shows(next.points, finding, context)
        } else {
          was.has_raised(tray, finding)
        }
    }
  }
}

// Each pair is from before the late swap and after it.
pub proof fn next_point_keeps_signals(
  point: Point,
  was: Chart,
  now: Chart,
  earlier: Context,
  later: Context,
  was_next: Chart,
  now_next: Chart,
) {
  require was.with_point(point, earlier) == was_next, now.with_point(point, later) == now_next
  require now.keeps_signals_of(was), later.is_late_form_of(earlier, was_next, point.tray)

  claim now_next.keeps_signals_of(was_next)

  raises_only_at_its_tray(was, point, earlier, was_next)
  raises_only_at_its_tray(now, point, later, now_next)
  points = now_next.points
  prove points == was_next.points
  prove every finding: Finding {
    if shows(points, finding, later) { shows(points, finding, earlier) }
  }

  prove every finding: Finding {
    if was.open is none and shows(points, finding, earlier) { shows(points, finding, later) }
  }

  signal = now_next.open else return
  if is_quiet(points, later) {
    prove now.open == signal
    whole = was.open else return
    prove has_never_settled(signal, points)
    part_settles_first(signal, whole, points)
    prove not is_cured_by_renewal(whole, point, earlier)
    prove was_next.open is some(next) and is_part_of(signal, next)
  } else {
    pattern_joins_the_open_signal(now, point, later, now_next, points)
    pattern_joins_the_open_signal(was, point, earlier, was_next, points)
    whole = was_next.open else return
    part_grows_with_the_whole(now.open, was.open, signal, whole, points, later, earlier)
  }
}

// It's what the patterns that these points end with make of the signal that was open, if one was.
spec fn grows_from(signal: Signal, open: Signal?, points: [Point], context: Context) -> Bool {
  points.last() is some(latest)
    and signal.id.raised_at == (open?.id.raised_at else latest.tray)
    and signal.id.raised_at <= latest.tray
    and signal.last_seen_at == latest.tray
    and (open?.last_uncut_at else 0) <= latest.tray
    and (if has_uncut_pattern(points, context) {
      signal.last_uncut_at == latest.tray
    } else {
      signal.last_uncut_at == open?.last_uncut_at
    })
    and every finding: Finding {
      signal.findings.has(finding)
        == (shows(points, finding, context)
          or (open is some(before) and before.findings.has(finding)))
    }
}

proof fn pattern_joins_the_open_signal(
  was: Chart,
  point: Point,
  context: Context,
  next: Chart,
  points: [Point],
) {
  require was.with_point(point, context) == next,
    points == next.points,
    not is_quiet(points, context)

  claim next.open is some(signal) and grows_from(signal, was.open, points, context)
}

proof fn part_grows_with_the_whole(
  part: Signal?,
  whole: Signal?,
  next_part: Signal,
  next_whole: Signal,
  points: [Point],
  later: Context,
  earlier: Context,
) {
  require if part is some(signal) { whole is some(other) and is_part_of(signal, other) }
  require grows_from(next_part, part, points, later), grows_from(next_whole, whole, points, earlier)
  require every finding: Finding {
    if shows(points, finding, later) { shows(points, finding, earlier) }
  }

  require if has_uncut_pattern(points, later) { has_uncut_pattern(points, earlier) }

  claim is_part_of(next_part, next_whole)
}

proof fn part_settles_first(signal: Signal, whole: Signal, points: [Point]) {
  require is_part_of(signal, whole), has_never_settled(signal, points)

  claim not has_settled(whole, points)

  // A part that needs only 8 quiet samples has had them at the first 8 of the 24.
  spec end = points.size - quiet_samples_for(whole) + quiet_samples_for(signal)
  prove if has_settled(whole, points) { has_settled(signal, points[..end]) }
}
