// The main screen and its keys.
import extra/term_ui as ui
import extra/tui { Run, Style }
import ./app { App }
import ./baseline { Baseline, OwnBaseline }
import ./chart { Signal }
import ./dialogs
import ./plot
import ./proposal { OwnDetails, Proposal }
import ./rules
import ./sample { Measure, Sample, Source, Tray, mold_count, source_count }
import ./series
import ./styles

const refresh_interval = 500ms
const source_list_width = 27
const lower_panel_height = ui.Length.percent(22)
const sparkline_samples = 10
const page_samples = 40

pub fn show(edit state: App) {
  if ui.every("refresh", refresh_interval) { state.refresh() }

  // A notice stays until the next key.
  ui.intercept_keys(_ => {
    state.notice = none
    false
  })

  heading(state)
  ui.row(height: :fill, () => {
    source_list(state)
    chart_panel(state)
  })

  if state.mode is :choosing_baseline(proposed) {
    proposal_panel(state, proposed)
  } else {
    signal_panel(state)
  }

  if warning(state) is some(text) { ui.label(text, style: styles.alarm) }
  notice_line(state)

  if state.mode is :choosing_baseline(_) {
    proposal_keys(edit state)
  } else {
    watching_keys(edit state)
  }

  browsing_keys(edit state)
  ui.key_help()
  dialogs.show(edit state)
}

fn browsing_keys(edit state: App) {
  if ui.is_pressed(:up) { state.step_source(-1) }
  if ui.is_pressed(:down) { state.step_source(1) }
  if ui.is_pressed(:left) { state.step_cursor(-1) }
  if ui.is_pressed(:right) { state.step_cursor(1) }
  if ui.is_pressed(:page_up) { state.step_cursor(-page_samples) }
  if ui.is_pressed(:page_down) { state.step_cursor(page_samples) }
  if ui.is_pressed(:home) { state.step_cursor(-state.samples().size) }
  if ui.is_pressed(:end) { state.cursor = none }
  if ui.is_pressed(:char('m'), help: "measure") { state.switch_measure() }
  if ui.is_pressed(:char('q'), help: "quit") { ui.quit() }
}

fn watching_keys(edit state: App) {
  if ui.is_pressed(:tab) { state.step_signal(1) }
  if ui.is_pressed(:tab, mods: :shift) { state.step_signal(-1) }
  if ui.is_pressed(:char('n'), help: "next") { state.show_new_signal() }
  if ui.is_pressed(:char('a'), help: "ack") { state.acknowledge() }
  if ui.is_pressed(:char('s'), help: "swap") { state.ask_about_swap() }
  if ui.is_pressed(:char('r'), help: "recheck") { state.save_recheck() }
  if ui.is_pressed(:char('l'), help: "list") { state.mode = :listing_rechecks(0) }
  if ui.is_pressed(:char('b'), help: "baseline") { state.choose_baseline() }
  if ui.is_pressed(:char('o')) { state.choose_own() }
  if ui.is_pressed(:char('e')) { state.mode = :listing_skipped }
  if ui.is_pressed(:char('?'), help: "help") { state.mode = :showing_help }
}

fn proposal_keys(edit state: App) {
  if ui.is_pressed(:char('['), help: "start here") { state.move_period_end(:first) }
  if ui.is_pressed(:char(']'), help: "end here") { state.move_period_end(:last) }
  if ui.is_pressed(:enter, help: "approve") { state.approve_baseline() }
  if ui.is_pressed(:escape, help: "cancel") { state.mode = :watching }
}

fn heading(state: App) {
  gauge = state.desk.gauge
  var facts = List<Text>()
  facts.push(if gauge.latest_tray() is some(tray) { "tray {tray}" } else { "no samples yet" })
  if gauge.in_progress() is some((_, done)) { facts.push("next {done}/{mold_count}") }
  if state.desk.log.last_approved_period(state.source) is some(period) {
    facts.push("baseline {period.first}–{period.last}")
  }

  ui.row(gap: 2, () => {
    ui.label("Glass Mold Control Charts", style: styles.strong)
    ui.label(facts.join(" · "), width: :fill)
    new_count = state.desk.charts.signals().count(signal => state.desk.is_new(signal))
    if new_count > 0 {
      ui.label(" {new_count} NEW ", style: Style { ..styles.alarm, reverse: true })
    }
  })
}

fn source_list(state: App) {
  ui.panel("Recent {state.measure.name}", width: :fixed(source_list_width), () => {
    for index in 0..source_count { source_row(state, Source.at(index)) }
  })
}

fn source_row(state: App, source: Source) {
  is_selected = source == state.source
  title = "{pointer(is_selected)}{source.title().pad_end(8)}"
  var runs: List<Run> = [Run { text: title, style: Style { reverse: is_selected } }]
  end = if state.cursor_index() is some(cursor) { cursor + 1 } else { 0 }
  recent = state.samples()[..end].last_items(sparkline_samples)
  runs.push(Run { text: " ".repeat(sparkline_samples - recent.size) })
  runs.append(plot.sparkline(series.columns(state, source, recent)))

  plotted = state.desk.charts.chart_of(source)
  if plotted.signals().any(signal => state.desk.is_new(signal)) {
    runs.push(Run { text: " NEW", style: styles.alarm })
  } else if plotted.open is not none {
    runs.push(Run { text: " open", style: styles.caution })
  }

  ui.styled_text(runs, wraps: false)
}

fn pointer(is_selected: Bool) -> Str {
  if is_selected { "›" } else { " " }
}

fn chart_panel(state: App) {
  ui.panel(chart_title(state), width: :fill, () => {
    cursor = state.cursor_index() else return ui.label("Waiting for the gauge's first sample.")
    samples = state.samples()
    ui.canvas((edit frame) => {
      room = plot.capacity(frame.columns)
      start = window_start(samples.size, room, cursor)
      columns = series.columns(state, state.source, samples[start..].first_items(room))
      plot.draw(edit frame, columns, cursor - start)
    })

    ui.label(reading(state, samples[cursor]))
  })
}

fn chart_title(state: App) -> Text {
  subject = "{state.source.title()}: {state.measure.name} in {state.measure.unit}"
  if not state.has_limits() { return subject }
  if state.source is :furnace {
    "{subject}, all molds together"
  } else {
    "{subject}, against the others"
  }
}

// The sample under the cursor, in numbers.
fn reading(state: App, taken: Sample) -> Text {
  amount = series.measured(taken, state.source, state.measure)
    else return " Tray {taken.tray}: not measured"
  var text = " Tray {taken.tray}: {plot.amount_text(amount)} {state.measure.unit}"
  column = series.column(state, state.source, taken)
  if column.value is some(offset) and column.reach is some(reach) {
    text.add(", {plot.offset_text(offset)} (limit ±{plot.amount_text(reach)})")
  }

  text
}

fn signal_panel(state: App) {
  signals = state.desk.charts.signals()
  selected = signals.find_where(signal => signal.id == state.selected)
  title = if selected is some(at) {
    "Signal {at + 1} of {signals.size}"
  } else {
    "Signals: {signals.size}"
  }

  ui.panel(title, height: lower_panel_height, () => {
    if not state.has_limits() {
      return ui.label(
        "Nothing is being watched yet. Press b to choose a baseline.",
        style: styles.caution,
      )
    }

    ui.with_size((_, rows) => {
      for signal in signals[window_start(signals.size, rows, selected else 0)..].first_items(rows) {
        signal_row(state, signal)
      }
    })
  })
}

// Where to start showing `room` of `count` items, so that the one at `focus` is near the middle.
fn window_start(count: Size, room: Size, focus: Int) -> Size {
  (focus - room / 2).clamp(0, max(count - room, 0))
}

fn signal_row(state: App, signal: Signal) {
  is_selected = signal.id == state.selected
  (status, style) = if state.desk.is_new(signal) {
    ("NEW", styles.alarm)
  } else if signal.trays.last is none {
    ("open", styles.caution)
  } else {
    ("ended", styles.plain)
  }

  source = signal.id.source
  place = "{source.title()}{if source is :furnace { ", all molds" } else { " only" }}"
  saved = if state.desk.log.rechecks.has(signal.id) { "✓" } else { " " }
  cells = "{status.pad_end(5)} {place.pad_end(18)} {saved}{signal.trays.text().pad_end(12)}"
  ui.label("{pointer(is_selected)}{cells} {rules.describe(signal.findings)}", style: Style {
    ..style,
    reverse: is_selected,
  })
}

// At 80 by 24 there's only room for three lines: the period, one about its kind, and an objection.
fn proposal_panel(state: App, proposed: Proposal) {
  (title, border_style) = match proposed.kind {
    :whole => (copy "New baseline", styles.accent)
    :own(details) => own_title(details)
  }

  ui.panel(title, height: lower_panel_height, border_style: border_style, () => {
    match proposed.kind {
      :whole => {
        period_line(proposed, "sample", "samples")
        doubtful_molds_line(state, proposed.first)
      }
      :own(details) => {
        period_line(proposed, "tumbler", "tumblers")
        usual_amounts_line(details.in_force, proposed.figures()?.own)
      }
    }

    objection = state.refusal_of(proposed)?.message() else proposed.objection()
    if objection is some(text) { ui.label(text, style: styles.caution) }
  })
}

// The panel has no line left for this warning.
fn own_title(details: OwnDetails) -> (Text, Style) {
  title = "Mold {details.mold}: its own baseline"
  if details.has_too_many_replaced {
    ("{title} · Too many molds are new. Try Escape, then b.", styles.caution)
  } else {
    (title, styles.accent)
  }
}

fn period_line(proposed: Proposal, singular: Str, plural: Str) {
  count = proposed.sample_count.with_noun(singular, plural)
  ui.label("Trays {proposed.first}–{proposed.last}, {count}.", style: styles.strong)
}

// With no mold to warn of, the line has a hint.
fn doubtful_molds_line(state: App, first: Tray) {
  molds = state.desk.doubtful_molds(first).map(mold => "{mold}")
  if molds.is_empty() {
    ui.label("The charts show its limits. Use ← → and then [ or ] to move an end.")
  } else {
    noun = if molds.size == 1 { "mold" } else { "molds" }
    ui.label("Open signal or recent swap: {noun} {molds.join(", ")}.", style: styles.caution)
  }
}

// The mold's present and proposed usual amounts, to thousandths.
fn usual_amounts_line(in_force: Baseline, proposed: OwnBaseline?) {
  own = proposed else return ui.label("")
  changes = Measure.all.map(measure => {
    from = F64(in_force.normals.get(measure).usual[own.mold - 1]) / 1000.0
    to = F64(own.usual.get(measure)) / 1000.0
    "Usual {measure.name} {from.to_fixed(3)} → {to.to_fixed(3)} {measure.unit}"
  })

  ui.label(changes.join(" · "))
}

fn notice_line(state: App) {
  match state.notice {
    some(:done(text)) => ui.label(text, style: styles.good)
    some(:refused(text)) => ui.label(text, style: styles.alarm)
    none => ui.label("")
  }
}

// The most serious reason not to trust the screen, if there is one.
fn warning(state: App) -> Text? {
  desk = state.desk
  if desk.read_error is some(error) { return "Not following the gauge: {error}" }
  if desk.recheck_error is some(:disk(error)) { return "recheck.csv is out of date: {error}" }
  if desk.recheck_error is some(error) { return "Quit and start again: {error}." }

  latest = desk.gauge.latest_tray()
  if ahead_of_file(desk.log.approvals.last()?.watched_after, latest) is some(problem) {
    return "The baseline {problem}."
  }

  for mold in 1..=mold_count {
    if ahead_of_file(desk.log.last_approved_own(mold)?.watched_after, latest) is some(problem) {
      return "Mold {mold}'s baseline {problem}."
    }
  }

  last = try desk.gauge.skipped.last()
  "{desk.gauge.skipped.size} skipped (press e). Line {last.line}: {last.problem.message}"
}

// What to say of a baseline that takes over after the file's latest tray, as when that's cut short.
fn ahead_of_file(watched_after: Tray?, latest: Tray?) -> Text? {
  (start, end) = (try watched_after, try latest)
  if end < start { "judges trays after {start}, but the file ends at {end}" } else { none }
}
