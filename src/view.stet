// The main screen and its keys.
import extra/term_ui as ui
import extra/tui { Run, Style }
import ./app { App }
import ./dialogs
import ./plot
import ./proposal { Proposal }
import ./sample { Sample, Source, mold_count, source_count }
import ./series
import ./styles

const refresh_interval = 500ms
const source_list_width = 27
const lower_panel_rows = 3
const sparkline_samples = 10
const page_samples = 40

pub fn show(edit state: App) {
  if ui.every("refresh", refresh_interval) { state.desk.refresh() }

  // A notice stays until the next key.
  ui.intercept_keys(_ => {
    state.notice = none
    false
  })

  heading(state)
  ui.row(height: :fill, () => {
    source_list(state)
    chart_panel(state)
  })

  if state.mode is :choosing_baseline(proposed) { proposal_panel(proposed) }
  if warning(state) is some(text) { ui.label(text, style: styles.alarm) }
  notice_line(state)

  if state.mode is :choosing_baseline(_) {
    proposal_keys(edit state)
  } else {
    watching_keys(edit state)
  }

  browsing_keys(edit state)
  ui.key_help()
  dialogs.show(edit state)
}

fn browsing_keys(edit state: App) {
  if ui.is_pressed(:up) { state.step_source(-1) }
  if ui.is_pressed(:down) { state.step_source(1) }
  if ui.is_pressed(:left) { state.step_cursor(-1) }
  if ui.is_pressed(:right) { state.step_cursor(1) }
  if ui.is_pressed(:page_up) { state.step_cursor(-page_samples) }
  if ui.is_pressed(:page_down) { state.step_cursor(page_samples) }
  if ui.is_pressed(:home) { state.step_cursor(-state.samples().size) }
  if ui.is_pressed(:end) { state.cursor = none }
  if ui.is_pressed(:char('m'), help: "measure") { state.switch_measure() }
  if ui.is_pressed(:char('q'), help: "quit") { ui.quit() }
}

fn watching_keys(edit state: App) {
  if ui.is_pressed(:char('b'), help: "baseline") { state.choose_baseline() }
  if ui.is_pressed(:char('e')) { state.mode = :listing_skipped }
}

fn proposal_keys(edit state: App) {
  if ui.is_pressed(:char('['), help: "start here") { state.move_period_end(:first) }
  if ui.is_pressed(:char(']'), help: "end here") { state.move_period_end(:last) }
  if ui.is_pressed(:enter, help: "approve") { state.approve_baseline() }
  if ui.is_pressed(:escape, help: "cancel") { state.mode = :watching }
}

fn heading(state: App) {
  gauge = state.desk.gauge
  var facts = List<Text>()
  facts.push(if gauge.latest_tray() is some(tray) { "tray {tray}" } else { "no samples yet" })
  if gauge.in_progress() is some((_, done)) { facts.push("next {done}/{mold_count}") }
  if state.desk.log.approvals.last()?.baseline is some(limits) {
    facts.push("baseline {limits.first_tray}–{limits.last_tray}")
  }

  ui.row(gap: 2, () => {
    ui.label("Glass Mold Control Charts", style: styles.strong)
    ui.label(facts.join(" · "), width: :fill)
  })
}

fn source_list(state: App) {
  ui.panel("Charts", width: :fixed(source_list_width), () => {
    for index in 0..source_count { source_row(state, Source.at(index)) }
  })
}

fn source_row(state: App, source: Source) {
  is_selected = source == state.source
  title = "{if is_selected { "›" } else { " " }}{source.title().pad_end(8)}"
  var runs: List<Run> = [Run { text: title, style: Style { reverse: is_selected } }]
  end = if state.cursor_index() is some(cursor) { cursor + 1 } else { 0 }
  recent = state.samples()[..end].last_items(sparkline_samples)
  runs.push(Run { text: " ".repeat(sparkline_samples - recent.size) })
  runs.append(plot.sparkline(series.columns(state, source, recent)))
  ui.styled_text(runs, wraps: false)
}

fn chart_panel(state: App) {
  ui.panel(chart_title(state), width: :fill, () => {
    cursor = state.cursor_index() else return ui.label("Waiting for the gauge's first sample.")
    samples = state.samples()
    ui.canvas((edit frame) => {
      count = min(plot.capacity(frame.columns), samples.size)
      start = (cursor - count / 2).clamp(0, samples.size - count)
      columns = series.columns(state, state.source, samples[start..start + count])
      plot.draw(edit frame, columns, cursor - start)
    })

    ui.label(reading(state, samples[cursor]))
  })
}

fn chart_title(state: App) -> Text {
  subject = "{state.source.title()}: {state.measure.name} in {state.measure.unit}"
  if not state.has_limits() { return subject }
  if state.source is :furnace {
    "{subject}, all molds together"
  } else {
    "{subject}, against the others"
  }
}

// The sample under the cursor, in numbers.
fn reading(state: App, taken: Sample) -> Text {
  amount = series.measured(taken, state.source, state.measure)
    else return " Tray {taken.tray}: not measured"
  var text = " Tray {taken.tray}: {plot.amount_text(amount)} {state.measure.unit}"
  column = series.column(state, state.source, taken)
  if column.value is some(offset) and column.reach is some(reach) {
    text.add(", {plot.offset_text(offset)} (limit ±{plot.amount_text(reach)})")
  }

  text
}

fn proposal_panel(proposed: Proposal) {
  ui.panel(
    "New baseline",
    height: :fixed(lower_panel_rows + 2),
    border_style: styles.accent,
    () => {
      count = proposed.sample_count.with_noun("sample", "samples")
      ui.label("Trays {proposed.first}–{proposed.last}, {count}.", style: styles.strong)
      ui.label("The charts show its limits. Use ← → and then [ or ] to move an end.")
      if proposed.objection() is some(objection) { ui.label(objection, style: styles.caution) }
    },
  )
}

fn notice_line(state: App) {
  match state.notice {
    some(:done(text)) => ui.label(text, style: styles.good)
    some(:refused(text)) => ui.label(text, style: styles.alarm)
    none => ui.label("")
  }
}

// The most serious reason not to trust the screen, if there is one.
fn warning(state: App) -> Text? {
  desk = state.desk
  if desk.read_error is some(error) { return "Not following the gauge: {error}" }

  latest = desk.gauge.latest_tray()
  if desk.log.approvals.last()?.watched_after is some(start)
      and latest is some(tray)
      and tray < start {
    return "The baseline judges trays after {start}, but the file ends at {tray}."
  }

  last = try desk.gauge.skipped.last()
  "{desk.gauge.skipped.size} skipped (press e). Line {last.line}: {last.problem.message}"
}
