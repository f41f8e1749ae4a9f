// The main screen and its keys.
import extra/term_ui as ui
import extra/tui { Run, Style }
import ./app { App }
import ./dialogs
import ./sample { Source, mold_count, source_count }
import ./styles

const refresh_interval = 500ms
const source_list_width = 27

pub fn show(edit state: App) {
  if ui.every("refresh", refresh_interval) { state.desk.refresh() }

  heading(state)
  ui.row(height: :fill, () => { source_list(state) })
  if warning(state) is some(text) { ui.label(text, style: styles.alarm) }

  browsing_keys(edit state)
  watching_keys(edit state)
  ui.key_help()
  dialogs.show(edit state)
}

fn browsing_keys(edit state: App) {
  if ui.is_pressed(:up) { state.step_source(-1) }
  if ui.is_pressed(:down) { state.step_source(1) }
}

fn watching_keys(edit state: App) {
  if ui.is_pressed(:char('e')) { state.mode = :listing_skipped }
  if ui.is_pressed(:char('q'), help: "quit") { ui.quit() }
}

fn heading(state: App) {
  gauge = state.desk.gauge
  var facts = List<Text>()
  facts.push(if gauge.latest_tray() is some(tray) { "tray {tray}" } else { "no samples yet" })
  if gauge.in_progress() is some((_, done)) { facts.push("next {done}/{mold_count}") }

  ui.row(gap: 2, () => {
    ui.label("Glass Mold Control Charts", style: styles.strong)
    ui.label(facts.join(" · "), width: :fill)
  })
}

fn source_list(state: App) {
  ui.panel("Charts", width: :fixed(source_list_width), () => {
    for index in 0..source_count { source_row(state, Source.at(index)) }
  })
}

fn source_row(state: App, source: Source) {
  is_selected = source == state.source
  title = "{if is_selected { "›" } else { " " }}{source.title().pad_end(8)}"
  var runs: List<Run> = [Run { text: title, style: Style { reverse: is_selected } }]
  ui.styled_text(runs, wraps: false)
}

// The most serious reason not to trust the screen, if there is one.
fn warning(state: App) -> Text? {
  desk = state.desk
  if desk.read_error is some(error) { return "Not following the gauge: {error}" }

  last = try desk.gauge.skipped.last()
  "{desk.gauge.skipped.size} skipped (press e). Line {last.line}: {last.problem.message}"
}
