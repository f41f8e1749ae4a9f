// The boxes that open over the main screen. Only a key opens one, so none can take a key that was
// meant for something else.
import extra/term_ui as ui
import ./app { App, SwapTiming }
import ./chart { SignalId }
import ./sample { Mold }

const narrow = ui.Length.fixed(50)
const wide = ui.Length.fixed(76)

pub fn show(edit state: App) {
  match state.mode {
    :watching | :choosing_baseline(_) => {}
    :confirming_swap(mold, timing) => swap_question(edit state, mold, timing)
    :listing_rechecks(row) => recheck_list(edit state, row)
    :confirming_removal(id, row) => removal_question(edit state, id, row)
    :listing_skipped => skipped_lines(edit state)
    :showing_help => help(edit state)
  }
}

fn swap_question(edit state: App, mold: Mold, timing: SwapTiming) {
  (title, width, question) = match timing {
    :now => ("Mold swap", narrow, "Has mold {mold} been replaced?")
    :late(tray) => ("Earlier mold swap", wide, "Was mold {mold} replaced after tray {tray}?")
  }

  ui.dialog("swap", title, width: width, () => {
    ui.text(question)
    if ui.is_pressed(:char('y'), help: "yes, record it") { state.record_swap() }
    if ui.is_pressed(:char('n'), help: "no") or ui.is_pressed(:escape) { state.mode = :watching }
    ui.key_help()
  })
}

const recheck_columns = [
  ui.TableColumn { title: "Mold", width: :fixed(4) },
  ui.TableColumn { title: "Trays", width: :fit },
  ui.TableColumn { title: "Reason" },
]

fn recheck_list(edit state: App, row: Size) {
  ui.dialog("rechecks", "Trays to recheck", width: wide, height: :percent(70), () => {
    entries = state.desk.log.rechecks.entry_list()
    selected = ui.table_list("ranges", recheck_columns, entries.size, row, (index, column) => {
      entry = entries[index]
      match column {
        0 => ui.label(if entry.key.source is :mold(mold) { "{mold}" } else { "all" })
        1 => ui.label(entry.value.trays.text())
        else => ui.label(entry.value.reason)
      }
    })

    state.mode = :listing_rechecks(selected)

    if entries.get(selected) is some(entry) and ui.is_pressed(:delete, help: "take off the list") {
      state.ask_about_removal(entry.key, selected)
    }

    closing_keys(edit state)
  })
}

fn removal_question(edit state: App, id: SignalId, row: Size) {
  ui.dialog("removal", "Take a range off", width: wide, () => {
    trays = state.desk.log.rechecks.get(id)?.trays else panic("only an answer removes a range")
    molds = if id.source is :mold(mold) { "mold {mold}" } else { "all molds" }
    ui.text("For {molds}, take trays {trays.text()} off the list?")
    if ui.is_pressed(:char('y'), help: "yes, take them off") {
      state.remove_recheck(id)
      state.mode = :listing_rechecks(row)
    }

    if ui.is_pressed(:char('n'), help: "no") or ui.is_pressed(:escape) {
      state.mode = :listing_rechecks(row)
    }

    ui.key_help()
  })
}

fn skipped_lines(edit state: App) {
  ui.dialog("skipped", "Skipped lines", width: wide, height: :percent(70), () => {
    skipped = state.desk.gauge.skipped
    ui.label(if skipped.is_empty() { "None." } else { "Correct the file, and it's read again." })
    ui.scroll_list("lines", skipped.size, follows_end: true, index => {
      ui.label("Line {skipped[index].line}: {skipped[index].problem.message}")
    })

    closing_keys(edit state)
  })
}

const help_text = """
  ↑ ↓   choose the furnace or a mold    m   switch weight and diameter
  ← →   look back through the samples   End follow the gauge again
  n     go to the next new signal       Tab go through all the signals
  a     acknowledge the signal          s   record a swap of the mold
  r     save its trays to recheck (✓)   l   show the recheck list
  b     choose and approve a baseline   e   show skipped lines
  o     give a new mold its own baseline, once it has 10 tumblers
  ← s   record a swap late, after the tray that the cursor is on

  ▲ ▼   outside the limits              ═   the baseline's period
  !     where a signal was raised       ▒   trays to recheck
  S     the last sample before a swap

  A signal is NEW until it's acknowledged, and again if it gets worse or
  shows after a swap. It's open until its chart is back to normal.
  """

fn help(edit state: App) {
  ui.dialog("help", "Keys and symbols", width: wide, gap: 1, () => {
    ui.text(help_text)
    closing_keys(edit state)
  })
}

fn closing_keys(edit state: App) {
  if ui.is_pressed(:escape, help: "close") or ui.is_pressed(:char('q')) { state.mode = :watching }
  ui.key_help()
}
