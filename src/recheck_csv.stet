// The text of recheck.csv, which has a row for each of the logbook's saved ranges.
import csv
import ./chart { SignalId, TrayRange }
import ./logbook { Logbook }

pub fn text_of(log: Logbook) -> Text {
  // The text has a line for each row, which a CSV reader reads back as that row.
  claim csv.is_written_table(result, rows_of(log), ',', for_people: true)

  rows = rows_of(log)
  var writer = csv.Writer.for_people(',', line_ending: :lf)
  for at, row in rows {
    // What's been written so far reads back as the rows so far.
    invariant csv.is_written_table(writer.pending_text(), rows[..at], ',', for_people: true)
      and writer.escapes_formulas()
      and writer.separator_byte() == ','

    spec before = writer.pending_text()
    writer.write_row(row)
    proof csv.written_table_grows(writer.pending_text(), before, rows, at, writer)
  }

  writer.take_text()
}

fn rows_of(log: Logbook) -> List<List<Text>> {
  // Below the header, there's one row for each saved range.
  claim result.size == log.rechecks.size + 1 and every at, entry in log.rechecks.entry_list() {
    is_row_for(result[at + 1], entry.key, entry.value.trays)
  }

  var rows: List<List<Text>> = [["mold", "first_tray", "last_tray", "signal_tray", "reason"]]
  for id, recheck in log.rechecks {
    rows.push([
      if id.source is :mold(mold) { "{mold}" } else { "all" },
      "{recheck.trays.first}",
      if recheck.trays.last is some(last) { "{last}" } else { "onward" },
      "{id.raised_at}",
      recheck.reason,
    ])
  }

  rows
}

// Someone who reads these cells finds this signal's mold and trays.
spec fn is_row_for(cells: [Text], id: SignalId, trays: TrayRange) -> Bool {
  [mold, first, last, raised_at, _] = cells else return false
  (if id.source is :mold(number) { parsed_int(mold) == number } else { mold == "all" })
    and parsed_int(first) == trays.first
    and (if trays.last is some(tray) { parsed_int(last) == tray } else { last == "onward" })
    and parsed_int(raised_at) == id.raised_at
}
