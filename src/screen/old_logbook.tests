// Opening a logbook that an earlier version wrote.
import io
import system { FakeDisk }
import ../sample { Sample }
import ../works { all_molds, heavy, off_by, steady, write_samples }
import ./driver { Screen, listed }

with Fs, Disk, FileInfo, FileControl = FakeDisk.new()

// This logbook doesn't say what its signals had shown. It has trays 10–240 as its baseline,
// and these signals acknowledged and saved: mold 7's from tray 300 (281–319), and the furnace's
// from 380 (291–399) and from 560 (471 onward).
const old_logbook: [u8] = embed "../golden/old_logbook.json"

fn with_old_logbook(samples: [Sample]) -> Screen {
  io.make_folders("records")
  io.save("records/logbook.json", old_logbook)
  Screen.of(steady(1, 29) + samples)
}

test "an acknowledgment in an old logbook covers just the tray that raised its signal" {
  (later, is_new) = each((1500, false), (5000, true), (-1500, true))
  var screen = with_old_logbook(off_by(30, 30, [7], 1500) + off_by(31, 31, [7], later))
  expect screen.text().contains("NEW") == is_new
  screen = Screen.started()
  expect screen.text().contains("NEW") == is_new and not screen.press("a").contains("NEW")
  screen = Screen.started()
  expect not screen.text().contains("NEW")
}

test "an acknowledgment in an old logbook doesn't cover a later correction of that tray" {
  var screen = with_old_logbook(off_by(30, 30, [7], 1500))
  write_samples(steady(1, 29) + heavy(30, 30, [7]))
  if each(true, false) { screen = Screen.started() }
  expect screen.wait().contains(" 1 NEW")
}

test "an old logbook keeps all its trays when two of its signals are now one" {
  shifted = off_by(30, 39, all_molds, 150) + steady(40, 47) + off_by(48, 57, all_molds, 150)
  var screen = with_old_logbook(shifted)
  (second, mold) = ("all,471,onward,560,weight running high", "7,281,319,300,weight over limit")
  expect listed() == "{second}|all,291,onward,380,weight running high|{mold}"
  expect not screen.receive(steady(58, 81)).contains("NEW")
  expect listed() == "{second}|all,291,579,380,weight running high|{mold}"
}
