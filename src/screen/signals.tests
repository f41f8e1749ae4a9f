// Which signals are raised, how long they last, and going from one to the next.
import system { FakeDisk }
import ../works { add_lines, all_molds, heavy, lines_of, off_by, steady }
import ./driver { Screen, has_row, listed }

with Fs, Disk, FileInfo, FileControl = FakeDisk.new()

test "a shared shift is one row, and no mold is marked" {
  var screen = Screen.watching(steady(1, 22), period: 20)
  text = screen.receive(heavy(23, 40, all_molds))
  expect text.contains("Signal 1 of 1") and text.contains(" 1 NEW")
  expect has_row(text, ["NEW", "Furnace, all molds", "221 onward", "weight over limit"])
  expect not has_row(text, ["│ Mold", "NEW"])
}

const worn_six_row = "6,271,onward,280,weight over limit, running high"

const worn_seven_row = "7,261,onward,280,weight over limit, running high"

fn sorted_rows() -> List<Text> { listed().split('|').map(row => "{row}").sorted() }

test "a fall in every mold's diameter is one signal, against the furnace" {
  var screen = Screen.watching(steady(1, 28))
  for number in 29..=35 {
    _ = screen.receive(off_by(number, number, all_molds, 0, diameter: 28 - number))
  }

  expect screen.press("r").contains("Signal 1 of 1")
  expect listed() == "all,271,onward,350,diameter falling"
}

test "two worn molds don't get a steady furnace reported" {
  var screen = Screen.watching(steady(1, 27))
  screen.save_all_after(off_by(28, 50, [6, 7], 1500))
  expect sorted_rows() == [worn_six_row, worn_seven_row]
}

test "a shift in the furnace is still reported while two molds are worn" {
  var screen = Screen.watching(steady(1, 27)), samples = off_by(28, 50, [6, 7], 1500)
  for edit taken in samples[17..] {
    for edit tumbler in taken.tumblers { tumbler.amounts.weight += 2000 }
  }

  screen.save_all_after(samples)
  expect sorted_rows() == [worn_six_row, worn_seven_row, "all,441,onward,450,weight over limit"]
}

test "a worn mold doesn't get a steady furnace reported while another is out of use" {
  var screen = Screen.watching(steady(1, 24)), samples = steady(25, 27) + off_by(28, 50, [7], 1500)
  for edit taken in samples {
    taken.tumblers.remove(5)
    add_lines("{lines_of([taken])}{taken.tray},6,,\n")
  }

  screen.save_all_after([])
  expect listed() == worn_seven_row
}

test "one outlier ends after 8 quiet samples, and two after 24" {
  (last_heavy, ends_at, last_tray) = each((30, 38, 309), (31, 55, 319))
  var screen = Screen.watching(steady(1, 29))
  _ = screen.receive(off_by(30, last_heavy, all_molds, 400) + steady(last_heavy + 1, ends_at - 1))
  _ = screen.press("r")
  expect listed() == "all,291,onward,300,weight over limit"
  _ = screen.receive(steady(ends_at, ends_at))
  expect listed() == "all,291,{last_tray},300,weight over limit"
}

test "a shift that shows again after a lull is one signal, with every tray between" {
  var screen = Screen.watching(steady(1, 29))
  _ = screen.receive(off_by(30, 38, all_molds, 150))
  _ = screen.press("ar")
  for number in 39..=80 {
    weight = if number is 39 | 48..=57 { 150 } else { 0 }
    expect not screen.receive(off_by(number, number, all_molds, weight)).contains("NEW")
  }

  expect listed() == "all,291,onward,380,weight running high"
  expect screen.receive(steady(81, 81)).contains("Signal 1 of 1")
  expect listed() == "all,291,579,380,weight running high"
}

test "Tab and Shift-Tab scroll through the signals" {
  var screen = Screen.watching(steady(1, 22), period: 20)
  for mold in 1..=5 { _ = screen.receive(heavy(22 + mold, 22 + mold, [mold])) }
  expect has_row(screen.press("\t\t"), ["›NEW", "Mold 4 only"])
  expect has_row(screen.press("\x1b[Z\x1b[Z"), ["›NEW", "Mold 1 only"])
}

test "n goes round the signals that are still NEW, from the newest" {
  _ = Screen.watching(
    steady(1, 29)
      + off_by(30, 30, [2], 3000)
      + off_by(31, 31, [5], 3000)
      + off_by(32, 32, [9], 3000)
      + steady(33, 33)
  )
  var screen = Screen.started()
  expect has_row(screen.text(), ["›NEW", "Mold 9 only"])
  for mold in [5, 2, 9] {
    expect has_row(screen.press("n"), ["›NEW", "Mold {mold} only"])
  }

  _ = screen.press("a")
  for mold in [5, 2, 5] {
    expect has_row(screen.press("n"), ["›NEW", "Mold {mold} only"])
  }
}
