// The own baselines of molds that were replaced at about the same time.
import system { FakeDisk }
import ../works { add_lines, all_molds, off_by, steady }
import ./driver { Screen, down, home, left, up }

with Fs, Disk, FileInfo, FileControl = FakeDisk.new()

// At tray 540, these molds have been 3 g heavier since their swaps after tray 300. The furnace is
// chosen.
fn with_replaced_molds(count: Size) -> Screen {
  var screen = Screen.watching(steady(1, 30))
  _ = screen.press("{down}sy".repeat(count) + up.repeat(count))
  _ = screen.receive(off_by(31, 54, all_molds[..count], 3000))
  screen
}

const too_many_replaced = "Too many molds are new. Try Escape, then b."

test "molds that were replaced together each get their own weight" {
  count = each(4, 8)
  var screen = with_replaced_molds(count)
  for mold in 1..=count {
    expect not screen.press(down + "o").contains(too_many_replaced)
    _ = screen.press("\r")
    expect screen.state.desk.log.last_approved_own(mold)?.baseline.usual.weight
      == 303_000 + 500 * mold
  }

  _ = screen.receive(off_by(55, 200, all_molds[..count], 3000))
  expect screen.state.desk.charts.signals().all(signal => signal.trays.last is not none)
  if count == 4 {
    expect screen.state.desk.charts.chart_of(:furnace).signals().is_empty()
  }
}

test "an own baseline warns if under three other molds aren't new, and can still be approved" {
  (count, weight, warns) = each((9, "303.500", false), (10, "300.600", true))
  var screen = with_replaced_molds(count)
  text = screen.press(down + "o")
  expect text.contains("→ {weight} g") and text.contains(too_many_replaced) == warns
  expect screen.press("\r").contains("its own baseline is approved")
}

test "the warning that too many molds are new hides no other, and none hides it" {
  var screen = with_replaced_molds(12)
  add_lines("550,13,300,80\n")
  _ = screen.wait()
  (keys, other) = each(
    ("", "│This period has fewer than 25 tumblers."),
    ("[\r", "│Its own baseline needs 10 tumblers"),
    ("{home}[\r", "│The period starts before this mold's swap"),
  )
  text = screen.press(up + "o" + keys)
  expect text.contains(too_many_replaced) and text.contains(other) and text.contains("│Trays ")
  expect text.contains("1 skipped") and text.contains("›Mold 12")
}

type SampleNumber = Int where 28 <= it <= 42

type History =
  | unswapped
  | swapped_in_baseline
  | swapped(after: SampleNumber, again: Bool)
  | swapped_and_approved
  | retired(after: SampleNumber)

test "an own amount is set against just the molds whose usual amounts still hold" (
  others: [History; 11],
  retired_after: SampleNumber,
) {
  set_time_limit(120s)
  histories = [History.retired(max(retired_after, 40))] + others[..]
  var screen = Screen.watching(steady(1, 29)), samples = steady(30, 42), swaps = List<(Int, Int)>()
  for at, history in histories {
    match history {
      :swapped_in_baseline => swaps.push((at + 1, 10))
      :swapped(after, again) => {
        swaps.push((at + 1, 10 * after))
        if again { swaps.push((at + 1, 10 * after + 30)) }
      }
      :swapped_and_approved => swaps.push((at + 1, 290))
      :retired(after) => for edit taken in samples {
        // Three molds always stay in use.
        if taken.tray > 10 * after and at < 9 {
          taken.tumblers.retain(tumbler => tumbler.mold != at + 1)
        }
      }
      :unswapped => {}
    }
  }

  for (mold, after_tray) in swaps {
    screen.state.desk.record_late_swap(mold, after_tray)
    for edit taken in samples {
      for edit tumbler in taken.tumblers {
        if tumbler.mold == mold and taken.tray > after_tray { tumbler.amounts.weight += 3000 }
      }
    }
  }

  _ = screen.receive(samples + steady(43, 43))
  _ = screen.press(left)
  for at, history in histories {
    if history is :swapped_and_approved {
      _ = screen.press("{down.repeat(at + 1)}o\r{up.repeat(at + 1)}{left}")
    }
  }

  usual =
    screen.state.desk.log.baseline_for(440)?.normals.weight.usual else panic("one was approved")
  var amounts = List<Int>(), warns = false
  for taken in steady(1, 29) + samples {
    amount = taken.amount(1, :weight) else continue
    var used = taken.tumblers[1..].filter(other => {
      histories[other.mold - 1] is :swapped_and_approved
        or not swaps.any(((mold, after_tray)) => mold == other.mold and after_tray < taken.tray)
    })

    if used.size < 3 {
      warns = true
      used = taken.tumblers[1..]
    }

    deviations = used.map(other => other.amounts.weight - usual[other.mold - 1]).sorted()
    amounts.push(
      amount - (deviations[(used.size - 1) / 2] + deviations[used.size / 2]).floor_div(2)
    )
  }

  expect screen.press("{down}o{home}[").contains(too_many_replaced) == warns
  :choosing_baseline(shown) = screen.state.mode else panic("o was pressed")
  own = shown.figures()?.own else panic("it has 40 tumblers")
  expect own.usual.weight == (2 * amounts.sum() + amounts.size) / (2 * amounts.size)
}
