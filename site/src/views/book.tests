import test_tabs { css, wait }
import ../playing { finished_journey, fresh_journey, resume }
import ../rules/watch { Watch, played }
import ../watching { play, resume_watch, standing, write_in_book }

with test_tabs

test "the latest ten results are bars in order, and a subtler one is taller" {
  set_time_limit(120s)
  tab = resume(fresh_journey)
  results: List<Int?> = [5, 34, 28, none, 23, 19, 23, 15, 12, 9, 7]
  write_in_book(tab, :direction, results.map(it => (it, some(34))))
  expect standing(tab, :direction)
    == "11 5° 34° | 34° 28° – 23° 19° 23° 15° 12° 9° 7° | The next watch starts at 12°."
  for (width, height) in [(1280, 800), (390, 800)] {
    tab.resize(width, height)
    bars = tab.bounding_boxes(css(".kind-direction .bar"))
    expect bars.map(bar => bar.height.round()) == [8.0, 16, 2, 24, 32, 24, 40, 48, 56, 64]
    expect bars == bars.sorted_by(bar => bar.x.to_int() else 0)
    expect not tab.overflows_horizontally(css("dialog"))
    expect not tab.overflows_horizontally(css("html"))
  }
}

test "the book's best and largest escape outlast the ten shown, and setting out again" {
  set_time_limit(240s)
  tab = resume_watch(played(Watch(:outline, 50, 0), "CCCCCCCCC"), journey: finished_journey())
  expect play(tab, "C") == "30%/9"
  tab.click("See the result")
  tab.click("Keep another watch")
  wait(1s)
  expect play(tab, "EEE") == "42%/8 48%/8 54%/7"
  write_in_book(tab, :outline, List<(Int?, Int?)>.filled(9, (none, 75)))
  written = "11 30% 75% | – – – – – – – – – – | The next watch starts at 75%."
  tab.click("See the result")
  expect standing(tab, :outline) == written

  tab.click(css("dialog button", text: "Back to the caravan"))
  tab.click("Set out again")
  wait(1s)
  expect tab.is_visible("First Well") and standing(tab, :outline) == written
}
