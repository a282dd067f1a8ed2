import test_tabs { BrowserTab, css, wait }
import ../playing { finished_journey, fresh_journey, resume }
import ../rules/watch { Watch, played }
import ../watching { play, resume_watch, standing, write_in_book }

with test_tabs

test "the latest ten results are bars in order, and a subtler one is taller" {
  set_time_limit(120s)
  tab = resume(fresh_journey)
  results: List<Int?> = [5, 34, 28, none, 23, 19, 23, 15, 12, 9, 7]
  write_in_book(tab, :direction, results.map(it => (it, some(34))))
  expect standing(tab, :direction)
    == "11 5° 34° | 34° 28° – 23° 19° 23° 15° 12° 9° 7° | The next watch starts at 12°."
  for (width, height) in [(1280, 800), (390, 800)] {
    tab.resize(width, height)
    bars = tab.bounding_boxes(css(".kind-direction .bar"))
    expect bars.map(bar => bar.height.round()) == [8.0, 16, 2, 24, 32, 24, 40, 48, 56, 64]
    expect bars == bars.sorted_by(bar => bar.x.to_int() else 0)
    expect not tab.overflows_horizontally(css("dialog"))
    expect not tab.overflows_horizontally(css("html"))
  }
}

test "the book's best and largest escape outlast the ten shown, and setting out again" {
  set_time_limit(240s)
  tab = resume_watch(played(Watch(:outline, 50, 0), "CCCCCCCCC"), journey: finished_journey())
  expect play(tab, "C") == "30%/9"
  tab.click("See the result")
  tab.click("Keep another watch")
  wait(1s)
  expect play(tab, "EEE") == "42%/8 48%/8 54%/7"
  write_in_book(tab, :outline, List<(Int?, Int?)>.filled(9, (none, 75)))
  written = "11 30% 75% | – – – – – – – – – – | The next watch starts at 75%."
  tab.click("See the result")
  expect standing(tab, :outline) == written

  tab.click(css("dialog button", text: "Back to the caravan"))
  watches = tab.stored(:tab, "watches")
  tab.click("Set out again")
  wait(1s)
  expect tab.stored(:tab, "watches") == watches
  expect tab.is_visible("First Well") and standing(tab, :outline) == written
}

// Goes to a button with Tab, and presses Enter on it.
fn reach(tab: BrowserTab, label: Str) {
  for _ in 0..30 {
    if tab.texts(css("button:focus")) != [label] { tab.press("tab") }
  }

  expect tab.texts(css("button:focus")) == [label]
  tab.press("enter")
  wait(1s)
}

test "watches are explained, and can be kept and forgotten by keyboard in a narrow window" {
  set_time_limit(300s)
  tab = resume(fresh_journey)
  tab.resize(390, 800)
  reach(tab, "How to play")
  expect tab.is_visible("Keeping watch") and tab.has_text(css("dialog"), "your third escape")
  tab.press("escape")

  // The camp's keys do nothing behind the book.
  reach(tab, "Keep watch")
  for key in ["1", "a", "escape"] { tab.press(key) }
  expect tab.is_disabled("Pick a shadow in the picture") and tab.is_focused("Keep watch")

  reach(tab, "Keep watch")
  reach(tab, "Keep watch on length")
  expect play(tab, "E") == "60%/6" and tab.is_focused("Travel on")
  tab.press("t")
  expect tab.attribute("The truth", "aria-pressed") == "true"
  for _ in 0..2 {
    tab.press("n")
    wait(1s)
    reach(tab, "I can't find it")
    expect not tab.overflows_horizontally(css("html"))
  }

  reach(tab, "See the result")
  reach(tab, "Watch book")
  expect standing(tab, :length).starts_with("1 – 60% |")
  reach(tab, "Forget my watches")
  reach(tab, "Forget them")
  expect standing(tab, :length).starts_with("0 – – |") and tab.is_focused("Forget my watches")
  reach(tab, "Back to the caravan")
  tab.press("1")
  expect tab.is_visible("First Well") and tab.is_enabled("Accuse the house wagon")
}
