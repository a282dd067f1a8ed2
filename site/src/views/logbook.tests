import test_tabs { BrowserTab, css, wait }
import ../looking { on_desk }
import ../playing { finished_journey, past, press_each, reload, resume_after }
import ../rules/watch { played }
import ../watching { choose, play, resume_watch, size_shown, watch_in }

with test_tabs

test "the last verdict leads to a logbook of all twelve camps, and then to a clean start" {
  set_time_limit(120s)
  opening: List<Verdict> = [
    past(:direction, -34, 0), past(:length, -55, 3), past(:outline, 75, none),
    past(:outline, -70, 0),
  ]
  tab = resume_after(opening + List.filled(7, past(:length, 40, 0)))
  tab.click("I can't find it")
  tab.click("Open the logbook")
  rows = tab.texts(css("tbody tr"))
  expect rows.size == 12
    and rows[11].starts_with("12 Night's Edge")
    and rows[11].ends_with("Escaped")
  expect rows[..5] == [
    "1 First Well dune ox turned 34° Caught",
    "2 The White Pan dune ox 55% too short Escaped",
    "3 Harrow Steppe dune ox hump 75% too large Escaped",
    "4 Vesper Heath dune ox hump 70% too small Caught",
    "5 The Slow Dunes dune ox 40% too long Caught",
  ]
  expect tab.is_visible("You caught 9 of 12")
  expect tab.texts(css(".fault-outline dd")) == ["75%", "70%"]

  tab.resize(390, 800)
  expect not tab.overflows_horizontally(css("html"))
  tab.click("Set out again")
  wait(1s)
  expect tab.is_visible("First Well") and tab.is_visible("I can't find it")
  expect tab.texts(css(".fault-outline dd")) == ["–", "–"]
  expect not tab.overflows_horizontally(css("html"))
}

// A journey that has reached its logbook, in which only these camps' lies escaped.
fn finished_with(escaped: [Int]) -> BrowserTab {
  verdicts =
    List.filled_by(12, stop => past(:length, 40, if escaped.has(stop + 1) { 1 } else { 0 }))
  on_desk(resume_after(verdicts))
}

test "the farewell goes by the number of catches" {
  set_time_limit(240s)
  (fewest, most, opening) = each(
    (0, 3, "The shadows had it their own way."),
    (4, 6, "The drivers would trust you with a watch"),
    (7, 9, "Little gets past you."),
    (10, 12, "They say that shadows straighten themselves"),
  )
  for catches in [fewest, most] {
    tab = finished_with(List.filled_by(12 - catches, i => i + 1))
    expect tab.is_visible("You caught {catches} of 12")
    expect tab.texts(css(".farewell > p"))[0].starts_with(opening)
  }
}

test "the logbook sorts by outcome, each escape keeps its mark, and the camp's keys do nothing" {
  set_time_limit(120s)
  tab = finished_with([2, 5, 11])
  for order in ["1 3 4 6 7 8 9 10 12 2 5 11", "2 5 11 1 3 4 6 7 8 9 10 12"] {
    tab.click("Outcome")
    wait(1s)
    expect tab.texts(css("tbody tr > :first-child")).join(" ") == order
    expect tab.texts(css("tbody tr:has(.outcome.escaped) > :first-child")) == ["2", "5", "11"]
  }

  (screen, saved) = (tab.screen(), tab.stored(:tab, "journey"))
  for key in ["1", "z", "a", "s", "t", "n"] {
    press_each(tab, key)
    expect tab.screen() == screen and tab.stored(:tab, "journey") == saved
    expect tab.stored(:tab, "watches") is none
  }
}

test "the longest watch ends with its result and all fourteen camps, and then offers another" {
  set_time_limit(180s)
  tab = resume_watch(played(Watch(:length, 5, 0), "CCCCCCCCCECEC"))
  expect tab.texts(css(".tally")) == ["Escapes: 2 of 3 Catches at 20%: 1 of 2"]
  expect play(tab, "C") == "20%/9" and tab.is_visible("Camp 14")
  tab.press("n")
  expect tab.is_focused(css("h2", text: "Your result is 25%"))
  reload(tab)
  expect tab.is_visible("Your result is 25%")
  rows = tab.texts(css("tbody tr"))
  expect rows.size == 14 and rows[0] == "Camp 1 dune ox 60% too long Caught"
  expect rows[8..] == [
    "Camp 9 dune ox 20% too short Caught",
    "Camp 10 dune ox 20% too long Escaped",
    "Camp 11 dune ox 25% too long Caught",
    "Camp 12 dune ox 20% too long Escaped",
    "Camp 13 dune ox 25% too short Caught",
    "Camp 14 wind mast 20% too short Caught",
  ]

  tab.resize(390, 800)
  expect not tab.overflows_horizontally(css("html"))
  tab.click("Keep another watch")
  wait(1s)
  expect tab.is_visible("Camp 1") and tab.is_visible("Escapes: 0 of 3") and watch_in(tab).seed != 5
  expect size_shown(tab) == "35%"
  expect not tab.overflows_horizontally(css("html"))
}

test "a watch can end with no result, and be left for a journey that's at its logbook" {
  set_time_limit(180s)
  tab = resume_watch(played(Watch(:outline, 5, 0), "CEEG"), journey: finished_journey())
  tab.click("See the result")
  expect tab.is_visible("No result") and tab.count(css("tbody tr")) == 4
  tab.click("Back to the caravan")
  wait(1s)
  expect tab.is_visible("You caught 12 of 12") and tab.count(css("tbody tr")) == 12
  expect tab.texts(css("tbody tr"))[0] == "1 First Well dune ox 40% too long Caught"
  choose(tab, :outline)
  expect tab.is_visible("Camp 1") and size_shown(tab) == "75%"
}
