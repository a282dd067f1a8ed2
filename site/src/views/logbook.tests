import test_tabs { css, wait }
import ../playing { past, resume_after }

with test_tabs

test "the last verdict leads to a logbook of all twelve camps, and then to a clean start" {
  set_time_limit(120s)
  opening: List<Verdict> = [
    past(:direction, -34, 0), past(:length, -55, 3), past(:outline, 75, none),
    past(:outline, -70, 0),
  ]
  tab = resume_after(opening + List.filled(7, past(:length, 40, 0)))
  tab.click("I can't find it")
  tab.click("Open the logbook")
  rows = tab.texts(css("tbody tr"))
  expect rows.size == 12
    and rows[11].starts_with("12 Night's Edge")
    and rows[11].ends_with("Escaped")
  expect rows[..5] == [
    "1 First Well dune ox turned 34° Caught",
    "2 The White Pan dune ox 55% too short Escaped",
    "3 Harrow Steppe dune ox hump 75% too large Escaped",
    "4 Vesper Heath dune ox hump 70% too small Caught",
    "5 The Slow Dunes dune ox 40% too long Caught",
  ]
  expect tab.is_visible("You caught 9 of 12")
  expect tab.texts(css(".fault-outline dd")) == ["75%", "70%"]

  tab.resize(390, 800)
  expect not tab.overflows_horizontally(css("html"))
  tab.click("Set out again")
  wait(1s)
  expect tab.is_visible("First Well") and tab.is_visible("I can't find it")
  expect tab.texts(css(".fault-outline dd")) == ["–", "–"]
  expect not tab.overflows_horizontally(css("html"))
}
