import test_tabs { css, open_tab, wait }
import ./playing { accuse, fresh_journey, resume, resume_late, travel_on }

with test_tabs

test "a catch is explained, and makes the next lie subtler" {
  set_time_limit(120s)
  tab = resume(fresh_journey)
  expect tab.count(css(".marker")) == 6 and tab.has_text(css(".turn"), "One of these 6 shadows")
  expect tab.is_disabled("Pick a shadow in the picture")
  accuse(tab, 1)
  expect tab.texts(css(".turn h3, .finding")) == [
    "Caught",
    "The liar was number 1. The house wagon's shadow was turned 34° from the sun's line.",
  ]
  travel_on(tab)
  expect tab.is_visible("The White Pan") and tab.is_disabled("Pick a shadow in the picture")
  accuse(tab, 5)
  expect tab.texts(css(".turn h3")) == ["Escaped"]
  expect tab.has_text(css(".finding"), "Number 5 was honest. The liar was number 3.")
  expect tab.has_text(css(".finding"), "The sail wagon's shadow was 55% too long")
}

test "giving up makes the next lie bolder" {
  set_time_limit(120s)
  tab = resume(fresh_journey)
  accuse(tab, 1)
  travel_on(tab)
  tab.click("I can't find it")
  expect tab.has_text(css(".finding"), "The sail wagon's shadow was 55% too long")
  travel_on(tab)
  tab.click("I can't find it")
  expect tab.texts(css(".finding"))
    == ["The liar was number 6. In the lantern mast's shadow, its crossbar was 75% too small."]
}

test "each kind of lie is explained and recorded at its size, in a camp of nine" {
  set_time_limit(120s)
  tab = resume_late(9)
  expect tab.count(css(".marker")) == 9 and tab.has_text(css(".turn"), "One of these 9 shadows")
  accuse(tab, 1)
  expect tab.texts(css(".finding")) == [
    "The liar was number 1. The house wagon's shadow was 20% too long, as measured on level ground.",
  ]
  travel_on(tab)

  accuse(tab, 2)
  expect tab.texts(css(".turn h3, .turn p")) == [
    "Caught",
    "The liar was number 2. In the sail wagon's shadow, its red sail was 30% too small.",
    "Its tip was in the right place, so even its blue line meets the sun. Only the shape lied. The true shadow is traced in blue.",
    "Green marks the ground where the false and true shadows differ.",
  ]
  travel_on(tab)

  tab.press("9")
  expect tab.is_enabled("Accuse the dune ox")
  tab.press("a")
  expect tab.texts(css(".turn h3, .turn p")) == [
    "Escaped",
    "Number 9 was honest. The liar was number 7. The banner mast's shadow was turned 5° from the sun's line.",
    "Each line runs from a shadow's tip through the top of its object. Only the blue one misses the sun. The true shadow is traced in blue.",
  ]
  expect tab.texts(css(".marker.liar")) == ["7"] and tab.texts(css(".marker.accused")) == ["9"]
  expect tab.texts(css(".record dd")) == ["5°", "34°", "–", "20%", "–", "30%"]
}

test "giving up is an escape, and a reload gives no second guess" {
  set_time_limit(120s)
  tab = resume(fresh_journey)
  tab.click("1: house wagon")
  tab.click("I can't find it")
  tab.reload()
  wait(1s)
  expect tab.texts(css(".turn h3")) == ["Escaped"] and tab.is_disabled("1: house wagon")
}

test "each visitor gets a journey of their own, as does one whose saved journey is broken" {
  set_time_limit(120s)
  first = open_tab("/", browser: "other")
  second = resume(`{"seed": 1, "is_reviewing": true}`)
  expect first.is_visible("I can't find it") and second.is_visible("I can't find it")
  expect first.stored(:tab, "journey") != second.stored(:tab, "journey")
}

test "a camp can be played with the keys, which do nothing out of turn or behind the help" {
  set_time_limit(120s)
  tab = resume(fresh_journey)
  for key in ["a", "n", "t", "s", "7"] { tab.press(key) }
  tab.click("How to play")
  expect tab.is_visible("One shadow is lying")
  tab.press("2")
  tab.click("Back to the camp")
  expect tab.is_disabled("Pick a shadow in the picture") and tab.is_visible("First Well")

  for key in ["1", "s"] { tab.press(key) }
  expect tab.is_enabled("Accuse the house wagon") and tab.count(css(".sunline")) == 1
  for key in ["a", "2", "a", "t"] { tab.press(key) }
  expect tab.texts(css(".turn h3")) == ["Caught"] and tab.count(css(".scale .dot")) == 1
  expect tab.attribute("The truth", "aria-pressed") == "true"
  for key in ["n", "n"] { tab.press(key) }
  expect tab.is_visible("The White Pan")
}

test "a double click neither skips a verdict nor gives up the next camp" {
  set_time_limit(120s)
  tab = resume(fresh_journey)
  tab.double_click("I can't find it")
  wait(1s)
  expect tab.is_visible("First Well")
  tab.double_click("Travel on")
  expect tab.is_visible("The White Pan") and tab.is_visible("I can't find it")
}
