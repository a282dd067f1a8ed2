// Going to and fro between the journey and the watches.
import test_tabs { BrowserTab, TestColor, css, wait }
import ../looking { expect_whole_picture, on_desk, zoom }
import ../playing { accuse, fresh_journey, press_each, reload, resume, travel_on }
import ../watching { choose, open_book, play, size_shown, standing, watch_in }

with test_tabs

fn back_to_caravan(tab: BrowserTab) {
  tab.click("Back to the caravan")
  wait(1s)
}

test "a watch has no sunlines, and leaves the journey as it was" {
  set_time_limit(300s)
  tab = resume(fresh_journey)
  accuse(tab, 1)
  travel_on(tab)
  for key in ["1", "s"] { tab.press(key) }
  (saved, shown) = (tab.stored(:tab, "journey"), tab.screen())

  choose(tab, :outline)
  expect tab.is_disabled("Pick a shadow in the picture")
  for key in ["2", "s"] { tab.press(key) }
  expect tab.count(css(".camp svg *")) == 0 and not tab.has_text(css("main"), "sunline")
  for _ in 0..3 {
    expect play(tab, "G") == "75%/6"
    expect tab.attribute(css(".fill"), "d")?.is_empty() == false
  }

  expect tab.is_visible("See the result") and watch_in(tab).result() is none
  back_to_caravan(tab)
  expect tab.stored(:tab, "journey") == saved and tab.screen() == shown
  expect tab.is_visible("The White Pan") and tab.count(css(".sunline")) == 1
  expect tab.is_visible("Test it with a sunline (4 left)")
  expect tab.texts(css(".fault-outline dd")) == ["–", "–"]

  watches = tab.stored(:tab, "watches")
  accuse(tab, 3)
  expect tab.has_text(css(".finding"), "55% too long") and tab.stored(:tab, "watches") == watches
}

// Some colors from all over the ground.
fn ground_colors(tab: BrowserTab) -> List<TestColor> {
  List.filled_by(40, i => tab.color_at(css("canvas"), 20.0 * F64(i), 250.0 + 30.0 * F64(i % 8)))
}

test "each kind returns to its own camp, in its hunt or its review, and so does a reload" {
  set_time_limit(300s)
  tab = resume(fresh_journey)
  choose(tab, :direction)
  expect play(tab, "CC") == "34°/6 28°/6"
  travel_on(tab)
  (shown, painted) = (tab.screen(), ground_colors(tab))
  expect tab.is_visible("Camp 3") and size_shown(tab) == "23°"

  open_book(tab)
  tab.click(css("dialog button", text: "Back to the caravan"))
  expect tab.is_visible("First Well")
  choose(tab, :length)
  expect ground_colors(tab) != painted and play(tab, "G") == "60%/6"
  finding = tab.texts(css(".finding"))

  open_book(tab)
  expect tab.texts(css(".kind button"))
    == ["Resume the watch on direction", "Resume the watch on length", "Keep watch on outline"]
  choose(tab, :direction)
  reload(tab)
  expect tab.screen() == shown and ground_colors(tab) == painted
  choose(tab, :length)
  expect tab.is_visible("Camp 1") and tab.is_visible("Escapes: 1 of 3")
  expect tab.texts(css(".finding")) == finding
  expect standing(tab, :direction) == "0 – – |  | You left a watch at camp 3."
  expect standing(tab, :length) == "0 – – |  | You left a watch at camp 1."
}

test "coming back to the caravan keeps the pick, and shows the whole picture and the lie" {
  set_time_limit(300s)
  tab = on_desk(resume(fresh_journey))
  press_each(tab, "3 z")
  expect zoom(tab) > 1
  choose(tab, :length)
  back_to_caravan(tab)
  expect_whole_picture(tab)
  expect tab.is_enabled("Accuse the banner mast")

  for key in ["a", "t", "z"] { tab.press(key) }
  wait(1s)
  expect zoom(tab) == 4 and tab.attribute("The truth", "aria-pressed") == "true"
  choose(tab, :length)
  back_to_caravan(tab)
  expect_whole_picture(tab)
  expect tab.attribute("The lie", "aria-pressed") == "true"
  expect tab.texts(css(".finding"))[0].starts_with("Number 3 was honest. The liar was number 1.")
}

test "a watch that's left in its last review is in the book, and can be resumed for its result" {
  set_time_limit(300s)
  tab = on_desk(resume(fresh_journey))
  choose(tab, :length)
  expect play(tab, "GGG") == "60%/6 60%/6 60%/6"
  finding = tab.texts(css(".finding"))
  back_to_caravan(tab)
  expect standing(tab, :length) == "1 – 60% | – | You left a watch at camp 3."

  tab.click("Resume the watch on length")
  wait(1s)
  expect tab.is_visible("Camp 3") and tab.texts(css(".finding")) == finding
  tab.click("See the result")
  expect tab.is_visible("No size of lie was caught more often than it escaped.")
  back_to_caravan(tab)
  expect standing(tab, :length) == "1 – 60% | – | The next watch starts at 60%."

  tab.click("Keep watch on length")
  wait(1s)
  expect tab.is_visible("Camp 1") and tab.is_visible("Escapes: 0 of 3")
}
