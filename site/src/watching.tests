// Steps that the tests of watches share.
import json
import test_tabs { BrowserTab, css, open_blank_tab, wait }
import ./playing { fresh_journey, travel_on }
import ./rules/lie { Fault }
import ./rules/rota { Rota, keeping }
import ./rules/watch { Watch }

pub fn open_book(tab: BrowserTab) {
  tab.click(if tab.is_visible("Keep watch") { "Keep watch" } else { "Watch book" })
  wait(1s)
}

// Begins or resumes a watch.
pub fn choose(tab: BrowserTab, fault: Fault) {
  if not tab.is_visible("The watch book") { open_book(tab) }
  tab.click(css(".kind-{fault.name} button"))
  wait(1s)
}

// Opens a tab that was left in this watch, since each camp takes a test some seconds to paint.
pub fn resume_watch(watch: Watch, journey: Str = fresh_journey) -> BrowserTab {
  tab = open_blank_tab()
  tab.store(:tab, "journey", journey)
  tab.store(:tab, "watches", json.encode(keeping(watch)))
  tab.visit("/")
  wait(1s)
  tab
}

pub fn reload(tab: BrowserTab) {
  tab.reload()
  wait(1s)
}

pub fn watch_in(tab: BrowserTab) -> Watch {
  saved = tab.stored(:tab, "watches") else panic("nothing is saved")
  json.try_decode<Rota>(saved)?.in_view() else panic("no watch is in view")
}

// The size of the lie, as the hunt's panel gives it.
pub fn size_shown(tab: BrowserTab) -> Text { tab.texts(css(".turn strong"))[1] }

// C is a catch, E is a wrong accusation, and G is giving up.
pub fn give_verdict(tab: BrowserTab, move: Char) {
  if move == 'G' {
    tab.click("I can't find it")
  } else {
    liar = watch_in(tab).plan().scene()?.liar else panic("no scene was found")
    tab.press("{if move == 'C' { liar + 1 } else { (liar + 1) % 6 + 1 }}")
    tab.press("a")
  }

  wait(1s)
  expect tab.texts(css(".turn h3")) == [if move == 'C' { "Caught" } else { "Escaped" }]
}

// Stops in the last camp's review, and returns each camp's size of lie and number of figures.
pub fn play(tab: BrowserTab, moves: Str) -> Text {
  var camps = List<Text>()
  for move in moves.chars {
    if tab.is_visible("Travel on") { travel_on(tab) }
    camps.push("{size_shown(tab)}/{tab.count(css(".marker"))}")
    give_verdict(tab, move)
  }

  camps.join(" ")
}
