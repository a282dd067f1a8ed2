// Steps that the tests of watches share.
import json
import test_tabs { BrowserTab, css, open_blank_tab, wait }
import ./playing { fresh_journey, resume_in, travel_on }
import ./rules/book { Entry }
import ./rules/finding { scene_of }
import ./rules/lie { Fault }
import ./rules/rota { Rota, keeping }
import ./rules/watch { Watch }
import ./rules/course { Course }

pub fn open_book(tab: BrowserTab) {
  tab.click(if tab.is_visible("Keep watch") { "Keep watch" } else { "Watch book" })
  wait(1s)
}

// Begins or resumes a watch.
pub fn choose(tab: BrowserTab, fault: Fault) {
  if not tab.is_visible("The watch book") { open_book(tab) }
  tab.click(css(".kind-{fault.name} button"))
  wait(1s)
}

// Opens a tab that was left in this watch, since each camp takes a test some seconds to paint.
pub fn resume_watch(watch: Watch, journey: Str = fresh_journey) -> BrowserTab {
  tab = open_blank_tab()
  tab.store(:tab, "watches", json.encode(keeping(watch)))
  resume_in(tab, journey)
}

pub fn watch_in(tab: BrowserTab) -> Watch {
  saved = tab.stored(:tab, "watches") else panic("nothing is saved")
  json.try_decode<Rota>(saved)?.in_view() else panic("no watch is in view")
}

// The size of the lie, as the hunt's panel gives it.
pub fn size_shown(tab: BrowserTab) -> Text { tab.texts(css(".turn strong"))[1] }

// C is a catch, E is a wrong accusation, and G is giving up.
pub fn give_verdict(tab: BrowserTab, move: Char) {
  if move == 'G' {
    tab.click("I can't find it")
  } else {
    liar = scene_of(watch_in(tab).plan()).liar
    tab.press("{if move == 'C' { liar + 1 } else { (liar + 1) % 6 + 1 }}")
    tab.press("a")
  }

  wait(1s)
  expect tab.texts(css(".turn h3")) == [if move == 'C' { "Caught" } else { "Escaped" }]
}

// Stops in the last camp's review, and returns each camp's size of lie and number of figures.
pub fn play(tab: BrowserTab, moves: Str) -> Text {
  var camps = List<Text>()
  for move in moves.chars {
    if tab.is_visible("Travel on") { travel_on(tab) }
    camps.push("{size_shown(tab)}/{tab.count(css(".marker"))}")
    give_verdict(tab, move)
  }

  camps.join(" ")
}

// What the book says of one kind, as in "2 19° 34° | 19° – | The next watch starts at 34°."
pub fn standing(tab: BrowserTab, fault: Fault) -> Text {
  if not tab.is_visible("The watch book") { open_book(tab) }
  ["dd", "li", ".next"]
    .map(part => tab.texts(css(".kind-{fault.name} {part}")).join(" "))
    .join(" | ")
}

// Puts watches in the book after all others, as another tab would. Each is a result and a largest
// escape.
pub fn write_in_book(tab: BrowserTab, fault: Fault, watches: [(Int?, Int?)]) {
  for seed, (result, largest_escaped) in watches {
    entry = Entry {
      fault,
      seed,
      result,
      largest_escaped,
      finished_at: Moment.from_ms(4_000_000_000_000) + 1s * seed,
    }

    tab.store_file("watch-book/{entry.key()}", json.encode(entry).bytes)
  }

  wait(1s)
}
