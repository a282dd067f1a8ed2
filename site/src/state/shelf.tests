// The watch book, from several tabs and over reloads.
import test_tabs { BrowserTab, css, role, wait }
import ../playing { fresh_journey, reload, resume }
import ../rules/watch { Watch, played }
import ../watching {
  choose, open_book, play, resume_watch, size_shown, standing, watch_in, write_in_book,
}

with test_tabs

test "a watch goes into the book at its last verdict, and the next starts from its result" {
  set_time_limit(600s)
  first = resume(fresh_journey)
  choose(first, :direction)
  expect play(first, "CCCCECGC") == "34°/6 28°/6 23°/7 19°/7 15°/7 19°/7 15°/7 19°/7"
  expect standing(first, :direction) == "0 – – |  | You left a watch at camp 8."
  first.click("Back to the watch")
  expect play(first, "E") == "15°/7"
  first.click("See the result")
  expect first.is_visible("Your result is 19°")
  expect standing(first, :direction) == "1 19° 15° | 19° | The next watch starts at 28°."
  first.close()

  tab = resume(fresh_journey)
  expect standing(tab, :direction) == "1 19° 15° | 19° | The next watch starts at 28°."
  expect standing(tab, :length) == "0 – – |  | The next watch starts at 60%."
  expect standing(tab, :outline) == "0 – – |  | The next watch starts at 75%."
  choose(tab, :direction)
  expect play(tab, "CCCCEEE") == "28°/6 23°/7 19°/7 15°/7 12°/8 15°/7 19°/7"
  tab.click("See the result")
  expect tab.is_visible("Your result is 23°")
  expect standing(tab, :direction) == "2 19° 19° | 19° 23° | The next watch starts at 34°."
}

test "another tab's result leaves a watch's start alone, and both tabs' watches count" {
  set_time_limit(300s)
  first = resume(fresh_journey)
  choose(first, :direction)
  begun = watch_in(first)
  second = resume_watch(played(Watch(:direction, 5, 0), "CCCCECEC"))
  expect play(second, "E") == "15°/7"
  second.click("See the result")

  reload(first)
  expect watch_in(first) == begun and play(first, "EEE") == "34°/6 34°/6 34°/6"
  first.click("See the result")
  for tab in [first, second] {
    expect standing(tab, :direction) == "2 19° 34° | 19° – | The next watch starts at 34°."
  }
}

test "tabs that finish at once all count, but two copies of one watch count once" {
  set_time_limit(300s)
  tabs = [5, 6, 6].map(seed => {
    var watch = played(Watch(:length, seed, 0), "CCEE")
    watch.travel_on()
    resume_watch(watch)
  })

  for tab in tabs { tab.click("I can't find it") }
  wait(1s)
  for tab in tabs { expect standing(tab, :length).starts_with("2 – 60% | – – |") }
}

fn forget(tab: BrowserTab, answer: Str) {
  tab.click("Forget my watches")
  wait(1s)
  tab.click(answer)
  wait(1s)
}

test "reloads don't enter a watch again, even once the book has been forgotten" {
  set_time_limit(400s)
  other = resume(fresh_journey)
  choose(other, :length)
  unfinished = watch_in(other)
  tab = resume_watch(played(Watch(:outline, 5, 0), "CECE"))
  expect play(tab, "E") == "75%/6" and tab.is_visible("See the result")
  written = "1 75% 75% | 75% |"
  expect standing(other, :outline).starts_with(written)
  for _ in 0..2 { reload(tab) }
  expect standing(tab, :outline).starts_with(written)

  forget(other, "Keep them")
  expect standing(other, :outline).starts_with(written)
  forget(other, "Forget them")
  for it in [other, tab] { expect standing(it, :outline).starts_with("0 – – |  |") }
  for it in [other, tab] { reload(it) }
  expect tab.is_visible("See the result") and watch_in(other) == unfinished
  for it in [other, tab] { expect standing(it, :outline).starts_with("0 – – |  |") }
}

const unsaved =
  "The watch book couldn't be saved, so its latest changes may be lost. You can still keep watch."

test "a book that can't be saved says so, and a reload enters the watch once there's room" {
  set_time_limit(300s)
  tab = resume_watch(played(Watch(:direction, 5, 0), "CCCCECEC"))
  tab.click("Travel on")
  wait(1s)
  expect tab.count(role(:alert)) == 0
  tab.set_storage_full(true)
  expect play(tab, "E") == "15°/7"
  expect tab.is_visible(unsaved)
  tab.click("See the result")
  expect tab.is_visible("Your result is 19°") and tab.is_visible(unsaved)
  tab.click("Keep another watch")
  wait(1s)
  expect size_shown(tab) == "28°"

  tab.set_storage_full(false)
  expect play(tab, "G") == "28°/6"
  reload(tab)
  expect not tab.is_visible(unsaved)
  expect standing(resume(fresh_journey), :direction).starts_with("1 19° 15° | 19° |")
}

test "a watch that can't be read is reported, spoils no other, and can be forgotten" {
  set_time_limit(180s)
  tab = resume(fresh_journey)
  tab.store_file("watch-book/length-7", `{"fault": "height"}`.bytes)
  write_in_book(tab, :length, [(25, 20)])
  expect standing(tab, :length) == "1 25% 20% | 25% | The next watch starts at 35%."
  damaged = "1 watch in the book can't be read. You can still keep watch."
  expect tab.is_visible(damaged)
  choose(tab, :length)
  expect size_shown(tab) == "35%" and tab.is_visible(damaged)
  open_book(tab)
  forget(tab, "Forget them")
  expect not tab.is_visible(damaged) and tab.stored_file("watch-book/length-7") is none
}
