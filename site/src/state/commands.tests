import test_tabs { BrowserTab, wait }
import ../playing { fresh_journey, resume }

with test_tabs

test "holding T switches once" {
  set_time_limit(120s)
  tab = resume(fresh_journey)
  for key in ["1", "a"] { tab.press(key) }
  tab.key_down("t")
  expect tab.attribute("The truth", "aria-pressed") == "true"
  for _ in 0..5 {
    tab.key_repeat("t")
    wait(30ms)
    expect tab.attribute("The truth", "aria-pressed") == "true"
  }

  tab.key_up("t")
  tab.press("t")
  expect tab.attribute("The lie", "aria-pressed") == "true"
}

// The key has to do something as it goes down, and nothing more after that.
fn hold(tab: BrowserTab, key: Str) {
  before = tab.screen()
  tab.key_down(key)
  wait(200ms)
  pressed = tab.screen()
  expect pressed != before
  for _ in 0..3 {
    tab.key_repeat(key)
    wait(30ms)
    expect tab.screen() == pressed
  }

  tab.key_up(key)
}

test "each shortcut acts once, however long it's held" {
  set_time_limit(120s)
  tab = resume(fresh_journey)
  for key in ["1", "s", "a", "t", "t", "n"] { hold(tab, key) }
}
