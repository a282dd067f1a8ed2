import test_tabs { wait }
import ../playing { fresh_journey, resume }

with test_tabs

test "holding T switches once" {
  set_time_limit(120s)
  tab = resume(fresh_journey)
  for key in ["1", "a"] { tab.press(key) }
  tab.key_down("t")
  expect tab.attribute("The truth", "aria-pressed") == "true"
  for _ in 0..5 {
    tab.key_repeat("t")
    wait(30ms)
    expect tab.attribute("The truth", "aria-pressed") == "true"
  }

  tab.key_up("t")
  tab.press("t")
  expect tab.attribute("The lie", "aria-pressed") == "true"
}
