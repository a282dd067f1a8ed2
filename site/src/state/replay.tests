import test_tabs { BrowserTab, css, wait }
import ../looking { on_desk }
import ../playing { fresh_journey, resume }

with test_tabs

// Accuses the first liar, once the replay has had time to be painted.
fn begin_review() -> BrowserTab {
  tab = on_desk(resume(fresh_journey))
  wait(10s)
  for key in ["1", "a"] { tab.press(key) }
  tab
}

fn expect_to_stay_pressed(tab: BrowserTab, label: Str, time: Duration) {
  for _ in 0..time.ms() / 100 {
    expect tab.texts(css(".segmented [aria-pressed=true]")) == [label]
    wait(100ms)
  }
}

test "a review shows the truth after 2 seconds, and the lie again after 3.6" {
  set_time_limit(120s)
  tab = begin_review()
  for (label, time) in [("The lie", 1.9s), ("The truth", 1.4s), ("The lie", 10s)] {
    expect_to_stay_pressed(tab, label, time)
    wait(200ms)
  }
}

test "a review doesn't show the truth by itself once the player has chosen the lie" {
  set_time_limit(120s)
  tab = begin_review()
  tab.click("The lie")
  expect_to_stay_pressed(tab, "The lie", 10s)
}
