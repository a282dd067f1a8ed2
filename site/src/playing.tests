// Steps that the page's tests share.
import test_tabs { BrowserTab, css, open_blank_tab, wait }

// In this journey the first liar is number 1, a strider, whose shadow is turned by 34°. The second
// is number 3, a sail wagon, whose shadow is too long.
pub const fresh_journey = `{"seed": 1}`

pub fn resume(saved: Str) -> BrowserTab {
  tab = open_blank_tab()
  tab.store(:tab, "journey", saved)
  tab.visit("/")
  wait(1s)
  tab
}

pub fn accuse(tab: BrowserTab, number: Int) {
  tab.click(css(".marker", text: "{number}"))
  tab.click(css("button", showing: "Accuse the"))
  wait(1s)
}

pub fn travel_on(tab: BrowserTab) {
  tab.click("Travel on")
  wait(1s)
}
