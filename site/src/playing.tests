// Steps that the page's tests share.
import json
import shading { Vec2 }
import test_tabs { BrowserTab, css, open_blank_tab, wait }
import ./rules/lie { Amount, Fault, Lie }
import ./rules/verdict { Verdict }
import ./rules/plan { Plan }

// In this journey the first liar is number 1, a house wagon, whose shadow is turned by 34°. The
// second is number 3, a sail wagon, whose shadow is too long.
pub const fresh_journey = `{"seed": 1}`
pub const first_plan = Plan(1, 0, 0)

pub fn resume(saved: Str) -> BrowserTab { resume_in(open_blank_tab(), saved) }

// Opens a saved journey in a blank tab, which the test may have set up first.
pub fn resume_in(tab: BrowserTab, saved: Str) -> BrowserTab {
  tab.store(:tab, "journey", saved)
  tab.visit("/")
  wait(1s)
  tab
}

// A blank tab on a touch screen of this size.
pub fn touch_screen(width: Int, height: Int) -> BrowserTab {
  tab = open_blank_tab()
  tab.add_touch_screen()
  tab.resize(width, height)
  tab
}

pub fn reload(tab: BrowserTab) {
  tab.reload()
  wait(1s)
}

pub fn press_each(tab: BrowserTab, keys: Str) {
  for key in keys.words() {
    tab.press(key)
    wait(1s)
  }
}

pub fn accuse(tab: BrowserTab, number: Int) {
  tab.click(css(".marker", text: "{number}"))
  tab.click(css("button", showing: "Accuse the"))
  wait(1s)
}

pub fn travel_on(tab: BrowserTab) {
  tab.click("Travel on")
  wait(1s)
}

// Where a point of the picture is on the screen, from the canvas's corner.
pub fn on_canvas(tab: BrowserTab, point: Vec2) -> (F64, F64) {
  scale = tab.bounding_box(css("canvas")).width / 1600
  (F64(point.x) * scale, F64(point.y) * scale)
}

pub fn click_at(tab: BrowserTab, point: Vec2) {
  (x, y) = on_canvas(tab, point)
  tab.point_at(css(".camp"), x, y)
  tab.pointer_down()
  tab.pointer_up()
  wait(1s)
}

// A saved verdict on an ox, which is number 1.
pub fn past(fault: Fault, amount: Amount, accused: Size?) -> Verdict {
  Verdict { lie: Lie { fault, amount }, kind: :ox, liar: 0, accused }
}

pub fn resume_after(verdicts: List<Verdict>, seed: Int = 1) -> BrowserTab {
  resume(`{"seed": ` + "{seed}" + `, "verdicts": ` + json.encode(verdicts) + `}`)
}

pub fn finished_journey() -> Text {
  `{"seed": 1, "verdicts": ` + json.encode(List.filled(12, past(:length, 40, 0))) + `}`
}

// After nine catches, this journey's camps have nine figures and the subtlest lies:
// - At stop 9, the shadow of number 1, a house wagon, is 20% too long.
// - At stop 10, the sail of number 2, a sail wagon, is 30% too small.
// - At stop 11, the shadow of number 7, a banner mast, is turned by 5°.
pub fn resume_late(stop: Size) -> BrowserTab {
  resume_after(List.filled(stop, past(:direction, 34, 0)))
}

pub fn late_plan(stop: Size) -> Plan { Plan(1, stop, 8) }
