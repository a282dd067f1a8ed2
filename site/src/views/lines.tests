import json
import shading { vec2 }
import test_tabs { BoundingBox, BrowserTab, css, wait }
import ../looking { on_desk }
import ../playing {
  accuse, fresh_journey, late_plan, on_canvas, past, press_each, reload, resume, resume_after,
  resume_late, travel_on,
}
import ../rules/finding { scene_of }
import ../world/profile { ground_at }
import ../world/shadow { Caster, Shadow }

with test_tabs

// `end` is 1 for a line's start, and 2 for its finish.
fn end_of(tab: BrowserTab, selector: Str, end: Int) -> Vec2 {
  [x, y] = ["x", "y"].map(axis => {
    F32(tab.attribute(css(selector), "{axis}{end}")?.to_float() else panic("no such line"))
  }) else panic("a point has two coordinates")

  vec2(x, y)
}

fn brightness(tab: BrowserTab, point: Vec2) -> Int {
  (x, y) = on_canvas(tab, point)
  color = tab.color_at(css("canvas"), x, y)
  color.r + color.g + color.b
}

test "each line starts at a painted shadow's tip, and all but the liar's end on the painted sun" {
  set_time_limit(120s)
  tab = resume(fresh_journey)
  expect tab.count(css(".proof")) == 0
  accuse(tab, 2)
  expect tab.count(css(".proof")) == 6 and tab.count(css(".proof.false")) == 1
  expect tab.count(css(".proof.false:nth-of-type(1)")) == 1
  for number in 1..=6 {
    group = ".proof:nth-of-type({number})"
    (tip, peak) = (end_of(tab, "{group} .ray", 1), end_of(tab, "{group} .ray", 2))
    inward = (peak - tip).normalize_or_zero() * 4
    expect brightness(tab, tip + inward) < brightness(tab, tip - inward * 2) - 30
    expect (brightness(tab, end_of(tab, "{group} .onward", 2)) > 730) == (number != 1)
  }
}

test "among nine figures, the subtlest direction and length miss the sun, and an outline meets it" {
  set_time_limit(120s)
  (stop, liar, misses) = each((9, 1, true), (10, 2, false), (11, 7, true))
  tab = resume_late(stop)
  accuse(tab, 9)
  expect tab.count(css(".proof")) == 9 and tab.count(css(".proof.false")) == 1
  expect tab.count(css(".proof.false:nth-of-type({liar})")) == 1
  for number in 1..=9 {
    end = end_of(tab, ".proof:nth-of-type({number}) .onward", 2)
    expect (brightness(tab, end) < 730) == (misses and number == liar)
  }
}

// The blue line and its circle are 4 units thick, so 2 of those lie on the sun's side.
test "there's clear sky between the sun and the subtlest false line, and its circle too" {
  set_time_limit(120s)
  (stop, liar) = each((9, 1), (11, 7))
  (tab, sun) = (resume_late(stop), camera.sun_position(scene_of(late_plan(stop)).camp.sun))
  accuse(tab, liar)
  [x, y, radius] = ["cx", "cy", "r"].map(name => {
    F32(tab.attribute(css(".false .end"), name)?.to_float() else panic("no such circle"))
  }) else panic("a circle has three numbers")

  (from, to) = (end_of(tab, ".false .onward", 1), end_of(tab, ".false .onward", 2))
  expect (to - from).normalize_or_zero().cross(sun - from).abs() - 2 > 24
  expect to == vec2(x, y) and (to - sun).length() - radius - 2 > 24
}

fn traced_dots(tab: BrowserTab) -> List<Vec2> {
  path = tab.attribute(css(".outline"), "d") else panic("nothing is traced")
  path.split_text("h0").filter_map(dot => {
    (x, y) = (try dot.strip_prefix("M")).cut(' ')
    vec2(F32(try x.to_float()), F32(try (try y).to_float()))
  })
}

// Whether there's both shadow and light close to a point of the picture.
fn is_on_edge(scene: Scene, caster: Caster, point: Vec2) -> Bool {
  shadow = Shadow(caster)
  around = List.filled_by(81, i => point + vec2(F32(i % 9 - 4), F32(i / 9 - 4)) * 0.35)
  dark = around.count(
    at => ground_at(scene.camp.terrain, at) is some(spot) and shadow.covers(spot.point)
  )
  0 < dark < around.size
}

test "a false outline is traced along the true shadow's edge, and not its own" {
  set_time_limit(120s)
  (tab, scene) = (resume_late(10), scene_of(late_plan(10)))
  accuse(tab, 2)
  dots = traced_dots(tab)
  tried = List.filled_by(40, i => dots[i * dots.size / 40])
  expect tried.all(dot => is_on_edge(scene, scene.camp.honest_casters()[1], dot))
  expect not tried.all(dot => is_on_edge(scene, scene.casters()[1], dot))
}

fn liars_tip(tab: BrowserTab) -> Vec2 {
  (tip, peak) = (end_of(tab, ".false .ray", 1), end_of(tab, ".false .ray", 2))
  tip + (peak - tip).normalize_or_zero() * 4
}

test "the truth moves the shadow and swings its line to the sun, and the lie puts both back" {
  set_time_limit(120s)
  tab = resume(fresh_journey)
  accuse(tab, 1)
  false_tip = liars_tip(tab)
  shaded = brightness(tab, false_tip)
  tab.click("The truth")
  wait(10s)
  expect brightness(tab, false_tip) > shaded + 30
  expect brightness(tab, end_of(tab, ".false .onward", 2)) > 730
  tab.click("The lie")
  wait(1s)
  expect brightness(tab, false_tip) == shaded and liars_tip(tab) == false_tip
}

test "leaving while the shadow moves by itself doesn't mend the next camp's lie" {
  set_time_limit(120s)
  tab = resume(fresh_journey)
  accuse(tab, 1)
  wait(1.2s)
  expect tab.attribute("The truth", "aria-pressed") == "true"
  travel_on(tab)
  wait(10s)
  expect tab.count(css(".proof, .outline")) == 0
  accuse(tab, 1)
  expect tab.count(css(".outline")) == 1
  expect brightness(tab, end_of(tab, ".false .onward", 2)) < 730
}

test "a sunline passes through an honest tip and misses the false one, and is paid for once" {
  set_time_limit(120s)
  tab = resume(fresh_journey)
  expect tab.is_disabled("Test it with a sunline (5 left)")
  for number in 1..=2 {
    tab.click(css(".marker", text: "{number}"))
    tab.click("Test it with a sunline ({6 - number} left)")
  }

  expect tab.is_disabled("Test it with a sunline (3 left)") and tab.count(css(".sunline")) == 2
  sunlines =
    [1, 2].map(number => [1, 2].map(end => end_of(tab, ".sunline:nth-of-type({number})", end)))
  accuse(tab, 1)
  for i, ends in sunlines {
    tip = end_of(tab, ".proof:nth-of-type({i + 1}) .ray", 1)
    gap = (ends[1] - ends[0]).normalize_or_zero().cross(tip - ends[0]).abs()
    expect ends[1].y > tip.y and (if i == 0 { gap > 20 } else { gap < 1 })
  }
}

test "a journey has five sunlines, and neither a reload nor a new camp gives one back" {
  set_time_limit(120s)
  (tab, button) = (on_desk(resume(fresh_journey)), "Test it with a sunline (0 left)")
  for number in 1..=6 { press_each(tab, "{number} s") }
  expect tab.count(css(".sunline")) == 5 and tab.is_disabled(button)
  reload(tab)
  expect tab.count(css(".sunline")) == 5 and tab.is_disabled("Pick a shadow in the picture")
  expect tab.count(css(".marker[aria-pressed=true]")) == 0
  press_each(tab, "1 a n 2 s")
  expect tab.is_visible("The White Pan") and tab.is_enabled("Accuse the dune ox")
  expect tab.count(css(".sunline")) == 0 and tab.is_disabled(button)
}

test "a verdict zooms out to show the lines, and traces the true shadow from foot to tip" {
  set_time_limit(120s)
  tab = resume(fresh_journey)
  whole = tab.bounding_box(css("canvas"))
  tab.click("Zoom in")
  wait(1s)
  expect tab.bounding_box(css("canvas")).width > whole.width
  tab.click("I can't find it")
  tab.click("The truth")
  wait(2s)
  expect tab.bounding_box(css("canvas")) == whole

  traced = tab.bounding_box(css(".outline"))
  for end in 1..=2 {
    (x, y) = on_canvas(tab, end_of(tab, ".false .base", end))
    expect traced.overlaps(BoundingBox {
      x: whole.x + x - 3,
      y: whole.y + y - 3,
      width: 6,
      height: 6,
    })
  }
}

test "where a camp had a faint tip, each line now starts at a painted shadow" {
  set_time_limit(120s)
  (seed, escapes, catches, count, size) = each((5708, 0, 8, 9, "5°"), (5095, 3, 4, 7, "40%"))
  verdicts =
    List.filled(escapes, past(:length, 60, none)) + List.filled(catches, past(:length, 60, 0))
  tab = resume_after(verdicts, seed: seed)
  tab.click("I can't find it")
  tab.click("The lie")
  expect tab.count(css(".proof")) == count and tab.has_text(css(".finding"), " {size}")
  for number in 1..=count {
    tip = end_of(tab, ".proof:nth-of-type({number}) .ray", 1)
    around = List.filled_by(49, i => tip + vec2(F32(i % 7 - 3), F32(i / 7 - 3)) * 2.3)
    levels = around.map(point => brightness(tab, point)).sorted()
    expect levels[0] < levels[36] - 60
  }
}

test "a journey that was saved while reviewing a camp that has been replaced still goes on" {
  set_time_limit(120s)
  verdicts = json.encode(List.filled(8, past(:length, 60, 0)) + [past(:direction, 5, 1)])
  tab = resume(`{"seed": 5708, "is_reviewing": true, "verdicts": ` + verdicts + `}`)
  expect tab.count(css(".proof")) == 9 and tab.count(css(".route .escaped")) == 1
  travel_on(tab)
  expect tab.is_visible("Camp 10 of 12") and tab.is_visible("I can't find it")
}
