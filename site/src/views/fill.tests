// The fill that shows where a false outline differs from the true one.
import test_tabs { BrowserTab, css, wait }
import ../paint/tile { point_of, whole_canvas }
import ../playing { accuse, late_plan, resume_after, resume_late, travel_on }
import ../rules/finding { scene_of }
import ../rules/plan { Plan }
import ../rules/scene { Scene }
import ../world/profile { Profile }
import ../world/shadow { Shadow }

with test_tabs

const legend = "Green marks the ground where the false and true shadows differ."

// The canvas's pixels that lie under the fill. Each piece of its path is part of one row.
fn filled_pixels(tab: BrowserTab) -> Set<(Int, Int)> {
  path = tab.attribute(css(".fill"), "d") else panic("nothing is filled")
  var pixels = Set<(Int, Int)>()
  for piece in path.split('M') {
    [left, top, "H", right, ..] = piece.words().list() else continue
    [from, y, to] = [left, top, right].filter_map(it => it.to_int()) else panic("no such row")
    for x in from..to { pixels.add((x, y)) }
  }

  pixels
}

// The path has to be drawn where the canvas has those pixels.
fn expect_to_lie_over(tab: BrowserTab, pixels: Set<(Int, Int)>) {
  (canvas, drawn) = (tab.bounding_box(css("canvas")), tab.bounding_box(css(".fill")))
  var left = 2400, top = 1500
  for (x, y) in pixels { (left, top) = (min(left, x), min(top, y)) }
  expect (canvas.x + F64(left) * canvas.width / 2400 - drawn.x).abs() < 0.1
  expect (canvas.y + F64(top) * canvas.height / 1500 - drawn.y).abs() < 0.1
}

// For one kind of ground, how many pixels it has, and how many of those are filled.
data Tally { all: Int = 0, filled: Int = 0 }

// Tallies the pixels that the liar shades in this way, and that no edge of either shadow is near.
fn tally(scene: Scene, filled: Set<(Int, Int)>, in_lie: Bool, in_truth: Bool) -> Tally {
  (terrain, told) = (scene.camp.terrain, scene.false_caster())
  honest = scene.true_caster()
  (lie, truth) = (Shadow(told), Shadow(honest))
  tile = whole_canvas.within(told.extent(terrain).joined(honest.extent(terrain)))
  expect filled.all(((x, y)) => tile.left <= x < tile.right and tile.top <= y < tile.bottom)
  var count = Tally {}
  for x in tile.left..tile.right by 3 {
    profiles = [x - 1, x, x + 1].map(column => Profile(terrain, point_of(column, 0).x))
    for y in tile.top..tile.bottom {
      spots =
        profiles.flat_map(it => [y - 1, y, y + 1].filter_map(row => it.at(point_of(x, row).y)))
      if spots.all(it => lie.covers(it.point) == in_lie and truth.covers(it.point) == in_truth) {
        count.all += 1
        if filled.has((x, y)) { count.filled += 1 }
      }
    }
  }

  count
}

// The part that both shadows share isn't filled, and nor is any ground that neither touches.
fn expect_fill(tab: BrowserTab, scene: Scene, is_too_large: Bool) {
  filled = filled_pixels(tab)
  expect_to_lie_over(tab, filled)
  changed = tally(scene, filled, is_too_large, not is_too_large)
  expect changed.all > 100 and changed.filled == changed.all
  for is_shaded in [true, false] {
    unchanged = tally(scene, filled, is_shaded, is_shaded)
    expect unchanged.all > 100 and unchanged.filled == 0
  }
}

test "the ground that a small sail failed to shade is filled, while the lie is shown" {
  set_time_limit(180s)
  tab = resume_late(10)
  for key in ["2", "s"] { tab.press(key) }
  wait(10s)
  expect tab.count(css(".fill")) == 0 and not tab.is_visible(legend)
  accuse(tab, 2)
  expect tab.is_visible(legend)
  expect_fill(tab, scene_of(late_plan(10)), false)

  shown = filled_pixels(tab)
  tab.press("t")
  expect tab.count(css(".fill")) == 0
  tab.press("t")
  expect filled_pixels(tab) == shown
  tab.reload()
  wait(1s)
  expect filled_pixels(tab) == shown

  // The next camp's lie is a direction.
  travel_on(tab)
  expect tab.count(css(".fill")) == 0
  accuse(tab, 7)
  expect tab.count(css(".fill")) == 0 and not tab.is_visible(legend)
}

test "a large banner's extra shadow is filled, and a false direction's isn't" {
  set_time_limit(180s)
  tab = resume_after([], seed: 424242)
  tab.click("I can't find it")
  wait(1s)
  expect tab.has_text(css(".finding"), "turned 34°") and tab.count(css(".fill")) == 0
  travel_on(tab)
  tab.click("I can't find it")
  wait(1s)
  expect tab.texts(css(".finding"))
    == ["The liar was number 3. In the banner mast's shadow, its banner was 75% too large."]
  expect_fill(tab, scene_of(Plan(424242, 1, 0)), true)
}
