// Compares the marked ground with two paintings, one of the lie and one of the truth.
import ../rules/finding { each_barely_visible_plan, scene_of }
import ../rules/lie { Lie }
import ../rules/plan { Plan, hardest_level, lie_size }
import ../rules/samples { figure_at, level_camp }
import ../world/figure { Kind }
import ./pixels { painted, red }

// Returns how many pixels are marked.
fn checked_marks(camp: Camp, liar: Size, told: Caster) -> Int {
  honest = camp.honest_casters()
  shown = List.filled_by(honest.size, i => if i == liar { told } else { honest[i] })
  tile = whole_canvas.within(told.extent(camp.terrain).joined(honest[liar].extent(camp.terrain)))
  (lying, truthful) = (painted(camp, shown, tile), painted(camp, honest, tile))
  bodies = camp.figures.map(figure => Body(figure))
  var is_marked = List.filled(tile.area(), false)
  for row in changed_ground(camp, liar, told) {
    expect tile.left <= row.left < row.right <= tile.right
    expect tile.top <= row.top < tile.bottom and row.bottom == row.top + 1
    for x in row.left..row.right { is_marked[tile.index(x, row.top)] = true }
  }

  for i, pixel in lying {
    point = point_of(tile.left + i % tile.width(), tile.top + i / tile.width())
    change = (red(pixel) - red(truthful[i])).abs()
    if is_marked[i] {
      expect change > 0
      expect bodies.all(body => not body.label().has(point) and body.surface(point) is none)
    } else if change > 90 {
      expect bodies.any(body => body.label().has(point) or body.bounds().has(point))
    }
  }

  is_marked.count(it => it)
}

// A lie changes at least 400 square units, which is 900 pixels.
test "the marks are just the ground that a served outline changed, and are plain to see" {
  set_time_limit(180s)
  level = each(0, hardest_level)
  lie = Lie { fault: :outline, amount: each(-1, 1) * lie_size(:outline, level) }
  scene = scene_of(Plan { ..Plan(each(0..4), 0, level), lie })
  expect checked_marks(scene.camp, scene.liar, scene.false_caster()) >= 900
}

test "an outline that only just passes has enough marked to see" {
  set_time_limit(180s)
  scene = scene_of(each_barely_visible_plan())
  expect checked_marks(scene.camp, scene.liar, scene.false_caster()) >= 900
}

// The ox stands in the way of the liar's shadow, and so do its number and its own shadow.
test "no mark is on a figure, a number or another shadow, whatever the liar's kind" {
  set_time_limit(180s)
  liar = figure_at(each(Kind.all), 0, 85)
  (alone, crowded) = (level_camp([liar]), level_camp([liar, figure_at(:ox, 0.5, 62)]))
  told = Lie { fault: :outline, amount: 75 }.falsify(alone.honest_casters()[0])
  expect 0 < checked_marks(crowded, 0, told) < checked_marks(alone, 0, told)
}
