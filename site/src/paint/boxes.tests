// Compares each box with the pixels that its figure and its shadow change in a painting.
import ../rules/camp { Camp }
import ../rules/finding { scene_of }
import ../rules/plan { Plan, hardest_level }
import ../rules/samples { figure_at, level_camp }
import ./pixels { painted }

// The smallest tile that holds a figure's number, and every pixel that differs from bare ground.
fn painted_box(camp: Camp, figure: Figure, casters: [Caster]) -> Tile {
  body = Body(figure)
  var searched = body.bounds()
  for caster in casters { searched = searched.joined(caster.extent(camp.terrain)) }
  tile = whole_canvas.within(searched.grown(10))
  bare = painted(Camp { ..camp, figures: [] }, [], tile)
  number = whole_canvas.within(body.number())
  var left = number.left, top = number.top, right = number.right, bottom = number.bottom
  for i, pixel in painted(Camp { ..camp, figures: [figure] }, casters, tile) {
    if pixel == bare[i] { continue }
    (x, y) = (tile.left + i % tile.width(), tile.top + i / tile.width())
    (left, top, right, bottom) = (min(left, x), min(top, y), max(right, x + 1), max(bottom, y + 1))
  }

  Tile { left, top, right, bottom }
}

// A box takes in the foot of a mast where it's sunk in a slope, which is a few pixels.
fn expect_to_fit(box: Tile, seen: Tile) {
  spares = [
    seen.left - box.left,
    seen.top - box.top,
    box.right - seen.right,
    box.bottom - seen.bottom,
  ]
  expect spares.all(spare => 0 <= spare <= 8)
}

test "a box holds all that's painted of a figure and its shadow, and little else" {
  set_time_limit(180s)
  plan = Plan(1, each(0..3), each(0, hardest_level))
  scene = scene_of(plan)
  (camp, casters, boxes) = (scene.camp, scene.casters(), Boxes(scene))
  expect boxes.hunted.size == camp.figures.size
  for i, box in boxes.hunted {
    expect_to_fit(box, painted_box(camp, camp.figures[i], [casters[i]]))
  }

  both = [scene.false_caster(), scene.true_caster()]
  expect_to_fit(boxes.reviewed, painted_box(camp, camp.figures[scene.liar], both))
}

test "a box stops at the edge of the picture, where its shadow runs off" {
  figure = figure_at(:sail_wagon, each(-30, 30), 45)
  camp = level_camp([figure])
  box = box_of(camp.terrain, figure, camp.honest_casters()[0])
  expect box.left == 0 or box.right == whole_canvas.right
  expect_to_fit(box, painted_box(camp, figure, camp.honest_casters()))
}
