// Checks on painted pixels that the lie in an accepted scene can be seen.
import ../rules/evidence { visible_change }
import ../rules/finding { each_barely_visible_plan, generated_scene, plan_after_catches, scene_of }
import ../rules/lie { Fault, Lie }
import ../rules/plan { Plan, hardest_level, lie_size }
import ../rules/scene { Scene }
import ../world/silhouette { Body }
import ./land { Land }
import ./pixels { painted, red }
import ./shade { Shade }
import ./tile { point_of, whole_canvas }

// Four hundred square units are nine hundred pixels.
const least_pixels = 900

// How many pixels the lie plainly changes, apart from any behind a figure's number.
fn changed_pixels(scene: Scene, land: Land) -> Int {
  (camp, shown, honest) = (scene.camp, scene.casters(), scene.camp.honest_casters())
  tile = whole_canvas.within(
    shown[scene.liar].extent(camp.terrain).joined(honest[scene.liar].extent(camp.terrain))
  )
  (lying, truthful) =
    (painted(camp, shown, tile, land: land), painted(camp, honest, tile, land: land))
  labels = camp.figures.map(figure => Body(figure).label())
  var changed = 0
  for i, pixel in lying {
    if (red(pixel) - red(truthful[i])).abs() < 25 { continue }
    point = point_of(tile.left + i % tile.width(), tile.top + i / tile.width())
    if not labels.any(label => label.has(point)) { changed += 1 }
  }

  changed
}

fn measured(scene: Scene) -> Int { visible_change(scene.camp, scene.liar, scene.false_caster()) }

test "an accepted lie plainly changes the painted picture" {
  set_time_limit(120s)
  lie = Lie { fault: each(Fault.all), amount: each(-25, 25) }
  scene = generated_scene(each(0..2), 6, lie)
  expect changed_pixels(scene, :rose_dunes) >= least_pixels
}

test "the subtlest lies that a journey serves can be seen among nine figures, in every land" {
  set_time_limit(120s)
  (fault, land) = (each(Fault.all), each(Land.all))
  lie = Lie { fault, amount: each(-1, 1) * lie_size(fault, hardest_level) }
  plan = Plan { ..Plan(Int(land), 8, hardest_level), lie }
  scene = scene_of(plan)
  expect scene.camp.figures.size == 9 and changed_pixels(scene, land) >= least_pixels
}

test "a served scene that only just passes can be seen, in every land" {
  set_time_limit(120s)
  scene = scene_of(each_barely_visible_plan())
  expect measured(scene) < 420 and changed_pixels(scene, each(Land.all)) >= least_pixels
}

// Of 25 camps, this one has the figure whose smallest lie changed the fewest pixels.
test "the smallest false outline that each figure is allowed can be seen" {
  set_time_limit(120s)
  (camp, liar, sign) = (scene_of(Plan(11, 0, hardest_level)).camp, each(0..9), each(-1, 1))
  for size in 1..=90 {
    scene = Scene.accept(camp, liar, Lie { fault: :outline, amount: sign * size }) else continue
    expect changed_pixels(scene, :violet_heath) >= least_pixels
    return
  }
}

test "a plan whose search meets a mere sliver of a lie serves one that can be seen" {
  set_time_limit(120s)
  (seed, stop) = each((1271, 7), (1051, 7), (2068, 9), (448, 11), (1052, 11), (339, 8))
  scene = scene_of(plan_after_catches(seed, stop))
  expect changed_pixels(scene, each(Land.all)) >= least_pixels
}

// The area in square units where the painter's mask differs, whether or not it can be seen.
fn changed_area(scene: Scene) -> F32 {
  (terrain, told) = (scene.camp.terrain, scene.false_caster())
  honest = scene.true_caster()
  tile = whole_canvas.within(told.extent(terrain).joined(honest.extent(terrain)))
  masks = [[told], [honest]].map(casters => Shade(terrain, casters, tile))
  both = Shade(terrain, [told, honest], tile)
  var pixels: F32 = 0
  for y in tile.top..tile.bottom {
    for x in tile.left..tile.right { pixels += masks.sum(mask => both.at(x, y) - mask.at(x, y)) }
  }

  pixels / 2.25
}

test "a lie is never credited with more area than the painter changes, to within 3%" {
  set_time_limit(120s)
  lie = Lie { fault: :outline, amount: each(-1, 1) * lie_size(:outline, hardest_level) }
  scene = scene_of(Plan { ..Plan(each(0..30), 0, 0), lie })
  expect F32(measured(scene)) <= changed_area(scene) * 1.03
}
