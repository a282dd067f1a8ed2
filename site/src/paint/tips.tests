// Checks on painted pixels that each shadow can be seen to reach the start of its line.
import ../rules/camp { Camp }
import ../rules/construction { Construction }
import ../rules/finding { scene_of }
import ../rules/lie { Fault }
import ../rules/plan { Plan }
import ../rules/scene { Scene }
import ../world/bounds { Bounds }
import ../world/profile { ground_at }
import ../world/shadow { Caster }
import ../world/silhouette { Body }
import ./ground { ground_color }
import ./land { Land }
import ./light { Light }
import ./pixels { painted, red }
import ./tile { point_of, whole_canvas }

// Whether one of the shadows plainly darkens a pixel within 10 units of its line's start, and
// leaves it as dark as ground that has lost 45% of the sun.
fn reaches_its_line(camp: Camp, casters: [Caster], index: Size, land: Land) -> Bool {
  (start, light) = (Construction(camp, casters[index]).tip, Light(land, camp.sun))
  tile = whole_canvas.within(Bounds.around([start]).grown(10))
  without = painted(camp, casters[..index] + casters[index + 1..], tile, land: land)
  for i, pixel in painted(camp, casters, tile, land: land) {
    point = point_of(tile.left + i % tile.width(), tile.top + i / tile.width())
    if (point - start).length() > 10 or red(without[i]) - red(pixel) < 25 { continue }
    if camp.figures.any(figure => Body(figure).label().has(point)) { continue }
    spot = ground_at(camp.terrain, point) else continue
    limit = ground_color(light, spot, light.haze(point.x), 0.45)
    if red(pixel) <= red(limit.opaque().to_packed()) { return true }
  }

  false
}

// "The truth" shows the liar's true shadow, with a line of its own.
fn expect_plain_tips(scene: Scene, land: Land) {
  casters = scene.casters()
  for i in 0..casters.size { expect reaches_its_line(scene.camp, casters, i, land) }
  expect reaches_its_line(scene.camp, scene.camp.honest_casters(), scene.liar, land)
}

// In both, number 1's honest shadow ran out in a hair along a ridge.
test "a plan whose search meets a shadow that fades out early serves the same lie without it" {
  set_time_limit(120s)
  (seed, stop, level, count, fault, size) =
    each((5708, 8, 8, 9, Fault.direction, 5), (5095, 7, 4, 7, Fault.length, 40))
  scene = scene_of(Plan(seed, stop, level))
  expect scene.camp.figures.size == count and scene.lie.fault == fault and scene.lie.size() == size
  expect_plain_tips(scene, Land.all[stop % 4])
}

// The named seeds' searches meet a faint tip. It's on an honest figure's shadow in the first three,
// the false shadow in the next three, and the liar's true one in the last three.
test "at every stop and level, every shadow that can be shown is plain close to its line's start" {
  set_time_limit(120s)
  seeds = List<Int>.filled_by(108, i => i) + [156, 207, 610, 1154, 2639, 4498, 2794, 3151, 4104]
  seed = each(seeds)
  scene = scene_of(Plan(seed, seed % 12, seed / 12 % 9))
  expect_plain_tips(scene, Land.all[seed % 4])
}
