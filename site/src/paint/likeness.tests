// Checks that true and false shadows are painted alike, by comparing both with a slow model that
// has one color and one blur.
import ../rules/finding { scene_of }
import ../rules/lie { Fault, Lie }
import ../rules/plan { Plan, hardest_level, lie_size }
import ../rules/scene { Scene }
import ../world/camera
import ../world/profile { Profile }
import ../world/shadow { Shadow }
import ../world/silhouette { Body }
import ./ground { ground_color }
import ./land { Land }
import ./light { Light }
import ./pixels { painted }
import ./tile { Tile, point_of, whole_canvas }

// Each of the nine pixels round this one is tried at four heights, and the nearer ones count more.
fn darkness(shadows: [Shadow], three_columns: [Profile], y: Int) -> F32 {
  var total = 0
  for i, profile in three_columns {
    for down in -1..=1 {
      for quarter in 0..4 {
        spot = profile.at((F32(y + down) + (F32(quarter) + 0.5) / 4) * (1 / 1.5)) else continue
        if shadows.any(shadow => shadow.covers(spot.point)) {
          total += [1, 2, 1][i] * [1, 2, 1][down + 1]
        }
      }
    }
  }

  F32(total) / 64
}

// Compares one column of pixels with the model, and returns how dark each of them is.
fn checked_column(scene: Scene, land: Land, column: Tile) -> List<F32> {
  (camp, x) = (scene.camp, column.left)
  (light, shadows) = (Light(land, camp.sun), scene.casters().map(caster => Shadow(caster)))
  profiles = [x - 1, x, x + 1].map(at => Profile(camp.terrain, point_of(at, 0).x))
  bodies = camp.figures.map(figure => Body(figure).bounds().grown(1))
  var shades = List<F32>()
  for row, pixel in painted(camp, scene.casters(), column, land: land) {
    (y, point) = (column.top + row, point_of(x, column.top + row))
    if bodies.any(body => body.has(point)) { continue }
    spot = profiles[1].at(point.y) else continue
    shade = darkness(shadows, profiles, y)
    expect pixel == ground_color(light, spot, light.haze(point.x), shade).opaque().to_packed()
    shades.push(shade)
  }

  shades
}

test "on rolling ground, every kind of false shadow has the color and the blur of the true ones" {
  set_time_limit(120s)
  (fault, level) = (each(Fault.all), each(0, hardest_level))
  lie = Lie { fault, amount: each(-1, 1) * lie_size(fault, level) }
  scene = scene_of(Plan { ..Plan(Int(fault), 0, level), lie })
  land = Land.all[(Int(fault) + level / 8) % 4]
  for i, caster in scene.casters() {
    (region, spine) =
      (whole_canvas.within(caster.extent(scene.camp.terrain)), caster.spine(scene.camp.terrain))
    var shades = List<F32>()
    for step in 2..16 by if i == scene.liar { 1 } else { 4 } {
      x = (camera.project(spine[step].point).x * 1.5).to_int_clamped(0, 2399)
      shades.append(checked_column(scene, land, Tile { ..region, left: x, right: x + 1 }))
    }

    // The columns met this shadow's inside, its edge and the lit ground.
    expect shades.has(1) and shades.any(shade => 0 < shade < 1) and shades.has(0)
  }
}
