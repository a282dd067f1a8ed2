import ../rules/finding { generated_scene }
import ../rules/lie { Fault, Lie }
import ../rules/samples { figure_at, level_camp }
import ../world/sun { Sun }
import ./pixels { painted }

// The sail's foot is 2.5 meters up, so the shadows of the wheels and the deck lie above row 870.
test "where a false shadow has the true one's shape, its color and its edges are the same" {
  camp = level_camp([figure_at(:sail_wagon, 0, 80)])
  told = Lie { fault: :outline, amount: 60 }.falsify(camp.honest_casters()[0])
  deck = Tile { left: 1100, top: 800, right: 1300, bottom: 870 }
  sail = Tile { ..deck, top: 870, bottom: 1000 }
  expect painted(camp, [told], deck) == painted(camp, camp.honest_casters(), deck)
  expect painted(camp, [told], deck) != painted(camp, [], deck)
  expect painted(camp, [told], sail) != painted(camp, camp.honest_casters(), sail)
}

// Row 1000 crosses only the bare pole of this mast's shadow. The sun is placed so that a turned
// shadow runs straight down the picture too, since a slanted edge would seem wider along a row.
test "every kind of shadow is fully dark inside, and fades over two or three pixels" {
  camp = level_camp([figure_at(:lantern_mast, 0, 70)])
  honest = camp.honest_casters()[0]
  lie = Lie { fault: each(Fault.all), amount: each(-15, 15) }
  bearing = if lie.fault == :direction { -10 * lie.amount } else { 0 }
  caster = each(honest, lie.falsify(Caster { ..honest, sun: Sun { ..camp.sun, bearing } }))
  shade = Shade(camp.terrain, [caster], Tile { left: 900, top: 1000, right: 1500, bottom: 1001 })
  row = List.filled_by(600, i => shade.at(900 + i, 1000))
  expect row.count(darkness => darkness == 1) >= 3
  expect 4 <= row.count(darkness => 0.05 < darkness < 0.95) <= 6
}

test "tiles join without a seam" {
  camp = level_camp([figure_at(:ox, 0, 80)])
  whole = Tile { left: 1190, top: 400, right: 1230, bottom: 950 }
  cut = each(500, 790, 880)
  upper = painted(camp, camp.honest_casters(), Tile { ..whole, bottom: cut })
  lower = painted(camp, camp.honest_casters(), Tile { ..whole, top: cut })
  expect upper + lower == painted(camp, camp.honest_casters(), whole)
}

test "no shadow is cut off at the edge of the region that's searched for it" {
  set_time_limit(120s)
  lie = Lie { fault: each(Fault.all), amount: 40 }
  scene = generated_scene(each(0..3), 6, lie)
  shadows =
    scene.casters().map(caster => (shadow.Shadow(caster), caster.extent(scene.camp.terrain)))
  for x in 0..2400 by 6 {
    profile = Profile(scene.camp.terrain, point_of(x, 0).x)
    for y in 500..1500 by 6 {
      spot = profile.at(point_of(x, y).y) else continue
      for (shadow, extent) in shadows {
        expect extent.has(point_of(x, y)) or not shadow.covers(spot.point)
      }
    }
  }
}
