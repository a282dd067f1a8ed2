import ../world/figure { Figure }
import ../world/terrain { Terrain, Wave }
import ./lie { Lie }
import ./samples { figure_at, level_camp }

const too_long = Lie { fault: :length, amount: 30 }
const wide_sail = Lie { fault: :outline, amount: 50 }

// The first figure is the liar.
fn change(lie: Lie, figures: [Figure]) -> Int {
  camp = level_camp(figures)
  visible_change(camp, 0, lie.falsify(camp.honest_casters()[0]))
}

test "an honest shadow changes nothing" {
  camp = level_camp([figure_at(:ox, 0, 80)])
  expect visible_change(camp, 0, camp.honest_casters()[0]) == 0
}

// The sail gains about 2.6 square meters, and its shadow five times that. The middle of the gain is
// 62 meters away, where a square meter of ground fills 19 · 1000² / 62³ = 80 square units.
test "the change is measured in square units of the picture" {
  expect 950 <= change(wide_sail, [figure_at(:sail_wagon, 0, 80)]) <= 1200
}

test "a change that falls outside the picture doesn't count" {
  expect change(wide_sail, [figure_at(:sail_wagon, 0, 39)]) == 0
  expect change(too_long, [figure_at(:ox, 80, 80)]) == 0
}

test "a change inside another shadow doesn't count" {
  giant = Figure { ..figure_at(:house_wagon, 0, 190), scale: 10 }
  expect change(too_long, [figure_at(:ox, 0, 80)]) > 1000
  expect change(too_long, [figure_at(:ox, 0, 80), giant]) == 0
}

test "a change behind another figure doesn't count" {
  giant = Figure { ..figure_at(:house_wagon, 0, 14), scale: 6 }
  expect change(too_long, [figure_at(:ox, 0, 80), giant]) == 0
}

// The ridge is 45 meters away and 12 high, and the ground is back at its usual height by the ox.
test "a change behind a hill doesn't count" {
  ridge = Wave { frequency: vec2(0, 0.035), amplitude: 12, phase: 0, meander: 0 }
  level = level_camp([figure_at(:ox, 0, 90)])
  hilly = Camp { ..level, terrain: Terrain { ..level.terrain, waves: [ridge] } }
  told = too_long.falsify(level.honest_casters()[0])
  expect visible_change(level, 0, told) > 0 and visible_change(hilly, 0, told) == 0
}

// The ground rises toward the sun by one in eight, so it gets only 37% of the light.
test "a change on a dim slope doesn't count" {
  bank = Wave { frequency: vec2(0, 0.001), amplitude: 125, phase: -0.11, meander: 0 }
  level = level_camp([figure_at(:sail_wagon, 0, 110)])
  dim = Camp { ..level, terrain: Terrain { ..level.terrain, waves: [bank] } }
  told = wide_sail.falsify(level.honest_casters()[0])
  expect visible_change(level, 0, told) > 0 and visible_change(dim, 0, told) == 0
}

// The sail's shadow ends by row 690, and the mast begins below that.
test "a change behind a figure's number doesn't count" {
  (wagon, mast) = (figure_at(:sail_wagon, 0, 80), figure_at(:lantern_mast, 0.3, 29))
  expect Body(mast).bounds().low.y > 690
  wider = Lie { fault: :outline, amount: 90 }
  expect change(wider, [wagon, mast]) < change(wider, [wagon])
}

test "a tip isn't plain if it's a hair, behind another figure, or outside the picture" {
  ox = figure_at(:ox, 0, 80)
  giant = Figure { ..figure_at(:house_wagon, 0, 14), scale: 6 }
  camps = [
    level_camp([ox]),
    level_camp([Figure { ..figure_at(:ox, 0, 200), scale: 0.1 }]),
    level_camp([ox, giant]),
    level_camp([figure_at(:ox, 80, 80)]),
  ]
  expect camps.map(camp => has_plain_tip(camp, camp.honest_casters()[0]))
    == [true, false, false, false]
}
