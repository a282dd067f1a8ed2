import shading { Vec2, direction, vec2 }
import ../world/sun { Sun }
import ../world/terrain { Terrain }
import ./samples { figure_at, sun_ahead }

// A mast is 7.2 meters tall, so its honest shadow runs 36 meters toward the eye.
fn has_tip_at(lie: Lie, expected: Vec2) -> Bool {
  honest = Caster { figure: figure_at(:banner_mast, 0, 0), sun: sun_ahead }
  (lie.falsify(honest).tip(Terrain.level()).point.xy() - expected).length() < 0.02
}

expect has_tip_at(Lie { fault: :direction, amount: 30 }, vec2(-18, -31.18))
expect has_tip_at(Lie { fault: :direction, amount: -30 }, vec2(18, -31.18))
expect has_tip_at(Lie { fault: :length, amount: 25 }, vec2(0, -45))
expect has_tip_at(Lie { fault: :length, amount: -25 }, vec2(0, -27))
expect has_tip_at(Lie { fault: :outline, amount: 60 }, vec2(0, -36))

test "a false outline resizes the feature by its amount" (amount: Amount) {
  honest = Caster { figure: figure_at(:ox, 0, 0), sun: sun_ahead }
  expect Lie { fault: :outline, amount }.falsify(honest).figure.feature_size == 100 + amount
}

test "under any camp's sun, a tip moves by the degrees or the percent that's stated" (
  amount: Amount,
  turn: u8,
  lowness: u8,
) {
  sun = Sun { bearing: Int(turn) * 2 - 255, reach: 450 + Int(lowness) / 4 }
  honest = Caster { figure: figure_at(:banner_mast, 0, 0), sun }
  truth = honest.tip(Terrain.level()).point.xy()
  turned = Lie { fault: :direction, amount }.falsify(honest).tip(Terrain.level()).point.xy()
  expect (turned - truth.rotate(direction(-F32(amount).to_radians()))).length() < 0.02
  stretched = Lie { fault: :length, amount }.falsify(honest).tip(Terrain.level()).point.xy()
  expect (stretched - truth * (1 + F32(amount) / 100)).length() < truth.length() * 0.0025
}
