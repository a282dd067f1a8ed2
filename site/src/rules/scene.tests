import ./finding { generated_scene }
import ./lie { Fault }
import ./samples { figure_at, level_camp }

fn is_accepted(x: F32, y: F32, lie: Lie) -> Bool {
  Scene.accept(level_camp([figure_at(:ox, x, y)]), 0, lie) is not none
}

test "a lie that's too small to see is refused" {
  expect is_accepted(0, 70, Lie { fault: :outline, amount: 50 })
  expect not is_accepted(0, 70, Lie { fault: :outline, amount: 5 })
}

test "a false length is refused right under the sun" {
  expect is_accepted(35, 80, Lie { fault: :length, amount: -30 })
  expect not is_accepted(0, 80, Lie { fault: :length, amount: -30 })
}

test "a false shadow may not leave the picture, or cross another" {
  turned = Lie { fault: :direction, amount: 30 }
  expect is_accepted(0, 80, turned) and not is_accepted(-40, 80, turned)
  camp = level_camp([figure_at(:ox, -12, 80), figure_at(:ox, 0, 80)])
  expect Scene.accept(camp, 1, turned) is none
}

test "every honest line meets the sun, and a false direction's or length's misses it" {
  lie = Lie { fault: each(Fault.all), amount: each(-30, 30) }
  scene = generated_scene(each(0..3), 8, lie)
  for i, caster in scene.casters() {
    line = Construction(scene.camp, caster)
    gap = (line.end() - camera.sun_position(scene.camp.sun)).length()
    expect if i == scene.liar and lie.fault != :outline { gap > 22 } else { gap < 1 }
  }
}

test "a false shadow that's seen edge on is refused, though the true one would be plain" {
  expect is_accepted(30, 90, Lie { fault: :direction, amount: 10 })
  expect not is_accepted(30, 90, Lie { fault: :direction, amount: -34 })
}
