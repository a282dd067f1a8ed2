import ./figure { Kind }
import ./parts { Solid }

// The sun is straight ahead and the figure is side on to it, so the shadow of the model's point
// (x, z) falls at x, and 5·z meters nearer than the figure.
fn caster(kind: Kind, feature_size: Int = 100) -> Caster {
  foot = Terrain.level().spot(vec2(0, 80))
  Caster {
    figure: Figure { kind, foot, facing: vec2(1, 0), feature_size },
    sun: Sun { bearing: 0, reach: 500 },
  }
}

fn shadow_of(x: F32, z: F32) -> Vec3 { vec3(x, 80 - 5 * z, 0) }

test "a lantern mast's shadow has its pole and its lanterns, with light between them" {
  shadow = Shadow(caster(:lantern_mast))
  expect shadow.covers(shadow_of(0, 4.7))
  expect shadow.covers(shadow_of(1.5, 4.7)) and shadow.covers(shadow_of(-1.5, 4.7))
  expect not shadow.covers(shadow_of(0.7, 4.7))
}

test "a larger feature changes the outline" {
  shadow = Shadow(caster(:lantern_mast, feature_size: 160))
  expect shadow.covers(shadow_of(2.4, 4.7)) and not shadow.covers(shadow_of(1.5, 4.7))
}

test "the buried end of a pole casts no shadow toward the sun" {
  expect not Shadow(caster(:lantern_mast)).covers(shadow_of(0, -0.1))
}

test "a shadow ends at its tip, whatever the size of its feature" {
  source = caster(each(Kind.all), feature_size: each(25, 100, 175))
  (shadow, tip) = (Shadow(source), source.tip(Terrain.level()).point)
  expect shadow.covers(tip + vec3(0, 0.3, 0))
  for step in -60..=60 {
    expect not shadow.covers(vec3(F32(step) / 10, tip.y - 0.4, 0))
  }
}

// A Shadow skips most parts by their bounds, and the model tries every one.
test "under any sun, a shadow covers just the ground from which a ray to the sun meets a part" {
  sun = Sun { bearing: each(-580, 0, 240), reach: each(180, 820) }
  figure = Figure { ..caster(each(Kind.all), feature_size: 175).figure, facing: vec2(0.8, 0.6) }
  (shadow, solids) = (Shadow(Caster { figure, sun }), figure.parts().map(part => Solid(part)))
  var covered = 0
  for across in -20..=20 {
    for height in 0..40 {
      away = sun.heading() * (F32(height) / 5 / sun.slope())
      from = Vec3.of(vec2(0, 80) + sun.heading().perpendicular() * (F32(across) / 4.1) - away, 0)
      is_hidden = solids.any(solid => solid.hit(Ray { from, along: sun.direction() }) is not none)
      expect shadow.covers(from) == is_hidden
      if is_hidden { covered += 1 }
    }
  }

  expect covered > 50
}
