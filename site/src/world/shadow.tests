import ./figure { Kind }

// The sun is straight ahead and the figure is side on to it, so the shadow of the model's point
// (x, z) falls at x, and 5·z meters nearer than the figure.
fn caster(kind: Kind, feature_size: Int = 100) -> Caster {
  foot = Terrain.level().spot(vec2(0, 80))
  Caster {
    figure: Figure { kind, foot, facing: vec2(1, 0), feature_size },
    sun: Sun { bearing: 0, reach: 500 },
  }
}

fn shadow_of(x: F32, z: F32) -> Vec3 { vec3(x, 80 - 5 * z, 0) }

test "a lantern mast's shadow has its pole and its lanterns, with light between them" {
  shadow = Shadow(caster(:lantern_mast))
  expect shadow.covers(shadow_of(0, 4.7))
  expect shadow.covers(shadow_of(1.5, 4.7)) and shadow.covers(shadow_of(-1.5, 4.7))
  expect not shadow.covers(shadow_of(0.7, 4.7))
}

test "a larger feature changes the outline" {
  shadow = Shadow(caster(:lantern_mast, feature_size: 160))
  expect shadow.covers(shadow_of(2.4, 4.7)) and not shadow.covers(shadow_of(1.5, 4.7))
}

test "the buried end of a pole casts no shadow toward the sun" {
  expect not Shadow(caster(:lantern_mast)).covers(shadow_of(0, -0.1))
}

test "a shadow ends at its tip, whatever the size of its feature" {
  source = caster(each(Kind.all), feature_size: each(25, 100, 175))
  (shadow, tip) = (Shadow(source), source.tip(Terrain.level()).point)
  expect shadow.covers(tip + vec3(0, 0.3, 0))
  for step in -60..=60 {
    expect not shadow.covers(vec3(F32(step) / 10, tip.y - 0.4, 0))
  }
}
