import ./bounds { Bounds }
import ./terrain { Terrain }

// The width and the height of some parts, seen from the side.
fn span(parts: [Part]) -> Vec2 {
  corners = parts.flat_map(part => part.corners())
  Bounds { low, high } = Bounds.around(corners.map(corner => vec2(corner.x, corner.z)))
  high - low
}

test "a feature's width, height or both change by the percent given, and the rest stays put" {
  (kind, feature_size) = (each(Kind.all), each(25, 70, 130, 175))
  honest = Figure { kind, foot: Terrain.level().spot(vec2(0, 80)), facing: vec2(1, 0) }
  (before, after) = (honest.parts(), Figure { ..honest, feature_size }.parts())
  body_count = kind.model().body.size
  expect after[..body_count] == before[..body_count]

  (was, now) = (span(before[body_count..]), span(after[body_count..]))
  percents = [now.x / was.x, now.y / was.y].map(ratio => (ratio * 100).round())
  expect percents.has(F32(feature_size))
  expect percents.all(percent => percent == F32(feature_size) or percent == 100)
}
