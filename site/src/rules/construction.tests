import ../world/sun { Sun }

// A line from a tip on the ground, which passes this far to one side of the sun's middle.
fn passing(sun: Vec2, tip: Vec2, miss: F32) -> Construction {
  (toward, sine) = ((sun - tip).normalize_or_zero(), miss / (sun - tip).length())
  heading = toward * (1 - sine * sine).sqrt() + toward.perpendicular() * sine
  Construction { foot: tip, peak: tip + heading * 150, tip, sun }
}

// These are the farthest that a camp's sun goes each way.
fn each_sun() -> Vec2 {
  camera.sun_position(Sun { bearing: each(-240, 40, 240), reach: each(450, 510) })
}

fn each_tip() -> Vec2 { vec2(each(50, 800, 1550), each(520, 940)) }

// No scene's false line misses by less than 26, and a circle is drawn 2 units to each side.
test "a line that misses the sun ends in a circle that's plain to see, and is clear of the sun" {
  line = passing(each_sun(), each_tip(), F32(each(-1, 1) * each(26, 30, 36, 44, 49, 60, 200)))
  Circle { center, radius } = line.end_circle()
  expect (center - line.sun).length() - radius - 2 > 24
  expect radius >= 8 and line.heading().cross(center - line.tip).abs() < 0.1
  picture = Bounds { low: vec2(0, 0), high: vec2(1600, 1000) }
  expect picture.grown(-radius - 2).has(center)
}

test "a line that meets the sun ends in a circle round its disc" {
  line = passing(each_sun(), each_tip(), 0)
  expect (line.end_circle().center - line.sun).length() < 0.1 and line.end_circle().radius == 22
}
