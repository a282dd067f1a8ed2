import math { tau }
import shading { Vec3, cos, direction, sin, vec3 }
import ../world/parts { Part, ball, rod, sheet }
import ./model { Feature, Model, at, sides }

const top: Vec3 = at(0, 7.2)

pub fn banner_mast() -> Model {
  banner: List<Part> = [
    sheet(at(0, 6.6), at(0, 5.2), at(-2.9, 6.1), :red_cloth),
    sheet(at(0, 5.4), at(0, 4.1), at(-2.5, 4.5), :teal_cloth),
  ]
  tent = rod(at(0, -0.3), at(0, 2.3), 1.7, :teal_paint, taper: 0.06)
  Model {
    body: pole() + [tent],
    feature: Feature { parts: banner, anchor: top, growth: at(1, 0) },
    peak: top,
  }
}

pub fn wind_mast() -> Model {
  hub = at(0, 4.1)
  vanes = List.filled_by(6, i => {
    angle = F32(i) * tau / 6
    (leading, trailing) = (at(cos(angle), sin(angle)), at(cos(angle + 0.62), sin(angle + 0.62)))
    sheet(
      hub,
      hub + leading * 1.6,
      hub + trailing * 1.6,
      if i % 2 == 0 { :red_cloth } else { :teal_cloth },
    )
  })

  body = pole() + tripod() + [ball(hub, vec3(0.27, 0.27, 0.27), :red_paint)]
  Model { body, feature: Feature { parts: vanes, anchor: hub, growth: at(1, 1) }, peak: top }
}

pub fn lantern_mast() -> Model {
  var yard: List<Part> = [rod(at(-1.8, 5.8), at(1.8, 5.8), 0.12, :timber)]
  for side in sides {
    x = side * 1.5
    yard.push(rod(at(x, 5), at(x, 5.8), 0.55, :red_paint, taper: 0.1))
    yard.push(ball(at(x, 4.7), vec3(0.38, 0.38, 0.45), :flame))
  }

  Model {
    body: pole() + tripod(),
    feature: Feature { parts: yard, anchor: top, growth: at(1, 0) },
    peak: top,
  }
}

// The knob keeps the tip of so thin a shadow easy to find.
fn pole() -> List<Part> {
  [
    rod(at(0, -0.2), at(0, 7), 0.17, :timber, taper: 0.7),
    ball(at(0, 6.95), vec3(0.3, 0.3, 0.25), :red_paint),
  ]
}

fn tripod() -> List<Part> {
  List.filled_by(
    3,
    i => rod(Vec3.of(direction(F32(i) * tau / 3) * 1.4, -0.4), at(0, 2.2), 0.09, :timber),
  )
}
