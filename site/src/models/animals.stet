import shading { vec3 }
import ../world/parts { Material, Part, ball, box, rod }
import ./model { Feature, Model, at, sides }

pub fn strider() -> Model {
  body = legs(height: 2.8, thickness: 0.24, material: :pale_hide) + [
    ball(at(0, 2.9), vec3(1.5, 0.65, 0.65), :pale_hide),
    ball(at(-0.2, 3), vec3(0.9, 0.72, 0.64), :red_paint),
    rod(at(1, 2.9), at(2, 3.7), 0.42, :pale_hide, taper: 0.65),
    rod(at(1.93, 3.55), at(2.2, 5.4), 0.28, :pale_hide, taper: 0.65),
    ball(at(2.45, 5.45), vec3(0.58, 0.25, 0.28), :pale_hide),
    rod(at(-1.4, 3.1), at(-1.95, 1.9), 0.12, :dark_hide, taper: 0.5),
    rod(at(2.25, 5.5), at(1.9, 6.1), 0.18, :red_paint, taper: 0.5),
  ]
  pack: List<Part> = [
    box(at(-0.2, 3.85), vec3(0.8, 0.6, 0.35), :teal_paint),
    ball(at(-0.2, 4.4), vec3(0.65, 0.6, 0.38), :red_cloth),
  ]
  Model {
    body,
    feature: Feature { parts: pack, anchor: at(-0.1, 3.5), growth: at(1, 1) },
    peak: at(1.9, 6.1),
  }
}

pub fn ox() -> Model {
  body = legs(height: 1.6, thickness: 0.38, material: :dark_hide) + [
    ball(at(0, 1.95), vec3(1.8, 0.85, 0.85), :dark_hide),
    rod(at(1.2, 2.1), at(2.2, 2.7), 0.62, :dark_hide, taper: 0.7),
    ball(at(2.5, 2.7), vec3(0.75, 0.42, 0.45), :dark_hide),
    rod(at(-1.7, 2.2), at(-2.3, 1), 0.13, :dark_hide, taper: 0.6),
    rod(at(2.4, 2.9), at(3, 3.8), 0.2, :iron, taper: 0.8),
    rod(at(3, 3.75), at(2.7, 4.9), 0.17, :iron, taper: 0.5),
    rod(at(2.2, 2.9), at(1.65, 3.6), 0.2, :iron, taper: 0.8),
    rod(at(1.65, 3.55), at(1.85, 4.5), 0.17, :iron, taper: 0.5),
  ]
  hump: List<Part> = [ball(at(-0.15, 2.85), vec3(0.95, 0.65, 0.9), :pale_hide)]
  Model {
    body,
    feature: Feature { parts: hump, anchor: at(0.1, 2.5), growth: at(1, 1) },
    peak: at(2.7, 4.9),
  }
}

// Four legs in the middle of a stride, so that each has a shadow of its own.
fn legs(height: F32, thickness: F32, material: Material) -> List<Part> {
  var pieces = List<Part>()
  for end in sides {
    for side in sides {
      (x, y, stride) = (end * 0.95, side * 0.36, end * side * 0.42)
      knee = vec3(x + stride * 0.7 + end * 0.1, y, height / 2)
      pieces.push(rod(vec3(x, y, height), knee, thickness, material, taper: 0.6))
      pieces.push(rod(knee + at(0, 0.1), vec3(x + stride, y, -0.3), thickness * 0.6, material))
    }
  }

  pieces
}
