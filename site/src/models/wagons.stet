import math { pi }
import shading { cos, sin, vec3 }
import ../world/parts { Material, Part, ball, box, hoop, rod, sheet }
import ./model { Feature, Model, at, sides }

pub fn covered_wagon() -> Model {
  body = chassis(:timber) + [
    rod(at(2.1, 1.6), at(2.4, 5), 0.1, :timber),
    ball(at(2.4, 5), vec3(0.26, 0.26, 0.3), :flame),
    rod(at(2, 1.2), at(3.3, 0.1), 0.07, :timber),
  ]
  var hood: List<Part> = [rod(at(-1.9, 2.5), at(1.4, 2.5), 1.1, :teal_cloth)]
  for rib in 0..4 {
    x = F32(rib) * 1.07 - 1.93
    hood.push(rod(at(x, 2.5), at(x + 0.15, 2.5), 1.15, :canvas))
  }

  Model {
    body,
    feature: Feature { parts: hood, anchor: at(0, 2.1), growth: at(0, 1) },
    peak: at(2.4, 5.3),
  }
}

pub fn house_wagon() -> Model {
  var body = chassis(:red_paint) + [
    box(at(0, 2.4), vec3(1.8, 0.9, 0.6), :teal_paint),
    box(at(0, 3.05), vec3(2.1, 1.1, 0.08), :red_paint),
    rod(at(1.65, 3), at(1.65, 5), 0.17, :iron),
    rod(at(1.65, 4.9), at(1.65, 5.4), 0.42, :iron, taper: 0.2),
  ]
  for side in sides {
    body.push(box(at(side * 0.85, 2.45), vec3(0.27, 0.93, 0.27), :flame))
  }

  dome: List<Part> = [ball(at(-0.6, 3.45), vec3(1.1, 0.9, 0.85), :red_paint)]
  Model {
    body,
    feature: Feature { parts: dome, anchor: at(-0.4, 3.1), growth: at(1, 1) },
    peak: at(1.65, 5.4),
  }
}

pub fn sail_wagon() -> Model {
  body = chassis(:teal_paint) + [
    rod(at(1, 1.6), at(1, 6.2), 0.12, :timber),
    ball(at(1, 6.2), vec3(0.22, 0.22, 0.2), :red_paint),
    sheet(at(1.25, 2.3), at(2.5, 2.1), at(1.15, 5.2), :teal_cloth),
  ]
  sail: List<Part> = [
    sheet(at(0.9, 2.5), at(-1.9, 2.6), at(0.9, 5.9), :red_cloth),
    rod(at(1, 2.5), at(-2, 2.6), 0.07, :timber),
  ]
  Model {
    body,
    feature: Feature { parts: sail, anchor: at(1, 2.5), growth: at(1, 0) },
    peak: at(1, 6.4),
  }
}

fn chassis(material: Material) -> List<Part> {
  var pieces: List<Part> = [box(at(0, 1.6), vec3(2.1, 0.95, 0.27), material)]
  for end in sides {
    for side in sides { pieces.append(wheel(end * 1.3, side * 1.1)) }
  }

  pieces
}

fn wheel(x: F32, y: F32) -> List<Part> {
  hub = vec3(x, y, 0.85)
  spokes = List.filled_by(3, i => {
    angle = F32(i) * pi / 3 + x
    spoke = at(cos(angle), sin(angle)) * 0.8
    rod(hub - spoke, hub + spoke, 0.055, :pale_hide)
  })

  spokes + [hoop(hub, 0.9, :iron)]
}
