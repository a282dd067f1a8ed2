// A part is one colored shape in a model.
import shading { Rgb, Vec3, srgb, vec3 }
import ./frame { Frame }
import ./shapes { Hit, Ray, Shape }

// `sheer` is how much of the sun shines through, and `glow` is light of its own.
pub table Material | color: Rgb     | sheer: F32 | glow: F32 {
  timber           | srgb(0x6b4636) | 0          | 0
  iron             | srgb(0x3a2c38) | 0          | 0
  teal_paint       | srgb(0x2f9a9a) | 0          | 0
  red_paint        | srgb(0xb8403c) | 0          | 0
  canvas           | srgb(0xf5e6cf) | 0.45       | 0
  red_cloth        | srgb(0xe0402f) | 0.6        | 0
  teal_cloth       | srgb(0x22b0c0) | 0.5        | 0
  pale_hide        | srgb(0xb98a68) | 0          | 0
  dark_hide        | srgb(0x6a5064) | 0          | 0
  flame            | srgb(0xffd98a) | 0          | 1.5
}

pub data Part { shape: Shape, frame: Frame, material: Material }

pub fn ball(center: Vec3, radii: Vec3, material: Material) -> Part {
  Part { shape: :ball, frame: Frame.sized(center, radii), material }
}

pub fn box(center: Vec3, half_size: Vec3, material: Material) -> Part {
  Part { shape: :box, frame: Frame.sized(center, half_size), material }
}

// A round bar, whose radius at the far end is `taper` times that at the near one.
pub fn rod(from: Vec3, to: Vec3, radius: F32, material: Material, taper: F32 = 1) -> Part {
  z = (to - from) * 0.5
  x = (z.unit_perpendicular() else panic("a rod needs a length")) * radius
  frame = Frame { origin: from + z, x, y: z.normalize_or_zero().cross(x), z }
  Part { shape: :cone(taper), frame, material }
}

// A thin triangle that faces sideways.
pub fn sheet(a: Vec3, b: Vec3, c: Vec3, material: Material) -> Part {
  frame = Frame { origin: b.mix(c, 0.5), x: (b - a) * 0.5, y: vec3(0, 0.02, 0), z: (c - a) * 0.5 }
  Part { shape: :wedge, frame, material }
}

// It faces sideways.
pub fn hoop(center: Vec3, radius: F32, material: Material) -> Part {
  frame = Frame {
    origin: center,
    x: vec3(radius, 0, 0),
    y: vec3(0, 0, radius),
    z: vec3(0, 0.07, 0),
  }

  Part { shape: :hoop, frame, material }
}

pub fn Part.moved(self, frame: Frame) -> Part { Part { ..self, frame: frame.around(@frame) } }

// The corners of a box that holds the part.
pub fn Part.corners(self) -> List<Vec3> {
  List.filled_by(8, i => {
    @frame.place(vec3(F32(i % 2), F32(i / 2 % 2), F32(i / 4)) * 2 - vec3(1, 1, 1))
  })
}

// A part that's ready to have many rays cast at it.
pub type Solid { pub material: Material, shape: Shape, center: Vec3, inward: Frame }

pub fn Solid.new(part: Part) -> Solid {
  Solid {
    material: part.material,
    shape: part.shape,
    center: part.frame.origin,
    inward: part.frame.inverse(),
  }
}

pub fn Solid.hit(self, ray: Ray) -> Hit? {
  // Starting beside the part keeps a thin rod precise when it's seen from far away.
  skipped = (@center - ray.from).dot(ray.along) / ray.along.length_squared()
  inner = Ray { from: @inward.turn(ray.at(skipped) - @center), along: @inward.turn(ray.along) }
  Hit { distance, normal } = try @shape.entry(inner)
  if skipped + distance <= 0 { return none }
  outward = vec3(@inward.x.dot(normal), @inward.y.dot(normal), @inward.z.dot(normal))
  Hit { distance: skipped + distance, normal: outward.normalize_or_zero() }
}
