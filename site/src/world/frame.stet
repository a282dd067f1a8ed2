import shading { Vec3, vec3 }

// An origin and three axes, which place, turn and stretch whatever is described in them.
pub data Frame { origin: Vec3, x: Vec3, y: Vec3, z: Vec3 }

pub fn Frame.sized(origin: Vec3, size: Vec3) -> Frame {
  Frame { origin, x: vec3(size.x, 0, 0), y: vec3(0, size.y, 0), z: vec3(0, 0, size.z) }
}

pub fn Frame.turn(self, v: Vec3) -> Vec3 { @x * v.x + @y * v.y + @z * v.z }

pub fn Frame.place(self, point: Vec3) -> Vec3 { @origin + @turn(point) }

pub fn Frame.around(self, inner: Frame) -> Frame {
  Frame { origin: @place(inner.origin), x: @turn(inner.x), y: @turn(inner.y), z: @turn(inner.z) }
}

pub fn Frame.inverse(self) -> Frame {
  scale = 1 / @x.dot(@y.cross(@z))
  (a, b, c) = (@y.cross(@z) * scale, @z.cross(@x) * scale, @x.cross(@y) * scale)
  Frame {
    origin: -vec3(a.dot(@origin), b.dot(@origin), c.dot(@origin)),
    x: vec3(a.x, b.x, c.x),
    y: vec3(a.y, b.y, c.y),
    z: vec3(a.z, b.z, c.z),
  }
}
