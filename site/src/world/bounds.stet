import shading { Vec2, vec2 }

// An upright rectangle.
pub data Bounds { low: Vec2, high: Vec2 }

pub fn Bounds.around(points: [Vec2]) -> Bounds {
  far = vec2(F32.infinity(), F32.infinity())
  var bounds = Bounds { low: far, high: -far }
  for point in points { bounds = bounds.joined(Bounds { low: point, high: point }) }
  bounds
}

pub fn Bounds.joined(self, other: Bounds) -> Bounds {
  Bounds { low: @low.min(other.low), high: @high.max(other.high) }
}

pub fn Bounds.grown(self, margin: F32) -> Bounds {
  Bounds { low: @low - vec2(margin, margin), high: @high + vec2(margin, margin) }
}

pub fn Bounds.has(self, point: Vec2) -> Bool {
  @low.x <= point.x <= @high.x and @low.y <= point.y <= @high.y
}

pub fn Bounds.overlaps(self, other: Bounds) -> Bool {
  @low.x <= other.high.x
    and other.low.x <= @high.x
    and @low.y <= other.high.y
    and other.low.y <= @high.y
}
