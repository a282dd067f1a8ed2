// A figure as it's seen from one place, which is either the eye or the sun.
import shading { Vec2, Vec3, vec2 }
import ./bounds { Bounds }
import ./camera
import ./figure { Figure }
import ./parts { Material, Solid }
import ./shapes { Hit, Ray }

// Each solid is kept with the bounds that it fills in this view, so that most rays can skip it.
pub type Silhouette { pub readonly bounds: Bounds, pieces: List<(Bounds, Solid)> }

pub data Surface { hit: Hit, material: Material }

pub fn Silhouette.new(figure: Figure, flatten: fn(Vec3) -> Vec2) -> Silhouette {
  var whole = Bounds.around([]), pieces = List<(Bounds, Solid)>()
  for part in figure.parts() {
    filled = Bounds.around(part.corners().map(corner => flatten(corner)))
    whole = whole.joined(filled)
    pieces.push((filled, Solid(part)))
  }

  Silhouette { bounds: whole, pieces }
}

// The first surface along a ray. `at` is the point of this view that the ray goes through.
pub fn Silhouette.surface(self, at: Vec2, ray: Ray) -> Surface? {
  if not @bounds.has(at) { return none }
  var nearest: Surface? = none
  for (filled, solid) in @pieces {
    if not filled.has(at) { continue }
    hit = solid.hit(ray) else continue
    if hit.distance < (nearest?.hit.distance else F32.infinity()) {
      nearest = Surface { hit, material: solid.material }
    }
  }

  nearest
}

// A figure as the eye sees it.
pub type Body { seen: Silhouette }

pub fn Body.new(figure: Figure) -> Body { Body { seen: Silhouette(figure, camera.project) } }

pub fn Body.bounds(self) -> Bounds { @seen.bounds }

// The part of the picture that the figure's button covers.
pub fn Body.button(self) -> Bounds { @bounds().grown(4) }

// The room above the figure in which the page shows its number.
pub fn Body.label(self) -> Bounds {
  Bounds { low, high } = @bounds()
  Bounds.around([vec2((low.x + high.x) / 2, low.y - 22)]).grown(18)
}

// A number is a little smaller than the room that's kept for it.
pub fn Body.number(self) -> Bounds { @label().grown(-2) }

// The surface at a point of the picture. Its distance is its depth in meters.
pub fn Body.surface(self, point: Vec2) -> Surface? {
  @seen.surface(point, Ray { from: camera.eye, along: camera.sight_through(point) })
}
