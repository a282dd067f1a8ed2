// What the eye sees of the ground in one column of the picture. Painting, picking and the check
// that a lie is visible all look through this, so they agree about what a hill hides.
import shading { Vec2, vec2 }
import ./camera
import ./terrain { Spot, Terrain }

const nearest: F32 = 20
pub const farthest: F32 = 700
const step_ratio: F32 = 1.008

// `skyline` is the highest row that the ground has reached, here or nearer to the eye.
type Sample { spot: Spot, row: F32, skyline: F32 }

pub type Profile { samples: List<Sample> }

pub fn Profile.new(terrain: Terrain, column: F32) -> Profile {
  heading = camera.sight_through(vec2(column, 0)).xy()
  var samples = List<Sample>(), depth = nearest, skyline = F32.infinity()
  while depth < farthest {
    spot = terrain.spot(heading * depth)
    row = camera.project(spot.point).y
    skyline = min(skyline, row)
    samples.push(Sample { spot, row, skyline })
    depth *= step_ratio
  }

  Profile { samples }
}

// The nearest ground in a row, or none if the row is in the sky.
pub fn Profile.at(self, row: F32) -> Spot? {
  index = @samples.partition_point(sample => sample.skyline > row)
  (near, far) = (try @samples.get(index - 1), try @samples.get(index))
  share = (near.row - row) / (near.row - far.row)
  Spot {
    point: near.spot.point.mix(far.spot.point, share),
    slope: near.spot.slope.mix(far.spot.slope, share),
  }
}

pub fn ground_at(terrain: Terrain, point: Vec2) -> Spot? { Profile(terrain, point.x).at(point.y) }

// Whether no nearer hill stands between the eye and a spot.
pub fn is_in_sight(terrain: Terrain, spot: Spot) -> Bool {
  seen = ground_at(terrain, camera.project(spot.point)) else return false
  (seen.point - spot.point).length() < 0.5
}
