// The rolling ground is a sum of a few long waves, whose crests meander.
import math { tau }
import random { Rng }
import shading { Vec2, Vec3, cos, direction, sin, vec2 }
import ./chance { between, either_sign }
import ./sun { Sun }

const meander_frequency: F32 = 0.085

pub data Wave { frequency: Vec2, amplitude: F32, phase: F32, meander: F32 }

pub data Terrain { waves: List<Wave>, across_sun: Vec2 }

// A place on the ground. `slope` is the rise for each meter along x and along y.
pub data Spot { point: Vec3, slope: Vec2 }

pub fn Terrain.level() -> Terrain { Terrain { waves: [], across_sun: vec2(1, 0) } }

// Each wave has a length in meters, and a share of the sun's slope. The shares add up to less than
// one, so no hill is steep enough to hide the sun, and every shadow belongs to an object.
const swells: [(F32, F32)] = [(23, 0.42), (41, 0.27), (13, 0.16), (75, 0.12)]

pub fn Terrain.rolling(edit rng: Rng, sun: Sun) -> Terrain {
  var waves = List<Wave>(), side = F32(either_sign(edit rng))
  for (length, share) in swells {
    heading = sun.heading().rotate(direction(side * between(edit rng, 0.6, 1.1)))
    frequency = heading * (tau / (length * between(edit rng, 0.85, 1.2)))
    waves.push(Wave {
      frequency,
      amplitude: share * sun.slope() / frequency.dot(sun.heading()),
      phase: between(edit rng, 0, tau),
      meander: between(edit rng, -1.4, 1.4),
    })

    side = -side
  }

  Terrain { waves, across_sun: sun.heading().perpendicular() }
}

pub fn Terrain.spot(self, at: Vec2) -> Spot {
  // The meander changes only across the sun's rays, so it adds no slope along them.
  sway = at.dot(@across_sun) * meander_frequency
  (bend, bend_slope) = (sin(sway), @across_sun * (cos(sway) * meander_frequency))
  var height: F32 = 0, slope = vec2(0, 0)
  for wave in @waves {
    angle = wave.frequency.dot(at) + wave.phase + wave.meander * bend
    height += wave.amplitude * sin(angle)
    slope += (wave.frequency + bend_slope * wave.meander) * (wave.amplitude * cos(angle))
  }

  Spot { point: Vec3.of(at, height), slope }
}

// How strongly the sun lights a spot, where level ground gets 1.
pub fn Spot.sunlight(self, to_sun: Vec3) -> F32 { 1 - @slope.dot(to_sun.xy()) / to_sun.z }

// Where the shadow of a point in the air falls.
pub fn Terrain.landing(self, from: Vec3, sun: Sun) -> Spot {
  var point = from, step = -sun.direction()
  while step.length() > 0.002 {
    next = point + step
    if next.z > @spot(next.xy()).point.z { point = next } else { step = step * 0.5 }
  }

  @spot(point.xy())
}
