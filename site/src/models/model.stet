import shading { Vec3, vec3 }
import ../world/frame { Frame }
import ../world/parts { Part }

// A model stands on the origin and faces along x. `peak` is its highest point, whose shadow is the
// shadow's tip.
pub data Model { body: List<Part>, feature: Feature, peak: Vec3 }

// The piece of a model that a false outline gets wrong. It grows from `anchor`, along each axis
// for which `growth` is 1.
pub data Feature { parts: List<Part>, anchor: Vec3, growth: Vec3 }

pub fn Feature.resized(self, percent: Int) -> List<Part> {
  scale = vec3(1, 1, 1) + @growth * (F32(percent) / 100 - 1)
  frame = Frame.sized(@anchor - @anchor.times(scale), scale)
  @parts.map(part => part.moved(frame))
}

// A point on a model's middle plane.
pub fn at(x: F32, z: F32) -> Vec3 { vec3(x, 0, z) }

pub const sides: [F32] = [-1, 1]
