// A figure is one wagon, mast or animal, standing somewhere in a camp.
import json { Json }
import shading { Vec2, Vec3, vec2, vec3 }
import ../models/animals
import ../models/masts
import ../models/model { Model }
import ../models/wagons
import ./frame { Frame }
import ./parts { Part }
import ./terrain { Spot }

pub table Kind  | label: Str      | feature: Str | has_wheels: Bool {
  covered_wagon | "covered wagon" | "hood"       | true
  house_wagon   | "house wagon"   | "dome"       | true
  sail_wagon    | "sail wagon"    | "red sail"   | true
  banner_mast   | "banner mast"   | "banner"     | false
  wind_mast     | "wind mast"     | "wheel"      | false
  lantern_mast  | "lantern mast"  | "crossbar"   | false
  strider       | "strider"       | "pack"       | false
  ox            | "dune ox"       | "hump"       | false
}

pub Kind is Json

fn Kind.model(self) -> Model {
  match self {
    :covered_wagon => wagons.covered_wagon()
    :house_wagon => wagons.house_wagon()
    :sail_wagon => wagons.sail_wagon()
    :banner_mast => masts.banner_mast()
    :wind_mast => masts.wind_mast()
    :lantern_mast => masts.lantern_mast()
    :strider => animals.strider()
    :ox => animals.ox()
  }
}

// `feature_size` is a percentage of the size that the model gives its feature.
pub data Figure { kind: Kind, foot: Spot, facing: Vec2, scale: F32 = 1, feature_size: Int = 100 }

pub fn Figure.parts(self) -> List<Part> {
  (design, placement) = (@kind.model(), @frame())
  (design.body + design.feature.resized(@feature_size)).map(part => part.moved(placement))
}

pub fn Figure.peak(self) -> Vec3 { @frame().place(@kind.model().peak) }

// A wagon follows the slope, so that all of its wheels touch the ground.
fn Figure.frame(self) -> Frame {
  slope = if @kind.has_wheels { @foot.slope } else { vec2(0, 0) }
  (forward, side) = (@facing * @scale, @facing.perpendicular() * @scale)
  Frame {
    origin: @foot.point,
    x: Vec3.of(forward, forward.dot(slope)),
    y: Vec3.of(side, side.dot(slope)),
    z: vec3(0, 0, @scale),
  }
}
