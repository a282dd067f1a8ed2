// The painter, which runs as Wasm. It's given the shadows to cast, and isn't told which is false.
import shading { Rgb, black }
import ../rules/camp { Camp }
import ../world/profile { Profile }
import ../world/shadow { Caster }
import ./figures { paint_figure }
import ./ground { ground_color }
import ./land { Land }
import ./light { Light }
import ./shade { Shade }
import ./sky { Sky }
import ./tile { Tile, point_of }

pub data Picture { camp: Camp, casters: List<Caster>, land: Land }

// `pixels` has four bytes for each pixel, as a canvas takes them.
pub data Patch { tile: Tile, pixels: List<u8> }

export fn paint(picture: Picture, tile: Tile) -> Patch {
  light = Light(picture.land, picture.camp.sun)
  var colors = landscape(picture, tile, light)
  for honest in picture.camp.honest_casters() {
    paint_figure(edit colors, tile, light, picture.camp.terrain, honest)
  }

  var pixels = List<u8>()
  for color in colors { pixels.put_le32(color.opaque().to_packed()) }
  Patch { tile, pixels }
}

fn landscape(picture: Picture, tile: Tile, light: Light) -> List<Rgb> {
  shade = Shade(picture.camp.terrain, picture.casters, tile)
  var colors = List.filled(tile.area(), black)
  for x in tile.left..tile.right {
    column = point_of(x, 0).x
    (profile, sky, haze) =
      (Profile(picture.camp.terrain, column), Sky(light, column), light.haze(column))
    for y in tile.top..tile.bottom {
      point = point_of(x, y)
      colors[tile.index(x, y)] = match profile.at(point.y) {
        some(spot) => ground_color(light, spot, haze, shade.at(x, y))
        none => sky.color(point)
      }
    }
  }

  colors
}
