// The painter, which runs as Wasm. It's given the shadows to cast, and isn't told which is false.
import shading { Rgb, black }
import ../rules/camp { Camp }
import ../world/profile { Profile }
import ../world/shadow { Caster }
import ../world/terrain { Terrain }
import ./figures { paint_figure }
import ./ground { ground_color }
import ./land { Land }
import ./light { Light }
import ./shade { Shade }
import ./sky { Sky }
import ./tile { Tile, point_of }

pub data Picture { camp: Camp, casters: List<Caster>, land: Land }

// `pixels` has four bytes for each pixel, as a canvas takes them.
pub data Patch { tile: Tile, pixels: List<u8> }

export fn paint(picture: Picture, tile: Tile) -> Patch {
  paint_shaded(picture.camp, picture.land, Shade(picture.camp.terrain, picture.casters, tile), tile)
}

// The shadows reach the picture only by way of their mask, so none has a color or a blur of its
// own.
pub proof fn only_the_mask_matters(picture: Picture, others: List<Caster>, tile: Tile) {
  spec terrain = picture.camp.terrain
  claim if paint(picture, tile) returns one
      and paint(Picture { ..picture, casters: others }, tile) returns other
      and identical(Shade(terrain, picture.casters, tile), Shade(terrain, others, tile)) {
    identical(one, other)
  }
}

fn paint_shaded(camp: Camp, land: Land, shade: Shade, tile: Tile) -> Patch {
  light = Light(land, camp.sun)
  var colors = landscape(camp.terrain, shade, tile, light)
  for honest in camp.honest_casters() {
    paint_figure(edit colors, tile, light, camp.terrain, honest)
  }

  var pixels = List<u8>()
  for color in colors { pixels.put_le32(color.opaque().to_packed()) }
  Patch { tile, pixels }
}

fn landscape(terrain: Terrain, shade: Shade, tile: Tile, light: Light) -> List<Rgb> {
  var colors = List.filled(tile.area(), black)
  for x in tile.left..tile.right {
    column = point_of(x, 0).x
    (profile, sky, haze) = (Profile(terrain, column), Sky(light, column), light.haze(column))
    for y in tile.top..tile.bottom {
      point = point_of(x, y)
      colors[tile.index(x, y)] = match profile.at(point.y) {
        some(spot) => ground_color(light, spot, haze, shade.at(x, y))
        none => sky.color(point)
      }
    }
  }

  colors
}
