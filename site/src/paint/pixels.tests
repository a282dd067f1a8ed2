// Reads painted pixels, for the tests of the painter and of the page.
import ../rules/camp { Camp }
import ../world/shadow { Caster }
import ./land { Land }
import ./picture { Picture, paint }
import ./tile { Tile }

pub fn painted(camp: Camp, casters: [Caster], tile: Tile, land: Land = :rose_dunes) -> List<u32> {
  pixels = paint(Picture { camp, casters, land }, tile).pixels
  List.filled_by(tile.area(), i => pixels.load_le32(i * 4))
}

pub fn red(pixel: u32) -> Int { Int(pixel & 0xff) }
