import browser
import random
import site
import ./paint/picture { Picture, paint }
import ./paint/tile { pixels_across, pixels_down, whole_canvas }
import ./rules/lie { Lie }
import ./rules/scene { Scene }

const config = site.Config { wasm: ["site/src/paint/picture"] }

fn draw(canvas: HTMLCanvasElement) {
  pen = canvas.get_context("2d") else return
  var rng = random.new(3)
  scene = Scene.generate(edit rng, 10, Lie { fault: :direction, amount: 15 }) else return
  patch =
    paint(Picture { camp: scene.camp, casters: scene.casters(), land: :rose_dunes }, whole_canvas)
  pen.put_image_data(ImageData(patch.pixels, patch.tile.width()), 0, 0)
}

view Page() {
  <canvas
    width={pixels_across}
    height={pixels_down}
    style.width="100%"
    role="img"
    aria-label="A camp"
    on.mount={draw(element)}
  ></canvas>
}
