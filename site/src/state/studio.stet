// Finds and paints scenes in workers. The next camp is painted while the last is being reviewed.
import browser
import shading { Vec2 }
import worker
import ../paint/land { Land }
import ../paint/mending { true_outline }
import ../paint/picture { Picture, paint }
import ../paint/tile { pixels_across, pixels_down, whole_canvas }
import ../rules/plan { Plan }
import ../rules/puzzle { Puzzle }
import ./session

const strip_count = 8
pub const retry_time = 3s

pub data Painting { puzzle: Puzzle, image: OffscreenCanvas, outline: List<Vec2> }

var paintings: List<Painting> = []
pub var is_stuck = false

// This is none until the camp that's in view has been painted.
pub live painting = @paintings.first_where(it => it.puzzle.plan == session.current.plan())

live wanted: Plan? = if @painting is none {
  session.current.plan()
} else {
  session.current.next_plan()
}

task paint_wanted {
  restart on @wanted

  plan = @wanted else return
  while not @paintings.any(it => it.puzzle.plan == plan) {
    if await painting_of(plan) is some(finished) {
      @paintings.retain(it => it.puzzle.plan == session.current.plan())
      @paintings.push(finished)
      @is_stuck = false
    } else {
      @is_stuck = true
      await sleep(retry_time)
    }
  }
}

// Returns none if a worker couldn't be loaded.
fn painting_of(plan: Plan) -> Painting? {
  puzzle = try await worker.run(() => Puzzle(plan))
  scene = puzzle.scene
  picture = Picture { camp: scene.camp, casters: scene.casters(), land: land_of(plan) }
  image = OffscreenCanvas(pixels_across, pixels_down)
  pen = try image.get_context("2d")
  strips = await all_of(whole_canvas.strips(strip_count), strip => {
    await worker.run(() => paint(picture, strip))
  })

  for strip in strips {
    patch = try strip
    pen.put_image_data(ImageData(patch.pixels, patch.tile.width()), patch.tile.left, patch.tile.top)
  }

  outline = try await worker.run(() => true_outline(scene))
  Painting { puzzle, image, outline }
}

pub fn land_of(plan: Plan) -> Land { Land.all[plan.stop % Land.all.size] }
