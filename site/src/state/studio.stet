// Finds and paints scenes in workers. The next camp is painted while the last is being reviewed.
import browser
import shading { Vec2 }
import worker
import ../paint/boxes { Boxes }
import ../paint/land { Land }
import ../paint/mending { true_outline }
import ../paint/picture { Picture, paint }
import ../paint/tile { whole_canvas }
import ../rules/plan { Plan }
import ../rules/puzzle { Puzzle }
import ./session

const strip_count = 8
pub const retry_time = 3s

// The pixels aren't kept in a canvas, which a browser may wipe at any time.
pub data Strip { left: Int, image: ImageData }
pub data Painting { puzzle: Puzzle, strips: List<Strip>, outline: List<Vec2>, boxes: Boxes }

pub fn Painting.draw(self, pen: CanvasRenderingContext2D) {
  for strip in @strips { pen.put_image_data(strip.image, strip.left, 0) }
}

var paintings: List<Painting> = []
pub var is_stuck = false

// This is none until the camp that's in view has been painted.
pub live painting = @paintings.first_where(it => it.puzzle.plan == session.current.plan())

live wanted: Plan? = if @painting is none {
  session.current.plan()
} else {
  session.current.next_plan()
}

task paint_wanted {
  restart on @wanted

  plan = @wanted else return
  while not @paintings.any(it => it.puzzle.plan == plan) {
    if await painting_of(plan) is some(finished) {
      @paintings.retain(it => it.puzzle.plan == session.current.plan())
      @paintings.push(finished)
      @is_stuck = false
    } else {
      @is_stuck = true
      await sleep(retry_time)
    }
  }
}

// Returns none if a worker couldn't be loaded.
fn painting_of(plan: Plan) -> Painting? {
  puzzle = try await worker.run(() => Puzzle(plan))
  scene = puzzle.scene
  picture = Picture { camp: scene.camp, casters: scene.casters(), land: land_of(plan) }

  // The boxes take longest, so they start first, and the other workers share out the rest.
  ((boxes, outline), patches) = await all(
    () => await all(
      () => await worker.run(() => Boxes(scene)),
      () => await worker.run(() => true_outline(scene)),
    ),
    () => await all_of(whole_canvas.strips(strip_count), strip => {
      await worker.run(() => paint(picture, strip))
    }),
  )

  var strips = List<Strip>()
  for painted in patches {
    patch = try painted
    strips.push(Strip { left: patch.tile.left, image: ImageData(patch.pixels, patch.tile.width()) })
  }

  Painting { puzzle, strips, outline: try outline, boxes: try boxes }
}

pub fn land_of(plan: Plan) -> Land { Land.all[plan.stop % Land.all.size] }
