// Moves the false shadow between the lie and the truth.
import worker
import ../paint/difference { changed_ground }
import ../paint/mending { Step, casters_at, last_step, swept_tile }
import ../paint/picture { Patch, Picture, paint }
import ../paint/tile { Tile }
import ./session
import ./studio

const step_time = 50ms

// There's a frame for each step. They're painted while the player hunts.
var frames: List<Patch> = []
pub var step: Step = 0
pub var shows_truth = false
var was_chosen = false

// The ground that a false outline changed. It's found while the player hunts, since a camp that
// took longer to appear would tell what kind of lie it held.
pub var fill: List<Tile> = []

pub live frame = @frames.get(@step)

pub fn show(is_truth: Bool) {
  @was_chosen = true
  @shows_truth = is_truth
}

task paint_frames {
  restart on studio.painting?.puzzle.plan

  (@frames, @step, @shows_truth, @was_chosen) = ([], 0, false, false)
  painting = studio.painting else return
  (scene, land) = (painting.puzzle.scene, studio.land_of(painting.puzzle.plan))
  tile = await until_done(() => await worker.run(() => swept_tile(scene)))
  for next in 0..=last_step {
    picture = Picture { camp: scene.camp, casters: casters_at(scene, next), land }
    patch = await until_done(() => await worker.run(() => paint(picture, tile)))
    @frames.push(patch)
  }
}

task find_fill {
  restart on studio.painting?.puzzle.plan

  @fill = []
  scene = studio.painting?.puzzle.scene else return
  if scene.lie.fault != :outline { return }
  told = scene.false_caster()
  @fill =
    await until_done(() => await worker.run(() => changed_ground(scene.camp, scene.liar, told)))
}

// A job gives none if its worker couldn't be loaded.
fn until_done<R: Owned>(job: fn() -> R?) -> R {
  loop {
    if await job() is some(done) { return done }
    await sleep(studio.retry_time)
  }
}

task move {
  restart on @shows_truth

  while @step != (if @shows_truth { last_step } else { 0 }) {
    await until @frames.size > last_step
    @step += if @shows_truth { 1 } else { -1 }
    await sleep(step_time)
  }
}

// Once the lines are drawn, the shadow goes home and back by itself, unless the player steps in.
task demonstrate {
  run while session.current.phase() == :reviewing and @frames.size > last_step and not @was_chosen

  await sleep(2s)
  @shows_truth = true
  await sleep(1.6s)
  @shows_truth = false
}
