// The picture of the camp, and all that's laid over it.
import browser
import shading { Vec2, vec2 }
import ../paint/tile { pixels_across, pixels_down }
import ../rules/picking { shadow_at, shadow_beside }
import ../rules/scene { Scene }
import ../state/commands
import ../state/panning
import ../state/replay
import ../state/scrolling
import ../state/session
import ../state/studio { Painting }
import ../state/zooming
import ../world/bounds { Bounds }
import ../world/camera
import ../world/figure { Figure }
import ../world/silhouette { Body }
import ./lines { Lines }
import ./words

pub view Stage() {
  // A new camp needs the whole picture, and so does a verdict, whose lines run to the sun. In a
  // short window, the page will have scrolled down to one of the panel's buttons.
  task show_whole_picture {
    restart on session.current.phase(), studio.painting?.puzzle.plan

    zooming.show_all()
    await next_draw()
    scrolling.scroll_to_stage()
  }

  <div class="stage" id={scrolling.stage_id}>
    if studio.painting is some(painting) {
      <zooming.Frame key={painting.puzzle.plan}><Camp painting={painting}/></zooming.Frame>
      <button
        class="small closer"
        disabled={commands.box_of_interest() is none}
        on.click={commands.look_closer()}
      >
        "Look closer"
      </button>
    } else {
      <p class="traveling" role="status">
        if studio.is_stuck {
          "The camp couldn't be painted. Trying again…"
        } else {
          "On the way to {words.camp_name(session.current, session.current.plan().stop)}…"
        }
      </p>
    }
  </div>
}

// The sky over the last camp.
pub view Vista() {
  <div class="vista" aria-hidden="true">
    if studio.painting is some(painting) {
      <canvas
        width={pixels_across}
        height={pixels_across / 5}
        on.mount={show_still(element, painting)}
      ></canvas>
    }
  </div>
}

view Camp(painting: Painting) {
  <div class="camp">
    <div role="presentation" on.click={pick_shadow(painting.puzzle.scene, event)}>
      <canvas
        width={pixels_across}
        height={pixels_down}
        role="img"
        aria-label="A caravan camp on rolling ground, with long shadows under a low sun"
        on.mount={await show(element, painting)}
      ></canvas>
    </div>
    <Lines scene={painting.puzzle.scene} true_outline={painting.outline}/>
    for i, figure in painting.puzzle.scene.camp.figures key i {
      <Marker scene={painting.puzzle.scene} index={i} figure={figure}/>
    }
  </div>
}

// A browser that has lost a canvas hands it back empty.
fn show_still(canvas: HTMLCanvasElement, painting: Painting) {
  pen = canvas.get_context("2d") else return
  painting.draw(pen)
  canvas.on_contextrestored(_ => painting.draw(pen))
}

fn show(canvas: HTMLCanvasElement, painting: Painting) {
  show_still(canvas, painting)
  pen = canvas.get_context("2d") else return
  canvas.on_contextrestored(_ => draw_replay(pen))
  loop {
    drawn = replay.step
    await until replay.step != drawn
    draw_replay(pen)
  }
}

fn draw_replay(pen: CanvasRenderingContext2D) {
  patch = replay.frame else return
  pen.put_image_data(ImageData(patch.pixels, patch.tile.width()), patch.tile.left, patch.tile.top)
}

fn pick_shadow(scene: Scene, event: PointerEvent) {
  point = point_within(Bounds { low: vec2(0, 0), high: vec2(camera.width, camera.height) }, event)
  if shadow_at(scene.camp.terrain, scene.casters(), point) is some(figure) {
    session.choose(figure)
  }
}

// The point of the picture that was clicked, in an element that covers this part of it.
fn point_within(part: Bounds, click: PointerEvent) -> Vec2 {
  size = part.high - part.low
  part.low + vec2(F32(click.x / click.width) * size.x, F32(click.y / click.height) * size.y)
}

// A button lies over each figure, for the pointer and the keyboard alike.
view Marker(scene: Scene, index: Size, figure: Figure) {
  live bounds = Body(figure).button()

  // The button is a box, so another figure's shadow may show through it. A key's click, or one on
  // the number, always means this figure.
  fn meant_by(click: PointerEvent) -> Size {
    if click.click_count == 0 or not click.target_is_self { return index }
    point = point_within(@bounds, click)
    shadow_beside(figure, scene.camp.terrain, scene.casters(), point) else index
  }

  fn pick(click: PointerEvent) {
    session.choose(meant_by(click))
    if click.click_count == 0 { panning.bring_into_view(figure) }
  }

  // A click or a tap gives the focus too, but only the keyboard's is visible.
  fn follow_focus() {
    if document.query_selector(".marker:focus-visible") is not none {
      panning.bring_into_view(figure)
    }
  }

  <button
    class="plain marker"
    aria-label="{index + 1}: {figure.kind.label}"
    class.liar={session.current.verdict()?.liar == index}
    class.accused={session.current.verdict()?.accused == index}
    aria-pressed={session.suspect == index}
    disabled={session.current.phase() != :hunting}
    style.left="{@bounds.low.x * 100 / camera.width}%"
    style.top="{@bounds.low.y * 100 / camera.height}%"
    style.width="{(@bounds.high.x - @bounds.low.x) * 100 / camera.width}%"
    style.height="{(@bounds.high.y - @bounds.low.y) * 100 / camera.height}%"
    on.click={pick(event)}
    on.focus={follow_focus()}
  >
    <span>{index + 1}</span>
  </button>
}
