// The construction lines. They're SVG, so that they stay sharp over a zoomed canvas.
import shading { Vec2 }
import ../paint/mending { casters_at }
import ../paint/tile { Tile, pixels_across }
import ../rules/construction { Construction }
import ../rules/scene { Scene }
import ../state/replay
import ../state/session
import ../world/camera

pub view Lines(scene: Scene, true_outline: [Vec2]) {
  live constructions =
    casters_at(scene, replay.step).map(caster => Construction(scene.camp, caster))
  live reviews_outline = session.current.phase() != :hunting and scene.lie.fault == :outline

  <svg
    viewBox="0 0 {camera.width} {camera.height}"
    class.thin={@reviews_outline}
    aria-hidden="true"
  >
    if session.current.phase() != :hunting { <Outline points={true_outline}/> }
    for i, line in @constructions key i {
      if session.current.phase() != :hunting {
        <Proof line={line} is_false={i == scene.liar}/>
      } else if session.current.has_sunline(i) {
        <Sunline sun={line.sun} peak={line.peak}/>
      }
    }
    if @reviews_outline and not replay.shows_truth { <Fill rows={replay.fill}/> }
  </svg>
}

view Proof(line: Construction, is_false: Bool) {
  live end_circle = line.end_circle()

  <g class="proof" class.false={is_false}>
    <Segment class="base" from={line.foot} to={line.tip}/>
    <Segment class="ray" pathLength="1" from={line.tip} to={line.peak}/>
    <Segment class="onward" pathLength="1" from={line.peak} to={@end_circle.center}/>
    <circle class="tip" cx={line.tip.x} cy={line.tip.y} r="5"/>
    <circle class="end" cx={@end_circle.center.x} cy={@end_circle.center.y} r={@end_circle.radius}/>
  </g>
}

// It runs on to the bottom of the picture, so it says nothing of where the tip should be along it.
view Sunline(sun: Vec2, peak: Vec2) {
  live end = sun.mix(peak, (camera.height - sun.y) / (peak.y - sun.y))

  <Segment class="ray sunline" pathLength="1" from={sun} to={@end}/>
}

view Outline(points: [Vec2]) {
  live dots = points.map(dot => "M{F64(dot.x).to_fixed(1)} {F64(dot.y).to_fixed(1)}h0").join("")

  <path class="outline" d={@dots}/>
}

// Its coordinates are the canvas's pixels. It comes last, so that no line hides it.
view Fill(rows: [Tile]) {
  live path = rows.map(row => "M{row.left} {row.top} H {row.right} v1 H {row.left} z").join("")

  <path class="fill" transform="scale({F64(camera.width) / pixels_across})" d={@path}/>
}

view Segment(from: Vec2, to: Vec2, ...line) {
  <line x1={from.x} y1={from.y} x2={to.x} y2={to.y} .../>
}
