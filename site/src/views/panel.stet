// What the player can do now, and what came of it.
import ../rules/journey { camp_count }
import ../rules/puzzle { Puzzle }
import ../rules/verdict { Verdict }
import ../state/replay
import ../state/session
import ../state/studio
import ./words

pub view Panel() {
  <section class="panel">
    <hgroup>
      <p class="eyebrow">"Camp {session.current.stop() + 1} of {camp_count}"</p>
      <h2>{words.camp_names[session.current.stop()]}</h2>
    </hgroup>
    <div class="turn" aria-live="polite">
      if studio.painting is some(painting) {
        match session.current.verdict() {
          some(verdict) => <Review verdict={verdict}/>
          none => <Hunt puzzle={painting.puzzle}/>
        }
      }
    </div>
  </section>
}

view Hunt(puzzle: Puzzle) {
  live figures = puzzle.scene.camp.figures

  <p>
    "One of these {@figures.size} shadows has the wrong "
    <strong>"direction"</strong> ", " <strong>"length"</strong> " or " <strong>"outline"</strong>
    ". The rest are only bent by the hills."
  </p>
  <button
    class="primary"
    disabled={session.suspect is none}
    on.click={session.judge(puzzle, session.suspect)}
  >
    match session.suspect {
      some(suspect) => "Accuse the {@figures[suspect].kind.label}"
      none => "Pick a shadow in the picture"
    }
  </button>
  <button disabled={not session.can_draw_sunline} on.click={session.draw_sunline()}>
    "Test it with a sunline ({session.current.sunlines_left()} left)"
  </button>
  <p class="muted">
    "On any slope, an honest shadow's tip lies on the line from the sun over its object's top."
    " A sunline can't expose a false outline, whose tip lies there too."
  </p>
  <button class="ghost" on.click={if is_deliberate(event) { session.judge(puzzle, none) }}>
    "I can't find it"
  </button>
}

view Review(verdict: Verdict) {
  <h3 class.escaped={not verdict.is_caught()}>{words.outcome(verdict)}</h3>
  <p class="finding">
    if verdict.accused is some(accused) and not verdict.is_caught() {
      "Number {accused + 1} was honest. "
    }
    "The liar was number {verdict.liar + 1}. {words.what_was_wrong(verdict)}"
  </p>
  <p class="muted">
    if verdict.lie.fault == :outline {
      "Its tip was in the right place, so even its blue line meets the sun. Only the shape lied."
    } else {
      "Each line runs from a shadow's tip through the top of its object. Only the blue one misses the sun."
    }
    " The true shadow is traced in blue."
  </p>
  if verdict.lie.fault == :outline {
    <p class="muted legend">"Green marks the ground where the false and true shadows differ."</p>
  }
  <div class="segmented" role="group" aria-label="Which shadow to show">
    <button aria-pressed={not replay.shows_truth} on.click={replay.show(false)}>"The lie"</button>
    <button aria-pressed={replay.shows_truth} on.click={replay.show(true)}>"The truth"</button>
  </div>
  <button class="primary" autofocus on.click={if is_deliberate(event) { session.travel_on() }}>
    if session.current.next_plan() is none { "Open the logbook" } else { "Travel on" }
  </button>
}

// The second half of a double click lands on whichever button has just taken the first one's place.
pub fn is_deliberate(click: PointerEvent) -> Bool { click.click_count <= 1 }
