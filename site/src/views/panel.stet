// What the player can do now, and what came of it.
import ../rules/journey { camp_count }
import ../rules/plan { hardest_level, lie_size }
import ../rules/puzzle { Puzzle }
import ../rules/verdict { Verdict }
import ../rules/watch { Watch, escapes_to_end, subtlest_catches_to_end }
import ../state/replay
import ../state/session
import ../state/studio
import ./words
import ../rules/course { Course }

pub view Panel() {
  <section class="panel">
    <hgroup>
      match session.current {
        :journey(journey) => {
          <p class="eyebrow">"Camp {journey.stop() + 1} of {camp_count}"</p>
          <h2>{words.camp_names[journey.stop()]}</h2>
        }
        :watch(watch) => {
          <p class="eyebrow">"Watch on {watch.fault.name}"</p>
          <h2>{words.camp_name(session.current, watch.stop())}</h2>
          <Tally watch={watch}/>
        }
      }
    </hgroup>
    <div class="turn" aria-live="polite">
      if studio.painting is some(painting) {
        match session.current.verdict() {
          some(verdict) => <Review verdict={verdict}/>
          none => <Hunt puzzle={painting.puzzle}/>
        }
      }
    </div>
  </section>
}

// The two counts that can end a watch.
view Tally(watch: Watch) {
  live subtlest = words.measure(watch.fault, lie_size(watch.fault, hardest_level))

  <p class="tally">
    <span>"Escapes: {watch.escapes()} of {escapes_to_end}"</span>
    <span>"Catches at {@subtlest}: {watch.subtlest_catches()} of {subtlest_catches_to_end}"</span>
  </p>
}

view Hunt(puzzle: Puzzle) {
  live figures = puzzle.scene.camp.figures
  live lie = puzzle.plan.lie

  <p>
    "One of these {@figures.size} shadows has the wrong "
    if session.current is :watch(_) {
      <strong>{@lie.fault.name}</strong>
      ", by "
      <strong>{words.measure(@lie.fault, @lie.size())}</strong>
    } else {
      <strong>"direction"</strong> ", " <strong>"length"</strong> " or " <strong>"outline"</strong>
    }
    ". The rest are only bent by the hills."
  </p>
  <button
    class="primary"
    disabled={session.suspect is none}
    on.click={session.judge(puzzle, session.suspect)}
  >
    match session.suspect {
      some(suspect) => "Accuse the {@figures[suspect].kind.label}"
      none => "Pick a shadow in the picture"
    }
  </button>
  match session.current {
    :journey(journey) => {
      <button disabled={not session.can_draw_sunline} on.click={session.draw_sunline()}>
        "Test it with a sunline ({journey.sunlines_left()} left)"
      </button>
      <p class="muted">
        "{words.where_tips_lie} A sunline can't expose a false outline, whose tip lies there too."
      </p>
    }
    :watch(watch) => <p class="muted">{words.advice(watch.fault)}</p>
  }
  <button class="ghost" on.click={if is_deliberate(event) { session.judge(puzzle, none) }}>
    "I can't find it"
  </button>
}

view Review(verdict: Verdict) {
  <h3 class.escaped={not verdict.is_caught()}>{words.outcome(verdict)}</h3>
  <p class="finding">
    if verdict.accused is some(accused) and not verdict.is_caught() {
      "Number {accused + 1} was honest. "
    }
    "The liar was number {verdict.liar + 1}. {words.what_was_wrong(verdict)}"
  </p>
  <p class="muted">
    if verdict.lie.fault == :outline {
      "Its tip was in the right place, so even its blue line meets the sun. Only the shape lied."
    } else {
      "Each line runs from a shadow's tip through the top of its object. Only the blue one misses the sun."
    }
    " The true shadow is traced in blue."
  </p>
  if verdict.lie.fault == :outline {
    <p class="muted legend">"Green marks the ground where the false and true shadows differ."</p>
  }
  <div class="segmented" role="group" aria-label="Which shadow to show">
    <button aria-pressed={not replay.shows_truth} on.click={replay.show(false)}>"The lie"</button>
    <button aria-pressed={replay.shows_truth} on.click={replay.show(true)}>"The truth"</button>
  </div>
  <button class="primary" autofocus on.click={if is_deliberate(event) { session.travel_on() }}>
    if session.current.next_plan() is not none {
      "Travel on"
    } else if session.current is :watch(_) {
      "See the result"
    } else {
      "Open the logbook"
    }
  </button>
}

// The second half of a double click lands on whichever button has just taken the first one's place.
pub fn is_deliberate(click: PointerEvent) -> Bool { click.click_count <= 1 }
