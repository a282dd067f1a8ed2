// The journey that's under way. It outlasts a reload, and each tab has its own.
import storage
import ../rules/journey { Journey }
import ../rules/puzzle { Puzzle }

live saved = storage.slot("journey", Journey(0), area: :tab)

pub live current = @saved.value

// The figure that the player has picked out, but not yet accused.
pub var suspect: Size? = none

task begin {
  if @saved.found is none { set_out() }
}

pub fn set_out() {
  @suspect = none
  @saved.set(Journey(Random.below(1 << 32)))
}

pub fn choose(figure: Size) {
  if @current.phase() == :hunting { @suspect = figure }
}

pub fn judge(puzzle: Puzzle, accused: Size?) {
  @saved.change(it => it.judge(puzzle, accused))
  @suspect = none
}

pub fn travel_on() { @saved.change(it => it.travel_on()) }

pub live can_draw_sunline = @suspect is some(figure) and @current.can_draw_sunline(figure)

pub fn draw_sunline() {
  figure = @suspect else return
  @saved.change(it => it.draw_sunline(figure))
}
