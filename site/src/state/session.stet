// The journey and the watches that are under way. They outlast a reload, and each tab has its own.
import storage
import ../rules/book { Standing, time_of_next }
import ../rules/journey { Journey }
import ../rules/lie { Fault }
import ../rules/plan { Plan }
import ../rules/puzzle { Puzzle }
import ../rules/rota { Rota }
import ../rules/run { Run }
import ./shelf

// A watch's seed lies above these, so that its camps are never a journey's.
const journey_seeds = 1 << 32

live saved_journey = storage.slot("journey", Journey(0), area: :tab)
live saved_rota = storage.slot("watches", Rota(), area: :tab)

pub live journey = @saved_journey.value
pub live rota = @saved_rota.value

// The run that's in view, which is the only one that a move reaches.
pub live current: Run = if @rota.in_view() is some(watch) {
  :watch(watch)
} else {
  :journey(@journey)
}

// For each camp, the figure that the player has picked out, but not yet accused.
var suspects = Map<Plan, Size>()
pub live suspect: Size? = @suspects.get(@current.plan())

task begin {
  if @saved_journey.found is none { set_out() }
}

task file_finished_watches {
  restart on @rota.unfiled

  finished = copy @rota.unfiled
  if finished.is_empty() { return }
  await shelf.file(finished)
  @saved_rota.change(it => it.clear_unfiled())
}

pub fn set_out() { @saved_journey.set(Journey(Random.below(journey_seeds))) }

pub fn keep_watch(fault: Fault) {
  seed = journey_seeds + Random.below(1 << 52)
  start = Standing(shelf.entries, fault).start(fault)
  @saved_rota.change(it => it.choose(fault, seed, start))
}

// An entry that's still waiting to be saved goes too, or a reload would bring it back.
pub fn forget_watches() {
  @saved_rota.change(it => it.clear_unfiled())
  shelf.empty()
}

pub fn back_to_caravan() { @saved_rota.change(it => it.leave()) }

pub fn choose(figure: Size) {
  if @current.phase() == :hunting { @suspects[@current.plan()] = figure }
}

pub fn judge(puzzle: Puzzle, accused: Size?) {
  match @current {
    :journey(_) => @saved_journey.change(it => it.judge(puzzle, accused))
    :watch(_) => {
      finished_at = time_of_next(shelf.entries, Clock.now())
      @saved_rota.change(it => it.judge(puzzle, accused, finished_at))
    }
  }

  _ = @suspects.swap_remove(puzzle.plan)
}

pub fn travel_on() {
  match @current {
    :journey(_) => @saved_journey.change(it => it.travel_on())
    :watch(_) => @saved_rota.change(it => it.travel_on())
  }
}

pub live can_draw_sunline = @suspect is some(figure) and @current.can_draw_sunline(figure)

pub fn draw_sunline() {
  figure = @suspect else return
  if @can_draw_sunline { @saved_journey.change(it => it.draw_sunline(figure)) }
}
