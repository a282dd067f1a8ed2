// The keys. Only those that apply now are listed.
import widgets/shortcuts { Command, Keys }
import ./panning
import ./replay
import ./session
import ./studio

pub type Action = pick(Size) | accuse | sunline | compare | travel_on

const digits: [Keys] = ["1", "2", "3", "4", "5", "6", "7", "8", "9"]

var listener = shortcuts.Listener()

live available: List<Command<Action>> = match session.current.phase() {
  :hunting => hunting_commands(studio.painting?.puzzle.scene.camp.figures.size else 0)
  :reviewing => [
    Command { id: :compare, label: "Show the lie or the truth", keys: "t" },
    Command { id: :travel_on, label: "Travel on", keys: "n" },
  ]
  :finished => []
}

fn hunting_commands(figure_count: Size) -> List<Command<Action>> {
  var commands: List<Command<Action>> = [
    Command { id: :accuse, label: "Accuse", keys: "a" },
    Command { id: :sunline, label: "Draw a sunline", keys: "s" },
  ]
  for i in 0..figure_count {
    commands.push(Command { id: :pick(i), label: "Pick number {i + 1}", keys: digits[i] })
  }

  commands
}

pub fn press(key: KeyEvent) {
  chosen = @listener.press(key, @available) else return
  if key.repeat { return }
  match chosen {
    :pick(figure) => pick(figure)
    :accuse => accuse()
    :sunline => session.draw_sunline()
    :compare => replay.show(not replay.shows_truth)
    :travel_on => session.travel_on()
  }
}

fn pick(index: Size) {
  painting = studio.painting else return
  session.choose(index)
  panning.bring_into_view(painting.puzzle.scene.camp.figures[index])
}

fn accuse() {
  painting = studio.painting else return
  if session.suspect is not none { session.judge(painting.puzzle, session.suspect) }
}
