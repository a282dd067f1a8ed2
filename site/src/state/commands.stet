// The keys. Only those that apply now are listed.
import widgets/shortcuts { Command, Keys }
import ../paint/tile { Tile }
import ./panning
import ./replay
import ./session
import ./studio
import ./zooming

pub type Action = pick(Size) | look_closer | accuse | sunline | compare | travel_on

const digits: [Keys] = ["1", "2", "3", "4", "5", "6", "7", "8", "9"]

const look_closer_key = Command { id: Action.look_closer, label: "Look closer", keys: "z" }

var listener = shortcuts.Listener()

live available: List<Command<Action>> = match session.current.phase() {
  :hunting => hunting_commands(studio.painting?.puzzle.scene.camp.figures.size else 0)
  :reviewing => [
    look_closer_key,
    Command { id: :compare, label: "Show the lie or the truth", keys: "t" },
    Command { id: :travel_on, label: "Travel on", keys: "n" },
  ]
  :finished => []
}

fn hunting_commands(figure_count: Size) -> List<Command<Action>> {
  var commands: List<Command<Action>> = [
    look_closer_key,
    Command { id: :accuse, label: "Accuse", keys: "a" },
    Command { id: :sunline, label: "Draw a sunline", keys: "s" },
  ]
  for i in 0..figure_count {
    commands.push(Command { id: :pick(i), label: "Pick number {i + 1}", keys: digits[i] })
  }

  commands
}

pub fn press(key: KeyEvent) {
  chosen = @listener.press(key, @available) else return
  if key.repeat { return }
  match chosen {
    :pick(figure) => pick(figure)
    :look_closer => look_closer()
    :accuse => accuse()
    :sunline => session.draw_sunline()
    :compare => replay.show(not replay.shows_truth)
    :travel_on => session.travel_on()
  }
}

fn pick(index: Size) {
  painting = studio.painting else return
  session.choose(index)
  panning.bring_into_view(painting.puzzle.scene.camp.figures[index])
}

// What a close-up would be of, if there's anything to look closer at.
pub fn box_of_interest() -> Tile? {
  boxes = try studio.painting?.boxes
  match session.current.phase() {
    :hunting => boxes.hunted[try session.suspect]
    :reviewing => boxes.reviewed
    :finished => none
  }
}

pub fn look_closer() {
  if box_of_interest() is some(box) { zooming.toggle_close_up(box) }
}

fn accuse() {
  painting = studio.painting else return
  if session.suspect is not none { session.judge(painting.puzzle, session.suspect) }
}
