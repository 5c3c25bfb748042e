// The keyboard. One list of commands serves both the keys and the help.
import widgets/shortcuts { Command, Keys }
import ./aim
import ./charting
import ./play
import ./rules/hex { Direction }
import ./rules/terrain { Terrain }
import ./rules/tool { Tool }
import ./scene
import ./settings

pub type Action =
  | move(Direction)
  | undo
  | redo
  | start_over
  | hint
  | toggle_heights
  | choose(Tool)
  | toggle_wide

const always: List<Command<Action>> = [
  Command { id: :move(:north), label: "Move the hook north", keys: "up" },
  Command { id: :move(:south), label: "Move the hook south", keys: "down" },
  Command { id: :move(:west), label: "Move the hook west", keys: "left" },
  Command { id: :move(:east), label: "Move the hook east", keys: "right" },
  Command { id: :undo, label: "Undo", keys: "z" },
  Command { id: :redo, label: "Redo", keys: "y" },
  Command { id: :toggle_heights, label: "Show or hide heights", keys: "n" },
]

const start_over: Command<Action> = Command { id: :start_over, label: "Start over", keys: "r" }
const hint: Command<Action> = Command { id: :hint, label: "Hint", keys: "h" }

const in_charting: List<Command<Action>> = [
  Command { id: :choose(:shape(:raise)), label: "Raise", keys: "u" },
  Command { id: :choose(:shape(:lower)), label: "Lower", keys: "l" },
  lay(:sand, "s"),
  lay(:clay, "c"),
  lay(:rock, "r"),
  lay(:forest, "f"),
  lay(:wreck, "w"),
  Command { id: :toggle_wide, label: "Switch Wide on or off", keys: "g" },
  Command { id: :choose(:boats), label: "Boats", keys: "b" },
]

fn lay(terrain: Terrain, keys: Keys) -> Command<Action> {
  Command { id: :choose(:shape(:ground(terrain))), label: "Ground: {terrain.noun}", keys }
}

pub live commands = match scene.mode {
  :playing => always + [start_over, hint]
  :charting => always + in_charting
  :trying => always + [start_over]
}

var listener = shortcuts.Listener()

pub fn press(event: KeyEvent) {
  action = @listener.press(event, @commands) else return
  match action {
    :move(direction) => {
      // Enter and Space haul only while the sea has the focus, since buttons need them too.
      Window.focus("sea")
      aim.move(direction)
    }
    :undo => scene.undo()
    :redo => scene.redo()
    :start_over => scene.start_over()
    :hint => play.ask_for_hint()
    :toggle_heights => settings.toggle_heights()
    :choose(tool) => charting.choose(tool)
    :toggle_wide => if not event.repeat { charting.toggle_wide() }
  }
}
