// The keyboard. One list of commands serves both the keys and the help.
import widgets/shortcuts { Command }
import ./play
import ./rules/hex { Direction }
import ./settings

pub type Action = move(Direction) | undo | redo | start_over | hint | toggle_heights

pub const commands: List<Command<Action>> = [
  Command { id: :move(:north), label: "Move the hook north", keys: "up" },
  Command { id: :move(:south), label: "Move the hook south", keys: "down" },
  Command { id: :move(:west), label: "Move the hook west", keys: "left" },
  Command { id: :move(:east), label: "Move the hook east", keys: "right" },
  Command { id: :undo, label: "Undo", keys: "z" },
  Command { id: :redo, label: "Redo", keys: "y" },
  Command { id: :start_over, label: "Start over", keys: "r" },
  Command { id: :hint, label: "Hint", keys: "h" },
  Command { id: :toggle_heights, label: "Show or hide heights", keys: "n" },
]

var listener = shortcuts.Listener()

pub fn press(event: KeyEvent) {
  action = @listener.press(event, commands) else return
  match action {
    :move(direction) => {
      // Enter and Space haul only while the sea has the focus, since buttons need them too.
      Window.focus("sea")
      play.move_aim(direction)
    }
    :undo => play.undo_cast()
    :redo => play.redo_cast()
    :start_over => play.start_over()
    :hint => play.ask_for_hint()
    :toggle_heights => settings.toggle_heights()
  }
}
