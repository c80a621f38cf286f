// The keyboard's shortcuts.
import widgets/shortcuts { Command }
import ./command
import ./rules/crew { Number }
import ./rules/firefighter
import ./session

pub type Action = pause | hurry | pick(Number)

pub const during_a_call: List<Command<Action>> = [
  Command { id: :pause, label: "Pause or resume", keys: "p" },
  Command { id: :hurry, label: "Fast forward", keys: "f" },
]
  + List.filled_by(firefighter.surnames.size, number => {
    Command {
      id: Action.pick(number),
      label: "Pick {firefighter.surnames[number]}",
      keys: "{number + 1}",
    }
  })

var listener = shortcuts.Listener()

// An open menu has its own use for letters.
pub fn press(event: KeyEvent) {
  if session.phase != :playing or command.target is not none { return }
  match @listener.press(event, during_a_call) {
    some(:pause) => session.toggle_pause()
    some(:hurry) => session.toggle_speed()
    some(:pick(number)) => command.toggle_pick(number)
    none => return
  }
}
