// The keyboard's shortcuts. None is the first letter of an option in a list, since typing that
// letter is how an option is picked.
import widgets/shortcuts { Command }
import ./console

pub type Action = run | skip | follow | trip | help

pub const commands: List<Command<Action>> = [
  Command { id: :run, label: "Run or pause", keys: "p" },
  Command { id: :skip, label: "Skip an hour", keys: "h" },
  Command { id: :follow, label: "Follow the newest slug", keys: "f" },
  Command { id: :trip, label: "Trip or reset the generator", keys: "x" },
  Command { id: :help, label: "Show this help", keys: "?" },
]

var listener = shortcuts.Listener()

pub fn press(event: KeyEvent) {
  action_pressed = @listener.press(event, commands) else return

  // A key that's held down would flip a switch back and forth.
  if event.repeat and action_pressed != :skip { return }
  match action_pressed {
    :run => console.toggle_running()
    :skip => console.skip_an_hour()
    :follow => console.follow(console.now)
    :trip => console.toggle_trip()
    :help => console.show_help(true)
  }
}
