// The keyboard's shortcuts. None is the first letter of an option in a list, since typing that
// letter is how an option is picked.
import widgets/shortcuts { Command }
import ./console

pub type Action = run | skip | follow | follow_ahead | follow_behind | trip | help

pub const commands: List<Command<Action>> = [
  Command { id: :run, label: "Run or pause", keys: "p" },
  Command { id: :skip, label: "Skip an hour", keys: "h" },
  Command { id: :follow, label: "Follow the newest slug", keys: "f" },
  Command { id: :follow_ahead, label: "Follow the slug ahead", keys: "]" },
  Command { id: :follow_behind, label: "Follow the slug behind", keys: "[" },
  Command { id: :trip, label: "Trip or reset the generator", keys: "x" },
  Command { id: :help, label: "Show this help", keys: "?" },
]

var listener = shortcuts.Listener()

pub fn press(event: KeyEvent) {
  action_pressed = @listener.press(event, commands) else return

  // A key that's held down would flip a switch back and forth.
  if event.repeat and action_pressed is :run | :trip { return }
  match action_pressed {
    :run => console.toggle_running()
    :skip => console.skip_an_hour()
    :follow => console.follow(console.now)
    :follow_ahead => console.follow_along(1)
    :follow_behind => console.follow_along(-1)
    :trip => console.toggle_trip()
    :help => console.show_help(true)
  }
}
