// What the toolbar's buttons and the keyboard's shortcuts do.
import widgets/shortcuts { Command }
import ./game
import ./presses
import ./sound
import ./stage

pub type Action = next_piece | skip | start_over | show_example | toggle_sound | open_help

pub const all: List<Command<Action>> = [
  Command { id: :next_piece, label: "Choose the next thing", keys: "c" },
  Command { id: :skip, label: "Skip ahead, once his arms are empty", keys: "s" },
  Command { id: :start_over, label: "Start over", keys: "r" },
  Command { id: :show_example, label: "Show a worked example", keys: "e" },
  Command { id: :toggle_sound, label: "Turn the sound off or on", keys: "m" },
  Command { id: :open_help, label: "Pause, and show this help", keys: "?" },
]

pub var is_help_open = false
pub live is_skip_offered = game.can_skip and not @is_help_open

var listener = shortcuts.Listener()

pub fn press(event: KeyEvent) {
  if not event.repeat and @listener.press(event, all) is some(chosen) { run(chosen) }
}

pub fn run(chosen: Action) {
  match chosen {
    :next_piece => game.choose_next()
    :skip if @is_skip_offered => game.skip()
    :skip => return
    :start_over => stage.start(game.crossing)
    :show_example => stage.start(game.crossing, as_example: true)
    :toggle_sound => sound.toggle()
    :open_help => @is_help_open = true
  }

  presses.return_keys_to_sheet()
}

pub fn close_help() {
  @is_help_open = false
  presses.return_keys_to_sheet()
}
