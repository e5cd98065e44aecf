// The keyboard's shortcuts.
import widgets/shortcuts { Command }
import ../rules/brush { Paint }
import ./history
import ./layers { Layer }
import ./painting
import ./pointing
import ./selection
import ./viewing

pub type Action =
  | choose_paint(Paint?)
  | add_stories(Int)
  | choose_layer(Layer)
  | switch_view
  | undo
  | redo
  | back_out
  | help

pub const all: List<Command<Action>> = [
  Command { id: :choose_paint(:raise(:homes)), label: "Raise homes", keys: "h" },
  Command { id: :choose_paint(:raise(:offices)), label: "Raise offices", keys: "o" },
  Command { id: :choose_paint(:raise(:shops)), label: "Raise shops", keys: "s" },
  Command { id: :choose_paint(:lay(:park)), label: "Lay a park", keys: "p" },
  Command { id: :choose_paint(:lay(:open)), label: "Clear ground", keys: "x" },
  Command { id: :choose_paint(none), label: "Inspect and turn", keys: "i" },
  Command { id: :add_stories(-1), label: "Fewer stories a stroke", keys: "[" },
  Command { id: :add_stories(1), label: "More stories a stroke", keys: "]" },
  Command { id: :choose_layer(:shadows), label: "Shadows", keys: "1" },
  Command { id: :choose_layer(:hours), label: "Sun hours", keys: "2" },
  Command { id: :choose_layer(:headroom), label: "Headroom", keys: "3" },
  Command { id: :switch_view, label: "3D or plan", keys: "v" },
  Command { id: :undo, label: "Undo", keys: "mod+z" },
  Command { id: :redo, label: "Redo", keys: "mod+shift+z" },
  Command { id: :back_out, label: "Drop a stroke or a selection", keys: "escape" },
  Command { id: :help, label: "Help", keys: "?" },
]

pub var shows_help = false
var listener = shortcuts.Listener()

pub fn show_help(is_shown: Bool) { @shows_help = is_shown }

pub fn hear(event: KeyEvent) {
  if @listener.press(event, all) is some(chosen) { perform(chosen) }
}

fn perform(chosen: Action) {
  // Any command drops the stroke that's under way, and that's all that Undo and Escape then do.
  was_painting = painting.stroke is not none
  pointing.cancel()
  match chosen {
    :choose_paint(paint) => painting.choose_paint(paint)
    :add_stories(more) => painting.choose_stories(painting.stories + more)
    :choose_layer(layer) => layers.choose(layer)
    :switch_view => if viewing.is_plan { viewing.show_model() } else { viewing.show_plan() }
    :undo => if not was_painting { history.step_back() }
    :redo => history.step_forward()
    :back_out => if not was_painting { selection.select(none) }
    :help => show_help(true)
  }
}
