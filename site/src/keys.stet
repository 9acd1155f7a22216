// The keyboard's shortcuts.
import widgets/shortcuts { Command }
import ./choices
import ./dispatch
import ./help
import ./play
import ./plotter
import ./sketch { Pen }

pub type Shortcut =
  | go
  | switch_job
  | pen(Pen)
  | depth(Int)
  | spread(Int)
  | load(Int)
  | undo
  | clear
  | cancel
  | help

pub const commands: List<Command<Shortcut>> = [
  Command { id: :go, label: "Sweep, bring her in, or skip", keys: "s" },
  Command { id: :switch_job, label: "Switch between sweeping and piloting", keys: "p" },
  Command { id: :pen(:middle), label: "Draw for both launches", keys: "b" },
  Command { id: :pen(:red), label: "Draw for the red launch", keys: "r" },
  Command { id: :pen(:green), label: "Draw for the green launch", keys: "g" },
  Command { id: :depth(-1), label: "Raise the wire", keys: "[" },
  Command { id: :depth(1), label: "Lower the wire", keys: "]" },
  Command { id: :spread(-1), label: "Narrow the spread", keys: "," },
  Command { id: :spread(1), label: "Widen the spread", keys: "." },
  Command { id: :load(-1), label: "Lighten a charter’s load", keys: "-" },
  Command { id: :load(1), label: "Deepen a charter’s load", keys: "=" },
  Command { id: :undo, label: "Undo", keys: "mod+z" },
  Command { id: :clear, label: "Clear the line", keys: "x" },
  Command { id: :cancel, label: "Cancel a drag", keys: "escape" },
  Command { id: :help, label: "How to play", keys: "?" },
]

var listener = shortcuts.Listener()

pub fn hear(event: KeyEvent) {
  shortcut = @listener.press(event, commands) else return
  match shortcut {
    :go if event.repeat => {}
    :go => if play.is_busy { play.skip_show() } else { dispatch.go() }
    :switch_job => plotter.choose_job(if plotter.job == :sweeping { :piloting } else { :sweeping })
    :pen(pen) => {
      plotter.choose_job(:sweeping)
      plotter.choose_pen(pen)
    }
    :depth(change) => choices.set_depth(choices.depth + change)
    :spread(change) => choices.set_spread(choices.spread + change)
    :load(change) => choices.set_load(choices.draft + change)
    :undo => plotter.undo()
    :clear => if plotter.can_clear { plotter.clear() }
    :cancel => plotter.cancel()
    :help => help.open()
  }
}
