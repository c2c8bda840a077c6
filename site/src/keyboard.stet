// The keys that work anywhere on the page. Those that move the floor are in stage.stet.
import widgets/shortcuts { Command }
import ./life/tool { Tool }
import ./panels/help
import ./viewer
import ./world

type Shortcut = pick_up(Tool?) | rain | switch | pause | help

const commands: List<Command<Shortcut>> = [
  Command { id: :pick_up(none), label: "Watch", keys: "w" },
  Command { id: :pick_up(:dig), label: "Dig", keys: "d" },
  Command { id: :pick_up(:fill), label: "Fill", keys: "f" },
  Command { id: :pick_up(:shade), label: "Shade", keys: "s" },
  Command { id: :pick_up(:larvae), label: "Larvae", keys: "l" },
  Command { id: :pick_up(:net), label: "Net", keys: "n" },
  Command { id: :rain, label: "Rain", keys: "r" },
  Command { id: :switch, label: "Left alone", keys: "a" },
  Command { id: :pause, label: "Pause or play", keys: "p" },
  Command { id: :help, label: "This help", keys: "?" },
]

var listener = shortcuts.Listener()

pub fn press(event: KeyEvent) {
  shortcut = @listener.press(event, commands) else return
  match shortcut {
    :pick_up(tool) => viewer.pick_up(tool)
    :rain => viewer.call_rain()
    :switch => viewer.switch_forests()
    :pause => world.toggle_pause()
    :help => help.open()
  }
}

pub view Keys() {
  <shortcuts.Sheet commands={commands}/>
}
