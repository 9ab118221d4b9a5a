// The keyboard's shortcuts.
import widgets/shortcuts { Command }
import ./pen
import ./studio

type Shortcut = abandon | go_back | go_forward

var listener = shortcuts.Listener()

// The plate on the table is out of sight while a stroke is being drawn, so it's left alone then.
live commands: List<Command<Shortcut>> = if pen.is_drawing {
  [Command { id: :abandon, label: "Abandon this stroke", keys: "escape" }]
} else {
  [
    Command { id: :go_back, label: "Earlier plate", keys: "mod+z" },
    Command { id: :go_forward, label: "Later plate", keys: "mod+shift+z" },
  ]
}

pub fn press(event: KeyEvent) {
  shortcut = @listener.press(event, @commands) else return
  match shortcut {
    :abandon => pen.abandon()
    :go_back => studio.go_back()
    :go_forward => studio.go_forward()
  }
}
