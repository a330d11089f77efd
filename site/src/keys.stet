// The keyboard's shortcuts. They leave Space and the arrows to whichever control has the focus.
import widgets/shortcuts { Command }
import ./game
import ./playback
import ./watching

pub type Shortcut = play | rewind | skip_ahead | next_guest | previous_guest | tail | rule_out

pub const commands: List<Command<Shortcut>> = [
  Command { id: :play, label: "Play or pause", keys: "k" },
  Command { id: :rewind, label: "Back five seconds", keys: "j" },
  Command { id: :skip_ahead, label: "On five seconds", keys: "l" },
  Command { id: :next_guest, label: "Next guest", keys: "n" },
  Command { id: :previous_guest, label: "Previous guest", keys: "p" },
  Command { id: :tail, label: "Tail", keys: "t" },
  Command { id: :rule_out, label: "Rule out, or back in", keys: "x" },
]

var listener = shortcuts.Listener()

pub fn press(event: KeyEvent) {
  if game.progress.is_over { return }
  shortcut = @listener.press(event, commands) else return

  // A key that's held would flip two of these back and forth, and tail whoever is followed next.
  if event.repeat and shortcut is :play | :rule_out | :tail { return }
  match shortcut {
    :play => playback.toggle()
    :rewind => playback.skip(-5.0)
    :skip_ahead => playback.skip(5.0)
    :next_guest => watching.follow_next(1)
    :previous_guest => watching.follow_next(-1)
    :tail => watching.tail()
    :rule_out => watching.toggle_ruled_out()
  }
}
