// The keyboard's shortcuts.
import widgets/shortcuts { Command }
import ./note { Note, vocal_range }
import ./show

pub type Move = sing(Note) | undo | start_over | hint

pub live others: List<Command<Move>> = [
  Command { id: Move.undo, label: "Undo", keys: "u" },
  Command { id: Move.start_over, label: "Start over", keys: "r" },
  Command { id: Move.hint, label: "Hint", keys: "h" },
]

live notes = vocal_range.map(note => Command {
  id: Move.sing(note),
  label: "Sing {note.label()}",
  keys: "{Int(note)}",
})

var listener = shortcuts.Listener()

pub fn press(event: KeyEvent) {
  if event.repeat { return }
  move = @listener.press(event, @notes + @others) else return
  match move {
    :sing(note) => show.sing(note)
    :undo => show.take_back()
    :start_over => show.start_over()
    :hint => show.ask_for_hint()
  }
}
