// The soprano's range, as a row of keys.
import ./note { Note, vocal_range }
import ./show

pub view Keyboard() {
  <div class="keyboard" role="group" aria-label="Her range">
    for note in vocal_range { <Key note={note}/> }
  </div>
}

// A key has a dot for each glass that's tuned to it.
view Key(note: Note) {
  live tuned = show.standing.filter(glass => glass.pitch() == note)

  <button
    class="plain key note-{note.name}"
    aria-label="Sing {note.label()}"
    class.held={show.held_note == note}
    class.hinted={show.suggested_note == note}
    aria-disabled={not show.performance.can_sing()}
    on.pointerenter={show.consider(note)}
    on.pointerleave={show.consider(none)}
    on.focus={show.consider(note)}
    on.blur={show.consider(none)}
    on.click={show.sing(note)}
  >
    <span class="dots">
      for glass in @tuned key glass.place { <i class.conductors={glass.is_conductors}></i> }
    </span>
    <span class="name">{note.letter}<small>{note.octave}</small></span>
  </button>
}
