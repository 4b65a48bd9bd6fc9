// The breaths that she has taken, written on a staff. A bar line marks par.
import ./note { Note }
import ./show

const first_x = 40
const last_x = 236

// The middle line of the treble staff is B4, which is step 0.
fn step_y(step: Int) -> Int { 38 - step * 4 }

pub view Score() {
  live notes = show.performance.notes()
  live par = show.puzzle.par
  live spacing = (last_x - first_x) / max(@par + 1, @notes.size)

  <figure class="score">
    <svg
      viewBox="0 0 240 68"
      role="img"
      aria-label="Sung so far: {@notes.map(note => note.label()).join(", ")}"
    >
      for step in -4..=4 by 2 { <path class="rule" d="M2 {step_y(step)} H238"/> }
      <path
        class="clef"
        d="M13 61 q7 6 8 -3 L17 20 q0 -10 5 -11 q5 9 -4 19 q-11 10 -8 19 q4 9 13 6 q8 -4 4 -11 q-5 -6 -10 -1 q-3 5 1 8"
      />
      <path class="bar" d="M{first_x + @par * @spacing} {step_y(4)} V{step_y(-4)}"/>
      for i in 0..max(@par, @notes.size) {
        <g transform="translate({first_x + i * @spacing + @spacing / 2} 0)">
          if @notes.get(i) is some(note) {
            <Notehead note={note}/>
          } else {
            <circle class="unsung" cy={step_y(0)} r="5"/>
          }
        </g>
      }
    </svg>
    <figcaption><b>{@notes.size.with_noun("breath", "breaths")}</b> " · par {@par}"</figcaption>
  </figure>
}

view Notehead(note: Note) {
  for step in 6..=Int(note) by 2 { <path class="rule ledger" d="M-9 {step_y(step)} h18"/> }
  <g class="notehead note-{note.name}" transform="translate(0 {step_y(Int(note))})">
    <ellipse rx="5.5" ry="3.6" transform="rotate(-20)"/>
    <path d="M-5 1 v25"/>
  </g>
}
