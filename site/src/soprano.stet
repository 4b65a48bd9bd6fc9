// The drawing of the soprano.
import ./note { Note }

// She throws her head further back, and her arm further out, for a higher note.
pub view Soprano(note: Note?, is_triumphant: Bool) {
  live effort = note.map(sung => Int(sung) + 4) else 0
  live lift = if is_triumphant { 75 } else { @effort * 5 }

  <svg
    class="soprano note-{note?.name else "none"}"
    viewBox="0 0 260 400"
    role="img"
    aria-label={note.map(sung => "The soprano sings {sung.label()}") else "The soprano"}
  >
    <ellipse class="shadow" cx="122" cy="390" rx="118" ry="10"/>
    <g class="arm" style.rotate="{-@lift}deg">
      <path class="limb" d="M158 162 L184 204"/>
      <path class="limb glove" d="M184 204 L218 216"/>
      <path class="hand" d="M214 208 l14 -9 q5 0 2 5 l-2 4 l14 3 q5 8 -4 11 l-22 2 Z"/>
    </g>
    <Gown/>
    <g class="head" style.rotate="{-@effort * 3 / 2}deg">
      <HornsAndBraids/>
      <Face effort={@effort}/>
    </g>
    if note is not none {
      for i in 0..3 {
        <path class="sound" d="M168 84 q14 22 0 44" style.animation-delay="{i * 300}ms"/>
      }
    }
  </svg>
}

view Gown() {
  <path class="gown" d="M88 225 C30 250 14 330 10 386 Q122 404 234 386 C230 330 214 250 156 225 Z"/>
  <path
    class="petticoat"
    d="M122 236 C96 280 80 340 76 394 Q124 398 172 394 C166 340 148 280 122 236 Z"
  />
  <path
    class="fold"
    d="M96 300 q27 16 54 0 M86 334 q37 18 75 0 M79 368 q44 20 89 0 M70 272 Q42 324 40 384 M176 272 Q204 324 206 384"
  />
  <path class="skin" d="M110 124 H134 V142 Q166 146 168 176 H76 Q78 146 110 142 Z"/>
  <path
    class="gown"
    d="M74 172 Q100 160 122 180 Q144 160 170 172 Q174 204 156 228 L122 246 L88 228 Q70 204 74 172 Z"
  />
  <path class="trim" d="M74 172 Q100 160 122 180 Q144 160 170 172 M87 228 L122 246 L157 228"/>
  <path class="pearls" d="M105 145 Q122 172 139 145"/>
  <path class="limb" d="M86 161 L48 198"/>
  <path class="limb glove" d="M48 198 L82 228"/>
}

view HornsAndBraids() {
  <path
    class="horn"
    d="M94 70 Q56 62 64 16 Q76 46 104 50 Z M150 70 Q188 62 180 16 Q168 46 140 50 Z"
  />
  <path class="braid" d="M88 88 Q78 122 84 164 M156 88 Q164 122 158 164"/>
}

view Face(effort: Int) {
  <ellipse class="skin" cx="122" cy="98" rx="35" ry="38"/>
  <path class="hair" d="M85 98 Q84 66 122 66 Q160 66 159 98 Q142 92 126 76 Q108 92 85 98 Z"/>
  <path class="steel" d="M87 74 Q88 38 122 38 Q156 38 157 74 Q122 64 87 74 Z"/>
  <path class="trim" d="M86 75 Q122 63 158 75 M122 68 V37"/>
  <circle class="blush" cx="103" cy="112" r="8"/>
  <circle class="blush" cx="147" cy="112" r="7"/>
  <path class="line" d="M128 102 q4 5 -1 7" opacity="0.4"/>
  if effort > 0 {
    <path class="line" d="M105 99 q6 -7 12 0 M135 99 q6 -7 12 0"/>
    <ellipse class="mouth" cx="127" cy="122" rx="7" ry={5 + effort / 2}/>
  } else {
    <path class="line" d="M104 95 q7 -2 13 0 M135 95 q7 -2 13 0"/>
    <circle class="eye" cx="113" cy="98" r="3.4"/>
    <circle class="eye" cx="143" cy="98" r="3.4"/>
    <path class="mouth" d="M117 118 q10 9 19 -1 q-9 4 -19 1 Z"/>
  }
}
