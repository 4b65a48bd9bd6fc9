// The drawing of the conductor.

pub table Mood | brows: Str                               | mouth: Str                      | arm_angle: Int {
  calm         | "M104 84 l16 2 M134 86 l16 -2"           | "M119 126 h14"                  | 0
  nervous      | "M104 86 l15 -7 M135 79 l15 7"           | "M116 128 q5 -4 10 0 t10 0"     | 22
  aghast       | "M104 80 l15 -8 M135 72 l15 8"           | "M118 136 q0 -14 8 -14 t8 14 Z" | 140
  delighted    | "M104 82 q8 -7 16 -1 M134 81 q8 -6 16 1" | "M114 123 q12 18 24 0 Z"        | 105
}

pub view Conductor(mood: Mood) {
  <svg
    class="conductor {mood.name}"
    viewBox="0 0 260 400"
    role="img"
    aria-label="The conductor is {mood.name}"
  >
    <ellipse class="shadow" cx="130" cy="390" rx="70" ry="9"/>
    <Arm angle={mood.arm_angle} has_baton={true}/>
    <g transform="translate(260 0) scale(-1 1)"><Arm angle={mood.arm_angle}/></g>
    <Tailcoat/>
    <Head mood={mood}/>
  </svg>
}

view Arm(angle: Int, has_baton: Bool = false) {
  <g class="arm" style.rotate="{angle}deg">
    <path class="sleeve" d="M98 162 Q76 200 80 240"/>
    if has_baton { <path class="baton" d="M80 254 l-30 40"/> }
    <circle class="skin" cx="80" cy="253" r="10"/>
  </g>
}

view Tailcoat() {
  <path class="tails" d="M94 230 Q82 290 92 330 L130 262 L168 330 Q178 290 166 230 Z"/>
  <path class="cloth" d="M100 240 H160 L152 380 H135 L130 282 L125 380 H108 Z"/>
  <path class="shoes" d="M126 378 v12 H88 q2 -12 20 -12 Z M134 378 v12 h38 q-2 -12 -20 -12 Z"/>
  <path class="linen" d="M108 142 H152 V248 L130 256 L108 248 Z"/>
  <path class="sash" d="M104 226 H156 V248 Q130 260 104 248 Z"/>
  <path
    class="cloth"
    d="M114 140 Q90 146 88 164 L94 252 Q124 222 114 140 Z M146 140 Q170 146 172 164 L166 252 Q136 222 146 140 Z"
  />
  <path class="studs" d="M130 176 v40"/>
  <path class="linen bow-tie" d="M130 152 l-21 -10 v20 l42 -20 v20 Z"/>
}

view Head(mood: Mood) {
  <path
    class="mane"
    d="M100 116 Q72 118 80 98 Q60 84 82 72 Q72 48 100 52 Q104 30 128 42 Q152 28 160 52 Q188 48 180 72 Q202 84 182 98 Q188 118 160 116 Z"
  />
  <ellipse class="skin" cx="129" cy="100" rx="32" ry="42"/>
  for x in [113, 141] {
    <circle class="linen" cx={x} cy="95" r={if mood is :nervous | :aghast { 8 } else { 5 }}/>
    <circle class="pupil" cx={x - 2} cy="95" r="3"/>
  }
  <path class="brows" d={mood.brows}/>
  <path class="mouth" d={mood.mouth}/>
  <path
    class="moustache"
    d="M126 112 Q110 108 104 117 Q98 118 94 112 Q96 130 126 118 Q156 130 158 112 Q154 118 148 117 Q142 108 126 112 Z"
  />
  <path class="nose" d="M128 94 Q114 112 122 114 Q134 116 128 94 Z"/>
  if mood == :nervous { <path class="sweat" d="M156 66 q9 15 0 17 q-9 -2 0 -17 Z"/> }
}
