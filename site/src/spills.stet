// The drawings of breaking glass and falling drink.
import math { tau }
import ./glass { Glass }
import ./layout { column_x, glass_height, move_to, shelf_y }
import ./tower { Pour, Wave }

const shard_count = 14

// Where a pour ends: at the rim of a glass, or on the floor.
fn landing_y(pour: Pour, floor_y: Int) -> Int {
  pour.into.map(place => shelf_y(place.row) - glass_height + 12) else floor_y
}

fn course(pour: Pour, floor_y: Int) -> Text {
  from = pour.stream.from
  (start_x, start_y) = (column_x(from.column), shelf_y(from.row) - 60)
  x = column_x(pour.stream.column)
  "M{start_x} {start_y} Q{x} {start_y} {x} {start_y + 60} V{landing_y(pour, floor_y)}"
}

pub view Splash(wave: Wave, floor_y: Int) {
  <g class="splash note-{wave.note.name}" aria-hidden="true">
    for i, pour in wave.pours key i {
      <path
        class="stream"
        class.overflow={not wave.broken.any(glass => glass.place == pour.stream.from)}
        d={course(pour, floor_y)}
        pathLength="1"
        stroke-width={3 + pour.stream.measures * 3}
      />
    }
    for glass in wave.broken key glass.place { <Shards glass={glass}/> }
  </g>
}

// The courses that a wave's drink would take.
pub view Routes(wave: Wave, floor_y: Int) {
  <g class="routes note-{wave.note.name}" aria-hidden="true">
    for i, pour in wave.pours key i { <path class="route" d={course(pour, floor_y)}/> }
  </g>
}

// What each glass would gain from a wave, and the note that it would then ring.
pub view Retunings(wave: Wave) {
  for glass in wave.after.glasses key glass.place {
    gain = wave.gain_at(glass.place)
    if gain > 0 {
      <g
        class="retuning note-{glass.pitch().name}"
        class.fatal={glass.is_drowned()}
        transform={move_to(glass.place)}
      >
        <rect x="-41" y="-93" width="82" height={if glass.is_drowned() { 62 } else { 23 }} rx="6"/>
        <text y="-76">"+{gain} → " <tspan>{glass.pitch().label()}</tspan></text>
        if glass.is_drowned() { <Warning/> }
      </g>
    }
  }
}

view Warning() {
  <path class="sign" d="M0 -71 L11 -53 H-11 Z"/>
  <path class="exclamation" d="M0 -65 v5 m0 4 v0.1"/>
  <text y="-36">"Too low"</text>
}

view Shards(glass: Glass) {
  <g transform="{move_to(glass.place)} translate(0 -55)">
    <circle class="flash" r="44"/>
    for i in 0..shard_count {
      angle = tau * F64(i) / F64(shard_count) + F64(glass.place.column)
      reach = F64(45 + (i * 37 + glass.place.row * 11) % 60)
      <path
        class="shard"
        class.wet={i % 3 == 0}
        d="M0 {-6 - i % 4 * 3} L{4 + i % 3 * 2} 5 L-4 3 Z"
        style.--x="{reach * angle.cos()}px"
        style.--y="{reach * angle.sin()}px"
        style.--spin="{i * 97 - 600}deg"
      />
    }
  </g>
}
