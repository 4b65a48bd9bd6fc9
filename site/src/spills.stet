// The drawings of breaking glass and falling drink.
import math { tau }
import ./glass { Glass }
import ./layout { column_x, glass_height, move_to, shelf_y }
import ./tower { Pour, Wave }

const shard_count = 14

// Where a pour ends: at the rim of a glass, or on the floor.
fn landing_y(pour: Pour, floor_y: Int) -> Int {
  pour.into.map(place => shelf_y(place.row) - glass_height + 12) else floor_y
}

fn course(pour: Pour, floor_y: Int) -> Text {
  from = pour.stream.from
  (start_x, start_y) = (column_x(from.column), shelf_y(from.row) - 60)
  x = column_x(pour.stream.column)
  "M{start_x} {start_y} Q{x} {start_y} {x} {start_y + 60} V{landing_y(pour, floor_y)}"
}

pub view Splash(wave: Wave, floor_y: Int) {
  <g class="splash note-{wave.note.name}" aria-hidden="true">
    for i, pour in wave.pours key i {
      <g class.overflow={not wave.broken.any(glass => glass.place == pour.stream.from)}>
        <path
          class="stream"
          d={course(pour, floor_y)}
          pathLength="1"
          stroke-width={2 + pour.stream.measures * 3}
        />
        <Amount pour={pour} floor_y={floor_y}/>
      </g>
    }
    for glass in wave.broken key glass.place { <Shards glass={glass}/> }
  </g>
}

pub view Forecast(wave: Wave, floor_y: Int) {
  <g class="forecast note-{wave.note.name}" aria-hidden="true">
    for i, pour in wave.pours key i { <path class="route" d={course(pour, floor_y)}/> }
    for i, pour in wave.pours key i { <Amount pour={pour} floor_y={floor_y}/> }
  </g>
}

// It leans toward the side that the drink comes from, so that two for one glass don't overlap.
view Amount(pour: Pour, floor_y: Int) {
  live lean = (pour.stream.from.column - pour.stream.column) * 20

  <text class="amount" x={column_x(pour.stream.column) + @lean} y={landing_y(pour, floor_y) - 10}>
    "+{pour.stream.measures}"
  </text>
}

view Shards(glass: Glass) {
  <g transform="{move_to(glass.place)} translate(0 -55)">
    <circle class="flash" r="44"/>
    for i in 0..shard_count {
      angle = tau * F64(i) / F64(shard_count) + F64(glass.place.column)
      reach = F64(45 + (i * 37 + glass.place.row * 11) % 60)
      <path
        class="shard"
        class.wet={i % 3 == 0}
        d="M0 {-6 - i % 4 * 3} L{4 + i % 3 * 2} 5 L-4 3 Z"
        style.--x="{reach * angle.cos()}px"
        style.--y="{reach * angle.sin()}px"
        style.--spin="{i * 97 - 600}deg"
      />
    }
  </g>
}
