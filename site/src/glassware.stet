// The drawing of one glass.
import ./glass { Glass, Shape }
import ./layout { glass_height }

const bowl_bottom = -31
const brim = -79

table bowl(shape: Shape) -> Str {
  :flute    => "M-11 -84 C-14 -62 -14 -38 0 -31 C14 -38 14 -62 11 -84 Z"
  :cocktail => "M-33 -84 C-30 -62 -12 -48 0 -31 C12 -48 30 -62 33 -84 Z"
  :goblet   => "M-26 -84 C-42 -56 -30 -31 0 -31 C30 -31 42 -56 26 -84 Z"
}

table glint(shape: Shape) -> Str {
  :flute    => "M-7 -78 Q-9 -62 -7 -50"
  :cocktail => "M-27 -79 Q-24 -68 -17 -59"
  :goblet   => "M-24 -77 Q-31 -60 -25 -47"
}

// How high the drink stands when the glass holds this many measures.
fn level_y(shape: Shape, measures: Int) -> Int {
  bowl_bottom + (brim - bowl_bottom) * measures / shape.capacity
}

pub fn describe(glass: Glass) -> Text {
  whose = if glass.is_conductors { "The conductor’s" } else { "A" }
  contents = "{glass.measures} of {glass.shape.capacity} measures"
  "{whose} {glass.shape.title} with {contents} rings {glass.pitch().label()}"
}

// Every drawing of a glass refers to these, so a picture includes them once.
pub view BowlOutlines() {
  <defs>
    for shape in Shape.all {
      <clipPath id="bowl-{shape.name}"><path d={bowl(shape)}/></clipPath>
    }
  </defs>
}

pub view Glassware(glass: Glass) {
  <g class="glassware note-{glass.pitch().name}" class.conductors={glass.is_conductors}>
    if glass.is_conductors { <circle class="halo" cy="-50" r="45"/> }
    <path class="stem" d="M-2 -32 V-6 Q-3 -3 -17 -1 V0 H17 V-1 Q3 -3 2 -6 V-32 Z"/>
    <path class="backing" d={bowl(glass.shape)}/>
    <g class="inside-{glass.shape.name}">
      <g class="drink" style.translate="0 {level_y(glass.shape, glass.measures)}px">
        <rect x="-40" width="80" height="60"/>
        <rect class="surface" x="-40" width="80" height="2.5"/>
      </g>
      for measures in 1..=glass.shape.capacity {
        <path
          class="mark"
          class.wet={measures <= glass.measures}
          d="M-40 {level_y(glass.shape, measures)} h80"
        />
      }
    </g>
    <path class="bowl" d={bowl(glass.shape)}/>
    <path class="glint" d={glint(glass.shape)}/>
    if glass.is_conductors {
      <path class="bow-tie" d="M0 -17 L-36 -31 Q-40 -17 -36 -3 L36 -31 Q40 -17 36 -3 Z"/>
    }
    <rect class="tag" x="-19" y="-28" width="38" height="22" rx="11"/>
    <text y="-10.5">{glass.pitch().letter}<tspan>{glass.pitch().octave}</tspan></text>
  </g>
}
