// The drawing of the tower, on its brass stand.
import ./glass { Glass }
import ./glassware { BowlOutlines, Glassware, describe }
import ./layout { column_x, move_to, shelf_y }
import ./show
import ./spills { Retunings, Routes, Splash }
import ./tower { Tower }

pub view Stand() {
  live width = layout.width(show.puzzle.tower)
  live floor_y = layout.floor_y(show.puzzle.tower)

  <svg
    class="tower"
    viewBox="0 0 {@width} {@floor_y}"
    preserveAspectRatio="xMidYMax meet"
    style.max-height="{@floor_y * 3 / 2}px"
    role="group"
    aria-label="The tower of glasses"
  >
    <BowlOutlines/>
    <g transform="translate({@width / 2} {@floor_y})">
      <Puddle measures={show.performance.tower.floor}/>
      <path class="pole" d="M0 0 V{shelf_y(0) - @floor_y}"/>
      <path class="base" d="M-56 2 Q-8 -4 -4 -28 H4 Q8 -4 56 2 Q0 9 -56 2 Z"/>
    </g>
    <Shelves tower={show.puzzle.tower}/>
    if show.preview is some(wave) { <Routes wave={wave} floor_y={@floor_y}/> }
    for glass in show.standing key glass.place {
      <StandingGlass glass={glass}/>
    }
    if show.preview is some(wave) { <Retunings wave={wave}/> }
    if show.wave is some(wave) {
      <Splash key={wave.after.glasses.size} wave={wave} floor_y={@floor_y}/>
    }
  </svg>
}

view StandingGlass(glass: Glass) {
  var taps = 0

  fn tap() {
    @taps += 1
    show.tap(glass.place)
  }

  <g
    class="glass"
    transform={move_to(glass.place)}
    role="button"
    tabindex="0"
    aria-label={describe(glass)}
    on.click={tap()}
    on.keydown.enter={tap()}
    on.keydown.space.prevent={tap()}
  >
    <rect class="reach" x="-42" y="-92" width="84" height="96" rx="12"/>
    if @taps > 0 { <circle key={@taps} class="ripple" cy="-57" r="34"/> }
    <g class.doomed={show.is_doomed(glass)} class.trembling={glass.pitch() == show.held_note}>
      <Glassware glass={glass}/>
    </g>
  </g>
}

view Shelves(tower: Tower) {
  for row in 0..layout.shelf_count(tower) {
    columns = tower.glasses.filter(glass => glass.place.row == row).map(glass => glass.place.column)
    left = columns.first() else continue
    right = columns.last() else continue
    <path class="rail" d="M{column_x(left)} {shelf_y(row) + 5} H{column_x(right)}"/>
  }
  for glass in tower.glasses key glass.place {
    <path class="saucer" transform={move_to(glass.place)} d="M-25 0 H25 Q20 7 0 7 Q-20 7 -25 0 Z"/>
  }
}

// Its area grows with the number of measures.
view Puddle(measures: Int) {
  <g class="puddle" style.scale={F64(measures).sqrt() / 4.0}>
    <path d="M-170 4 Q-175 -8 -110 -8 Q-60 -16 10 -11 Q90 -15 125 -6 Q190 -4 165 8 Q150 16 90 14 Q40 24 -30 17 Q-90 21 -115 12 Q-165 13 -170 4 Z"/>
    <path class="shine" d="M-135 2 q20 -5 45 -4 M75 7 q30 2 55 -3"/>
  </g>
}
