// The rules, for the player.
import widgets/dialog
import widgets/shortcuts
import ./commands
import ./glass { Glass, Place, Shape }
import ./glassware { Glassware, describe }
import ./show

pub view Help(on.close) {
  <dialog.Dialog aria-label="How to play" on.close={on.close()}>
    <header>
      <h2>"How to Play"</h2>
      <button on.click={on.close()}>"Close"</button>
    </header>
    <div class="pages">
      <Rules/>
      <div class="stack">
        for shape in Shape.all { <Scale shape={shape}/> }
        <p>"The keys " <kbd>"1"</kbd> " to " <kbd>"8"</kbd> " sing her notes."</p>
        <shortcuts.Sheet commands={commands.others}/>
      </div>
    </div>
  </dialog.Dialog>
}

view Rules() {
  <ul>
    <li>
      <b>"Shatter every glass but the conductor’s,"</b>
      " which wears a bow tie. Do it in par for three roses."
    </li>
    <li><b>"Pick a note,"</b> " and all the glasses that ring at it burst at once."</li>
    <li>
      <b>"Drink spills half to each side,"</b>
      " and an odd measure drips straight down. It falls until it meets a glass or the floor. A full glass overflows in the same way."
    </li>
    <li>
      <b>"Each measure lowers a glass by one note."</b>
      " If it settles on the note that she’s holding, it bursts too, in the same breath."
    </li>
    <li>
      <b>"She sings from C5 to C6."</b>
      " An empty flute is too high until it gets a drink. A full goblet is too low for good."
    </li>
    <li>
      <b>"Tap a glass"</b> " to hear its pitch, and to see where that note would spill first."
    </li>
    <li>
      <b>"On tour, a hint costs the third rose,"</b>
      " until you open that night afresh. Anywhere else, it’s free."
    </li>
  </ul>
}

// One shape of glass, from empty to full.
view Scale(shape: Shape) {
  <div class="scale">
    for measures in 0..=shape.capacity {
      glass = Glass { place: Place { row: 0, column: 0 }, shape, measures }
      <button class="plain" aria-label={describe(glass)} on.click={show.chime(glass)}>
        <svg viewBox="-40 -88 80 90" aria-hidden="true"><Glassware glass={glass}/></svg>
      </button>
    }
  </div>
}
