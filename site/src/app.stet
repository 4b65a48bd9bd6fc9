// A puzzle in which a soprano shatters a tower of glasses, in as few breaths as she can.
import icons { Icon }
import ./evening
import ./keyboard { Keyboard }
import ./program { Program }
import ./score { Score }
import ./show
import ./speakers { Speakers }
import ./stage { Stage }
import ./synthesizer { Synthesizer }

with Speakers = Synthesizer {}

var shows_program = false

view Page() {
  <main class="dark">
    <header>
      <h1>"The Soprano " <em>"and the"</em> " Glasses"</h1>
      <h2><small>{evening.now_playing.heading()}</small><span>{show.scene.title}</span></h2>
      <nav>
        <button class="ghost" on.click={@shows_program = true}>
          <Icon name={icons.book_open}/>"Program"
        </button>
      </nav>
    </header>
    <Stage/>
    <footer><Score/><Keyboard/><Moves/></footer>
    if @shows_program { <Program on.close={@shows_program = false}/> }
  </main>
}

view Moves() {
  live is_lost = show.performance.outcome() is :disgraced | :drowned

  <div class="moves">
    <button class.primary={@is_lost} disabled={not show.can_undo} on.click={show.take_back()}>
      <Icon name={icons.undo_2}/>"Undo"
    </button>
    <button disabled={not show.can_undo} on.click={show.start_over()}>
      <Icon name={icons.rotate_ccw}/>"Start over"
    </button>
    <button disabled={not show.performance.can_sing()} on.click={show.ask_for_hint()}>
      <Icon name={icons.lightbulb}/>"Hint"
    </button>
  </div>
}
