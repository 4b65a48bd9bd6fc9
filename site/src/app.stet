// A puzzle in which a soprano shatters a tower of glasses, in as few breaths as she can.
import icons { Icon }
import widgets/tooltips
import ./bookmark
import ./commands
import ./evening
import ./help { Help }
import ./keyboard { Keyboard }
import ./program { Program }
import ./save
import ./score { Score }
import ./show
import ./sound_switch
import ./speakers { Speakers }
import ./stage { Stage }
import ./surtitles { Surtitle }
import ./synthesizer { Synthesizer }

with Speakers = Synthesizer {}

// Nothing but the roses, the sound switch and the tab's bookmark can change what's saved.
claim never uses Storage.set except [save.write, save.back_up, sound_switch.toggle, bookmark.save]

type Booklet = program | help

var booklet: Booklet? = none

view Page() {
  <main class="dark" on.keydown={commands.press(event)}>
    <header>
      <h1>"The Soprano " <em>"and the"</em> " Glasses"</h1>
      <h2>
        <small class.wide-only={show.puzzle.is_on_tour()}>{evening.now_playing.heading()}</small>
        <span>{show.puzzle.title}</span>
      </h2>
      <Menu/>
    </header>
    <div class="news"><Surtitle/></div>
    <Stage/>
    <footer><Score/><Keyboard/><Moves/></footer>
    match @booklet {
      some(:program) => <Program on.close={@booklet = none}/>
      some(:help) => <Help on.close={@booklet = none}/>
      none => {}
    }
    <tooltips.Tooltips/>
  </main>
}

view Menu() {
  live sound_label = if sound_switch.is_on { "Turn sound off" } else { "Turn sound on" }

  <nav>
    <button class="ghost" aria-label="Program" on.click={@booklet = :program}>
      <Icon name={icons.book_open}/><span class="wide-only">"Program"</span>
    </button>
    <button class="ghost" aria-label="How to play" on.click={@booklet = :help}>
      <Icon name={icons.circle_question_mark}/><span class="wide-only">"How to play"</span>
    </button>
    <button
      class="ghost"
      aria-label={@sound_label}
      data-tip={@sound_label}
      on.click={sound_switch.toggle()}
    >
      <Icon name={if sound_switch.is_on { icons.volume_2 } else { icons.volume_x }}/>
    </button>
  </nav>
}

view Moves() {
  live is_lost = show.performance.outcome() is :disgraced | :drowned

  <div class="moves">
    <button class.primary={@is_lost} disabled={not show.can_undo} on.click={show.take_back()}>
      <Icon name={icons.undo_2}/>"Undo"
    </button>
    <button disabled={not show.has_sung} on.click={show.start_over()}>
      <Icon name={icons.rotate_ccw}/>"Start over"
    </button>
    <button
      disabled={not show.performance.can_sing()}
      aria-describedby={if show.puzzle.is_on_tour() { "price" } else { none }}
      on.click={show.ask_for_hint()}
    >
      <Icon name={icons.lightbulb}/>"Hint"
    </button>
    if show.puzzle.is_on_tour() {
      <small id="price">
        if show.has_heard_hint {
          "Hint taken: two roses at most"
        } else {
          "A hint costs the third rose"
        }
      </small>
    }
  </div>
}
