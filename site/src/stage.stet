// The stage, with the tower between the soprano and the conductor.
import ./conductor { Conductor, Mood }
import ./curtain_call { CurtainCall }
import ./show
import ./soprano { Soprano }
import ./stand { Stand }

live mood: Mood = match show.standing.first_where(glass => glass.is_conductors) {
  none => :aghast
  some(_) if show.is_won => :delighted
  some(glass) if show.held_note is not none or show.is_doomed(glass) => :nervous
  else => :calm
}

pub view Stage() {
  <section class="stage">
    <div class="boards"></div>
    <div class="curtain"></div>
    <div class="curtain right"></div>
    <div class="valance"></div>
    <div class="wing left"><Soprano note={show.sounding} is_triumphant={show.is_won}/></div>
    <div class="center"><Stand key={show.puzzle.title}/></div>
    <div class="wing right"><Conductor mood={@mood}/></div>
    <Tally/>
    if show.is_won { <CurtainCall/> }
  </section>
}

view Tally() {
  live tower = show.performance.tower

  <p class="tally">
    "{show.performance.served} measures: "
    <span>"{@tower.in_glasses()} in glasses, {@tower.floor} on the floor"</span>
  </p>
}
