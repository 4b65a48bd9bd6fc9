// A puzzle in which a soprano shatters a tower of glasses, in as few breaths as she can.
import ./keyboard { Keyboard }
import ./show
import ./stand { Stand }

view Page() {
  <main class="dark">
    <header><h1>"The Soprano " <em>"and the"</em> " Glasses"</h1></header>
    <section class="stage">
      <p class="surtitle" role="status">{show.scene.advice}</p>
      <div class="center"><Stand/></div>
      <Tally/>
    </section>
    <footer><Keyboard/></footer>
  </main>
}

view Tally() {
  live tower = show.performance.tower

  <p class="tally">
    "{show.performance.served} measures: {@tower.in_glasses()} in glasses, {@tower.floor} on the floor"
  </p>
}
