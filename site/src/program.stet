// The list of scenes, any of which can be played.
import widgets/dialog
import ./billing { Billing, SceneIndex, acts, scenes_per_act }
import ./career
import ./evening
import ./roses { Roses }
import ./scenes { scenes }

pub view Program(on.close) {
  fn choose(billing: Billing) {
    evening.go_to(billing)
    on.close()
  }

  <dialog.Dialog class="program" aria-label="Program" on.close={on.close()}>
    <header>
      <h2>"Tonight’s Program"</h2>
      <button on.click={on.close()}>"Close"</button>
    </header>
    <p class="muted">"You have {career.total_roses} of {scenes.size * 3} roses."</p>
    <div class="acts">
      for number, act in acts key number {
        <div>
          <h3>{act}</h3>
          for index in number * scenes_per_act..(number + 1) * scenes_per_act {
            <Entry index={index} on.choose={choose(:scene(index))}/>
          }
        </div>
      }
    </div>
    <footer>
      <button class="primary" on.click={choose(evening.any_encore())}>
        "Encore: a new tower every time"
      </button>
    </footer>
  </dialog.Dialog>
}

view Entry(index: SceneIndex, on.choose) {
  <button
    class="plain entry"
    aria-current={evening.now_playing == :scene(index)}
    on.click={on.choose()}
  >
    <span class="muted">"{index % scenes_per_act + 1}"</span>
    <span class="title">{scenes[index].title}</span>
    <Roses count={career.roses(scenes[index])}/>
  </button>
}
