// The Program, a booklet that lists the scenes and the nights, any of which can be played.
import widgets/dialog
import widgets/tabs
import ./billing { Billing, SceneIndex, acts, scenes_per_act }
import ./evening
import ./nights { night_puzzle }
import ./puzzle { most_roses }
import ./roses { Roses }
import ./save
import ./scenes { scenes }
import ./tour { Night, Tour, nights_per_tour }

type Part = scenes | tour(Tour)

const parts: List<Part> = [Part.scenes] + Tour.all.map(tour => Part.tour(tour))

// program.css lays the nights out in rows of this many.
const nights_per_row = 5

pub view Program(on.close) {
  var part: Part = if evening.now_playing is :night(tour, _) { :tour(tour) } else { :scenes }

  task show_current {
    match evening.now_playing {
      :scene(index) => Window.scroll_into_view("scene-{index + 1}")
      :night(_, night) => Window.scroll_into_view("night-{night}")
      :encore(_) => {}
    }
  }

  fn choose(billing: Billing) {
    evening.go_to(billing)
    on.close()
  }

  <dialog.Dialog class="program" aria-label="Program" on.close={on.close()}>
    <header>
      <h2>"Tonight’s Program"</h2>
      <button on.click={on.close()}>"Close"</button>
    </header>
    <div class="parts">
      <tabs.Tabs
        id="parts"
        aria-label="Scenes and tours"
        items={parts}
        selected={@part}
        on.select={@part = value}
      >
        view label(item) { <PartLabel part={item}/> }
      </tabs.Tabs>
      <tabs.Panel id="parts">
        match @part {
          :scenes => <Acts on.choose={choose(value)}/>
          :tour(tour) => <Nights key={tour} tour={tour} on.choose={choose(value)}/>
        }
      </tabs.Panel>
    </div>
    <footer>
      <button class="primary" on.click={choose(evening.any_encore())}>
        "Encore: a new tower every time"
      </button>
    </footer>
  </dialog.Dialog>
}

view PartLabel(part: Part) {
  <span class="part">
    match part {
      :scenes => {
        "The Scenes "
        <small>"{save.scene_roses} of {scenes.size * most_roses} roses"</small>
      }
      :tour(tour) => {
        "{tour.title} "
        <small>"{save.tour_roses(tour)} of {nights_per_tour * most_roses} roses"</small>
      }
    }
  </span>
}

view Acts(on.choose: Billing) {
  <p class="muted">"You have {save.scene_roses} of {scenes.size * most_roses} roses."</p>
  <div class="acts">
    for number, act in acts key number {
      <div>
        <h3>{act}</h3>
        for index in number * scenes_per_act..(number + 1) * scenes_per_act {
          <Entry index={index} on.choose={on.choose(:scene(index))}/>
        }
      </div>
    }
  </div>
}

view Entry(index: SceneIndex, on.choose) {
  <button
    id="scene-{index + 1}"
    class="plain entry"
    aria-current={evening.now_playing == :scene(index)}
    on.click={on.choose()}
  >
    <span class="muted">"{index % scenes_per_act + 1}"</span>
    <span class="title">{scenes[index].title}</span>
    <Roses count={save.roses(scenes[index])}/>
  </button>
}

// Tab stops at just one of the nights, and the arrows go to the others.
view Nights(tour: Tour, on.choose: Billing) {
  var cursor: Night = match evening.now_playing {
    :night(current, night) if current == tour => night
    else => 1
  }

  fn move_cursor(event: KeyEvent) {
    if event.alt or event.ctrl or event.meta { return }
    wanted = match event.key {
      "ArrowLeft" => @cursor - 1
      "ArrowRight" => @cursor + 1
      "ArrowUp" => @cursor - nights_per_row
      "ArrowDown" => @cursor + nights_per_row
      "Home" => 1
      "End" => nights_per_tour
      else => return
    }

    event.prevent_default()
    if Night.of(wanted) is some(night) { Window.focus("night-{night}") }
  }

  <p class="muted">
    "Every night is par {tour.par}."
    <span class="wide-only">" The arrow keys move among them."</span>
  </p>
  <div class="nights" role="toolbar" aria-label="Nights" on.keydown={move_cursor(event)}>
    for night in 1..=nights_per_tour {
      roses = save.roses(night_puzzle(tour, night))
      <button
        id="night-{night}"
        class="plain entry"
        aria-label="Night {night}, {roses} of {most_roses} roses"
        aria-current={evening.now_playing == :night(tour, night)}
        tabindex={if night == @cursor { 0 } else { -1 }}
        on.focus={@cursor = night}
        on.click={on.choose(:night(tour, night))}
      >
        <span><span class="wide-only">"Night "</span>"{night}"</span>
        <Roses count={roses}/>
      </button>
    }
  </div>
}
