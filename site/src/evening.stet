// Moves from one tower to another. The address says which is on, so Back and links both work.
import router
import ./billing { Billing, encore_draws }
import ./career
import ./scenes { scenes }
import ./show
import ./tour { Tour }

pub var now_playing = Billing.scene(0)

task follow_address {
  restart on router.url

  billing = requested() else {
    router.replace(address(first_uncleared()))
    return
  }

  @now_playing = billing
  show.open(billing.staged())
}

fn requested() -> Billing? {
  if router.query("encore") is some(number) { return Billing.parse_encore(number) }
  if router.query("scene") is some(number) { return Billing.parse_scene(number) }
  Billing.parse_night(try Tour.parse(try router.query("tour")), try router.query("night"))
}

fn first_uncleared() -> Billing {
  :scene(scenes.find_where(scene => career.roses(scene) == 0) else 0)
}

fn address(billing: Billing) -> Href {
  match billing {
    :scene(index) => "?scene={index + 1}"
    :night(tour, night) => "?tour={tour.number()}&night={night}"
    :encore(number) => "?encore={number}"
  }
}

pub fn go_to(billing: Billing) {
  if billing != @now_playing { router.push(address(billing)) }
}

pub fn any_encore() -> Billing { @now_playing.drawn_encore(Random.below(encore_draws)) }
