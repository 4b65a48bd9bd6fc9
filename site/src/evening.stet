// Moves from one tower to another. The address says which is on, so Back and links both work.
import router
import ./billing { Billing, encore_draws }
import ./encore
import ./nights { night_puzzle }
import ./puzzle { Puzzle }
import ./save
import ./scenes { scenes }
import ./show
import ./tour { Tour, nights_per_tour }

pub live now_playing = show.puzzle.billing

task follow_address {
  restart on router.url

  billing = requested() else {
    lead_on(whole_tour())
    return
  }

  show.open(staged(billing))
}

fn staged(billing: Billing) -> Puzzle {
  match billing {
    :scene(index) => scenes[index]
    :night(tour, night) => night_puzzle(tour, night)
    :encore(number) => encore.compose(number)
  }
}

// Goes to the first tower that isn't won, in this tour or anywhere. It goes at once, and looks
// again when the backup has been read, in case a kill had taken roses.
action lead_on(tour: Tour?) {
  restart if running

  first_choice = next_to_win(tour)
  router.replace(address(first_choice))
  await until save.has_tried_backup
  choice = next_to_win(tour)
  if choice != first_choice and @now_playing == first_choice and not show.has_sung {
    router.replace(address(choice))
  }
}

fn next_to_win(tour: Tour?) -> Billing {
  if tour is some(chosen) { next_on_tour(chosen) } else { first_uncleared() }
}

fn requested() -> Billing? {
  if router.query("encore") is some(number) { return Billing.parse_encore(number) }
  if router.query("scene") is some(number) { return Billing.parse_scene(number) }
  Billing.parse_night(try Tour.parse(try router.query("tour")), try router.query("night"))
}

// The tour in an address such as "?tour=2", which names no tower.
fn whole_tour() -> Tour? {
  if ["encore", "scene", "night"].any(name => router.query(name) is not none) { return none }
  Tour.parse(try router.query("tour"))
}

fn first_uncleared() -> Billing {
  if scenes.find_where(scene => save.roses(scene) == 0) is some(index) { return :scene(index) }
  for tour in Tour.all {
    if first_uncleared_night(tour) is some(night) { return night }
  }

  :scene(0)
}

fn first_uncleared_night(tour: Tour) -> Billing? {
  for night in 1..=nights_per_tour {
    if save.roses(night_puzzle(tour, night)) == 0 { return :night(tour, night) }
  }

  none
}

fn next_on_tour(tour: Tour) -> Billing { first_uncleared_night(tour) else :night(tour, 1) }

fn address(billing: Billing) -> Href {
  match billing {
    :scene(index) => "?scene={index + 1}"
    :night(tour, night) => "?tour={tour.number()}&night={night}"
    :encore(number) => "?encore={number}"
  }
}

pub fn go_to(billing: Billing) {
  if billing != @now_playing { router.push(address(billing)) }
}

// Goes where a curtain call leads.
pub fn go_on() {
  go_to(match (@now_playing.next(), @now_playing) {
    (some(next), _) => next
    (none, :scene(_)) => next_on_tour(:provinces)
    else => any_encore()
  })
}

pub fn any_encore() -> Billing { @now_playing.drawn_encore(Random.below(encore_draws)) }
