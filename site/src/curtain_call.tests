import test_tabs { BrowserTab, css, open_tab, role, wait }
import ./helpers { Silence, shown_roses, sing, surtitle, totals, unsaved }
import ./save_helpers { roses_in_save, save_of, save_text }
import ./speakers { Speakers }

with test_tabs, Speakers = Silence {}

const price = "A hint costs the third rose"
const paid = "Hint taken: two roses at most"
const cost = "The hint cost you the third rose. Reload to try for it."

// The whole save, when it has just this night of The Provinces.
fn save_of_night(night: Int, breaths: Int) -> Text {
  save_of([("The Provinces, Night {night}", breaths)])
}

test "a night tells the price of a hint all along, and a scene or an encore has none" {
  tab = open_tab("/?tour=1&night=2")
  expect surtitle(tab).contains("After a hint, a win earns two at most.") and tab.is_visible(price)
  expect tab.attribute("Hint", "aria-describedby") == tab.attribute(css(".moves small"), "id")
  sing(tab, "A5")
  expect tab.is_visible(price)
  tab.press("h")
  expect tab.is_visible(paid) and not tab.is_visible(price)
  tab.visit(each("/?scene=2", "/?encore=7"))
  expect tab.count(css(".moves small")) == 0
}

test "a hint costs the third rose through Start over, until the won night is reloaded" {
  tab = open_tab("/?tour=1&night=2")
  tab.click("Hint")
  sing(tab, "A5")
  tab.click("Start over")
  sing(tab, "A5 E5 B5")
  expect shown_roses(tab) == "2 of 3 roses" and tab.is_visible(cost)
  expect save_text(tab) == save_of_night(2, breaths: 4)
  expect surtitle(tab) == "The tower is cleared in 3 breaths!"

  tab.reload()
  sing(tab, "A5 E5 B5")
  expect shown_roses(tab) == "3 of 3 roses" and not tab.is_visible(cost)
  expect save_text(tab) == save_of_night(2, breaths: 3)

  tab.reload()
  tab.click("Hint")
  sing(tab, "A5 E5 B5")
  expect shown_roses(tab) == "2 of 3 roses" and tab.is_visible(cost)
  expect save_text(tab) == save_of_night(2, breaths: 3)
}

test "a hint's price comes back with the attempt, whenever the hint was heard" {
  (before, after) = each(("", "A5 E5"), ("A5", "E5"), ("A5 E5", ""))
  tab = open_tab("/?tour=1&night=2")
  sing(tab, before)
  tab.click("Hint")
  sing(tab, after)
  tab.reload()
  tab.reload()
  expect tab.is_visible(paid) and tab.count(css(".hinted")) == 0
  if each(false, true) {
    for key in ["u", "u"] { tab.press(key) }
    sing(tab, "A5 E5")
  }

  sing(tab, "B5")
  expect shown_roses(tab) == "2 of 3 roses" and tab.is_visible(cost)
  expect save_text(tab) == save_of_night(2, breaths: 4)
}

test "a reload with nothing sung lifts the price" {
  tab = open_tab("/?tour=1&night=2")
  tab.click("Hint")
  sing(tab, each("", "A5"))
  tab.press("r")
  tab.reload()
  expect tab.is_visible(price)
  sing(tab, "A5 E5 B5")
  expect shown_roses(tab) == "3 of 3 roses"
}

test "a reload that drops her first breath lifts the price too" {
  tab = open_tab("/?tour=1&night=2")
  for button in ["Hint", "Sing A5"] { tab.click(button) }
  tab.reload()
  sing(tab, "A5 E5 B5")
  expect shown_roses(tab) == "3 of 3 roses"
}

test "a win that Undo brings back has the roses that it earned then" {
  tab = open_tab("/?tour=1&night=3")
  sing(tab, "C5 F5 D5")
  for button in ["Sing it again", "Hint", "Undo"] { tab.click(button) }
  expect shown_roses(tab) == "3 of 3 roses" and not tab.is_visible(cost)
  tab.click("Undo")
  sing(tab, "D5")
  expect shown_roses(tab) == "2 of 3 roses" and save_text(tab) == save_of_night(3, breaths: 3)
  for button in ["Sing it again", "Undo"] { tab.click(button) }
  expect shown_roses(tab) == "2 of 3 roses" and tab.is_visible(cost)
}

test "a hint takes nothing from a win that's over par, and isn't blamed" {
  tab = open_tab("/?tour=1&night=2")
  tab.click("Hint")
  sing(tab, "A5 F5 E5 B5")
  expect shown_roses(tab) == "2 of 3 roses" and save_text(tab) == save_of_night(2, breaths: 4)
  expect tab.texts(css(".review p")) == ["It can be done in 3 breaths."]
}

test "a hint isn't blamed for a win that earns one rose" {
  tab = open_tab("/?tour=1&night=1")
  tab.click("Hint")
  sing(tab, "F5 A5 G5 B5 C6")
  expect shown_roses(tab) == "1 of 3 roses" and tab.is_visible("Polite applause")
  expect tab.texts(css(".review p")) == ["It can be done in 3 breaths."]
  expect totals(tab)[1] == "1 of 150 roses"
}

test "choosing the night that's on only closes the Program, so the price stays" {
  tab = open_tab("/?tour=1&night=2")
  tab.click("Hint")
  sing(tab, "A5")
  for button in ["Program", "Night 2, 0 of 3 roses"] { tab.click(button) }
  expect not tab.is_visible(role(:dialog))
  expect tab.is_visible("1 breath · par 3") and tab.is_visible(paid)
  sing(tab, "E5 B5")
  expect shown_roses(tab) == "2 of 3 roses"
}

test "being told of a dead end is a hint too" {
  tab = open_tab("/?tour=1&night=2")
  sing(tab, "E5")
  tab.click("Hint")
  expect surtitle(tab).contains("There’s no way from here.")
  tab.click("Undo")
  sing(tab, "A5 E5 B5")
  expect shown_roses(tab) == "2 of 3 roses"
}

test "H costs nothing while it's dead, in the middle of a breath or after a win" {
  tab = open_tab("/?tour=1&night=2")
  tab.click("Sing A5")
  tab.press("h")
  wait(10s)
  sing(tab, "E5 B5")
  for key in ["h", "u"] { tab.press(key) }
  sing(tab, "B5")
  expect shown_roses(tab) == "3 of 3 roses"
}

test "a hint follows nobody to the next night, or back to this one" {
  tab = open_tab("/?tour=1&night=2")
  tab.click("Hint")
  sing(tab, "A5 E5 B5")
  tab.click("Next night")
  sing(tab, "C5 F5 D5")
  expect shown_roses(tab) == "3 of 3 roses"
  for button in ["Sing it again", "Hint"] { tab.click(button) }
  tab.back()
  sing(tab, "A5 E5 B5")
  expect shown_roses(tab) == "3 of 3 roses"
}

test "with no room, each scene's curtain call says so, an encore's doesn't, and no notice comes" {
  tab = open_tab("/?scene=1")
  tab.set_storage_full(true)
  sing(tab, "E5")
  expect tab.is_visible(unsaved)
  tab.click("Next scene")
  tab.click("Turn sound off")
  expect tab.is_visible("Turn sound on") and not tab.has_text(css("body"), "be saved")
  sing(tab, "B5 D5")
  expect tab.is_visible(unsaved) and not tab.is_visible(role(:alert))
  tab.click("Program")
  expect tab.is_visible("You have 6 of 54 roses.")

  tab.visit("/?encore=7")
  sing(tab, "C5 E5 F5 A5 C6")
  expect shown_roses(tab) == "3 of 3 roses" and not tab.is_visible(unsaved)
}

test "with no room, a curtain call says so only if it shows more roses than are saved" {
  (first, again, is_more) = each(("E5", "E5", false), ("E5", "A5 E5", false), ("A5 E5", "E5", true))
  tab = open_tab("/?scene=1")
  sing(tab, first)
  before = save_text(tab)
  tab.set_storage_full(true)
  tab.click("Sing it again")
  sing(tab, again)
  expect tab.is_visible("Next scene") and tab.is_visible(unsaved) == is_more
  for button in ["Sing it again", "Undo"] { tab.click(button) }
  expect tab.is_visible("Next scene") and tab.is_visible(unsaved) == is_more
  tab.reload()
  expect save_text(tab) == before and roses_in_save(tab)[0] > 0
}

type Move = sing_on | finish | hint | undo | start_over | reload
type Moves = List<Move> where it.size <= 12

// In the model, a position is how much of the aria has been sung, and the roses shown for it.
test "a night's roses agree with a plain model, in drawn sessions" (moves: Moves) {
  set_time_limit(5m)
  aria = ["A5", "E5", "B5"]
  tab = open_tab("/?tour=1&night=2")
  var sung = 0, roses = 0, best = 0, has_asked = false, earlier = List<(Int, Int)>()
  for move in moves {
    match move {
      :sing_on | :finish => while sung < 3 {
        sing(tab, aria[sung])
        earlier.push((sung, roses))
        sung += 1
        if sung == 3 {
          roses = if has_asked { 2 } else { 3 }
        }

        if move == :sing_on { break }
      }
      :hint => {
        tab.press("h")
        has_asked = has_asked or sung < 3
      }
      :undo => {
        tab.press("u")
        (sung, roses) = earlier.pop() else (sung, roses)
      }
      :start_over => {
        tab.press("r")
        if sung > 0 { earlier.push((sung, roses)) }
        (sung, roses) = (0, 0)
      }
      :reload => {
        tab.reload()
        if sung is 0 | 3 { (sung, roses, has_asked) = (0, 0, false) }
        earlier = List.filled_by(sung, before => (before, 0))
      }
    }

    best = max(best, roses)
    expect tab.is_visible("Sing it again") == (sung == 3)
    if sung == 3 { expect shown_roses(tab) == "{roses} of 3 roses" }
    expect tab.is_visible(cost) == (roses == 2) and tab.is_visible(paid) == has_asked
    expect save_text(tab) == match best {
      3 => save_of_night(2, breaths: 3)
      2 => save_of_night(2, breaths: 4)
      else => none
    }
  }
}
