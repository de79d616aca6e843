// The game as a whole, from one screen to the next.
import test_tabs { css, wait }

import ./deal { deal }
import ./players { cutting_corners, part_played, play_round }
import ./reading { heading }
import ./steps { click_twice, mark_by_keys }
import ./visits { open_with, saved_rounds }

with test_tabs

test "after the warm-up, a round shows nine kicks and the exact mirror image of each" {
  tab = open_with([])
  mark_by_keys(tab, spot: 50)
  tab.click("Play 18 kicks")
  expect saved_rounds(tab)[0].marks.is_empty()

  var seen = Map<Text, List<Text>>()
  for number in 1..=18 {
    expect heading(tab) == "Kick {number} of 18" and tab.is_focused(css(".stage"))
    mark_by_keys(tab, spot: 50)
    drawing = [
      (".tilt", "transform"), (".tiles", "height"), (".stripes", "d"), (".approach", "points"),
      (".hidden", "points"),
    ].map(((part, name)) => tab.attribute(css(part), name) else panic("a part isn't drawn"))
    seen.get_or_insert(drawing.join(" "), [])
      .push(tab.attribute(css(".mirror"), "transform") else "")
    tab.click(if number == 18 { "See my results" } else { "Next kick" })
  }

  expect seen.size == 9 and seen.all((_, ways) => ways.sorted() == ["scale(-1 1)", "scale(1 1)"])
  expect saved_rounds(tab)[0].marks == List.filled(18, 50)
  tab.click("Play 18 more kicks")
  expect tab.is_visible("Round 2") and heading(tab) == "Kick 1 of 18"
}

test "a double click on the last kick doesn't also answer the final question" {
  tab = open_with([part_played(deal(1), 17)])
  mark_by_keys(tab, spot: 50)
  tab.point_at(css(".field"), 0.0, 0.0)
  click_twice(tab)
  expect tab.is_visible("A is real")
}

test "on a phone, pressing the last button twice doesn't press the answer that takes its place" {
  tab = open_with([part_played(deal(1), 17)])
  tab.resize(375, 667)
  mark_by_keys(tab, spot: 50)
  tab.point_at("See my results", 160.0, 10.0)
  click_twice(tab)
  expect tab.texts(css("#finale-title")) == ["Only one of these kicks is real. Which?"]
}

test "nothing that's done at random breaks the page" {
  set_time_limit(120s)
  finished = play_round(1, 10, kick => cutting_corners(kick, 0.2))
  tab = open_with(if each(false, true) { [finished] } else { [finished, deal(2)] })
  wait(3s)
  tab.run_random_steps(60)
  expect tab.is_visible("Out From Behind the Barn")
}
