// Kicks in an ordinary round. Those of a blind one are in blind.tests.
import test_tabs { css, wait }

import ./deal { deal }
import ./players { part_played, set_round, with_misses }
import ./reading { heading, is_near, number, points, position, status }
import ./round { Round }
import ./steps { click_twice, mark_by_keys }
import ./visits { open_with, saved_rounds }
import ./words { sideways }

with test_tabs

// A round whose first shot is or isn't a mirror image.
fn round_opening(is_mirrored: Bool) -> Round {
  var seed = 0
  while deal(seed).shot(0).is_mirrored != is_mirrored { seed += 1 }
  deal(seed)
}

test "left and right are the player's own, in a mirror image too" {
  is_mirrored = each(false, true)
  tab = open_with([round_opening(is_mirrored)])
  mark_by_keys(tab, spot: 50)

  flip = if is_mirrored { -1.0 } else { 1.0 }
  exit = points(tab, ".hidden")[24]
  expect tab.attribute(css(".mirror"), "transform") == "scale({flip.to_fixed(0)} 1)"
  expect is_near(position(tab, ".mark"), flip * 50.0, exit.y)

  expect (number(tab, ".gap", "x1"), number(tab, ".gap", "x2")) == (flip * 50.0, exit.x.round())

  miss = sideways(50.0 - flip * exit.x.round())
  expect tab.texts(css(".miss")) == ["Your mark was {miss} of the ball."]
  expect tab.texts(css(".tally span")).is_empty()
  tab.press("enter")
  expect tab.texts(css(".tally span")) == [miss]
}

test "a click lands where the ball is seen to come out, in a mirror image too" {
  dealt = round_opening(each(false, true))
  tab = open_with([dealt])
  wait(3s)
  shot = dealt.shot(0)
  exit = shot.kick.on_field(shot.kick.point(shot.kick.exit()))
  tab.point_at(css(".field"), if shot.is_mirrored { -exit.x } else { exit.x }, exit.y)
  ring = tab.bounding_box(css(".mark"))
  tab.pointer_down()
  tab.pointer_up()
  wait(2s)
  expect tab.is_visible("Spot on!") and ring.overlaps(tab.bounding_box(css(".beyond")))
}

test "an exact mark is called so, and one that's 25 cm out is only close" {
  (spot, answer): (Int, List<Text>) = each(
    (-40, ["Spot on!", "Your mark was exactly right."]),
    (-15, ["Close.", "Your mark was 25 cm right of the ball."]),
  )
  tab = open_with([part_played(set_round(), 2)])
  mark_by_keys(tab, spot: spot)
  expect status(tab) == answer
}

test "the tally has a dot for how each kick went, on whichever side it missed" {
  tab = open_with([with_misses(deal(1), [-24, 25, -61, -121, 200])])
  expect [1, 2, 3, 4, 5, 6].map(
    place => tab.attribute(css(".tally li:nth-child({place})"), "class") else ""
  ) == ["went-spot_on", "went-close", "went-off", "went-fooled", "went-fooled", "current"]
}

test "a double click on the wall doesn't skip the verdict, even on the shortest crossing" {
  var seed = 0
  while deal(seed).shot(0).kick.exit() > 151.0 { seed += 1 }
  tab = open_with([deal(seed)])
  tab.set_frame_rate(60)
  wait(3s)
  tab.point_at(css(".field"), 0.0, -150.0)
  click_twice(tab)
  expect heading(tab) == "Kick 1 of 18" and saved_rounds(tab)[0].marks.size == 1
}
