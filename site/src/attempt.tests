// The warm-up crosses a 6 m barn at 50°, and passes under the ridge 40 cm left of the middle. So it
// goes in at -398 and comes out at 318, since 300 × tan 50° is 357.5. The barn is turned 12° left.
import test_tabs { css, open_blank_tab, open_tab, wait }

import ./reading { is_near, number, points, position, status }
import ./visits { open_and_watch }

with test_tabs

test "the ball rolls out of sight, and nothing gives away the rest of its path" {
  tab = open_tab("/")
  expect status(tab) == ["Watch the ball…"]
  wait(3s)
  expect status(tab) == ["Where will it come out?"] and tab.is_disabled("Let it out")

  approach = points(tab, ".approach")
  expect is_near(approach[0], -1224.9, 994.2) and is_near(approach[24], -397.5, 300.0)
  expect -276.0 < position(tab, ".ball").y < 276.0
  expect tab.count(css(".trail")) == 1 and tab.count(css(".roof.open")) == 0
}

test "the barn is turned and roofed, with the farmhand at the start and the far wall lit" {
  tab = open_and_watch()
  expect tab.attribute(css(".tilt"), "transform") == "rotate(-12)"
  for part in [".tiles", ".walls", ".floor"] {
    expect ["x", "y", "width", "height"].map(name => number(tab, part, name))
      == [-900.0, -300.0, 1800.0, 600.0]
  }

  expect is_near(position(tab, "g:has(> .farmhand)"), -1224.9, 994.2)
  expect number(tab, ".far-wall", "y1") == -300.0 and number(tab, ".far-wall", "y2") == -300.0
}

test "the keys place a mark, and then the roof lifts to show the miss" {
  tab = open_and_watch()
  for _ in 0..5 { tab.press("shift+right") }
  tab.press("left")
  expect is_near(position(tab, ".mark"), 245.0, -300.0)

  tab.press("enter")
  wait(3s)
  expect status(tab) == ["A bit off.", "Your mark was 73 cm left of the ball."]
  expect tab.count(css(".roof.open")) == 1
  expect is_near(points(tab, ".hidden")[0], -397.5, 300.0)
  expect is_near(points(tab, ".hidden")[24], 317.5, -300.0)
  expect is_near(points(tab, ".beyond")[0], 317.5, -300.0)
  expect (number(tab, ".gap", "x1"), number(tab, ".gap", "x2")) == (245.0, 318.0)
}

test "no mark is taken before the ball is hidden, or before one has been placed" {
  tab = open_tab("/")
  wait(1s)
  tab.press("right")
  tab.press("enter")
  expect status(tab) == ["Watch the ball…"]

  fresh = open_and_watch()
  fresh.press("enter")
  expect status(fresh) == ["Where will it come out?"]
}

test "a mark can't be moved once the ball is let out, and a held Enter skips nothing" {
  tab = open_and_watch()
  tab.press("right")
  tab.key_down("enter")
  tab.press("shift+right")
  wait(3s)
  tab.key_repeat("enter")
  expect status(tab) == ["Fooled!", "Your mark was 313 cm left of the ball."]
  expect is_near(position(tab, ".mark"), 5.0, -300.0)
}

test "with reduced motion, the whole approach appears at once" {
  tab = open_blank_tab()
  tab.set_reduced_motion(true)
  tab.visit("/")
  wait(600ms)
  expect is_near(points(tab, ".approach")[24], -397.5, 300.0)
  wait(600ms)
  expect status(tab) == ["Where will it come out?"]
}
