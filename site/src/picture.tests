// These read the drawing back, and compare it with a kick's own numbers and not with Kick.point.
import test_tabs { BrowserTab, css, open_tab, wait }

import ./deal { deal }
import ./reading { distance_from_circle, is_near, number, points, position }
import ./round { Round }
import ./setup { Curl, Roof, Setup }
import ./steps { mark_by_keys }
import ./visits { open_with }

with test_tabs

// A round that opens at the steepest and widest barn, where the most is hidden.
fn round_opening(curl: Curl, roof: Roof) -> Round {
  wanted = Setup { slant: :steep, width: :wide, roof, curl }
  for seed in 0..100 {
    dealt = deal(seed)
    var openers = List.filled_by(9, turn => dealt.shot(turn))
    turn = openers.find_where(shot => shot.kick.setup == wanted) else continue
    openers.swap(0, turn)
    return Round(openers)
  }

  panic("one round in nine has this setup")
}

// All the chalk that's drawn so far, from the farmhand on.
fn chalk(tab: BrowserTab) -> List<Point> {
  [".approach", ".hidden", ".beyond"]
    .filter(part => tab.count(css(part)) > 0)
    .flat_map(part => points(tab, part))
}

// Watches some frames, and returns how many of them showed the ball on the move.
fn follow_ball(tab: BrowserTab, kick: Kick, is_roof_open: Bool) -> Int {
  var moves = 0, was = position(tab, ".ball")
  for _ in 0..30 {
    wait(100ms)
    (ball, trail) = (position(tab, ".ball"), chalk(tab))
    expect distance_from_circle(kick, ball) <= 0.1
    expect trail.all(point => distance_from_circle(kick, point) <= 0.1)

    // The chalk ends at the ball, or at the near wall while the roof is on.
    if trail.last() is some(end) {
      expect if is_roof_open or ball.y >= 300.0 {
        is_near(end, ball.x, ball.y)
      } else {
        end.y == 300.0
      }
    }

    // It never rolls backward, or faster than 8.5 m a second.
    expect ball.y <= was.y and (ball - was).length() <= 86.0
    if ball != was { moves += 1 }
    was = ball
  }

  moves
}

test "in every frame, the ball and its chalk are on one circle, before the roof and after it" {
  set_time_limit(120s)
  dealt = round_opening(each(Curl.left, :straight, :right), :plain)
  kick = dealt.shot(0).kick
  tab = open_with([dealt])
  expect follow_ball(tab, kick, false) >= 11

  tab.press("right")
  tab.press("enter")
  expect follow_ball(tab, kick, true) >= 14

  // It rolls on for some five meters.
  beyond = points(tab, ".beyond")
  expect beyond[0].y == -300.0 and 480.0 <= (beyond[24] - beyond[0]).length() <= 561.0
}

test "the ball and its chalk are under the roof until the ball is out" {
  tab = open_with([round_opening(:left, :plain)])
  wait(3s)
  expect tab.count(css(".ball")) == 1 and number(tab, ".ball circle", "r") == 24.0
  expect tab.count(css(".floor ~ .approach ~ .ball ~ .roof:not(.open)")) == 1
  expect tab.count(css(".trail")) == 1 and tab.count(css(".gap")) == 0

  mark_by_keys(tab)
  expect tab.count(css(".ball")) == 1 and tab.count(css(".roof.open ~ .mark ~ .ball")) == 1
}

test "a tab that was hidden goes on with the approach from where it had got to" {
  tab = open_tab("/")
  wait(800ms)
  before = position(tab, ".ball")
  tab.hide()
  wait(10s)
  tab.show()
  wait(20ms)
  expect 0.0 < (position(tab, ".ball") - before).length() <= 110.0
}

test "the picture is the whole field, and no part of the roof hangs over a wall" {
  tab = open_tab("/")
  expect tab.attribute(css(".field"), "viewBox") == "-1500 -1050 3000 2600"
  expect ["x", "y", "width", "height"].map(name => number(tab, ".slope", name))
    == [-900.0, 0.0, 1800.0, 300.0]
  expect tab.count(css(".roof > *")) == 3
}

test "stripes are half a meter apart, and run from wall to wall" {
  roof = each(Roof.plain, :lengthwise, :crosswise)
  tab = open_with([round_opening(:straight, roof)])
  expect tab.attribute(css(".stripes"), "d") == match roof {
    :plain => ""
    :lengthwise => List.filled_by(11, i => "M-900 {50 * i - 250}H900").join("")
    :crosswise => List.filled_by(35, i => "M{50 * i - 850} -300v600").join("")
  }
}

test "the farmhand faces the way that the ball sets off" {
  tab = open_with([round_opening(each(Curl.left, :straight, :right), :plain)])
  wait(3s)
  approach = points(tab, ".approach")
  step = approach[1] - approach[0]
  transform = tab.attribute(css("g:has(> .farmhand)"), "transform") else ""
  facing =
    transform.cut_text("rotate(").1?.replace(")", "").to_float() else panic("there's no turn")
  expect facing.is_near(step.x.atan2(-step.y).to_degrees(), 1.5)
}

test "the lit wall and the gap both lie along the far wall" {
  tab = open_tab("/")
  wait(3s)
  expect ["x1", "y1", "x2", "y2"].map(name => number(tab, ".far-wall", name))
    == [-900.0, -300.0, 900.0, -300.0]

  mark_by_keys(tab)
  expect ["x1", "y1", "x2", "y2"].map(name => number(tab, ".gap", name))
    == [5.0, -300.0, 318.0, -300.0]
}
