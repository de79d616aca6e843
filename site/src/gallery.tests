import test_tabs { BrowserTab, css }

import ./players { play_round, set_round, with_misses }
import ./reading { number, points, position }
import ./visits { open_with, save_elsewhere, save_of }

with test_tabs

// In the latest round the habit is 15 cm to the right, and each barn has a pull of its own.
fn open_gallery() -> BrowserTab {
  pulls = [1.0, 2.0, -3.0, 40.0, -95.0, 60.0, 70.0, 80.0, 90.0]
  open_with([
    play_round(2, 0, _ => 200.0),
    play_round(1, 15, kick => pulls[3 * Int(kick.setup.slant) + Int(kick.setup.width)]),
  ])
}

test "the latest round's pairs are listed by angle and then by width" {
  expect open_gallery().texts(css(".thumbnail .pull"))
    == ["1", "2", "−3", "40", "−95", "60", "70", "80", "90"].map(pull => "{pull} cm")
}

test "the pair that pulled hardest is shown first" {
  tab = open_gallery()
  expect tab.texts(css(".pair dd")) == ["15 cm right", "95 cm right, and left in the mirror"]
  expect tab.has_text(css(".setup"), "at a 4.5 m barn")
    and tab.has_text(css(".setup"), "turned 25°")
}

test "a pair's two misses are drawn where they were, and split into habit and pull" {
  tab = open_gallery()
  tab.click(css("[role=tab]:nth-child(7)"))
  expect tab.texts(css(".pair figcaption"))
    == ["The kick: you aimed 55 cm left", "Mirrored: you aimed 85 cm right"]
  expect tab.texts(css(".pair dd")) == ["15 cm right", "70 cm left, and right in the mirror"]

  for (half, scale, miss) in [
    (".pair figure:not(.mirrored)", "scale(1 1)", -55.0),
    (".pair .mirrored", "scale(-1 1)", -85.0),
  ] {
    exit = points(tab, "{half} .beyond")[0]
    expect tab.attribute(css("{half} .mirror"), "transform") == scale
    expect position(tab, "{half} .mark").x - exit.x.round() == miss
    expect number(tab, "{half} .gap", "x1") - number(tab, "{half} .gap", "x2") == miss
    expect number(tab, "{half} .tiles", "height") == 300.0
    expect position(tab, "{half} .ball") == points(tab, "{half} .beyond")[24]
    expect tab.count(css("{half} .roof.open")) == 1
  }
}

test "each pair's words match its picture" {
  tab = open_gallery()
  for place in 1..=9 {
    tab.click(css("[role=tab]:nth-child({place})"))
    words = tab.texts(css(".setup"))[0]
    stripes = tab.attribute(css(".pair .mirrored .stripes"), "d") else ""
    expect words.contains("lengthwise") == stripes.contains("H")
    expect words.contains("crosswise") == stripes.contains("v")

    trail = points(tab, ".pair figure:not(.mirrored) .approach")
    thumbnail = "[role=tab]:nth-child({place})"
    expect points(tab, "{thumbnail} .approach") == trail
    expect tab.attribute(css("{thumbnail} .mirror"), "transform") == "scale(1 1)"

    turn = (trail[12] - trail[0]).cross(trail[24] - trail[12])
    expect words.contains("to the right") == (turn > 1000.0)
    expect words.contains("to the left") == (turn < -1000.0)
  }
}

test "a tab that slept through starting over and a new round doesn't show an erased pair" {
  tab = open_with([play_round(1, 0, _ => 200.0)])
  save_elsewhere(tab, save_of([play_round(2, 0, _ => 30.0)]))
  expect tab.texts(css(".pair dd")) == ["0 cm", "30 cm left, and right in the mirror"]
}

test "a pull of half a centimeter is shown first, and an arrow goes on to the next pair" {
  misses = List.filled_by(18, turn => Int(turn == 2))
  tab = open_with([with_misses(set_round(), misses)])
  chosen = "[role=tab][aria-selected=true]"
  expect tab.texts(css("{chosen} .pull, .setup, .pair dd")) == [
    "−1 cm",
    "A straight kick at a 6 m barn with crosswise stripes, set square.",
    "1 cm right",
    "1 cm right, and left in the mirror",
  ]

  tab.press_in(css(chosen), "right")
  expect tab.texts(css(".setup, .pair dd")) == [
    "A straight kick at a 3 m barn with lengthwise stripes, turned 25°.",
    "0 cm",
    "0 cm either way",
  ]
}
