import test_tabs { BrowserTab, css }

import ./kick { Kick }
import ./players {
  cutting_corners, is_square_on, play_dealt, play_round, play_with_slip, set_round, straying,
}
import ./visits { open_with }

with test_tabs

// The angles add -20, 30 and 70 cm, and the widths add 0, 10 and 50, which is 20 on average.
fn stepped(kick: Kick) -> F64 {
  [-20.0, 30.0, 70.0][Int(kick.setup.slant)] + [0.0, 10.0, 50.0][Int(kick.setup.width)]
}

fn chart(title: Str, part: Str) -> Text { "[aria-label='Pull by {title}'] {part}" }

fn rows(tab: BrowserTab, title: Str) -> List<Text> {
  tab.texts(css(chart(title, ".bar-row > :not(svg)")))
}

fn stripes(tab: BrowserTab) -> List<Text> { tab.texts(css(chart("stripes", "strong"))) }

fn figure(tab: BrowserTab, place: Int) -> List<Text> {
  tab.texts(css(".figures > :nth-child({place}) dd"))
}

test "the habit and the misses are those of the marks" {
  tab = open_with([play_round(1, -15, stepped)])
  expect figure(tab, 3)[0] == "15 cm left"

  // The pulls are -20, -10, 30, 30, 40, 80, 70, 80 and 120. A pair's two misses add up to twice its
  // pull, or to 30 for the pull of -10, which makes 970 in all. Four misses are within 24 cm.
  expect figure(tab, 4) == ["54 cm", "with 4 of 18 spot on"]
}

// In round 1, this kick's barn is 3 m wide.
fn square_on(kick: Kick, pull: F64) -> F64 {
  if is_square_on(kick) { pull } else { 0.0 }
}

test "the bars for angle and width have what the shares explain, and what they don't" {
  tab = open_with([play_round(1, -15, kick => cutting_corners(kick, 0.2) + square_on(kick, 60.0))])

  // A fifth of 450 × tan 25° is 42, and at 50° it's 107. The widths get 33, 50 and 66. A third of
  // the 60 cm goes to each of that pair's bars.
  expect figure(tab, 1) == ["107 cm", "toward the short way across"]
  expect rows(tab, "angle") == ["Square", "20 cm", "25°", "42 cm", "50°", "107 cm"]
  expect rows(tab, "width") == ["3 m", "53 cm", "4.5 m", "50 cm", "6 m", "66 cm"]
}

test "the bars and dots are drawn to one scale" {
  shares = [0.2, 0.4, 0.6]
  tab = open_with([
    play_round(
      1,
      0,
      kick => cutting_corners(kick, shares[Int(kick.setup.roof)]) + square_on(kick, -300.0),
    ),
  ])

  // The scale runs from the dot at -300 to the last roof's estimate, which is 0.6 × 715 = 429.
  span = 729.0
  for (row, part, attribute, centimeters) in [
    (1, ".bar", "x", 200.0), (1, ".bar", "width", 100.0), (1, ".zero", "x1", 300.0),
    (1, ".zero", "x2", 300.0), (1, ".sample:last-child", "cx", 0.0), (2, ".bar", "width", 84.0),
    (3, ".bar", "x", 300.0), (3, ".bar", "width", 214.5), (3, ".sample:last-child", "cx", 586.0),
  ] {
    drawn =
      tab.attribute(css(chart("angle", ".bar-row:nth-of-type({row}) {part}")), attribute) else ""
    expect (drawn.replace("%", "").to_float() else -1.0).is_near(100.0 * centimeters / span, 0.2)
  }

  expect tab.count(css(chart("angle", ".sample"))) == 9 and rows(tab, "angle")[1] == "−100 cm"
}

test "the charts make room for a dot that's beyond every bar" {
  tab = open_with([
    play_round(1, 0, kick => if kick.setup.slant == :square and kick.setup.width == :narrow {
      240.0
    } else {
      0.0
    }),
  ])
  expect tab.count(css(chart("angle", ".sample[cx='100.0%']"))) == 1
}

test "each roof is judged on the same barn, whichever barns it was dealt" {
  shares = [0.0, 0.2, -0.2]
  tab = open_with([play_round(1, 20, kick => cutting_corners(kick, shares[Int(kick.setup.roof)]))])

  // A fifth of 600 × tan 50° is 143.
  expect tab.texts(css(chart("stripes", ".bar-row > :first-child")))
    == ["Plain", "Lengthwise", "Crosswise"]
  expect stripes(tab) == ["0 ± 0 cm", "143 ± 0 cm", "−143 ± 0 cm"]
  expect figure(tab, 2)[0] == "100%"
}

test "a player who follows every ball straight on has allowed for none of the curl" {
  tab = open_with([play_round(1, 0, straying)])
  expect figure(tab, 2)[0] == "0%"
}

test "a player who only overlooks the curl isn't told that the walls pull them" {
  tab = open_with([play_round(7, 0, straying)])
  expect tab.is_visible("These barns can hardly fool you.")
  expect figure(tab, 1) == ["0 cm", "in either direction"]
  expect rows(tab, "width") == ["3 m", "0 cm", "4.5 m", "0 cm", "6 m", "0 cm"]
}

test "a second round adds to the first" {
  tab = open_with([play_round(1, 10, _ => -20.0), play_round(2, 30, _ => -60.0)])
  expect figure(tab, 3)[0] == "20 cm right" and figure(tab, 4) == ["40 cm", "with 9 of 36 spot on"]
  expect tab.has_text(css("footer"), "rests on 36 kicks")
}

test "the pull of the steepest barns is the mean of every round's" {
  tab = open_with([-0.1, -0.2].map(share => play_round(1, 0, kick => cutting_corners(kick, share))))

  // That's 0.15 of 450 × tan 50°.
  expect figure(tab, 1) == ["80 cm", "toward the long way across"]
}

test "each bar for stripes gives its margin, and is hollow if it may be chance" {
  (slip, habit, figures, is_hollow): (Int, Int, List<Text>, Bool) = each(
    (30, 0, ["0 ± 30 cm", "71 ± 45 cm", "0 ± 42 cm"], false),
    (90, 0, ["0 ± 91 cm", "71 ± 136 cm", "0 ± 126 cm"], true),
    (90, -40, ["0 ± 91 cm", "71 ± 136 cm", "0 ± 126 cm"], true),
  )
  tab = open_with([play_with_slip(0.1, under: :lengthwise, slip: slip, habit: habit)])
  expect stripes(tab) == figures

  middle = chart("stripes", ".bar-row:nth-of-type(2)")
  expect tab.count(css("{middle} .bar.hollow")) == Int(is_hollow)
  expect tab.texts(css("{middle} .sr-only"))
    == List.filled(Int(is_hollow), "Hollow, so it may be chance.")
  expect tab.has_text(css(chart("stripes", "p")), "A hollow bar may be chance")

  // A bar of 0 may always be chance, and the other charts have no margins.
  expect tab.count(css(".report .hollow")) == 2 + Int(is_hollow)
}

test "a pull that no share explains widens the margins" {
  tab = open_with([play_dealt(set_round(), _ => 0, kick => square_on(kick, 90.0))])

  // Before rounding, these are 96.3, 144.3 and 133.52.
  expect stripes(tab) == ["0 ± 96 cm", "0 ± 144 cm", "0 ± 134 cm"]
}
