import random
import test_tabs { BrowserTab, css, wait }

import ./deal { deal }
import ./kick { Kick }
import ./players {
  cutting_corners, is_square_on, play_dealt, play_round, play_with_slip, set_round, straying,
}
import ./reading { distance_from_circle, is_near, number, points, position }
import ./setup { Curl, Roof, Setup }
import ./steps { answer_ending, choose_setup }
import ./visits { open_with }

with test_tabs

const beyond_chance = "That's more than chance."
const within_chance = "That may be chance. More rounds should narrow it."

// This player aims 30 cm to the right. Under crosswise stripes they also miss a fifth of the ball's
// slant, and under other roofs a tenth.
fn open_finale() -> BrowserTab {
  open_with([
    play_round(
      1,
      30,
      kick => cutting_corners(kick, if kick.setup.roof == :crosswise { 0.2 } else { 0.1 }),
    ),
  ])
}

fn figure(letter: Str) -> Text { "figure:has([aria-label='Kick {letter}'])" }
fn field(letter: Str) -> Text { "{figure(letter)} .field" }
fn slide(tab: BrowserTab, letter: Str) -> F64 { position(tab, "{field(letter)} .far-half").x }

fn caption(tab: BrowserTab, letter: Str) -> List<Text> {
  tab.texts(css("{figure(letter)} figcaption > *"))
}

// The letters of the real kick and of the other, going by what's drawn.
fn letters(tab: BrowserTab) -> (Str, Str) {
  if slide(tab, "A") == 0.0 { ("A", "B") } else { ("B", "A") }
}

test "the two kicks differ only by the player's illusion, with their habit left out" {
  tab = open_finale()
  (real, perceived) = letters(tab)

  // The ball runs 600 × tan 50° = 715 cm along the barn, and a fifth of that is 143.
  expect slide(tab, real) == 0.0 and slide(tab, perceived) == -143.0
  for part in [".approach", ".hidden", ".beyond"] {
    expect points(tab, "{figure("A")} {part}") == points(tab, "{figure("B")} {part}")
  }

  expect is_near(points(tab, "{figure(real)} .beyond")[0], 317.5, -300.0)
  expect tab.count(css(".finale .roof.open, .finale .gap")) == 0
    and not tab.is_visible("Really is right")
}

test "picking the kick that looks right lifts the roofs and shows the gap" {
  tab = open_finale()
  (real, perceived) = letters(tab)
  answer_ending(tab, letter: perceived)
  expect tab.is_visible("You picked the one that can't happen.")
    and tab.count(css(".finale .field .roof.open")) == 2
  expect caption(tab, perceived)
    == ["Looks right to you", "It comes out 143 cm too far left, give or take 1 cm.", beyond_chance]
  expect caption(tab, real) == ["Really is right", "It's one unbroken path."]
  expect ["x1", "x2"].map(end => number(tab, ".finale .field .gap", end)) == [175.0, 318.0]

  tab.click("Roofs off")
  expect tab.count(css(".finale .roof.open, .finale .gap")) == 0
}

test "a click on a picture picks it, and the first pick stands" {
  tab = open_finale()
  (real, perceived) = letters(tab)
  wait(1s)
  tab.click(css("{figure(real)} .frame"))
  tab.click(css("{figure(perceived)} .frame"))
  expect tab.is_visible("You found the real one.")
  expect tab.texts(css(".picked strong")) == ["Really is right"]
}

test "nothing answers the question within the half second that a double click can take" {
  target = "{figure(each("A", "B"))} {each(".frame", "button")}"
  tab = open_with([play_round(1, 0, kick => cutting_corners(kick, 0.2))])
  wait(each(0ms, 450ms))
  tab.click(css(target))
  expect tab.count(css(".picked")) == 0

  wait(1s)
  tab.click(css(target))
  expect tab.count(css(".picked")) == 1
}

test "the real kick may be on either side" {
  tab = open_finale()
  var places = Set<Text>()
  for _ in 0..12 {
    places.add(letters(tab).0)
    tab.reload()
  }

  expect places.size == 2
}

test "the prediction follows the barn that's chosen" {
  tab = open_finale()
  (_, perceived) = letters(tab)
  answer_ending(tab)

  // The run is 300 × tan 25° = 140 cm, and a tenth of that is 14.
  choose_setup(tab, ["25°", "3 m", "Plain"])
  expect slide(tab, perceived) == -14.0 and number(tab, "{field("A")} .tiles", "height") == 300.0
  expect tab.texts(css(".controls [aria-pressed=true]")) == ["25°", "3 m", "Plain", "Straight"]

  choose_setup(tab, ["Square"])
  expect caption(tab, perceived) == ["Looks right to you", "It's the very same kick."]
}

test "a player who allows too much for the slant sees it slid the other way" {
  tab = open_with([
    play_round(
      1,
      0,
      kick => cutting_corners(kick, if kick.setup.roof == :plain { -0.2 } else { 0.0 }),
    ),
  ])
  answer_ending(tab)
  expect caption(tab, letters(tab).1)[1] == "It comes out 143 cm too far right, give or take 0 cm."
}

test "a player who only has a habit isn't asked to tell two equal kicks apart" {
  tab = open_with([play_round(1, 60, _ => 0.0)])
  expect tab.is_visible("These barns can hardly fool you.") and not tab.is_visible("A is real")
  expect slide(tab, "A") == 0.0 and slide(tab, "B") == 0.0
}

test "both pictures have the whole of the real path, with the curl that's chosen" {
  curl = each(Curl.left, :straight, :right)
  tab = open_finale()
  answer_ending(tab)
  choose_setup(tab, [curl.label])

  setup = Setup { slant: :steep, width: :wide, roof: :crosswise, curl }
  kick = Kick { setup, heading: 38, radius: 2600, offset: -40, run_up: 1080 }
  for letter in ["A", "B"] {
    approach = points(tab, "{field(letter)} .approach")
    hidden = points(tab, "{field(letter)} .hidden")
    beyond = points(tab, "{field(letter)} .beyond")
    expect (approach + hidden + beyond).all(point => distance_from_circle(kick, point) <= 0.1)
    expect approach[0] == position(tab, "{figure(letter)} g:has(> .farmhand)")
    expect (approach[24] - approach[0]).length() >= 900.0
    expect approach[24] == hidden[0] and hidden[0].y == 300.0
    expect hidden[24] == beyond[0] and beyond[0].y == -300.0
    expect beyond[24] == position(tab, "{field(letter)} .far-half .ball")
  }
}

test "a player who follows every ball straight on is shown a curl that comes out straight ahead" {
  tab = open_with([play_round(1, -20, straying)])
  choose_setup(tab, ["Square", "Right"])

  // On a radius of 2600, this ball comes out level with where it went in. It was then heading left,
  // at an angle whose sine is 300 / 2600, which would have taken it 69.7 cm in 6 m.
  expect slide(tab, letters(tab).1) == -70.0
}

test "the question is asked once the two kicks are 15 cm apart" {
  // These are 12 cm and 18 cm of the 715 cm run.
  (share, is_asked) = each((0.017, false), (0.025, true))
  tab = open_with([play_round(1, 0, kick => cutting_corners(kick, share))])
  expect tab.is_visible("A is real") == is_asked
}

// What's written under "Looks right to you".
fn verdict(tab: BrowserTab) -> List<Text> { tab.texts(css(".perceived ~ span")) }

test "after the pick, the gap comes with its margin and with whether it may be chance" {
  (slip, habit, round_count, margin, chance) = each(
    (30, 0, 1, 45, beyond_chance),
    (47, 0, 1, 71, within_chance),
    (90, 0, 1, 136, within_chance),
    (90, -40, 1, 136, within_chance),
    (90, 0, 4, 60, beyond_chance),
  )
  tab = open_with(
    List.filled(round_count, play_with_slip(0.1, under: :lengthwise, slip: slip, habit: habit))
  )
  expect tab.texts(css("figcaption"))[..2] == ["A is real", "B is real"]
  expect not tab.has_text(css(".finale"), "chance") and tab.count(css(".perceived")) == 0

  answer_ending(tab)
  expect verdict(tab) == ["It comes out 71 cm too far left, give or take {margin} cm.", chance]
}

test "the margin and the verdict follow the barn and the curl that are chosen" {
  tab = open_with([play_with_slip(0.1, under: :lengthwise)])
  answer_ending(tab)
  choose_setup(tab, ["25°", "3 m"])
  expect verdict(tab) == ["It comes out 14 cm too far left, give or take 9 cm.", beyond_chance]

  choose_setup(tab, ["Square", "6 m", "Right"])
  expect verdict(tab) == ["It comes out 7 cm too far right, give or take 9 cm.", within_chance]

  choose_setup(tab, ["Straight"])
  expect verdict(tab) == ["It's the very same kick."]
}

test "a player who isn't asked is told that barns hardly fool them only if every margin is narrow" {
  // The widest margin is one and a half times the slip, which makes 45, 48, 50 and 136 cm.
  (slip, headline) = each(
    (30, "These barns can hardly fool you."),
    (32, "These barns can hardly fool you."),
    (33, "Too soon to tell."),
    (90, "Too soon to tell."),
  )
  tab = open_with([play_with_slip(0.0, slip: slip)])
  expect tab.texts(css("#finale-title")) == [headline] and not tab.is_visible("A is real")
  expect tab.has_text(css(".finale"), "scatter enough to hide an illusion") == (slip > 32)
  expect tab.count(css(".finale .field")) == 2 and tab.is_visible("Roofs off")
}

test "it's too soon to tell after a pull that no share explains" {
  tab = open_with([
    play_dealt(set_round(), _ => 0, kick => if is_square_on(kick) { 90.0 } else { 0.0 }),
  ])
  expect tab.texts(css("#finale-title")) == ["Too soon to tell."]
}

// The ending's words for each roof at the chart's barn, which have to match that roof's bar.
fn words_on_chance(tab: BrowserTab) -> List<Text> {
  answer_ending(tab)
  var words = List<Text>()
  for place, roof in Roof.all {
    choose_setup(tab, [roof.label])
    row = "[aria-label='Pull by stripes'] .bar-row:nth-of-type({place + 1})"
    margin = tab.texts(css("{row} small"))[0].replace("± ", "")
    is_hollow = tab.count(css("{row} .hollow")) == 1
    expect verdict(tab)[0].ends_with("give or take {margin}.")
    expect verdict(tab)[1] == if is_hollow { within_chance } else { beyond_chance }
    words += verdict(tab)
  }

  words
}

test "the ending and the chart agree about chance, and a habit changes neither" {
  seed = each(1, 2, 3)
  words = [0, -73].map(habit => {
    var rng = random.new(seed)
    words_on_chance(open_with([
      play_dealt(deal(seed), _ => habit + rng.between(-50, 50), kick => cutting_corners(kick, 0.1)),
    ]))
  })

  expect words[0] == words[1]
}

fn close_up_label(tab: BrowserTab, letter: Str) -> Text {
  tab.texts(css("{figure(letter)} .inset p"))[0]
}

test "with the roofs off, each picture has a close-up that's labeled with its gap" {
  tab = open_with([play_with_slip(0.1, under: :lengthwise)])
  (real, perceived) = letters(tab)
  expect tab.count(css(".inset")) == 0
  answer_ending(tab)
  expect close_up_label(tab, perceived) == "Close-up: 71 cm gap"
  expect close_up_label(tab, real) == "Close-up: 0 cm gap"
  for letter in ["A", "B"] {
    expect position(tab, "{figure(letter)} .close-up .far-half").x == slide(tab, letter)
  }

  choose_setup(tab, ["25°", "3 m"])
  expect close_up_label(tab, perceived) == "Close-up: 14 cm gap"
  tab.click("Roofs off")
  expect tab.count(css(".inset")) == 0
}

test "the close-ups share a scale, and show all of the gap, however wide" {
  set_time_limit(120s)

  // The second player's gap reaches the corner of the barn, and the third's is 5.6 m the other way.
  (share, least_zoom) = each((0.1, 4.5), (3.0, 1.0), (-0.5, 2.0))
  tab = open_with([play_round(1, 0, kick => cutting_corners(kick, share))])
  tab.resize(320, 568)
  answer_ending(tab)
  for angle in ["50°", "Square"] {
    choose_setup(tab, [angle, "Left"])
    frames = tab.bounding_boxes(css(".close-up"))
    views = ["A", "B"].map(letter => tab.attribute(css("{figure(letter)} .close-up"), "viewBox"))
    expect frames[0].width == frames[1].width and views[0] == views[1]

    frame = tab.bounding_box(css(".close-up:has(.gap)"))
    gap = tab.bounding_box(css(".close-up .gap"))
    expect frame.x < gap.x and gap.x + gap.width < frame.x + frame.width
    expect frame.y < gap.y and gap.y + gap.height < frame.y + frame.height
    expect gap.width >= least_zoom * tab.bounding_box(css(".finale .field .gap")).width
    expect not tab.overflows_horizontally(css(".inset:has(.gap) p"))
  }
}
