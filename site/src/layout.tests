import test_tabs { BrowserTab, css, wait }

import ./deal { deal }
import ./players { cutting_corners, part_played, play_round, play_wildly, play_with_slip }
import ./reading { are_apart, is_inside }
import ./round { Kind }
import ./steps { answer_ending, choose_setup, mark_by_keys }
import ./visits { open_with, save_elsewhere }

with test_tabs

type Screen = warm_up | notice | kick | later_kick

fn open_screen(screen: Screen) -> BrowserTab {
  tab = open_with(match screen {
    :kick => [deal(1)]
    :later_kick => [part_played(deal(1), 10)]
    else => []
  })

  if screen == :notice { save_elsewhere(tab, "damaged") }
  tab
}

test "the notice of a damaged save is above the warm-up" {
  tab = open_screen(:notice)
  for (width, height) in [(320, 280), (320, 568), (1280, 650)] {
    tab.resize(width, height)
    notice = tab.bounding_box(css(".lost-save"))
    expect notice.y >= 0.0 and notice.y + notice.height <= tab.bounding_box(css(".attempt")).y
    expect not tab.overflows_horizontally(css("html"))
  }
}

test "the whole field and the button are in sight together" {
  tab = open_screen(each(Screen.warm_up, :notice, :kick, :later_kick))
  wait(3s)
  for (width, height) in [(375, 667), (844, 390), (820, 1180), (1280, 650)] {
    tab.resize(width, height)
    for part in [".field", ".prompt button"] {
      expect is_inside(tab.bounding_box(css(part)), width, height)
    }
  }
}

// The player is about to mark kick 11.
fn open_aiming(kind: Kind, has_touch_screen: Bool) -> BrowserTab {
  tab = open_with([part_played(deal(1, kind: kind), 10)], has_touch_screen: has_touch_screen)
  wait(3s)
  tab
}

test "on a tablet, the whole field and the button that marks are in sight together" {
  set_time_limit(120s)
  (kind, label) = each((Kind.ordinary, "Let it out"), (Kind.blind, "Mark it"))
  tab = open_aiming(kind, each(false, true))
  for (width, height) in [(600, 600), (700, 700), (768, 768), (768, 954), (832, 1024)] {
    tab.resize(width, height)
    is_in_sight =
      [css(".field"), label].all(target => is_inside(tab.bounding_box(target), width, height))
    expect (width, height, is_in_sight) == (width, height, true)
  }
}

test "on a phone and a laptop, leaving room for the button takes nothing from the field" {
  tab = open_screen(each(Screen.warm_up, :later_kick))
  for (width, height, field_width) in [(390, 664, 366.0), (1280, 720, 710.0)] {
    tab.resize(width, height)
    expect tab.bounding_box(css(".field")).width >= field_width
  }
}

test "on a small phone, Download marks is in sight with the field and the button that marks" {
  (kind, label) = each((Kind.ordinary, "Let it out"), (Kind.blind, "Mark it"))
  tab = open_aiming(kind, each(false, true))
  tab.resize(320, 568)
  boxes = [css("h1"), "Download marks", "Start over", css(".field"), label].map(
    target => tab.bounding_box(target)
  )

  expect boxes.all(box => is_inside(box, 320, 568)) and are_apart(boxes)
  expect not tab.overflows_horizontally(css("html"))
}

test "only a small window goes without the hint about the keys" {
  tab = open_with([part_played(deal(1), 7)])
  wait(3s)
  for (width, height, has_hint) in [
    (700, 705, true), (609, 900, true), (1000, 513, true),
    (700, 704, false), (608, 900, false), (1000, 512, false),
  ] {
    tab.resize(width, height)
    var hints: List<Text> = ["Click that spot on the far wall."]
    if has_hint { hints.push("Or use ← → and Enter.") }
    expect (width, height, tab.texts(css(".prompt p"))) == (width, height, hints)
  }
}

test "the field doesn't move when Download marks appears" {
  set_time_limit(120s)
  fields = [Screen.kick, :later_kick].map(screen => {
    tab = open_screen(screen)
    [(320, 280), (320, 568), (375, 667), (448, 568), (449, 568), (560, 320), (609, 700)].map(
      ((width, height)) => {
        tab.resize(width, height)
        tab.bounding_box(css(".field"))
      }
    )
  })

  expect fields[0] == fields[1]
}

test "after the warm-up, the offer of a blind round is in sight, and the field hasn't moved" {
  (width, height) = each((375, 667), (844, 390), (1280, 650))
  tab = open_screen(:warm_up)
  tab.resize(width, height)
  wait(3s)
  field = tab.bounding_box(css(".field"))
  mark_by_keys(tab)
  for target in ["Play 18 kicks", "Play 18 blind kicks", css("#blind-note")] {
    expect is_inside(tab.bounding_box(target), width, height)
  }

  expect tab.bounding_box(css(".field")) == field
  for narrow_height in [280, 568] {
    tab.resize(320, narrow_height)
    expect ["html", ".prompt"].all(part => not tab.overflows_horizontally(css(part)))
  }
}

test "the approach is in sight on a small phone that's held sideways" {
  tab = open_with([deal(1)])
  tab.resize(592, 360)
  tab.reload()
  wait(3s)
  approach = tab.bounding_box(css(".approach"))
  expect tab.is_visible("Where will it come out?") and approach.y + approach.height <= 360.0
}

// The sizes are on both sides of each one at which the layout changes.
test "in a window of any shape, the whole field is in sight without scrolling" {
  set_time_limit(120s)
  tab = open_screen(each(Screen.warm_up, :notice, :kick, :later_kick))
  for width in [320, 400, 500, 608, 609, 700, 832, 833, 1280] {
    for height in [280, 320, 400, 512, 513, 610, 700, 834, 1200] {
      tab.resize(width, height)
      box = tab.bounding_box(css(".field"))
      expect (width, height, is_inside(box, width, height)) == (width, height, true)

      // It isn't made to fit by being tiny.
      expect box.width >= 0.45 * F64(min(width, height))
    }
  }
}

test "the results fit a narrow phone" {
  tab = open_with([play_round(1, -100, kick => cutting_corners(kick, -0.2))])
  tab.resize(340, 700)
  answer_ending(tab)
  expect tab.is_visible("Roofs off") and not tab.overflows_horizontally(css("html"))
}

test "the words on chance fit, and don't move the controls as they change" {
  tab = open_with([play_with_slip(0.1, under: :lengthwise, slip: 90)])
  answer_ending(tab)
  for width in [320, 609, 865] {
    tab.resize(width, 700)
    heights = ["Square", "50°"].map(angle => {
      choose_setup(tab, [angle])
      tab.bounding_box(css(".versions")).height
    })

    expect heights[0] == heights[1] and not tab.overflows_horizontally(css("html"))
  }
}

test "even the widest margins stay inside their chart on a narrow phone" {
  tab = open_with([play_wildly(deal(1))])
  tab.resize(320, 568)
  expect not tab.overflows_horizontally(css(".report"))

  for place in 1..=3 {
    row = "[aria-label='Pull by stripes'] .bar-row:nth-of-type({place})"
    expect tab.texts(css("{row} small"))[0].char_count() >= "± 1000 cm".char_count()
    expect not tab.overflows_horizontally(css(row))
    expect tab.bounding_box(css("{row} svg")).width >= 80.0
  }
}

test "the list of rounds and the gallery fit, even with the wildest marks" {
  set_time_limit(120s)
  wild = play_wildly(deal(1, kind: :blind))
  pull = each(-2000.0, 2000.0)
  tab = open_with(List.filled(10, wild) + [play_round(1, 0, _ => pull)])
  for width in [320, 609, 833] {
    tab.resize(width, 568)
    expect not tab.overflows_horizontally(css("html"))
    for place in 1..=9 {
      expect not tab.overflows_horizontally(css("[role=tab]:nth-child({place})"))
    }

    expect tab.bounding_boxes(css(".history td")).all(box => box.x + box.width <= F64(width))
    tracks = tab.bounding_boxes(css(".history .pull svg"))
    expect tracks.size == 10 and tracks[0].width >= 80.0
    expect tracks.all(box => box.x == tracks[0].x and box.width == tracks[0].width)
  }
}

test "the results open at their top, and so does the next round" {
  tab = open_with([part_played(deal(1), 17)])
  tab.resize(375, 667)
  mark_by_keys(tab)
  tab.click("See my results")
  expect tab.bounding_box(css("#finale-title")).y >= 0.0

  tab.click("Play 18 more kicks")
  expect tab.bounding_box(css(".about")).y >= 0.0
}

test "the results open with the choice of rounds in sight" {
  tab = open_with([play_with_slip(0.1, under: :lengthwise), part_played(deal(1, kind: :blind), 17)])
  tab.resize(320, each(280, 480))
  mark_by_keys(tab)
  tab.click("See my results")
  box = tab.bounding_box(css(".which-rounds"))
  expect box.y >= 0.0 and box.x >= 0.0 and box.x + box.width <= 320.0
}
