// Blind rounds, and how one is begun.
import test_tabs { BrowserTab, css, open_tab, wait }

import ./deal { deal }
import ./fairness { FairKick }
import ./kick { Kick }
import ./players { play_dealt, play_round }
import ./reading { position }
import ./round { Kind, Round }
import ./shot { Shot }
import ./steps { aim_by_keys, click_twice, mark_by_keys }
import ./visits { open_with, save_of, save_unheard, saved_rounds }

with test_tabs

// The keys go in steps of 5 cm, so each kick is moved along its barn until they can hit its exit.
fn blind_round_for_keys() -> Round {
  openers = List.filled_by(9, turn => {
    shot = deal(1).shot(turn)
    kick = Kick { ..shot.kick, offset: shot.kick.offset - shot.kick.exit_spot() % 5 }
    Shot { ..shot, kick: FairKick.of(kick) else panic("these kicks have room to spare") }
  })

  Round(openers, kind: :blind)
}

// All that's drawn on the field, apart from where the ring is.
fn drawing(tab: BrowserTab) -> List<Text?> {
  [
    (".mirror", "transform"), (".tilt", "transform"), (".roof", "class"), (".trail", "points"),
    (".ball", "transform"), (".mark", "class"),
  ].map(((part, name)) => tab.attribute(css(part), name))
    + [some("{tab.count(css(".field *"))} parts")]
}

fn dots(tab: BrowserTab, attribute: Str) -> List<Text> {
  List.filled_by(18, i => tab.attribute(css(".tally li:nth-child({i + 1})"), attribute) else "")
}

test "a blind round looks and sounds the same however well it's played" {
  set_time_limit(120s)
  dealt = blind_round_for_keys()
  games = [0, -200].map(error => {
    tab = open_with([dealt])
    var pages = List<(Text, List<Text?>)>()
    for turn in 0..18 {
      wait(3s)
      aim_by_keys(tab, dealt.shot(turn).exit_spot() + error)
      before = (drawing(tab), position(tab, ".mark"))
      tab.click("Mark it")
      for _ in 0..2 {
        expect tab.texts(css("[role=status]")) == ["Marked."]
        expect (drawing(tab), position(tab, ".mark")) == before
        expect tab.count(css(".ball ~ .roof:not(.open)")) == 1
        expect dots(tab, "class")
          == List<Text>.filled(turn, "done") + ["current"] + List<Text>.filled(17 - turn, "")
        expect dots(tab, "title").all(title => title == "")
        pages.push((tab.screen(), drawing(tab)))
        wait(2s)
      }

      tab.click(if turn == 17 { "See my results" } else { "Next kick" })
    }

    expect tab.texts(css(".figures .value"))[3] == "{error.abs()} cm"
    tab.close()
    pages
  })

  expect games[0] == games[1]
}

test "a blind round is still blind after a reload" {
  tab = open_with([deal(1, kind: :blind)])
  for spot in [0, -100, 200, -300, 400] {
    mark_by_keys(tab, spot: spot)
    tab.press("enter")
  }

  tab.reload()
  expect ["Round 1, blind", "Kick 6 of 18", "Mark it"].all(words => tab.is_visible(words))
  expect dots(tab, "class")[..6] == ["done", "done", "done", "done", "done", "current"]
  expect tab.texts(css(".tally span")) == List.filled(5, "Done")
  expect saved_rounds(tab)[0].marks == [0, -100, 200, -300, 400]
}

test "a blind mark stays put, and neither a quick Enter nor a held one moves on" {
  tab = open_with([deal(1, kind: :blind)])
  wait(3s)
  tab.press("right")
  ring = position(tab, ".mark")
  tab.press("enter")
  wait(each(0ms, 500ms))
  tab.key_down("enter")
  for _ in 0..2 {
    tab.press("shift+left")
    tab.key_repeat("enter")
    expect tab.is_visible("Marked.") and position(tab, ".mark") == ring
    expect tab.attribute(css("#wall"), "aria-valuenow") == "5"
    wait(1s)
  }
}

test "a double click doesn't skip a blind mark, with or without motion" {
  tab = open_with([deal(1, kind: :blind)])
  tab.set_reduced_motion(each(false, true))
  wait(3s)
  tab.press("right")
  (target, x, y) = each((css(".field"), 0.0, -150.0), (css(".prompt button"), 20.0, 20.0))
  tab.point_at(target, x, y)
  click_twice(tab)
  expect tab.is_visible("Marked.") and saved_rounds(tab)[0].marks.size == 1

  click_twice(tab)
  expect tab.is_visible("Kick 2 of 18") and saved_rounds(tab)[0].marks.size == 1
}

test "a finger places a blind mark, and the button makes it" {
  tab = open_with([deal(1, kind: :blind)], has_touch_screen: true)
  wait(3s)
  tab.tap(css(".field"))
  expect tab.is_visible("Where will it come out?")
  tab.tap("Mark it")
  wait(1s)
  tab.tap("Next kick")
  expect tab.is_visible("Kick 2 of 18")
}

test "the warm-up offers a blind round along with an ordinary one, and explains it" {
  tab = open_with([])
  wait(3s)
  expect not tab.is_visible("Play 18 blind kicks")
  mark_by_keys(tab)
  expect tab.is_visible("Blind kicks get no answers until the round ends.")

  // Tab goes from the field to one button, and then to the other.
  (tab_count, heading) = each((0, "Round 1"), (1, "Round 1"), (2, "Round 1, blind"))
  for _ in 0..tab_count { tab.press("tab") }
  tab.press("enter")
  expect tab.texts(css(".eyebrow")) == [heading] and tab.is_focused(css("#wall"))
}

test "the results offer a round of either kind, whichever came before" {
  tab = open_with([play_dealt(deal(1, kind: each(Kind.ordinary, :blind)), _ => 0, _ => 0.0)])
  expect tab.is_visible("Blind kicks get no answers until the round ends.")
  (label, kind) = each(("Play 18 more kicks", Kind.ordinary), ("Play 18 blind kicks", Kind.blind))
  tab.click(label)
  expect saved_rounds(tab)[1].kind == kind
}

test "a tab that hasn't heard of a new round joins it, and doesn't change its kind" {
  finished = play_round(1, 0, _ => 0.0)
  (label, kind, heading) = each(
    ("Play 18 more kicks", Kind.blind, "Round 2, blind"),
    ("Play 18 blind kicks", Kind.ordinary, "Round 2"),
  )
  tab = open_with([finished])
  save_unheard(tab, save_of([finished, deal(2, kind: kind)]))
  tab.click(label)
  expect saved_rounds(tab) == [finished, deal(2, kind: kind)] and tab.is_visible(heading)
}

test "another tab gives away no more of a blind round" {
  first = open_with([play_round(1, 0, _ => 0.0), deal(2, kind: :blind)])
  second = open_tab("/")
  mark_by_keys(first)
  wait(1s)
  expect second.is_visible("Kick 2 of 18") and second.texts(css(".tally span")) == ["Done"]
  expect second.count(css(".roof.open, .gap, .hidden, .beyond")) == 0
}
