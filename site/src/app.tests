import test_tabs { BrowserTab, css, open_tab, wait }

import ./deal { deal }
import ./players {
  cutting_corners, part_played, play_round, practice_save, with_marks, with_misses,
}
import ./reading { heading, is_near, number, points, position }
import ./round { Round }
import ./steps { click_twice, erase, mark_by_keys }
import ./visits {
  open_inherited, open_with, reload_with, save_elsewhere, save_of, save_unheard, saved_rounds,
  saved_text, storage_key,
}
import ./words { sideways }

with test_tabs

// A round whose first shot is or isn't a mirror image.
fn round_opening(is_mirrored: Bool) -> Round {
  var seed = 0
  while deal(seed).shot(0).is_mirrored != is_mirrored { seed += 1 }
  deal(seed)
}

test "after the warm-up, a round shows nine kicks and the exact mirror image of each" {
  tab = open_with([])
  mark_by_keys(tab, spot: 50)
  tab.click("Play 18 kicks")
  expect saved_rounds(tab)[0].marks.is_empty()

  var seen = Map<Text, List<Text>>()
  for number in 1..=18 {
    expect heading(tab) == "Kick {number} of 18" and tab.is_focused(css(".stage"))
    mark_by_keys(tab, spot: 50)
    drawing = [
      (".tilt", "transform"), (".tiles", "height"), (".stripes", "d"), (".approach", "points"),
      (".hidden", "points"),
    ].map(((part, name)) => tab.attribute(css(part), name) else panic("a part isn't drawn"))
    seen.get_or_insert(drawing.join(" "), [])
      .push(tab.attribute(css(".mirror"), "transform") else "")
    tab.click(if number == 18 { "See my results" } else { "Next kick" })
  }

  expect seen.size == 9 and seen.all((_, ways) => ways.sorted() == ["scale(-1 1)", "scale(1 1)"])
  expect saved_rounds(tab)[0].marks == List.filled(18, 50)
  tab.click("Play 18 more kicks")
  expect tab.is_visible("Round 2") and heading(tab) == "Kick 1 of 18"
}

test "left and right are the player's own, in a mirror image too" {
  is_mirrored = each(false, true)
  tab = open_with([round_opening(is_mirrored)])
  mark_by_keys(tab, spot: 50)

  flip = if is_mirrored { -1.0 } else { 1.0 }
  exit = points(tab, ".hidden")[24]
  expect tab.attribute(css(".mirror"), "transform") == "scale({flip.to_fixed(0)} 1)"
  expect is_near(position(tab, ".mark"), flip * 50.0, exit.y)

  expect (number(tab, ".gap", "x1"), number(tab, ".gap", "x2")) == (flip * 50.0, exit.x.round())

  miss = sideways(50.0 - flip * exit.x.round())
  expect tab.texts(css(".miss")) == ["Your mark was {miss} of the ball."]
  expect tab.texts(css(".tally span")).is_empty()
  tab.press("enter")
  expect tab.texts(css(".tally span")) == [miss]
}

test "a click lands where the ball is seen to come out, in a mirror image too" {
  dealt = round_opening(each(false, true))
  tab = open_with([dealt])
  wait(3s)
  shot = dealt.shot(0)
  exit = shot.kick.on_field(shot.kick.point(shot.kick.exit()))
  tab.point_at(css(".field"), if shot.is_mirrored { -exit.x } else { exit.x }, exit.y)
  ring = tab.bounding_box(css(".mark"))
  tab.pointer_down()
  tab.pointer_up()
  wait(2s)
  expect tab.is_visible("Spot on!") and ring.overlaps(tab.bounding_box(css(".beyond")))
}

test "the tally has a dot for how each kick went, on whichever side it missed" {
  tab = open_with([with_misses(deal(1), [-24, 25, -61, -121, 200])])
  expect [1, 2, 3, 4, 5, 6].map(
    place => tab.attribute(css(".tally li:nth-child({place})"), "class") else ""
  ) == ["went-spot_on", "went-close", "went-off", "went-fooled", "went-fooled", "current"]
}

test "a reload keeps a mark, even if its ball hadn't come out yet" {
  tab = open_with([deal(1)])
  wait(3s)
  tab.press("left")
  tab.press("enter")
  tab.reload()
  expect heading(tab) == "Kick 2 of 18" and saved_rounds(tab)[0].marks == [-5]
}

test "two tabs share one round, and a kick takes only the first mark" {
  first = open_with([deal(1)])
  second = open_tab("/")
  wait(3s)
  second.press("left")
  first.press("right")
  first.press("enter")
  second.press("enter")
  wait(1s)
  expect heading(second) == "Kick 2 of 18" and saved_rounds(first)[0].marks == [5]
}

test "a late mark doesn't undo what another tab has just played or erased" {
  newer: List<Round> = if each(false, true) { [part_played(deal(1), 2)] } else { [] }

  tab = open_with([deal(1)])
  save_unheard(tab, save_of(newer))
  mark_by_keys(tab, spot: 50)
  expect saved_rounds(tab) == newer
}

test "a new round doesn't replace one that another tab has just begun" {
  finished = play_round(1, 0, _ => 0.0)
  begun = part_played(deal(2), 1)

  tab = open_with([finished])
  save_unheard(tab, save_of([finished, begun]))
  tab.click("Play 18 more kicks")
  expect saved_rounds(tab) == [finished, begun] and heading(tab) == "Kick 2 of 18"
}

// These are a new player, one who's partway through a round, and three who have results.
fn some_rounds(which: Int) -> List<Round> {
  first = play_round(1, 10, kick => cutting_corners(kick, 0.2))
  second = play_round(2, -30, kick => cutting_corners(kick, 0.1))
  match which {
    0 => []
    1 => [first, deal(3)]
    2 => [first]
    3 => [second]
    else => [second, first]
  }
}

test "whatever a tab was showing, once its save is replaced it shows what a reload would" {
  (before, after) = (each(0..5), each(0..5))
  if before == after { return }
  tab = open_with(some_rounds(before))
  wait(1s)
  if tab.is_visible("A is real") { tab.click("A is real") }

  save_elsewhere(tab, save_of(some_rounds(after)))
  shown = tab.screen()
  tab.reload()
  expect shown == tab.screen()
}

test "starting over asks first" {
  tab = open_with([deal(1)])
  mark_by_keys(tab, spot: 50)
  tab.click("Start over")
  tab.click("Cancel")
  tab.click("Start over")
  tab.press("escape")
  expect saved_rounds(tab).map(round => round.marks) == [[50]]

  erase(tab)
  expect tab.is_visible("Warm-up") and saved_rounds(tab).is_empty()
}

test "the arrow keys still work after a click somewhere else" {
  tab = open_with([deal(1)])
  tab.click(css("h1"))
  expect not tab.is_focused(css(".stage"))
  tab.press("right")
  mark_by_keys(tab, spot: 50)
  expect saved_rounds(tab)[0].marks == [50]
}

test "starting over from the results takes every tab back to the warm-up" {
  first = open_with([play_round(1, 0, _ => 40.0)])
  second = open_tab("/")
  erase(first)
  expect first.is_visible("Warm-up") and second.is_visible("Warm-up")
}

test "the game goes on when nothing can be saved" {
  tab = open_with([deal(1)])
  tab.set_storage_full(true)
  for _ in 0..2 {
    mark_by_keys(tab, spot: 50)
    tab.click("Next kick")
  }

  expect heading(tab) == "Kick 3 of 18"
}

test "a damaged save gives a fresh start" {
  tab = open_with([deal(1)])
  save_elsewhere(tab, `{"rounds":[{"openers":[],"marks":[]}]}`)
  tab.reload()
  expect tab.is_visible("Warm-up")
}

test "a save with an abandoned round gives a fresh start, and its text is set aside" {
  abandoned = save_of([deal(1), play_round(2, 0, _ => 0.0)])
  tab = open_with([])
  save_elsewhere(tab, abandoned)
  tab.reload()
  expect tab.is_visible("Warm-up")

  mark_by_keys(tab, spot: 50)
  tab.click("Play 18 kicks")
  expect saved_rounds(tab).size == 1 and tab.stored(:unsent, "{storage_key}.unread") == abandoned
}

test "starting over also erases the marks that were set aside" {
  tab = open_with([deal(1), play_round(2, 0, _ => 0.0)])
  mark_by_keys(tab, spot: 50)
  tab.click("Play 18 kicks")

  // The slot sets aside a save that had a field which it doesn't know, too.
  save_elsewhere(tab, save_of([deal(1)]).replace(`{"rounds"`, `{"newer":1,"rounds"`))
  mark_by_keys(tab, spot: 50)
  expect tab.stored_keys(:unsent).size == 3

  erase(tab)
  expect tab.stored_keys(:unsent) == [storage_key] and saved_rounds(tab).is_empty()
}

test "a game that an earlier version saved goes on from where it was" {
  finished = play_round(1, 0, _ => 0.0)
  begun = part_played(deal(2), 1)

  tab = open_inherited([finished, begun])
  mark_by_keys(tab, spot: 50)
  tab.reload()
  expect heading(tab) == "Kick 3 of 18" and saved_rounds(tab) == [finished, with_marks(begun, [50])]
}

test "an earlier version's save shows just what a newer one would" {
  set_time_limit(120s)
  rounds =
    each([part_played(deal(1), 10)], [part_played(deal(1, kind: :blind), 10)], practice_save())
  tab = open_inherited(rounds)
  shown = tab.screen()
  tab.store(:local, storage_key, none)
  reload_with(tab, save_of(rounds))
  expect shown == tab.screen()
}

test "starting over erases all that an earlier version saved" {
  tab = open_inherited([deal(1)])
  for suffix in ["unread", "replaced"] { tab.store(:local, "{storage_key}.{suffix}", "marks") }
  erase(tab)
  tab.reload()
  expect tab.is_visible("Warm-up") and tab.stored_keys(:local).is_empty()

  // A crash may bring back what was in that area.
  tab.store(:local, storage_key, save_of([deal(1)]))
  tab.reload()
  expect tab.is_visible("Warm-up")
}

fn cut_short(text: Str) -> Text { text.first_bytes(text.size - 9) }

test "a damaged save doesn't bring back the marks that an earlier version saved" {
  tab = open_inherited([part_played(deal(1), 4)])
  mark_by_keys(tab, spot: 50)
  reload_with(tab, cut_short(save_of(saved_rounds(tab))))
  expect heading(tab) == "Can a barn bend your eye?"
}

// The ways in which an open page can come upon a save that it didn't write.
type Discovery = reloading | hearing | marking

// The page has been on the earlier version's fifth kick, and may have saved a mark for it.
fn open_damaged(text: Str, has_played: Bool, discovery: Discovery) -> BrowserTab {
  tab = open_inherited([part_played(deal(1), 4)])
  if has_played {
    mark_by_keys(tab, spot: 50)
    tab.click("Next kick")
  }

  tab.store(:unsent, storage_key, text, is_heard: discovery == :hearing)
  match discovery {
    :reloading => tab.reload()
    :hearing => {}
    :marking => mark_by_keys(tab, spot: 50)
  }

  tab
}

test "however a damaged save comes to light, no old kick is shown or saved again" {
  set_time_limit(120s)
  text = each(
    "",
    cut_short(save_of([part_played(deal(1), 9)])),
    save_of([part_played(deal(1), 9), deal(2)]),
  )
  tab = open_damaged(text, each(false, true), each(Discovery.reloading, :hearing, :marking))
  expect heading(tab) == "Can a barn bend your eye?" and saved_text(tab) == text
  expect is_told(tab)

  mark_by_keys(tab, spot: 50)
  tab.click("Play 18 kicks")
  expect heading(tab) == "Kick 1 of 18" and saved_rounds(tab).map(round => round.marks.size) == [0]
}

test "a tab that slept through some marks doesn't ask for them again if the save is damaged" {
  tab = open_with([part_played(deal(1), 4)])
  save_elsewhere(tab, cut_short(save_of([part_played(deal(1), 9)])))
  expect heading(tab) == "Can a barn bend your eye?"
}

test "the game goes on from a damaged save when nothing can be saved" {
  tab = open_damaged("", each(false, true), :hearing)
  tab.set_storage_full(true)
  for label in ["Play 18 kicks", "Next kick"] {
    mark_by_keys(tab, spot: 50)
    tab.click(label)
  }

  expect heading(tab) == "Kick 2 of 18"
}

const notice = "Your saved marks couldn't be read, so you're starting afresh."

fn is_told(tab: BrowserTab) -> Bool {
  [notice, "Warm-up", "Start over"].all(words => tab.is_visible(words))
}

test "a first visit has no notice, and nothing to start over" {
  tab = open_tab("/")
  expect tab.is_visible("Warm-up")
    and not tab.is_visible(notice)
    and not tab.is_visible("Start over")
}

test "with no newer save at all, an earlier version's is used without a notice" {
  tab = open_inherited([part_played(deal(1), 4)])
  expect heading(tab) == "Kick 5 of 18" and not tab.is_visible(notice)
}

test "the notice of a damaged save stays until it's erased, which asks first" {
  damaged = cut_short(save_of([part_played(deal(1), 9)]))
  (earlier, newer): (Text?, Text?) = each(
    (save_of([part_played(deal(1), 4)]), damaged),
    (none, damaged),
    (damaged, none),
    (damaged, damaged),
  )
  tab = open_tab("/")
  tab.store(:local, storage_key, earlier, is_heard: false)
  tab.store(:unsent, storage_key, newer, is_heard: false)
  for _ in 0..2 {
    tab.reload()
    tab.click("Start over")
    tab.click("Cancel")
    expect is_told(tab)
    expect (tab.stored(:local, storage_key), saved_text(tab)) == (earlier, newer)
  }

  erase(tab)
  for _ in 0..2 {
    expect tab.is_focused(css(".stage")) and tab.is_visible("Warm-up")
    expect not tab.is_visible(notice) and not tab.is_visible("Start over")
    expect tab.stored_keys(:local).is_empty() and tab.stored_keys(:unsent) == [storage_key]
    expect saved_text(tab) == save_of([])
    tab.reload()
  }
}

test "erasing a damaged save takes the notice from every tab, even when storage is full" {
  tab = open_damaged("", each(false, true), :hearing)
  other = open_tab("/")
  expect is_told(other)
  tab.set_storage_full(each(false, true))
  erase(tab)
  for it in [tab, other, open_tab("/")] {
    expect it.is_visible("Warm-up") and not it.is_visible(notice)
  }
}

test "the notice goes for good once a round has begun" {
  finished = [1, 2].map(seed => play_round(seed, 0, _ => 0.0))
  off_the_wall =
    save_of(finished + [with_marks(deal(3), [7])]).replace(`"marks":[7]`, `"marks":[901]`)
  tab = open_tab("/")
  if each(false, true) {
    save_elsewhere(tab, off_the_wall)
  } else {
    tab.store(:local, storage_key, off_the_wall)
  }

  tab.reload()
  mark_by_keys(tab, spot: 50)
  expect is_told(tab)
  tab.click("Play 18 kicks")
  mark_by_keys(tab, spot: 50)
  expect not tab.is_visible(notice)
  tab.reload()
  expect heading(tab) == "Kick 2 of 18" and tab.is_visible("Round 1") and not tab.is_visible(notice)
}

test "a player is told if an earlier version's save is damaged while it's the only one" {
  is_heard = each(false, true)
  tab = open_inherited([part_played(deal(1), 4)])
  tab.store(:local, storage_key, cut_short(save_of([part_played(deal(1), 9)])), is_heard: is_heard)
  if not is_heard { mark_by_keys(tab, spot: 50) }
  expect is_told(tab)

  mark_by_keys(tab, spot: 50)
  tab.click("Play 18 kicks")
  expect saved_rounds(tab).map(round => round.marks.size) == [0]
}

test "damage to an earlier version's save doesn't matter once there's a newer one" {
  tab = open_with([part_played(deal(1), 4)])
  tab.store(:local, storage_key, "")
  tab.reload()
  expect heading(tab) == "Kick 5 of 18" and not tab.is_visible(notice)
}

test "a player is told of a damaged save that's only found as they ask for another round" {
  tab = open_with([play_round(1, 0, _ => 0.0)])
  save_unheard(tab, "")
  tab.click("Play 18 more kicks")
  expect is_told(tab)
}

test "a double click on the wall doesn't skip the verdict, even on the shortest crossing" {
  var seed = 0
  while deal(seed).shot(0).kick.exit() > 151.0 { seed += 1 }
  tab = open_with([deal(seed)])
  tab.set_frame_rate(60)
  wait(3s)
  tab.point_at(css(".field"), 0.0, -150.0)
  click_twice(tab)
  expect heading(tab) == "Kick 1 of 18" and saved_rounds(tab)[0].marks.size == 1
}

test "a double click on the last kick doesn't also answer the final question" {
  tab = open_with([part_played(deal(1), 17)])
  mark_by_keys(tab, spot: 50)
  tab.point_at(css(".field"), 0.0, 0.0)
  click_twice(tab)
  expect tab.is_visible("A is real")
}

test "on a phone, pressing the last button twice doesn't press the answer that takes its place" {
  tab = open_with([part_played(deal(1), 17)])
  tab.resize(375, 667)
  mark_by_keys(tab, spot: 50)
  tab.point_at("See my results", 160.0, 10.0)
  click_twice(tab)
  expect tab.texts(css("#finale-title")) == ["Only one of these kicks is real. Which?"]
}

test "nothing that's done at random breaks the page" {
  set_time_limit(120s)
  finished = play_round(1, 10, kick => cutting_corners(kick, 0.2))
  tab = open_with(if each(false, true) { [finished] } else { [finished, deal(2)] })
  wait(3s)
  tab.run_random_steps(60)
  expect tab.is_visible("Out From Behind the Barn")
}
