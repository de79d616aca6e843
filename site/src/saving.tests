// Saves while all goes well: reloads, other tabs, erasing and what earlier versions left. The rest
// is in damaged_save.tests and full_storage.tests.
import test_tabs { css, open_tab, wait }

import ./deal { deal }
import ./players {
  cutting_corners, part_played, play_round, play_with_slip, practice_save, with_marks,
}
import ./reading { heading }
import ./round { Round }
import ./steps { erase, mark_by_keys }
import ./visits {
  open_inherited, open_with, reload_with, save_elsewhere, save_of, save_unheard, saved_rounds,
  storage_key,
}

with test_tabs

test "a reload keeps a mark, even if its ball hadn't come out yet" {
  tab = open_with([deal(1)])
  wait(3s)
  tab.press("left")
  tab.press("enter")
  tab.reload()
  expect heading(tab) == "Kick 2 of 18" and saved_rounds(tab)[0].marks == [-5]
}

test "two tabs share one round, and a kick takes only the first mark" {
  first = open_with([deal(1)])
  second = open_tab("/")
  wait(3s)
  second.press("left")
  first.press("right")
  first.press("enter")
  second.press("enter")
  wait(1s)
  expect heading(second) == "Kick 2 of 18" and saved_rounds(first)[0].marks == [5]
}

test "a late mark doesn't undo what another tab has just played or erased" {
  newer: List<Round> = if each(false, true) { [part_played(deal(1), 2)] } else { [] }

  tab = open_with([deal(1)])
  save_unheard(tab, save_of(newer))
  mark_by_keys(tab, spot: 50)
  expect saved_rounds(tab) == newer
}

test "a new round doesn't replace one that another tab has just begun" {
  finished = play_round(1, 0, _ => 0.0)
  begun = part_played(deal(2), 1)

  tab = open_with([finished])
  save_unheard(tab, save_of([finished, begun]))
  tab.click("Play 18 more kicks")
  expect saved_rounds(tab) == [finished, begun] and heading(tab) == "Kick 2 of 18"
}

// These are a new player, one who's partway through a round, and three who have results.
fn some_rounds(which: Int) -> List<Round> {
  first = play_round(1, 10, kick => cutting_corners(kick, 0.2))
  second = play_round(2, -30, kick => cutting_corners(kick, 0.1))
  match which {
    0 => []
    1 => [first, deal(3)]
    2 => [first]
    3 => [second]
    else => [second, first]
  }
}

test "whatever a tab was showing, once its save is replaced it shows what a reload would" {
  (before, after) = (each(0..5), each(0..5))
  if before == after { return }
  tab = open_with(some_rounds(before))
  wait(1s)
  if tab.is_visible("A is real") { tab.click("A is real") }

  save_elsewhere(tab, save_of(some_rounds(after)))
  shown = tab.screen()
  tab.reload()
  expect shown == tab.screen()
}

test "starting over asks first" {
  tab = open_with([deal(1)])
  mark_by_keys(tab, spot: 50)
  tab.click("Start over")
  tab.click("Cancel")
  tab.click("Start over")
  tab.press("escape")
  expect saved_rounds(tab).map(round => round.marks) == [[50]]

  erase(tab)
  expect tab.is_visible("Warm-up") and saved_rounds(tab).is_empty()
}

test "starting over from the results takes every tab back to the warm-up" {
  first = open_with([play_round(1, 0, _ => 40.0)])
  second = open_tab("/")
  erase(first)
  expect first.is_visible("Warm-up") and second.is_visible("Warm-up")
}

test "starting over also erases the marks that were set aside" {
  tab = open_with([deal(1), play_round(2, 0, _ => 0.0)])
  mark_by_keys(tab, spot: 50)
  tab.click("Play 18 kicks")

  // The slot sets aside a save that had a field which it doesn't know, too.
  save_elsewhere(tab, save_of([deal(1)]).replace(`{"rounds"`, `{"newer":1,"rounds"`))
  mark_by_keys(tab, spot: 50)
  expect tab.stored_keys(:unsent).size == 3

  erase(tab)
  expect tab.stored_keys(:unsent) == [storage_key] and saved_rounds(tab).is_empty()
}

test "a game that an earlier version saved goes on from where it was" {
  finished = play_round(1, 0, _ => 0.0)
  begun = part_played(deal(2), 1)

  tab = open_inherited([finished, begun])
  mark_by_keys(tab, spot: 50)
  tab.reload()
  expect heading(tab) == "Kick 3 of 18" and saved_rounds(tab) == [finished, with_marks(begun, [50])]
}

test "an earlier version's save shows just what a newer one would" {
  set_time_limit(120s)
  rounds =
    each([part_played(deal(1), 10)], [part_played(deal(1, kind: :blind), 10)], practice_save())
  tab = open_inherited(rounds)
  shown = tab.screen()
  tab.store(:local, storage_key, none)
  reload_with(tab, save_of(rounds))
  expect shown == tab.screen()
}

test "starting over erases all that an earlier version saved" {
  tab = open_inherited([deal(1)])
  for suffix in ["unread", "replaced"] { tab.store(:local, "{storage_key}.{suffix}", "marks") }
  erase(tab)
  tab.reload()
  expect tab.is_visible("Warm-up") and tab.stored_keys(:local).is_empty()

  // A crash may bring back what was in that area.
  tab.store(:local, storage_key, save_of([deal(1)]))
  tab.reload()
  expect tab.is_visible("Warm-up")
}

test "a save from before there were kinds goes on, and its rounds are ordinary" {
  set_time_limit(120s)
  begun = part_played(deal(2), 4)
  saved =
    save_of([play_with_slip(0.1, under: :lengthwise), begun]).replace(`,"kind":"ordinary"`, "")
  expect not saved.contains("kind")

  tab = open_with([])
  reload_with(tab, saved)
  expect tab.texts(css(".lost-save, .eyebrow, h2")) == ["Round 2", "Kick 5 of 18"]
  for _ in 4..18 {
    mark_by_keys(tab)
    expect tab.count(css(".roof.open")) == 1
    tab.press("enter")
  }

  expect tab.texts(css(".history td:nth-child(2)")) == ["ordinary", "ordinary"]
  expect not tab.is_visible("All rounds")
}
