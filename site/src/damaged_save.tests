// What happens when the save can't be read, or breaks a rule.
import test_tabs { BrowserTab, css, open_tab }

import ./deal { deal }
import ./players { part_played, play_round, with_marks }
import ./reading { heading }
import ./steps { erase, mark_by_keys }
import ./visits {
  open_inherited, open_with, reload_with, save_elsewhere, save_of, save_unheard, saved_rounds,
  saved_text, storage_key,
}

with test_tabs

const notice = "Your saved marks couldn't be read, so you're starting afresh."

fn is_told(tab: BrowserTab) -> Bool {
  [notice, "Warm-up", "Start over"].all(words => tab.is_visible(words))
}

fn cut_short(text: Str) -> Text { text.first_bytes(text.size - 9) }

test "a first visit has no notice, and nothing to start over" {
  tab = open_tab("/")
  expect tab.is_visible("Warm-up")
    and not tab.is_visible(notice)
    and not tab.is_visible("Start over")
}

test "with no newer save at all, an earlier version's is used without a notice" {
  tab = open_inherited([part_played(deal(1), 4)])
  expect heading(tab) == "Kick 5 of 18" and not tab.is_visible(notice)
}

test "a damaged save gives a fresh start" {
  tab = open_with([deal(1)])
  save_elsewhere(tab, `{"rounds":[{"openers":[],"marks":[]}]}`)
  tab.reload()
  expect tab.is_visible("Warm-up")
}

test "a save with an abandoned round gives a fresh start, and its text is set aside" {
  abandoned = save_of([deal(1), play_round(2, 0, _ => 0.0)])
  tab = open_with([])
  save_elsewhere(tab, abandoned)
  tab.reload()
  expect tab.is_visible("Warm-up")

  mark_by_keys(tab, spot: 50)
  tab.click("Play 18 kicks")
  expect saved_rounds(tab).size == 1 and tab.stored(:unsent, "{storage_key}.unread") == abandoned
}

test "a damaged save doesn't bring back the marks that an earlier version saved" {
  tab = open_inherited([part_played(deal(1), 4)])
  mark_by_keys(tab, spot: 50)
  reload_with(tab, cut_short(save_of(saved_rounds(tab))))
  expect heading(tab) == "Can a barn bend your eye?"
}

// The ways in which an open page can come upon a save that it didn't write.
type Discovery = reloading | hearing | marking

// The page has been on the earlier version's fifth kick, and may have saved a mark for it.
fn open_damaged(text: Str, has_played: Bool, discovery: Discovery) -> BrowserTab {
  tab = open_inherited([part_played(deal(1), 4)])
  if has_played {
    mark_by_keys(tab, spot: 50)
    tab.click("Next kick")
  }

  tab.store(:unsent, storage_key, text, is_heard: discovery == :hearing)
  match discovery {
    :reloading => tab.reload()
    :hearing => {}
    :marking => mark_by_keys(tab, spot: 50)
  }

  tab
}

test "however a damaged save comes to light, no old kick is shown or saved again" {
  set_time_limit(120s)
  text = each(
    "",
    cut_short(save_of([part_played(deal(1), 9)])),
    save_of([part_played(deal(1), 9), deal(2)]),
  )
  tab = open_damaged(text, each(false, true), each(Discovery.reloading, :hearing, :marking))
  expect heading(tab) == "Can a barn bend your eye?" and saved_text(tab) == text
  expect is_told(tab)

  mark_by_keys(tab, spot: 50)
  tab.click("Play 18 kicks")
  expect heading(tab) == "Kick 1 of 18" and saved_rounds(tab).map(round => round.marks.size) == [0]
}

test "a tab that slept through some marks doesn't ask for them again if the save is damaged" {
  tab = open_with([part_played(deal(1), 4)])
  save_elsewhere(tab, cut_short(save_of([part_played(deal(1), 9)])))
  expect heading(tab) == "Can a barn bend your eye?"
}

test "the game goes on from a damaged save when nothing can be saved" {
  tab = open_damaged("", each(false, true), :hearing)
  tab.set_storage_full(true)
  for label in ["Play 18 kicks", "Next kick"] {
    mark_by_keys(tab, spot: 50)
    tab.click(label)
  }

  expect heading(tab) == "Kick 2 of 18"
}

test "the notice of a damaged save stays until it's erased, which asks first" {
  damaged = cut_short(save_of([part_played(deal(1), 9)]))
  (earlier, newer): (Text?, Text?) = each(
    (save_of([part_played(deal(1), 4)]), damaged),
    (none, damaged),
    (damaged, none),
    (damaged, damaged),
  )
  tab = open_tab("/")
  tab.store(:local, storage_key, earlier, is_heard: false)
  tab.store(:unsent, storage_key, newer, is_heard: false)
  for _ in 0..2 {
    tab.reload()
    tab.click("Start over")
    tab.click("Cancel")
    expect is_told(tab)
    expect (tab.stored(:local, storage_key), saved_text(tab)) == (earlier, newer)
  }

  erase(tab)
  for _ in 0..2 {
    expect tab.is_focused(css(".stage")) and tab.is_visible("Warm-up")
    expect not tab.is_visible(notice) and not tab.is_visible("Start over")
    expect tab.stored_keys(:local).is_empty() and tab.stored_keys(:unsent) == [storage_key]
    expect saved_text(tab) == save_of([])
    tab.reload()
  }
}

test "erasing a damaged save takes the notice from every tab, even when storage is full" {
  tab = open_damaged("", each(false, true), :hearing)
  other = open_tab("/")
  expect is_told(other)
  tab.set_storage_full(each(false, true))
  erase(tab)
  for it in [tab, other, open_tab("/")] {
    expect it.is_visible("Warm-up") and not it.is_visible(notice)
  }
}

test "the notice goes for good once a round has begun" {
  finished = [1, 2].map(seed => play_round(seed, 0, _ => 0.0))
  off_the_wall =
    save_of(finished + [with_marks(deal(3), [7])]).replace(`"marks":[7]`, `"marks":[901]`)
  tab = open_tab("/")
  if each(false, true) {
    save_elsewhere(tab, off_the_wall)
  } else {
    tab.store(:local, storage_key, off_the_wall)
  }

  tab.reload()
  mark_by_keys(tab, spot: 50)
  expect is_told(tab)
  tab.click("Play 18 kicks")
  mark_by_keys(tab, spot: 50)
  expect not tab.is_visible(notice)
  tab.reload()
  expect heading(tab) == "Kick 2 of 18" and tab.is_visible("Round 1") and not tab.is_visible(notice)
}

test "a player is told if an earlier version's save is damaged while it's the only one" {
  is_heard = each(false, true)
  tab = open_inherited([part_played(deal(1), 4)])
  tab.store(:local, storage_key, cut_short(save_of([part_played(deal(1), 9)])), is_heard: is_heard)
  if not is_heard { mark_by_keys(tab, spot: 50) }
  expect is_told(tab)

  mark_by_keys(tab, spot: 50)
  tab.click("Play 18 kicks")
  expect saved_rounds(tab).map(round => round.marks.size) == [0]
}

test "damage to an earlier version's save doesn't matter once there's a newer one" {
  tab = open_with([part_played(deal(1), 4)])
  tab.store(:local, storage_key, "")
  tab.reload()
  expect heading(tab) == "Kick 5 of 18" and not tab.is_visible(notice)
}

test "a player is told of a damaged save that's only found as they ask for another round" {
  tab = open_with([play_round(1, 0, _ => 0.0)])
  save_unheard(tab, "")
  tab.click("Play 18 more kicks")
  expect is_told(tab)
}
