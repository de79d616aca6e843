import test_tabs { BrowserTab, css, open_tab, wait }

import ./deal { deal }
import ./players { four_misses }
import ./round { Kind }
import ./visits { open_inherited, open_with, saved_rounds }

with test_tabs

// Moves on from the last kick's answer if that's showing, and marks `steps` of 5 cm to the right.
fn mark(tab: BrowserTab, steps: Int = 1) {
  if tab.is_visible("Next kick") { tab.click("Next kick") }
  wait(3s)
  for _ in 0..steps { tab.press_in(css("#wall"), "right") }
  tab.press("enter")
  wait(2s)
}

// The marks in the table that this tab downloads.
fn table(tab: BrowserTab) -> List<Int> {
  if not tab.is_visible("Download marks") { return [] }
  tab.click("Download marks")
  file = tab.downloads().last() else panic("nothing was downloaded")
  file.text()
    .lines()[1..]
    .map(line => line.split(',').list()[9].to_int() else panic("a mark is a number"))
}

fn alerts(tab: BrowserTab) -> List<Text> { tab.texts(css("[role=alert]")) }

fn warning(count: Int) -> Text {
  marks = if count == 1 { "1 mark isn't" } else { "{count} marks aren't" }
  "{marks} saved. Use Download marks to keep a copy."
}

test "a small phone warns of every unsaved mark, and covers nothing, until there's room" {
  set_time_limit(120s)
  tab = open_with([four_misses(deal(1, kind: each(Kind.ordinary, :blind)), count: 4)])
  tab.resize(320, 568)
  tab.set_storage_full(true)
  for count in 1..=4 {
    mark(tab)
    expect alerts(tab) == [warning(count)] and not tab.is_visible("Dismiss")
    boxes = ["[role=alert]", ".tools", ".about", ".field", ".prompt button"].map(
      part => tab.bounding_box(css(part))
    )

    for i, box in boxes {
      expect box.y >= 0.0 and box.y + box.height <= 568.0
      expect boxes[..i].all(other => not other.overlaps(box))
    }
  }

  expect table(tab).size == 8
  tab.set_storage_full(false)
  mark(tab)
  expect alerts(tab).is_empty()
  tab.reload()
  expect tab.is_visible("Kick 10 of 18")
}

test "the results open with the warning in sight, and another round saves their marks" {
  set_time_limit(120s)
  tab = open_with([four_misses(deal(1)), four_misses(deal(2, kind: :blind), count: 17)])
  tab.resize(320, each(280, 568))
  tab.set_storage_full(true)
  mark(tab)
  tab.click("See my results")
  expect alerts(tab) == [warning(1)] and tab.bounding_box(css("[role=alert]")).y >= 0.0

  tab.set_storage_full(false)
  tab.click("Play 18 more kicks")
  expect alerts(tab).is_empty() and saved_rounds(tab).map(round => round.marks.size) == [18, 18, 0]
}

// Takes a tab from wherever it is to a kick that counts.
fn reach_kick(tab: BrowserTab) {
  if tab.is_visible("Warm-up") { mark(tab) }
  for label in ["See my results", "Play 18 kicks", "Play 18 more kicks"] {
    if tab.is_visible(label) { tab.click(label) }
  }
}

fn saved_marks(tab: BrowserTab) -> List<Int> { saved_rounds(tab).flat_map(round => round.marks) }

fn dropped(count: Int) -> Text {
  marks = if count == 1 { "1 unsaved mark was" } else { "{count} unsaved marks were" }
  "{marks} dropped, since the save changed outside this tab."
}

fn open_another() -> BrowserTab {
  tab = open_tab("/")
  tab.set_frame_rate(10)
  tab
}

fn mark_while_full(tab: BrowserTab) {
  tab.set_storage_full(true)
  mark(tab)
  tab.set_storage_full(false)
}

fn erase(tab: BrowserTab) {
  tab.click("Start over")
  tab.click("Erase")
}

test "a refused mark gives way to another tab's, and the later ones are saved" {
  set_time_limit(120s)
  first = open_with([four_misses(deal(1), count: 14)])
  earlier = table(first)
  mark_while_full(first)
  mark(open_another(), steps: 2)
  expect alerts(first) == [dropped(1)] and table(first) == earlier + [10]

  for _ in 0..21 {
    reach_kick(first)
    mark(first)
    expect alerts(first).is_empty()
  }

  first.reload()
  expect first.count(css(".history tbody tr")) == 2
  expect table(first) == earlier + [10] + List.filled(21, 5)
}

test "a tab with a refused mark goes on to the results of the round that another finishes" {
  set_time_limit(120s)
  first = open_with([four_misses(deal(1), count: 14)])
  earlier = table(first)
  mark_while_full(first)
  second = open_another()
  for _ in 15..=18 { mark(second, steps: 2) }
  expect first.is_visible("Round by round") and alerts(first) == [dropped(1)]
  expect table(first) == earlier + [10, 10, 10, 10]
}

test "erasing reaches a tab that has a refused mark" {
  first = open_with([four_misses(deal(1)), four_misses(deal(2), count: 4)])
  mark_while_full(first)
  erase(open_another())
  expect alerts(first) == [dropped(1)]
  for _ in 0..2 {
    expect first.is_visible("Warm-up") and not first.is_visible("Download marks")
    first.reload()
  }
}

test "a tab saves again after erasing an earlier version's save from a full storage" {
  set_time_limit(120s)
  tab = open_inherited([four_misses(deal(1), count: 4)])
  tab.set_storage_full(true)
  mark(tab)
  erase(tab)
  expect alerts(tab).is_empty()

  tab.set_storage_full(false)
  reach_kick(tab)
  for _ in 0..3 { mark(tab) }
  tab.reload()
  expect tab.is_visible("Round 1") and tab.is_visible("Kick 4 of 18") and table(tab) == [5, 5, 5]
}

type Step = mark | fill | make_room | reload
type Steps = List<Step> where it.size <= 16

test "whatever happens, a mark is either saved or warned of" (steps: Steps) {
  set_time_limit(120s)
  tab = open_with([four_misses(deal(1), count: 16)])
  var saved = saved_marks(tab), unsaved = List<Int>(), is_full = false
  for number, step in steps {
    match step {
      :mark => {
        reach_kick(tab)
        mark(tab, steps: number + 1)
        unsaved.push(5 * (number + 1))
        if not is_full { saved.append(replace(edit unsaved, [])) }
      }
      :fill | :make_room => {
        is_full = step == :fill
        tab.set_storage_full(is_full)
      }
      :reload => {
        tab.reload()
        unsaved = []
      }
    }

    expect saved_marks(tab) == saved and table(tab) == saved + unsaved
    expect alerts(tab) == if unsaved.is_empty() { [] } else { [warning(unsaved.size)] }
  }
}
