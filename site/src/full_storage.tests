// What happens to marks that the storage refuses, or that lose to another tab's.
import random
import test_tabs { BrowserTab, becomes_true, css }

import ./deal { deal }
import ./kick { Spot }
import ./players { part_played, play_round, with_marks }
import ./reading { are_apart, is_inside }
import ./round { Kind }
import ./steps { erase, mark_by_keys }
import ./visits {
  open_inherited, open_page, open_with, save_elsewhere, save_of, save_unheard, saved_rounds,
}

with test_tabs

// Moves on from the last kick's answer if that's showing, and marks the next.
fn mark_next(tab: BrowserTab, spot: Int = 5) {
  if tab.is_visible("Next kick") { tab.click("Next kick") }
  mark_by_keys(tab, spot: spot)
}

// The marks in the table that this tab downloads.
fn table(tab: BrowserTab) -> List<Int> {
  if not tab.is_visible("Download marks") { return [] }
  tab.click("Download marks")
  file = tab.downloads().last() else panic("nothing was downloaded")
  file.text()
    .lines()[1..]
    .map(line => line.split(',').list()[9].to_int() else panic("a mark is a number"))
}

fn alerts(tab: BrowserTab) -> List<Text> { tab.texts(css("[role=alert]")) }

fn warning(count: Int) -> Text {
  marks = if count == 1 { "1 mark isn't" } else { "{count} marks aren't" }
  "{marks} saved. Use Download marks to keep a copy."
}

test "a small phone warns of every unsaved mark, and covers nothing, until there's room" {
  set_time_limit(120s)
  tab = open_with([part_played(deal(1, kind: each(Kind.ordinary, :blind)), 4)])
  tab.resize(320, 568)
  tab.set_storage_full(true)
  for count in 1..=4 {
    mark_next(tab)
    expect alerts(tab) == [warning(count)] and not tab.is_visible("Dismiss")
    boxes = ["[role=alert]", ".tools", ".about", ".field", ".prompt button"].map(
      part => tab.bounding_box(css(part))
    )

    expect boxes.all(box => is_inside(box, 320, 568)) and are_apart(boxes)
  }

  expect table(tab).size == 8
  tab.set_storage_full(false)
  mark_next(tab)
  expect alerts(tab).is_empty()
  tab.reload()
  expect tab.is_visible("Kick 10 of 18")
}

test "the results open with the warning in sight, and another round saves their marks" {
  set_time_limit(120s)
  tab = open_with([play_round(1, 0, _ => 0.0), part_played(deal(2, kind: :blind), 17)])
  tab.resize(320, each(280, 568))
  tab.set_storage_full(true)
  mark_next(tab)
  tab.click("See my results")
  expect alerts(tab) == [warning(1)] and tab.bounding_box(css("[role=alert]")).y >= 0.0

  tab.set_storage_full(false)
  tab.click("Play 18 more kicks")
  expect alerts(tab).is_empty() and saved_rounds(tab).map(round => round.marks.size) == [18, 18, 0]
}

// Takes a tab from wherever it is to a kick that counts.
fn reach_kick(tab: BrowserTab) {
  if tab.is_visible("Warm-up") { mark_next(tab) }
  for label in ["See my results", "Play 18 kicks", "Play 18 more kicks"] {
    if tab.is_visible(label) { tab.click(label) }
  }
}

fn dropped(count: Int) -> Text {
  marks = if count == 1 { "1 unsaved mark was" } else { "{count} unsaved marks were" }
  "{marks} dropped, since the save changed elsewhere."
}

fn mark_while_full(tab: BrowserTab) {
  tab.set_storage_full(true)
  mark_next(tab)
  tab.set_storage_full(false)
}

test "a refused mark gives way to another tab's, and the later ones are saved" {
  set_time_limit(120s)
  first = open_with([part_played(deal(1), 14)])
  earlier = table(first)
  mark_while_full(first)
  mark_next(open_page(), spot: 10)
  expect alerts(first) == [dropped(1)] and table(first) == earlier + [10]

  for _ in 0..21 {
    reach_kick(first)
    mark_next(first)
    expect alerts(first).is_empty()
  }

  first.reload()
  expect first.count(css(".history tbody tr")) == 2
  expect table(first) == earlier + [10] + List.filled(21, 5)
}

test "a tab with a refused mark goes on to the results of the round that another finishes" {
  set_time_limit(120s)
  first = open_with([part_played(deal(1), 14)])
  earlier = table(first)
  mark_while_full(first)
  second = open_page()
  for _ in 15..=18 { mark_next(second, spot: 10) }
  expect first.is_visible("Round by round") and alerts(first) == [dropped(1)]
  expect table(first) == earlier + [10, 10, 10, 10]
}

test "erasing reaches a tab that has a refused mark" {
  first = open_with([play_round(1, 0, _ => 0.0), part_played(deal(2), 4)])
  mark_while_full(first)
  erase(open_page())
  expect alerts(first) == [dropped(1)]
  for _ in 0..2 {
    expect first.is_visible("Warm-up") and not first.is_visible("Download marks")
    first.reload()
  }
}

test "a tab saves again after erasing an earlier version's save from a full storage" {
  set_time_limit(120s)
  tab = open_inherited([part_played(deal(1), 4)])
  tab.set_storage_full(true)
  mark_next(tab)
  erase(tab)
  expect alerts(tab).is_empty()

  tab.set_storage_full(false)
  reach_kick(tab)
  for _ in 0..3 { mark_next(tab) }
  tab.reload()
  expect tab.is_visible("Round 1") and tab.is_visible("Kick 4 of 18") and table(tab) == [5, 5, 5]
}

test "erasing reaches a tab even if nothing was ever saved" {
  first = open_page()
  second = open_page()
  for tab in [first, second] {
    tab.set_storage_full(true)
    reach_kick(tab)
  }

  expect alerts(first).is_empty()
  mark_next(first)
  erase(second)
  expect becomes_true(5s, () => first.is_visible("Warm-up"))
  expect alerts(first) == [dropped(1)] and table(first).is_empty()

  // The warm-up's mark doesn't count.
  reach_kick(first)
  expect alerts(first) == [dropped(1)]
  mark_next(first)
  expect alerts(first) == [warning(1)]
}

test "a kick whose mark was dropped can be played again, even if its answer was showing" {
  first = open_with([part_played(deal(1), 4)])
  earlier = table(first)
  for _ in 5..=6 { mark_while_full(first) }
  mark_next(open_page(), spot: 10)
  expect alerts(first) == [dropped(2)] and first.is_visible("Kick 6 of 18")
  mark_next(first, spot: 15)
  expect saved_rounds(first)[0].marks == earlier + [10, 15]
}

test "refused marks don't replace a save that the tab hadn't heard of, and it says so" {
  set_time_limit(120s)
  tab = open_with([part_played(deal(1), 4)])
  mark_while_full(tab)
  newer = part_played(deal(1), each(5, 7))
  save_unheard(tab, save_of([newer]))
  mark_next(tab)

  // The mark for kick 6 is taken only if the newer save hasn't got one.
  (taken, count): (List<Spot>, Int) = if newer.marks.size == 5 { ([5], 1) } else { ([], 2) }
  expect saved_rounds(tab)[0].marks == newer.marks + taken and alerts(tab) == [dropped(count)]
}

test "if two tabs mark one kick at the same moment, the one that loses is told" {
  tab = open_with([part_played(deal(1), 4)])
  bystander = open_page()
  mark_next(tab)
  (spot, words): (Int, List<Text>) = each((10, [dropped(1)]), (5, []))
  rival = with_marks(part_played(deal(1), 4), [spot, spot])
  save_elsewhere(tab, save_of([rival]))
  expect alerts(tab) == words and table(tab) == rival.marks and alerts(bystander).is_empty()
}

test "a damaged save drops the refused marks, and a reload ends only the notice of those" {
  tab = open_with([part_played(deal(1), 4)])
  for _ in 5..=6 { mark_while_full(tab) }
  save_elsewhere(tab, "damaged")
  lost = "Your saved marks couldn't be read, so you're starting afresh."
  expect tab.is_visible("Warm-up") and not tab.is_visible("Download marks")
  expect alerts(tab) == [lost, dropped(2)]

  tab.click("Start over")
  tab.click("Cancel")
  expect alerts(tab) == [lost, dropped(2)]
  tab.reload()
  expect alerts(tab) == [lost]
}

test "a refused round that has no marks gives no warning, and is gone after a reload" {
  tab = open_with([play_round(1, 0, _ => 0.0)])
  tab.set_storage_full(true)
  tab.click("Play 18 blind kicks")
  expect tab.texts(css(".eyebrow, h2")) == ["Round 2, blind", "Kick 1 of 18"]
  expect alerts(tab).is_empty()
  tab.reload()
  expect tab.count(css(".history tbody tr")) == 1 and alerts(tab).is_empty()
}

test "a blind round looks the same under both notices, whatever its misses were" {
  set_time_limit(120s)
  screens = [5, 150].map(spot => {
    tab = open_with([part_played(deal(1, kind: :blind), 4)])
    tab.set_storage_full(true)
    mark_next(tab, spot: spot)
    newer = part_played(deal(1, kind: :blind), 5)
    tab.set_storage_full(false)
    save_unheard(tab, save_of([newer]))
    tab.set_storage_full(true)
    mark_next(tab, spot: spot)
    expect alerts(tab) == [dropped(1), warning(1)] and tab.count(css(".roof.open")) == 0
    screen = tab.texts(css("main"))
    tab.set_storage_full(false)
    tab.close()
    screen
  })

  expect screens[0] == screens[1]
}

type Side = left | right
type Start = first_visit | saved_game | inherited_game
type Step = mark(Side) | erase(Side) | reload(Side) | fill | make_room

// Most are marks, so that a tab often has some to lose.
const choices: List<Step> = [
  :mark(:left), :mark(:left), :mark(:left), :mark(:right), :mark(:right), :mark(:right),
  :erase(:left), :erase(:right), :reload(:left), :reload(:right), :fill, :fill, :make_room,
  :make_room,
]

data ModelTab { unsaved: List<Int> = [], dropped_count: Int = 0 }

// What's saved, and what each of two tabs has beyond that.
data Model { saved: List<Int>, tabs: [ModelTab; 2] = [ModelTab {}, ModelTab {}] }

// One tab saves or erases, and that wins over whatever the other hasn't saved.
fn Model.save(edit self, side: Side, take marks: List<Int>) {
  @saved = marks
  @tabs[Int(side)] = ModelTab {}
  edit other = @tabs[1 - Int(side)]
  other.dropped_count += other.unsaved.size
  other.unsaved = []
}

fn ModelTab.alerts(self) -> List<Text> {
  var words = List<Text>()
  if @dropped_count > 0 { words.push(dropped(@dropped_count)) }
  if not @unsaved.is_empty() { words.push(warning(@unsaved.size)) }
  words
}

// The storage begins full, so that most runs have a refused mark.
test "whatever two tabs do, a mark is either saved or warned of, and the save wins" {
  set_time_limit(120s)
  start = each(Start.first_visit, :saved_game, :inherited_game)
  var rng = random.new(each(0..4) + 4 * Int(start))
  steps = List.filled_by(12, _ => choices[rng.below(choices.size)])

  rounds = [part_played(deal(1), 16)]
  first = match start {
    :first_visit => open_page()
    :saved_game => open_with(rounds)
    :inherited_game => open_inherited(rounds)
  }

  tabs = [first, open_page()]
  var model = Model { saved: table(first) }, is_full = true
  for number, step in steps {
    for tab in tabs { tab.set_storage_full(is_full) }
    match step {
      :mark(side) => {
        reach_kick(tabs[Int(side)])
        spot = 5 * (number + 1)
        mark_next(tabs[Int(side)], spot: spot)
        unsaved = model.tabs[Int(side)].unsaved + [spot]
        if is_full {
          model.tabs[Int(side)] = ModelTab { unsaved }
        } else {
          model.save(side, model.saved + unsaved)
        }
      }
      :erase(side) => if tabs[Int(side)].is_visible("Start over") {
        erase(tabs[Int(side)])
        model.save(side, [])
      }
      :reload(side) => {
        tabs[Int(side)].reload()
        model.tabs[Int(side)] = ModelTab {}
      }
      :fill | :make_room => is_full = step == :fill
    }

    for i, tab in tabs {
      expect table(tab) == model.saved + model.tabs[i].unsaved
      expect alerts(tab) == model.tabs[i].alerts()
    }
  }

  expect table(open_page()) == model.saved
}
