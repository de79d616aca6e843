import test_tabs { BrowserTab, css, open_tab, wait }

import ./players { four_misses, part_played, play_round, play_with_slip, set_round, with_marks }
import ./round { Kind }
import ./steps { answer_ending, erase, mark_by_keys }
import ./visits { open_with, reload_with, save_elsewhere, save_of, saved_rounds, saved_text }
import ./words { sideways, signed }

with test_tabs

const label = "Download marks"

fn latest_table(tab: BrowserTab) -> Text {
  file = tab.downloads().last() else panic("nothing was downloaded")
  expect file.name == "barn-marks.csv"
  file.text()
}

fn downloaded(tab: BrowserTab) -> Text {
  tab.click(label)
  latest_table(tab)
}

test "every round is in the table, and the choice and the ending stay as they were" {
  rounds = [Kind.blind, :ordinary, :blind].map(kind => four_misses(set_round(kind: kind)))
  tab = open_with(rounds)
  tab.click("Ordinary")
  answer_ending(tab)
  before = tab.screen()

  lines = downloaded(tab).lines()
  expect lines.size == 55
  expect lines[54] == "3,blind,18,8,yes,50,450,plain,straight,-203,-228,25,42.5"
  expect tab.screen() == before
    and tab.texts(css(".which-rounds [aria-pressed=true]")) == ["Ordinary"]
  expect saved_rounds(tab) == rounds and tab.downloads().size == 1
}

test "a save from before there were kinds gives the same table" {
  rounds = [four_misses(set_round())]
  tab = open_with(rounds)
  table = downloaded(tab)
  expect table.lines()[8] == "1,ordinary,8,8,no,50,450,plain,straight,168,228,-60,42.5"

  saved = save_of(rounds).replace(`,"kind":"ordinary"`, "")
  expect not saved.contains("kind")
  reload_with(tab, saved)
  expect downloaded(tab) == table and saved_text(tab) == saved
}

test "the button is there only while a round has a mark" {
  tab = open_tab("/")
  expect not tab.is_visible(label)
  mark_by_keys(tab)
  expect not tab.is_visible(label)
  tab.click("Play 18 kicks")
  expect not tab.is_visible(label)

  mark_by_keys(tab)
  lines = downloaded(tab).lines()
  expect lines.size == 2 and lines[1].starts_with("1,ordinary,1,1,")

  erase(tab)
  expect not tab.is_visible(label)
}

test "the button is there before a later round's first mark, and goes if the save is damaged" {
  tab = open_with([play_round(1, 0, _ => 0.0), set_round(kind: :blind)])
  expect downloaded(tab).lines().size == 19
  save_elsewhere(tab, "damaged")
  expect tab.count(css(".lost-save")) == 1 and not tab.is_visible(label)
}

test "a blind round's table gets its answers with the last mark" {
  tab = open_with([four_misses(set_round(kind: :blind), count: 17)])
  expect downloaded(tab).lines()[1..].all(line => line.ends_with(",,,"))
  mark_by_keys(tab)
  expect downloaded(tab).lines()[18] == "1,blind,18,8,yes,50,450,plain,straight,5,-228,233,146.5"
}

test "the table has the marks of another tab, and those that couldn't be saved" {
  first = open_with([part_played(set_round(), 1)])
  second = open_tab("/")
  mark_by_keys(second)
  expect downloaded(first).lines().size == 3

  first.set_storage_full(true)
  mark_by_keys(first)
  expect downloaded(first).lines().size == 4 and saved_rounds(first)[0].marks.size == 2
}

// The figures of one column, as the page would round and write them.
fn shown(table: Str, place: Int, words: fn(F64) -> Text) -> List<Text> {
  table.lines()[1..]
    .map(line => words(line.split(',').list()[place].to_float() else panic("it isn't a number")))
}

test "the misses are the tally's, and the pulls are the gallery's" {
  round = play_with_slip(each(0.2, -0.1))
  tab = open_with([round])
  table = downloaded(tab)
  expect shown(table, 12, pull => "{signed(pull)} cm")[..9] == tab.texts(css(".thumbnail .pull"))

  almost_over = with_marks(set_round(), round.marks[..17])
  save_elsewhere(tab, save_of([almost_over]))
  expect shown(table, 11, sideways)[..17] == tab.texts(css(".tally span"))
}

fn ring(tab: BrowserTab) -> Text? { tab.attribute(css("#wall"), "aria-valuenow") }

test "downloading by keys leaves the kick in play, and the very next arrow moves its ring" {
  rounds = [part_played(set_round(), 10)]
  tab = open_with(rounds)
  table = downloaded(tab)
  wait(3s)
  tab.press_in(css("#wall"), "shift+right")
  before = tab.screen()

  for _ in 0..2 { tab.press("shift+tab") }
  key = each("enter", "space")
  for _ in 0..2 { tab.press(key) }
  expect tab.downloads().map(file => file.text()) == List.filled(3, table)
  expect tab.screen() == before and tab.is_visible("Kick 11 of 18") and ring(tab) == "50"
  expect saved_rounds(tab) == rounds

  (arrow, step) = each(("left", -5), ("shift+right", 50))
  tab.press(arrow)
  expect ring(tab) == "{50 + step}"
  tab.press(arrow)
  tab.press_in(label, arrow)
  tab.press("enter")
  expect saved_rounds(tab)[0].marks[10..] == [50 + 3 * step]
}

test "an arrow on the button isn't kept for a later kick, and a shortcut moves no ring" {
  tab = open_with([play_round(1, 0, _ => 0.0)])
  tab.press_in(label, "right")
  tab.click("Play 18 more kicks")
  wait(3s)
  tab.press_in(label, "ctrl+right")
  expect tab.is_disabled("Let it out")
}

test "a finger downloads, and its ring stays where it was" {
  tab = open_with([part_played(set_round(), 10)], has_touch_screen: true)
  tab.resize(320, 568)
  wait(3s)
  tab.tap(css(".field"))
  placed = tab.bounding_box(css(".mark"))
  tab.tap(label)
  expect latest_table(tab).lines().size == 11 and tab.bounding_box(css(".mark")) == placed
  expect tab.is_visible("Kick 11 of 18") and tab.is_enabled("Let it out")
}
