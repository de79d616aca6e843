import test_tabs { BrowserTab, css, wait }

import ./players { play_with_slip, practice_save }
import ./steps { answer_ending }
import ./visits { open_with }

with test_tabs

fn column(tab: BrowserTab, place: Int) -> List<Text> {
  tab.texts(css(".history td:nth-child({place})"))
}

fn numbers(tab: BrowserTab) -> Text { column(tab, 1).join(" ") }
fn pulls(tab: BrowserTab) -> List<Text> { tab.texts(css(".history .pull strong")) }
fn comparison(tab: BrowserTab) -> Text { tab.texts(css(".comparison"))[0] }

fn improved_by(round: Int) -> Text {
  "Your pull went from 143 cm in round 1 to 29 cm in round {round}. "
    + "That's a change of 114 cm, give or take 30 cm. That's more than chance."
}

test "each round is listed with its own figures, and a habit changes only its average miss" {
  (habit, miss) = each((0, "15 cm"), (-40, "37 cm"))
  tab = open_with(practice_save()[..2] + [play_with_slip(0.04, habit: habit, kind: :blind)])
  expect numbers(tab) == "1 2 3" and column(tab, 2) == ["blind", "ordinary", "blind"]
  expect column(tab, 3) == ["61 cm", "26 cm", miss]
  expect pulls(tab) == ["143 ± 21 cm", "57 ± 21 cm", "29 ± 21 cm"]
  expect tab.count(css(".history .hollow")) == 0 and comparison(tab) == improved_by(3)
}

test "chosen rounds keep their numbers and their figures" {
  tab = open_with(practice_save())
  tab.click("Blind")
  expect numbers(tab) == "1 3" and pulls(tab) == ["143 ± 21 cm", "29 ± 21 cm"]
  expect comparison(tab) == improved_by(3)

  tab.click("Ordinary")
  expect numbers(tab) == "2" and pulls(tab) == ["57 ± 21 cm"]
  expect comparison(tab) == "Play another ordinary round to compare."
}

test "with wide margins, the smaller bars are hollow and the change may be chance" {
  tab = open_with(practice_save(slip: 120))
  expect pulls(tab) == ["143 ± 84 cm", "57 ± 84 cm", "29 ± 84 cm"]
  for part in [".hollow", ".pull .sr-only"] {
    expect [1, 2, 3].map(row => tab.count(css(".history tr:nth-child({row}) {part}"))) == [0, 1, 1]
  }

  expect tab.texts(css(".history .pull"))[1].ends_with("cm Hollow, so it may be chance.")
  expect comparison(tab).ends_with("a change of 114 cm, give or take 119 cm. That may be chance.")
}

test "the bars share a scale, on either side of zero" {
  tab = open_with([0.2, -0.08].map(share => play_with_slip(share)))

  // The scale runs from -57 to 143.
  for (row, drawn) in [(1, ["28.5%", "71.5%"]), (2, ["0.0%", "28.5%"])] {
    bar = css(".history tr:nth-child({row}) .bar")
    expect tab.attribute(bar, "x") == drawn[0] and tab.attribute(bar, "width") == drawn[1]
  }

  expect comparison(tab).contains("to −57 cm in round 2. That's a change of 200 cm,")
}

test "a round is compared only with one of its own kind" {
  rounds = [play_with_slip(0.0), play_with_slip(0.1, under: :lengthwise, kind: :blind)]
  tab = open_with(rounds)
  expect pulls(tab) == ["0 ± 21 cm", "24 ± 21 cm"]
  expect comparison(tab) == "Play another blind round to compare."

  expect comparison(open_with(rounds + practice_save()))
    .starts_with("Your pull went from 24 cm in round 2 to 29 cm in round 5.")
}

fn open_long_game(round_count: Int) -> BrowserTab {
  open_with(practice_save() + List.filled(round_count - 3, play_with_slip(0.04, kind: :blind)))
}

test "ten rounds are all listed" {
  tab = open_long_game(10)
  expect numbers(tab) == "1 2 3 4 5 6 7 8 9 10" and not tab.is_visible("Show all")
}

test "of more rounds the latest ten are listed, and the first is compared all the same" {
  tab = open_long_game(12)
  latest_ten = "3 4 5 6 7 8 9 10 11 12"
  for (choice, earlier) in [("All rounds", "1 2"), ("Blind", "1")] {
    tab.click(choice)
    expect numbers(tab) == latest_ten and comparison(tab) == improved_by(12)
    tab.click("Show all")
    expect numbers(tab) == "{earlier} {latest_ten}" and comparison(tab) == improved_by(12)
  }
}

test "Show all isn't held to one page of the table" {
  set_time_limit(120s)
  tab = open_long_game(120)
  tab.click("Show all")
  expect pulls(tab).size == 120
}

fn gallery(tab: BrowserTab) -> List<Text> { tab.texts(css(".thumbnail, .pair")) }

fn is_picked(tab: BrowserTab, number: Int, kind: Str) -> Bool {
  tab.texts(css(".history [aria-current=true], .gallery [role=status]"))
    == ["{number}", "Round {number}, {kind}"]
}

test "picking a round shows its pairs in the gallery, and changes nothing else" {
  alone = gallery(open_with(practice_save()[..1]))
  tab = open_with(practice_save())
  expect is_picked(tab, 3, "blind") and gallery(tab) != alone
  answer_ending(tab)

  rest = css(".finale, .report, .history, footer")
  before = tab.texts(rest)
  tab.press_in("Round 1", each("enter", "space"))
  expect is_picked(tab, 1, "blind") and gallery(tab) == alone
  expect tab.texts(rest) == before and tab.is_focused("Round 1")
}

test "the gallery starts on the latest chosen round" {
  tab = open_with(practice_save())
  tab.click("Round 1")
  tab.click("Blind")
  expect is_picked(tab, 3, "blind")
  tab.click("Ordinary")
  expect is_picked(tab, 2, "ordinary")
}

test "Show all hands the focus to the first round, and doesn't pick it" {
  tab = open_long_game(11)
  tab.press_in("Show all", "enter")
  expect tab.is_focused("Round 1") and is_picked(tab, 11, "blind")
}

test "a finger or a mouse picks a round anywhere along its row" {
  tab = open_with(practice_save(), has_touch_screen: true)
  tab.resize(320, 568)
  tab.tap("Blind")
  tab.tap(css(".history tbody tr:first-child"))
  expect numbers(tab) == "1 3" and is_picked(tab, 1, "blind")

  // This is where the bar is.
  tab.finger_down(css(".history tbody tr:last-child"), 250.0, 20.0)
  tab.finger_up()
  expect is_picked(tab, 3, "blind")

  tab.point_at(css(".history tbody tr:first-child"), 250.0, 20.0)
  tab.pointer_down()
  wait(200ms)
  tab.pointer_up()
  expect is_picked(tab, 1, "blind")
}

test "the list is a named table with four headings, and Tab goes from it to each round" {
  tab = open_with(practice_save())
  expect tab.texts(css(".history th[scope=col]")) == ["Round", "Kind", "Average miss", "Pull"]
  expect tab.name_of(css(".history table")) == "Rounds"
  tab.focus(css(".history [role=region]"))
  for number in 1..=3 {
    tab.press("tab")
    expect tab.is_focused("Round {number}")
  }
}
