import test_tabs { BrowserTab, css, wait }

import ./players { play_with_slip, practice_save }
import ./steps { answer_ending, choose_setup }
import ./visits { open_with, save_of, saved_text }

with test_tabs

fn choice(tab: BrowserTab) -> List<Text> { tab.texts(css(".which-rounds [aria-pressed=true]")) }
fn plain_bar(tab: BrowserTab) -> Text { tab.texts(css("[aria-label='Pull by stripes'] strong"))[0] }

test "there's no choice until a round of each kind is finished" {
  kind = each(Kind.ordinary, :blind)
  tab = open_with([play_with_slip(0.2, kind: kind), play_with_slip(0.1, kind: kind)])
  expect tab.has_text(css("footer"), "rests on 36 kicks") and not tab.is_visible("All rounds")
}

test "only the chosen rounds count, and choosing saves nothing" {
  tab = open_with(practice_save())
  expect choice(tab) == ["All rounds"] and tab.is_focused(css("#finale-title"))
  for (label, bar, kick_count) in [
    ("Blind", "85 ± 76 cm", 36), ("All rounds", "76 ± 52 cm", 54), ("Ordinary", "57 ± 30 cm", 18),
  ] {
    tab.press_in(label, "enter")
    expect choice(tab) == [label] and tab.is_focused(label) and plain_bar(tab) == bar
    expect tab.has_text(css("footer"), "rests on {kick_count} kicks")
  }

  expect saved_text(tab) == save_of(practice_save())
  expect tab.stored_keys(:unsent).size == 1 and tab.stored_keys(:local).is_empty()
  tab.reload()
  expect choice(tab) == ["All rounds"] and plain_bar(tab) == "76 ± 52 cm"
}

// The ending's two pictures are left out, since they come in a random order.
fn figures(tab: BrowserTab) -> List<Text> {
  answer_ending(tab)
  tab.texts(
    css(".perceived ~ span, .controls [aria-pressed=true], .report, .thumbnail, .pair, footer")
  )
}

test "the results are those of a player who has only the chosen rounds" {
  (label, kind) = each(("Ordinary", Kind.ordinary), ("Blind", Kind.blind))
  rounds = practice_save() + [play_with_slip(-0.3, under: :lengthwise, slip: 90, habit: 25)]
  alone = figures(open_with(rounds.filter(round => round.kind == kind)))

  tab = open_with(rounds)
  expect figures(tab) != alone
  choose_setup(tab, ["25°"])
  tab.click(css("[role=tab]:first-child"))
  tab.click(label)
  expect figures(tab) == alone
}

fn gap_after_answering(tab: BrowserTab) -> Text {
  wait(1s)
  expect tab.count(css(".finale .roof.open, .inset")) == 0
  tab.click("A is real")
  tab.texts(css(".perceived + span"))[0]
}

test "changing the choice starts the ending afresh, and pressing the same one again doesn't" {
  tab = open_with([play_with_slip(0.0), play_with_slip(0.1, under: :lengthwise, kind: :blind)])
  expect gap_after_answering(tab) == "It comes out 36 cm too far left, give or take 66 cm."
  tab.click("All rounds")
  expect not tab.is_visible("A is real")

  tab.click("Ordinary")
  expect tab.is_visible("These barns can hardly fool you.") and not tab.is_visible("A is real")

  tab.click("Blind")
  expect gap_after_answering(tab) == "It comes out 71 cm too far left, give or take 45 cm."
  expect tab.texts(css("figure:has(.perceived) .inset b")) == ["71 cm"]
}
