// Helpers that do what a player does.
import test_tabs { BrowserTab, css, wait }

// Places a new ring on this spot. The keys go wherever the focus is, as a player's would.
pub fn aim_by_keys(tab: BrowserTab, spot: Int) {
  require spot % 5 == 0

  if spot == 0 {
    for key in ["left", "right"] { tab.press(key) }
  }

  arrow = if spot < 0 { "left" } else { "right" }
  for _ in 0..spot.abs() / 50 { tab.press("shift+{arrow}") }
  for _ in 0..spot.abs() % 50 / 5 { tab.press(arrow) }
}

// Watches a kick, marks this spot, and waits until the player can move on.
pub fn mark_by_keys(tab: BrowserTab, spot: Int = 5) {
  wait(3s)
  aim_by_keys(tab, spot)
  tab.press("enter")
  wait(2s)
}

// A person's double click is slow enough for the page to change between the two.
pub fn click_twice(tab: BrowserTab) {
  for _ in 0..2 {
    tab.pointer_down()
    tab.pointer_up()
    wait(400ms)
  }
}

pub fn erase(tab: BrowserTab) {
  tab.click("Start over")
  tab.click("Erase")
}

// The ending ignores an answer that comes too soon.
pub fn answer_ending(tab: BrowserTab, letter: Str = "A") {
  wait(1s)
  tab.click("{letter} is real")
}

// Presses these of the ending's buttons for the barn and the curl.
pub fn choose_setup(tab: BrowserTab, choices: [Str]) {
  for choice in choices { tab.click(css(".controls button", text: choice)) }
}
