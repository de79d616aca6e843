// Helpers that open the page at some point in a game, and reach into its storage.
import json
import test_tabs { BrowserTab, open_blank_tab, open_tab, wait }

import ./notebook { Notebook }
import ./round { Round }

pub const storage_key = "barn-notebook"

// The saved text for these rounds, whether or not a Notebook would allow them.
pub fn save_of(rounds: [Round]) -> Text { "\{\"rounds\":{json.encode(rounds)}}" }

// Opens a tab on whatever is saved, which at first is nothing. Few frames make a test quick.
pub fn open_page(has_touch_screen: Bool = false) -> BrowserTab {
  tab = open_blank_tab()
  tab.set_frame_rate(10)
  if has_touch_screen { tab.add_touch_screen() }
  tab.visit("/")
  tab
}

pub fn open_with(rounds: [Round], has_touch_screen: Bool = false) -> BrowserTab {
  // A test can reach the save only once the page is open.
  tab = open_page(has_touch_screen: has_touch_screen)
  reload_with(tab, save_of(rounds))
  tab
}

// Opens the page on an earlier version's save, which is in `:local`.
pub fn open_inherited(rounds: [Round]) -> BrowserTab {
  tab = open_blank_tab()
  tab.set_frame_rate(10)
  tab.store(:local, storage_key, save_of(rounds))
  tab.visit("/")
  tab
}

// A first visit, at the point where the warm-up asks for a mark.
pub fn open_and_watch() -> BrowserTab {
  tab = open_tab("/")
  wait(3s)
  tab
}

// Replaces the save, as another tab would.
pub fn save_elsewhere(tab: BrowserTab, text: Str) { tab.store(:unsent, storage_key, text) }

// The same, but a moment before this tab could hear of it.
pub fn save_unheard(tab: BrowserTab, text: Str) {
  tab.store(:unsent, storage_key, text, is_heard: false)
}

pub fn reload_with(tab: BrowserTab, text: Str) {
  save_unheard(tab, text)
  tab.reload()
}

pub fn saved_text(tab: BrowserTab) -> Text? { tab.stored(:unsent, storage_key) }

pub fn saved_rounds(tab: BrowserTab) -> List<Round> {
  json.decode<Notebook>(saved_text(tab) else return []).rounds
}
