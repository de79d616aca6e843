// Helpers that bring a tab to some point in a game.
import json
import test_tabs { BrowserTab, open_blank_tab }

import ./notebook { Notebook }
import ./round { Round }

pub const storage_key = "barn-notebook"

// The saved text for these rounds, whether or not a Notebook would allow them.
pub fn save_of(rounds: [Round]) -> Text { "\{\"rounds\":{json.encode(rounds)}}" }

pub fn open_with(rounds: [Round]) -> BrowserTab {
  tab = open_blank_tab()
  tab.set_frame_rate(10)

  // A test can reach this area only once the page is open.
  tab.visit("/")
  tab.store(:unsent, storage_key, save_of(rounds), is_heard: false)
  tab.reload()
  tab
}

// Opens the page on a save from a version that kept it in `:local`.
pub fn open_inherited(rounds: [Round]) -> BrowserTab {
  tab = open_blank_tab()
  tab.set_frame_rate(10)
  tab.store(:local, storage_key, save_of(rounds))
  tab.visit("/")
  tab
}

pub fn saved_rounds(tab: BrowserTab) -> List<Round> {
  json.decode<Notebook>(tab.stored(:unsent, storage_key) else return []).rounds
}
