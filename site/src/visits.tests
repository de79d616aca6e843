// Helpers that bring a tab to some point in a game.
import json
import test_tabs { BrowserTab, open_blank_tab }

import ./notebook { Notebook }
import ./round { Round }

pub const storage_key = "barn-notebook"

pub fn open_with(rounds: [Round]) -> BrowserTab {
  var notebook = Notebook()
  for round in rounds { notebook.begin(round) }

  tab = open_blank_tab()
  tab.set_frame_rate(10)
  tab.store(:local, storage_key, json.encode(notebook))
  tab.visit("/")
  tab
}

pub fn saved_rounds(tab: BrowserTab) -> List<Round> {
  json.decode<Notebook>(tab.stored(:local, storage_key) else return []).rounds
}
