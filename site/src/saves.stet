// The save that every tab shares, as the browser stores it. What a tab makes of it is in desk.stet.
import browser
import json
import page { StorageArea }
import storage

import ./desk { Save }
import ./notebook { Notebook }

const storage_key = "barn-notebook"
const erasure_channel = "barn-erased"

// Earlier versions saved in `:local`, and their notebook stands in while there's no newer save.
live inherited = storage.slot(storage_key, Notebook())

// This is the one area in which a save outlasts a killed browser. The slot is only for writing: it
// sets aside a save that couldn't be read in full, and keeps an earlier version's tab from spoiling
// one. Once a write has been refused, its own value stops following the save.
live writer = storage.slot(storage_key, Notebook(), area: :unsent, shows_notice: false)

// The save as it is now, even if this tab hasn't heard of a change.
pub fn read() -> Save {
  @inherited.read_again()
  read_on_opening()
}

// This is for a var's first value, which can't make a slot read again, and needn't. At any later
// time, the earlier version's save may have changed since its slot read it.
pub fn read_on_opening() -> Save {
  if Storage.get(:unsent, storage_key) is some(text) { return :newer(text) }
  :inherited(if @inherited.is_unreadable { none } else { @inherited.value })
}

// The browser may refuse this, so read the save back to find out.
pub fn write(notebook: Notebook) { @writer.set(notebook) }

pub fn erase() {
  // A slot keeps a copy of a save that it couldn't read in full, and that has marks in it too.
  for area in [StorageArea.local, :unsent] {
    for suffix in ["", ".unread", ".replaced"] { _ = Storage.set(area, storage_key + suffix, none) }
  }

  // A crash can bring back what was in `:local`, so a blank save has to hide it.
  _ = Storage.set(:unsent, storage_key, json.encode(Notebook()))
  BroadcastChannel(erasure_channel).post_message(none)
}

// `on.change` runs when another tab may have changed the save. Erasing may leave a full storage
// just as it was, so a tab that has something to lose also gets `on.erase`, by a message.
pub helper watch_other_tabs(has_unsaved_play: Bool, on.change, on.erase) {
  live watcher = storage.watch(storage_key, on.outside_change: on.change())

  task hear_erasures {
    run while has_unsaved_play

    BroadcastChannel(erasure_channel).on_message(_ => on.erase())
    await until false
  }
}
