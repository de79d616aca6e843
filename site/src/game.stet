// The page's state.
import page { StorageArea }
import storage

import ./deal { deal }
import ./kick { Spot }
import ./notebook { Cue, Notebook }

const storage_key = "barn-notebook"

// Earlier versions saved in `:local`, and their notebook stands in until this one has saved.
live inherited = storage.slot(storage_key, Notebook(), on.outside_change: move_on())

// This is the one area in which a save outlasts a killed browser.
live saved =
  storage.slot(storage_key, @inherited.value, area: :unsent, on.outside_change: move_on())

// A mark is saved as soon as it's made, so that a reload can't take it back. Its shot stays on the
// screen until the player moves on.
var answered: Cue? = none

pub live notebook = @saved.value
pub live cue: Cue? = if @answered is none { @notebook.cue() } else { @answered }

pub fn begin_round() {
  round = deal(Random.below(1_000_000_000))
  @saved.change(it => it.begin(round))
}

pub fn mark(cue: Cue, spot: Spot) {
  @answered = cue
  @saved.change(it => it.mark(cue, spot))
}

pub fn move_on() { @answered = none }

pub fn forget_player() {
  @answered = none
  @saved.set(Notebook())
  _ = Storage.set(:local, storage_key, none)

  // A slot keeps a copy of a save that it couldn't read in full, and that has marks in it too.
  for area in [StorageArea.unsent, :local] {
    for suffix in ["unread", "replaced"] { _ = Storage.set(area, "{storage_key}.{suffix}", none) }
  }
}
