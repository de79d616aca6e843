// The page's state.
import json
import page { StorageArea }
import storage

import ./deal { deal }
import ./kick { Spot }
import ./notebook { Cue, Notebook }
import ./round { Kind }

const storage_key = "barn-notebook"

// Earlier versions saved in `:local`, and their notebook stands in while there's no newer save.
live inherited = storage.slot(storage_key, Notebook(), on.outside_change: move_on())

// This is the one area in which a save outlasts a killed browser.
live saved =
  storage.slot(storage_key, @inherited.value, area: :unsent, shows_notice: false, on.outside_change: move_on())

// Once a write has failed, the slot has a newer game than whatever text is still stored.
pub live is_save_lost = not @saved.has_failed
  and (@saved.is_unreadable or (@saved.found is none and @inherited.is_unreadable))

// In place of a lost save, the slot has the inherited notebook or the last one that it read, and
// either may be behind the player.
live readable = if @is_save_lost { Notebook() } else { @saved.value }

// A mark is saved as soon as it's made, so that a reload can't take it back. Its shot stays on the
// screen until the player moves on.
var answered: Cue? = none

pub var unsaved_count = 0

pub live notebook = @readable
pub live cue: Cue? = if @answered is none or @is_save_lost { @notebook.cue() } else { @answered }

// A save can be damaged without this tab's hearing of it, and a change would cover that up.
fn read_again() {
  @inherited.read_again()
  @saved.read_again()
}

pub fn begin_round(kind: Kind) {
  was_told = @is_save_lost
  @answered = none
  read_again()
  if @is_save_lost {
    // A round would take the notice away, so none begins until the player has had it.
    if not was_told { return }
    @saved.set(@notebook)
  }

  round = deal(Random.below(1_000_000_000), kind: kind)
  @saved.change(it => it.begin(round))
  if not @saved.has_failed { @unsaved_count = 0 }
}

pub fn mark(cue: Cue, spot: Spot) {
  @answered = cue
  read_again()
  if @is_save_lost { return }
  @saved.change(it => it.mark(cue, spot))
  @unsaved_count = if @saved.has_failed { @unsaved_count + 1 } else { 0 }
}

pub fn move_on() { @answered = none }

pub fn forget_player() {
  @answered = none
  @unsaved_count = 0
  @saved.set(Notebook())

  // A slot keeps a copy of a save that it couldn't read in full, and that has marks in it too.
  for area in [StorageArea.local, :unsent] {
    for suffix in ["", ".unread", ".replaced"] { _ = Storage.set(area, storage_key + suffix, none) }
  }

  // A crash can bring back what was in `:local`, so a blank save has to hide it. The slot won't
  // write one if the notebook that it has is blank already.
  _ = Storage.set(:unsent, storage_key, json.encode(Notebook()))
}
