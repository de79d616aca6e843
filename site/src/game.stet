// The page's state.
import json
import page { StorageArea }
import storage

import ./deal { deal }
import ./kick { Spot }
import ./notebook { Cue, Notebook }

const storage_key = "barn-notebook"

// Earlier versions saved in `:local`, and their notebook stands in only while there's no newer
// save.
live inherited = storage.slot(storage_key, Notebook(), on.outside_change: move_on())

// This is the one area in which a save outlasts a killed browser.
live saved =
  storage.slot(storage_key, @inherited.value, area: :unsent, on.outside_change: move_on())

// In place of a save that can't be read, the slot has the inherited notebook or the last one that
// it read, and either may be behind the player. After a failed write, it has the game that they're
// in.
live is_damaged = @saved.is_unreadable and not @saved.has_failed
live readable = if @is_damaged { Notebook() } else { @saved.value }

// A mark is saved as soon as it's made, so that a reload can't take it back. Its shot stays on the
// screen until the player moves on.
var answered: Cue? = none

pub live notebook = @readable
pub live is_save_lost = @is_damaged or (@saved.found is none and @inherited.is_unreadable)
pub live cue: Cue? = if @answered is none or @is_damaged { @notebook.cue() } else { @answered }

pub fn begin_round() {
  was_told = @is_save_lost
  @answered = none
  @saved.read_again()

  // A round would take the notice away, so none begins until the player has had it.
  if @is_save_lost and not was_told { return }
  if @is_damaged { @saved.set(@notebook) }

  round = deal(Random.below(1_000_000_000))
  @saved.change(it => it.begin(round))
}

pub fn mark(cue: Cue, spot: Spot) {
  @answered = cue
  @saved.read_again()
  if not @is_damaged { @saved.change(it => it.mark(cue, spot)) }
}

pub fn move_on() { @answered = none }

pub fn forget_player() {
  @answered = none
  @saved.set(Notebook())

  // A slot keeps a copy of a save that it couldn't read in full, and that has marks in it too.
  for area in [StorageArea.local, :unsent] {
    for suffix in ["", ".unread", ".replaced"] { _ = Storage.set(area, storage_key + suffix, none) }
  }

  // A crash can bring back what was in `:local`, so a blank save has to hide it. The slot won't
  // write one if the notebook that it has is blank already.
  _ = Storage.set(:unsent, storage_key, json.encode(Notebook()))
}
