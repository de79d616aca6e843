// The page's state.
import storage

import ./deal { deal }
import ./kick { Spot }
import ./notebook { Cue, Notebook }

const storage_key = "barn-notebook"

live saved = storage.slot(storage_key, Notebook(), on.outside_change: move_on())

// A mark is saved as soon as it's made, so that a reload can't take it back. Its shot stays on the
// screen until the player moves on.
var answered: Cue? = none

pub live notebook = @saved.value
pub live cue: Cue? = if @answered is none { @notebook.cue() } else { @answered }

pub fn begin_round() {
  round = deal(Random.below(1_000_000_000))
  @saved.change(it => it.begin(round))
}

pub fn mark(cue: Cue, spot: Spot) {
  @answered = cue
  @saved.change(it => it.mark(cue, spot))
}

pub fn move_on() { @answered = none }

pub fn forget_player() {
  @answered = none
  @saved.set(Notebook())

  // The slot keeps a copy of a save that it couldn't read in full, and that has marks in it too.
  for suffix in ["unread", "replaced"] { _ = Storage.set(:local, "{storage_key}.{suffix}", none) }
}
