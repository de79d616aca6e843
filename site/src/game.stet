// The page's state.
import storage

import ./deal { deal }
import ./kick { Spot }
import ./notebook { Cue, Notebook }

live saved = storage.slot("barn-notebook", Notebook(), on.outside_change: move_on())

// A mark is saved as soon as it's made, so that a reload can't take it back. Its shot stays on the
// screen until the player moves on.
var answered: Cue? = none

pub live notebook = @saved.value
pub live cue: Cue? = if @answered is none { @notebook.cue() } else { @answered }

pub fn begin_round() {
  round = deal(Random.below(1_000_000_000))
  @saved.change(it => it.begin(round))
}

pub fn mark(cue: Cue, spot: Spot) {
  @answered = cue
  @saved.change(it => it.mark(cue, spot))
}

pub fn move_on() { @answered = none }

pub fn forget_player() {
  @answered = none
  @saved.set(Notebook())
}
