// One tab's notebook, and how it stands with the save that every tab shares.
import json

import ./kick { Spot }
import ./notebook { Cue, Notebook, keeps_the_record }
import ./round { Round }

// An earlier version's notebook is blank if it saved nothing, and none if it can't be read.
pub type Save = newer(Text) | inherited(Notebook?)

pub type Desk {
  // The save, as this tab last read or wrote it.
  pub readonly known_save: Save,
  is_unreadable: Bool,
  // What that save has in it.
  in_save: ProofOnly<Notebook>,
  pub readonly notebook: Notebook,
  // Whether the notebook has a round or a mark that the save doesn't.
  pub readonly is_ahead: Bool = false,
  pub readonly unsaved_count: Size = 0,
  // The marks that have given way to another save since this tab's last mark was begun.
  pub readonly dropped_count: Size = 0,
  // Whether this tab has marked since it took up a save, so that the last mark is its own.
  is_last_mark_own: Bool = false,
}
  claim if @is_unreadable { @in_save.rounds.is_empty() } else { holds(@known_save, @in_save) }
  // Writing the notebook over that save would lose or alter nothing that's in it.
  claim keeps_the_record(@in_save, @notebook)
  // Every mark is either in the save, or counted for the warning.
  claim @notebook.mark_count() == @in_save.mark_count() + @unsaved_count
  claim @is_ahead or @notebook == @in_save

spec fn holds(save: Save, notebook: Notebook) -> Bool {
  match save {
    :newer(text) => json.means(text, notebook)
    :inherited(found) => found == notebook
  }
}

spec fn notebook_in(save: Save) -> Notebook {
  match save {
    :newer(text) => json.try_decode<Notebook>(text) else Notebook()
    :inherited(found) => found else Notebook()
  }
}

pub fn Desk.new(take save: Save) -> Desk {
  claim result.known_save == save and result.notebook == notebook_in(save)
  claim not result.is_ahead and result.dropped_count == 0

  found = match save {
    :newer(text) => json.try_decode<Notebook>(text)
    :inherited(notebook) => notebook
  }

  notebook = found else Notebook()
  Desk { known_save: save, is_unreadable: found is none, in_save: proof_only(notebook), notebook }
}

// The player is starting afresh from a save that couldn't be read, and hasn't begun a round yet.
pub fn Desk.is_save_lost(self) -> Bool { @is_unreadable and not @is_ahead }

// Goes on from this save alone.
pub fn Desk.give_way(edit self, take save: Save) {
  claim @known_save == save and @notebook == notebook_in(save) and not @is_ahead
  claim @dropped_count >= old @dropped_count + old @unsaved_count

  var next = Desk(save)
  next.dropped_count = @dropped_count + @marks_lost_to(next.notebook)
  self = next
}

// How many of this tab's own marks it loses by going on from the other notebook.
fn Desk.marks_lost_to(self, other: Notebook) -> Size {
  if @unsaved_count > 0 { return @unsaved_count }

  // Even a mark that was saved can be lost. If two tabs save one for the same kick at the same
  // moment, each is told that it worked.
  if @is_last_mark_own and @notebook.is_overruled_by(other) { 1 } else { 0 }
}

// This and `mark` are given the save as it is now, since the tab may not have heard of a change.
pub fn Desk.begin(edit self, take save: Save, take round: Round) {
  require round.marks.is_empty()
  claim @known_save == save
  claim @unsaved_count + @dropped_count >= old @unsaved_count + old @dropped_count

  was_told = @is_save_lost()
  if save != @known_save { @give_way(save) }

  // A round would take away the notice of a lost save, so none begins until the player has had it.
  if @notebook.cue() is none and (was_told or not @is_save_lost()) {
    @notebook.begin(round)
    @is_ahead = true
  }
}

// Returns false if the mark is dropped, since its kick is no longer the next one.
pub fn Desk.mark(edit self, take save: Save, cue: Cue, spot: Spot) -> Bool {
  claim @known_save == save
  claim result
    == (cue == if save == old @known_save { old @notebook.cue() } else { notebook_in(save).cue() })
  claim if result { @is_ahead } else { @dropped_count > 0 }

  // Neither this mark nor an earlier one that's unsaved goes without a word.
  claim @unsaved_count + @dropped_count > old @unsaved_count
  claim if result and save == old @known_save { @dropped_count == 0 }

  @dropped_count = 0
  if save != @known_save { @give_way(save) }
  if @notebook.cue() != cue {
    @dropped_count += 1
    return false
  }

  @notebook.mark(cue, spot)
  @unsaved_count += 1
  @is_ahead = true
  @is_last_mark_own = true
  true
}

// Counts the notebook as saved, if that's what was read back after writing it. The browser may have
// refused the write.
pub fn Desk.record_write(edit self, take read_back: Save) {
  claim @notebook == old @notebook and @dropped_count == old @dropped_count
  claim if read_back == :newer(json.encode(@notebook)) {
    @known_save == read_back and not @is_ahead and @unsaved_count == 0
  } else {
    identical(self, old self)
  }

  if read_back != :newer(json.encode(@notebook)) { return }
  @known_save = read_back
  @is_unreadable = false
  @in_save = proof_only(@notebook)
  @is_ahead = false
  @unsaved_count = 0
}
