// One tab's notebook, and how it stands with the save that every tab shares.
import json

import ./kick { Spot }
import ./notebook { Cue, Notebook, keeps_the_record }
import ./round { Round }

// An earlier version's notebook is blank if it saved nothing, and none if it can't be read.
pub type Save = newer(Text) | inherited(Notebook?)

pub type Desk {
  // The save, as this tab last read or wrote it.
  pub readonly save: Save,
  is_unreadable: Bool,
  // What that save has in it.
  saved: ProofOnly<Notebook>,
  pub readonly notebook: Notebook,
  // Whether the notebook has a round or a mark that the save doesn't.
  pub readonly is_ahead: Bool = false,
  pub readonly unsaved_count: Size = 0,
  // The marks that have given way to another save since this tab's last mark was begun.
  pub readonly dropped_count: Size = 0,
  made_latest_mark: Bool = false,
}
  claim if @is_unreadable { @saved.rounds.is_empty() } else { holds(@save, @saved) }
  // Writing the notebook over that save would lose or alter nothing that's in it.
  claim keeps_the_record(@saved, @notebook)
  // Every mark is either in the save, or counted for the warning.
  claim @notebook.mark_count() == @saved.mark_count() + @unsaved_count
  claim @is_ahead or @notebook == @saved

spec fn holds(save: Save, notebook: Notebook) -> Bool {
  match save {
    :newer(text) => json.means(text, notebook)
    :inherited(found) => found == notebook
  }
}

spec fn notebook_in(save: Save) -> Notebook {
  match save {
    :newer(text) => json.try_decode<Notebook>(text) else Notebook()
    :inherited(found) => found else Notebook()
  }
}

pub fn Desk.new(take save: Save) -> Desk {
  claim result.save == save and result.notebook == notebook_in(save)
  claim not result.is_ahead and result.dropped_count == 0

  found = match save {
    :newer(text) => json.try_decode<Notebook>(text)
    :inherited(notebook) => notebook
  }

  notebook = found else Notebook()
  Desk { save, is_unreadable: found is none, saved: proof_only(notebook), notebook }
}

// The player is starting afresh from a save that couldn't be read, and hasn't begun a round yet.
pub fn Desk.is_save_lost(self) -> Bool { @is_unreadable and not @is_ahead }

// Goes on from this save alone.
pub fn Desk.give_way(edit self, take save: Save) {
  claim @save == save and @notebook == notebook_in(save) and not @is_ahead
  claim @dropped_count >= old @dropped_count + old @unsaved_count

  var next = Desk(save)

  // If two tabs save a mark for one kick at the same moment, each is told that it worked.
  was_overwritten = @made_latest_mark and @notebook.is_overruled_by(next.notebook)
  next.dropped_count = @dropped_count + max(@unsaved_count, Int(was_overwritten))
  self = next
}

// This and `mark` are given the save as it is now, since the tab may not have heard of a change.
pub fn Desk.begin(edit self, take save: Save, take round: Round) {
  require round.marks.is_empty()
  claim @save == save
  claim @unsaved_count + @dropped_count >= old @unsaved_count + old @dropped_count

  was_told = @is_save_lost()
  if save != @save { @give_way(save) }

  // A round would take away the notice of a lost save, so none begins until the player has had it.
  if @notebook.cue() is none and (was_told or not @is_save_lost()) {
    @notebook.begin(round)
    @is_ahead = true
  }
}

// Returns false if the mark is dropped, since its kick is no longer the next one.
pub fn Desk.mark(edit self, take save: Save, cue: Cue, spot: Spot) -> Bool {
  claim @save == save
  claim result
    == (cue == if save == old @save { old @notebook.cue() } else { notebook_in(save).cue() })
  claim if result { @is_ahead } else { @dropped_count > 0 }

  // Neither this mark nor an earlier one that's unsaved goes without a word.
  claim @unsaved_count + @dropped_count > old @unsaved_count
  claim if result and save == old @save { @dropped_count == 0 }

  @dropped_count = 0
  if save != @save { @give_way(save) }
  if @notebook.cue() != cue {
    @dropped_count += 1
    return false
  }

  @notebook.mark(cue, spot)
  @unsaved_count += 1
  @is_ahead = true
  @made_latest_mark = true
  true
}

// This is given the save as it's read back after a write, which the browser may have refused.
pub fn Desk.check_saved(edit self, take save: Save) {
  claim @notebook == old @notebook and @dropped_count == old @dropped_count
  claim if save == :newer(json.encode(@notebook)) {
    @save == save and not @is_ahead and @unsaved_count == 0
  } else {
    identical(self, old self)
  }

  if save != :newer(json.encode(@notebook)) { return }
  @save = save
  @is_unreadable = false
  @saved = proof_only(@notebook)
  @is_ahead = false
  @unsaved_count = 0
}
