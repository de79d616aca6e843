// The page's state.
import browser
import json
import page { StorageArea }
import storage

import ./deal { deal }
import ./desk { Desk, Save }
import ./kick { Spot }
import ./notebook { Cue, Notebook }
import ./round { Kind }

const storage_key = "barn-notebook"
const erasure_channel = "barn-erased"

// Earlier versions saved in `:local`, and their notebook stands in while there's no newer save.
live inherited = storage.slot(storage_key, Notebook())

// This is the one area in which a save outlasts a killed browser. The slot is only for writing: it
// sets aside a save that couldn't be read in full, and keeps an earlier version's tab from spoiling
// one. Once a write has been refused, its own value stops following the save.
live writer = storage.slot(storage_key, Notebook(), area: :unsent, shows_notice: false)

var desk = Desk(stored())
live other_tabs = storage.watch(storage_key, on.outside_change: catch_up())

// A mark is saved as soon as it's made, so that a reload can't take it back. Its shot stays on the
// screen until the player moves on.
var answered: Cue? = none

// How often another tab has cut an answer short. The next kick may then be that same one again.
pub var interruptions = 0

pub live notebook = @desk.notebook
pub live cue: Cue? = if @answered is none { @notebook.cue() } else { @answered }
pub live is_save_lost = @desk.is_save_lost()
pub live unsaved_count = @desk.unsaved_count
pub live dropped_count = @desk.dropped_count

fn stored() -> Save {
  if Storage.get(:unsent, storage_key) is some(text) { return :newer(text) }
  :inherited(if @inherited.is_unreadable { none } else { @inherited.value })
}

// A tab may not have heard of a change.
fn stored_now() -> Save {
  @inherited.read_again()
  stored()
}

fn catch_up() {
  if stored_now() != @desk.save { give_way() }
}

fn give_way() {
  if @answered.take() is not none { @interruptions += 1 }
  @desk.give_way(stored_now())
}

// If nothing has been saved, erasing may leave the storage just as it was.
task hear_erasures {
  run while @desk.is_ahead

  BroadcastChannel(erasure_channel).on_message(_ => give_way())
  await until false
}

fn save() {
  if not @desk.is_ahead { return }
  @writer.set(@desk.notebook)
  @desk.check_saved(stored_now())
}

pub fn begin_round(kind: Kind) {
  @answered = none
  round = deal(Random.below(1_000_000_000), kind: kind)
  @desk.begin(stored_now(), round)
  save()
}

pub fn mark(cue: Cue, spot: Spot) {
  if @desk.mark(stored_now(), cue, spot) { @answered = cue }
  save()
}

pub fn move_on() { @answered = none }

pub fn forget_player() {
  // A slot keeps a copy of a save that it couldn't read in full, and that has marks in it too.
  for area in [StorageArea.local, :unsent] {
    for suffix in ["", ".unread", ".replaced"] { _ = Storage.set(area, storage_key + suffix, none) }
  }

  // A crash can bring back what was in `:local`, so a blank save has to hide it.
  _ = Storage.set(:unsent, storage_key, json.encode(Notebook()))
  BroadcastChannel(erasure_channel).post_message(none)
  @answered = none
  @desk = Desk(stored_now())
}
