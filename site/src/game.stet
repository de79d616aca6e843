// The page's state: this tab's desk, and which kick is on the screen.
import ./deal { deal }
import ./desk { Desk }
import ./kick { Spot }
import ./notebook { Cue }
import ./round { Kind }
import ./saves

var desk = Desk(saves.read_on_opening())

// A mark is saved as soon as it's made, so that a reload can't take it back. Its shot stays on the
// screen until the player moves on.
var answered: Cue? = none

// How often another tab has cut an answer short. The next kick may then be that same one again.
pub var interruptions = 0

pub live notebook = @desk.notebook
pub live cue: Cue? = if @answered is none { @notebook.cue() } else { @answered }
pub live is_save_lost = @desk.is_save_lost()
pub live unsaved_count = @desk.unsaved_count
pub live dropped_count = @desk.dropped_count

live other_tabs =
  saves.watch_other_tabs(@desk.is_ahead, on.change: catch_up(), on.erase: give_way())

pub fn begin_round(kind: Kind) {
  @answered = none
  round = deal(Random.below(1_000_000_000), kind: kind)
  @desk.begin(saves.read(), round)
  write_if_ahead()
}

pub fn mark(cue: Cue, spot: Spot) {
  if @desk.mark(saves.read(), cue, spot) { @answered = cue }
  write_if_ahead()
}

pub fn move_on() { @answered = none }

pub fn forget_player() {
  saves.erase()
  @answered = none
  @desk = Desk(saves.read())
}

fn write_if_ahead() {
  if not @desk.is_ahead { return }
  saves.write(@desk.notebook)
  @desk.record_write(saves.read())
}

fn catch_up() {
  if saves.read() != @desk.known_save { give_way() }
}

fn give_way() {
  if @answered.take() is not none { @interruptions += 1 }
  @desk.give_way(saves.read())
}
