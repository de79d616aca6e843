// All that one player has played, which is what the page saves.
import json { Json }

import ./kick { Spot }
import ./pair { Pair, pairs_of }
import ./round { Round, Turn, shot_count }
import ./shot { Shot }

// A shot, with its place in the round.
pub data Cue { turn: Turn, shot: Shot }

pub type Notebook { pub readonly rounds: List<Round> }
  // A round is never abandoned, so only the latest can be unfinished. A save is held to this too.
  claim every i in 0..@rounds.size - 1 { @rounds[i].marks.size == shot_count }

pub Notebook is Json

pub fn Notebook.new() -> Notebook {
  claim result.rounds.is_empty()

  Notebook { rounds: [] }
}

// The shot to play next, which is none between rounds.
pub fn Notebook.cue(self) -> Cue? {
  round = try @rounds.last()
  turn = try round.next_turn()
  Cue { turn, shot: round.shot(turn) }
}

// A round that's under way is never abandoned for another.
pub fn Notebook.begin(edit self, take round: Round) {
  claim @rounds == if old @cue() is none { old @rounds + [round] } else { old @rounds }

  if @cue() is none { @rounds.push(round) }
}

// A mark is ignored if its shot is no longer the next one, as when another tab has played it.
pub fn Notebook.mark(edit self, cue: Cue, spot: Spot) {
  claim old @cue() == cue or identical(self, old self)

  // No mark that has been made is ever changed or lost.
  claim @rounds.size == old @rounds.size
  claim every i, round in old @rounds {
    @rounds[i].marks == round.marks or @rounds[i].marks == round.marks + [spot]
  }

  if @cue() == cue { @rounds[@rounds.size - 1].mark(cue.turn, spot) }
}

// How far each of the latest round's earlier marks was to the right of its ball.
pub fn Notebook.misses_before(self, now: Turn) -> List<Int> {
  round = @rounds.last() else return []
  List.filled_by(min(now, round.marks.size), turn => round.shot(turn).miss(round.marks[turn]))
}

pub fn Notebook.pairs(self) -> List<Pair> { @rounds.flat_map(pairs_of) }
