// All that one player has played, which is what the page saves.
import json { Json }

import ./finished { Finished }
import ./kick { Spot }
import ./pair { pairs_of }
import ./round { Kind, Round, Turn, shot_count }
import ./shot { Shot }

// A shot, with its place in the round and that round's kind.
pub data Cue { turn: Turn, shot: Shot, kind: Kind }

pub type Notebook { pub readonly rounds: List<Round> }
  // A round is never abandoned, so only the latest can be unfinished. A save is held to this too.
  claim every i in 0..@rounds.size - 1 { @rounds[i].marks.size == shot_count }
  // No method, including one that's added later, can take back or alter what has been played.
  claim every method { keeps_the_record(old self, self) }

pub Notebook is Json

// Every round is still there, with the same kind and shots, and with all the marks that it had.
pub spec fn keeps_the_record(was: Notebook, now: Notebook) -> Bool {
  was.rounds.size <= now.rounds.size and every i, round in was.rounds {
    now.rounds[i].kind == round.kind
      and (every turn: Turn { now.rounds[i].shot(turn) == round.shot(turn) })
      and round.marks.size <= now.rounds[i].marks.size
      and every turn, mark in round.marks { now.rounds[i].marks[turn] == mark }
  }
}

pub fn Notebook.new() -> Notebook {
  claim result.rounds.is_empty()

  Notebook { rounds: [] }
}

// The shot to play next, which is none between rounds.
pub fn Notebook.cue(self) -> Cue? {
  claim (result is none) == (every round in @rounds { round.marks.size == shot_count })
  claim if result is some(cue) {
    latest = @rounds[@rounds.size - 1]
    cue.turn == latest.marks.size and cue.shot == latest.shot(cue.turn) and cue.kind == latest.kind
  }

  round = try @rounds.last()
  turn = try round.next_turn()
  Cue { turn, shot: round.shot(turn), kind: round.kind }
}

pub fn Notebook.mark_count(self) -> Int {
  claim (result > 0) == (any round in @rounds { not round.marks.is_empty() })

  latest = @rounds.last() else return 0
  shot_count * (@rounds.size - 1) + latest.marks.size
}

// A round that's under way is never abandoned for another.
pub fn Notebook.begin(edit self, take round: Round) {
  claim @rounds == if old @cue() is none { old @rounds + [round] } else { old @rounds }

  if @cue() is none { @rounds.push(round) }
}

// A mark is ignored if its shot is no longer the next one, as when another tab has played it.
pub fn Notebook.mark(edit self, cue: Cue, spot: Spot) {
  claim old @cue() == cue or identical(self, old self)

  // No mark that has been made is ever changed or lost.
  claim @rounds.size == old @rounds.size
  claim every i, round in old @rounds {
    @rounds[i].marks == round.marks or @rounds[i].marks == round.marks + [spot]
  }

  // A mark for the next shot is always taken, and a second one for that shot never is.
  claim if old @cue() == cue {
    latest = @rounds.size - 1
    @rounds[latest].marks == (old @rounds)[latest].marks + [spot]
  }

  claim @cue() != cue

  if @cue() == cue { @rounds[@rounds.size - 1].mark(cue.turn, spot) }
}

// Whether the other notebook has a different mark for the kick that this one marked last.
pub fn Notebook.is_overruled_by(self, other: Notebook) -> Bool {
  round = @rounds.last() else return false
  turn = Turn.of(round.marks.size - 1) else return false
  rival = other.rounds.get(@rounds.size - 1) else return false
  rival.shot(turn) == round.shot(turn)
    and turn < rival.marks.size
    and rival.marks[turn] != round.marks[turn]
}

// How far each of the latest round's earlier marks was to the right of its ball. In a blind round,
// each is none.
pub fn Notebook.misses_before(self, now: Turn) -> List<Int?> {
  // It never tells how the kick that's being played will go.
  claim result.size == if @rounds.last() is some(round) { min(now, round.marks.size) } else { 0 }
  claim every turn, miss in result {
    round = @rounds[@rounds.size - 1]
    match round.kind {
      :ordinary => miss == round.marks[turn] - round.shot(turn).exit_spot()
      :blind => miss is none
    }
  }

  round = @rounds.last() else return []
  List.filled_by(min(now, round.marks.size), turn => match round.kind {
    :ordinary => some(round.shot(turn).miss(round.marks[turn]))
    :blind => none
  })
}

// Every finished round is there, once each and in order, with its own number, kind and pairs.
pub fn Notebook.finished(self) -> List<Finished> {
  claim result.size == if @cue() is none { @rounds.size } else { @rounds.size - 1 }
  claim every i, round in result {
    round.number == i + 1 and round.kind == @rounds[i].kind and round.pairs == pairs_of(@rounds[i])
  }

  count = if @cue() is none { @rounds.size } else { @rounds.size - 1 }
  List.filled_by(count, i => Finished {
    number: i + 1,
    kind: @rounds[i].kind,
    pairs: pairs_of(@rounds[i]),
  })
}

// A round's own figures are worked out from this alone, and nothing that's played later changes it.
pub proof fn a_finished_round_never_changes(was: Notebook, now: Notebook) {
  require keeps_the_record(was, now)
  claim every i, round in was.finished() { now.finished().get(i) == round }
}
