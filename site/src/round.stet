// A round is nine kicks, and then the mirror image of each in another order.
import json { Json }

import ./kick { Spot }
import ./setup { Setup }
import ./shot { Shot }

pub const pair_count = 9
pub const shot_count = 2 * pair_count

// The second half mirrors the openers in this order, so that it isn't a rerun of the first.
const return_order: [Int; 9] = [2, 0, 4, 1, 6, 3, 8, 5, 7]

// A shot's place in its round, from zero.
pub type Turn = Int where 0 <= it < shot_count

// A blind round gives no answers until it's over.
pub type Kind = ordinary | blind

// Earlier versions saved no kind, and their rounds were all ordinary.
pub type Round {
  openers: List<Shot>,
  pub readonly marks: List<Spot>,
  pub readonly kind: Kind = :ordinary,
}
  claim is_balanced(@openers)
  claim @marks.size <= shot_count

pub Kind is Json
pub Round is Json

// If no two of nine kicks share two settings, then each slant meets each width, roof and curl just
// once, and so on for the others. No setting can then be taken for another.
pub fn is_balanced(openers: [Shot]) -> Bool {
  claim result
    == (openers.size == pair_count and every later in 0..pair_count {
      every earlier in 0..later {
        settings_shared(openers[earlier].kick.setup, openers[later].kick.setup) <= 1
      }
    })

  if openers.size != pair_count { return false }
  for later, shot in openers {
    for other in openers[..later] {
      if settings_shared(other.kick.setup, shot.kick.setup) > 1 { return false }
    }
  }

  true
}

pub fn settings_shared(a: Setup, b: Setup) -> Int {
  Int(a.slant == b.slant) + Int(a.width == b.width) + Int(a.roof == b.roof) + Int(a.curl == b.curl)
}

pub fn Round.new(take openers: List<Shot>, kind: Kind = :ordinary) -> Round {
  require is_balanced(openers)
  claim result.marks.is_empty() and result.openers == openers and result.kind == kind

  Round { openers, marks: [], kind }
}

pub fn Round.shot(self, turn: Turn) -> Shot {
  if turn < pair_count { @openers[turn] } else { @openers[twin(turn)].mirror() }
}

// The turn on which this turn's mirror image is played.
pub fn twin(turn: Turn) -> Turn {
  if turn >= pair_count { return return_order[turn - pair_count] }
  pair_count + (return_order.find(turn) else panic("every opener returns"))
}

pub proof fn every_kick_is_played_once_each_way(round: Round, turn: Turn, other: Turn) {
  claim (round.shot(other) == round.shot(turn).mirror()) == (other == twin(turn))
  claim (round.shot(other) == round.shot(turn)) == (other == turn)

  // A mirror image never comes so soon that its original's answer is fresh in mind.
  claim (twin(turn) - turn).abs() >= 7
}

// Two kicks that share a setting differ in all the others. This doesn't go by `settings_shared`.
pub proof fn no_two_settings_go_together(round: Round, turn: Turn, other: Turn) {
  require other != turn, other != twin(turn)

  (a, b) = (round.shot(turn).kick.setup, round.shot(other).kick.setup)
  claim if a.slant == b.slant { a.width != b.width and a.roof != b.roof and a.curl != b.curl }
  claim if a.width == b.width { a.roof != b.roof and a.curl != b.curl }
  claim if a.roof == b.roof { a.curl != b.curl }
}

// This is none once the round is over.
pub fn Round.next_turn(self) -> Turn? { Turn.of(@marks.size) }

// A mark is ignored unless it's for the next turn, so none can be made twice, or changed once the
// ball has been seen.
pub fn Round.mark(edit self, turn: Turn, spot: Spot) {
  claim @openers == old @openers and @kind == old @kind
  claim @marks == if turn == old @marks.size { old @marks + [spot] } else { old @marks }

  if turn == @marks.size { @marks.push(spot) }
}
