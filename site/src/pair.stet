// A kick and its mirror image, with the player's mark for each. A habit of aiming to one side moves
// both marks the same way, while anything in the picture moves them in opposite ways.
import ./fairness { FairKick }
import ./kick { Spot }
import ./round { Round, Turn, pair_count, shot_count, twin }
import ./shot { Shot }

// Both marks are measured to the player's right.
pub data Pair { kick: FairKick, plain_mark: Spot, mirrored_mark: Spot }

pub fn Pair.shot(self, is_mirrored: Bool) -> Shot { Shot { kick: @kick, is_mirrored } }

pub fn Pair.mark(self, is_mirrored: Bool) -> Spot {
  if is_mirrored { @mirrored_mark } else { @plain_mark }
}

pub fn Pair.miss(self, is_mirrored: Bool) -> Int { @shot(is_mirrored).miss(@mark(is_mirrored)) }

// These two are kept doubled, so that they're whole numbers and the proof below is exact.
fn Pair.twice_habit(self) -> Int { @miss(false) + @miss(true) }
fn Pair.twice_pull(self) -> Int { @miss(true) - @miss(false) }

// How far to the right the player aimed, whichever way round the picture was.
pub fn Pair.habit(self) -> F64 {
  claim (2.0 * result - F64(@plain_mark + @mirrored_mark)).abs() <= 1e-10

  half(@twice_habit())
}

// How much further right the player aimed on this pair than on another. It's worked out in whole
// numbers, so moving every mark doesn't change it even by a rounding error.
pub fn Pair.habit_beyond(self, other: Pair) -> F64 { half(@twice_habit() - other.twice_habit()) }

// How far the picture pulled the marks back along the wall, toward the short way across the barn.
// That's to the left before mirroring, where a ball crosses a slanted barn to the right.
pub fn Pair.pull(self) -> F64 {
  claim (2.0 * result - F64(2 * @kick.exit_spot() + @mirrored_mark - @plain_mark)).abs() <= 1e-10

  half(@twice_pull())
}

fn half(doubled: Int) -> F64 {
  proved require doubled.abs() <= 3600
  claim (2.0 * result - F64(doubled)).abs() <= 1e-10

  F64(doubled) / 2.0
}

// Whatever a player's habit and pull are, each is measured exactly, with none of the other in it.
pub proof fn habit_and_pull_come_apart(pair: Pair, habit: Int, pull: Int) {
  require pair.plain_mark == pair.kick.exit_spot() - pull + habit
  require pair.mirrored_mark == -pair.kick.exit_spot() + pull + habit
  claim pair.twice_habit() == 2 * habit and pair.twice_pull() == 2 * pull

  // These are the two figures that the page uses.
  claim (pair.habit() - F64(habit)).abs() <= 1e-9 and (pair.pull() - F64(pull)).abs() <= 1e-9
}

// The second pair has the same kick as the first, with both of its marks moved to the right.
pub spec fn is_shifted(pair: Pair, shifted: Pair, habit: Int) -> Bool {
  shifted.kick == pair.kick
    and shifted.plain_mark == pair.plain_mark + habit
    and shifted.mirrored_mark == pair.mirrored_mark + habit
}

pub proof fn a_habit_changes_no_pull(pair: Pair, shifted: Pair, habit: Int) {
  require is_shifted(pair, shifted, habit)
  claim identical(shifted.pull(), pair.pull())
}

// A round counts only once it's over, since until then some kicks have no mirror image.
pub fn pairs_of(round: Round) -> List<Pair> {
  claim result.size == if round.marks.size == shot_count { pair_count } else { 0 }
  claim every turn, pair in result {
    opener = round.shot(turn)
    pair.kick == opener.kick
      and pair.mark(opener.is_mirrored) == round.marks[turn]
      and pair.mark(not opener.is_mirrored) == round.marks[twin(turn)]
  }

  if round.next_turn() is not none { return [] }
  List.filled_by(pair_count, turn => pair_at(round, turn) else panic("every kick has its mark"))
}

// The pair that a turn's kick belongs to, which is none until both of its marks are made.
pub fn pair_at(round: Round, turn: Turn) -> Pair? {
  claim (result is none) == (max(turn, twin(turn)) >= round.marks.size)
  claim if result is some(pair) {
    shot = round.shot(turn)
    pair.kick == shot.kick
      and pair.mark(shot.is_mirrored) == round.marks[turn]
      and pair.mark(not shot.is_mirrored) == round.marks[twin(turn)]
  }

  shot = round.shot(turn)
  (own, other) = (try round.marks.get(turn), try round.marks.get(twin(turn)))
  (plain_mark, mirrored_mark) = if shot.is_mirrored { (other, own) } else { (own, other) }
  Pair { kick: shot.kick, plain_mark, mirrored_mark }
}
