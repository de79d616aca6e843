import ./deal { deal }
import ./players { part_played, play_round }

type Small = Int where -100 <= it <= 100

test "a habit and a pull are each found again" (seed: Int, habit: Small, pull: Small) {
  pairs = pairs_of(play_round(seed, habit, _ => F64(pull)))
  expect pairs.size == 9
  for pair in pairs {
    expect pair.habit() == F64(habit) and pair.pull() == F64(pull)
  }
}

test "each kick is paired with its own mirror image" (seed: Int) {
  for pair in pairs_of(play_round(seed, 7, kick => F64(kick.offset))) {
    expect pair.pull() == F64(pair.kick.offset)
  }
}

test "marking straight across from where the ball went in is a pull, and no habit" (seed: Int) {
  var played = deal(seed)
  for turn in 0..shot_count {
    shot = played.shot(turn)
    entry = shot.kick.point(shot.kick.entry()).x.round().to_int_clamped(-900, 900)
    played.mark(turn, shot.flip(entry))
  }

  for pair in pairs_of(played) {
    expect pair.habit() == 0.0
    if pair.kick.setup.slant != :square { expect pair.pull() > 100.0 }
  }
}

test "a round that's one mark short has no pairs" {
  expect pairs_of(part_played(deal(1), shot_count - 1)).is_empty()
}
