// Made-up players, whose habits and illusions are known.
import ./deal { deal }
import ./examples { example }
import ./kick { Kick, Spot, nearest_spot }
import ./round { Kind, Round, shot_count }
import ./setup { Curl, Roof, Setup, Slant, Width }

// Makes these marks, after any that the round has.
pub fn with_marks(take played: Round, marks: [Spot]) -> Round {
  for mark in marks { played.mark(played.marks.size, mark) }
  played
}

// The first `count` marks, for a test in which their misses don't matter. They're -1, -2 and so on,
// so none can be taken for another, or for one that's made to the right by keys.
pub fn part_played(take played: Round, count: Int) -> Round {
  with_marks(played, List.filled_by(count, turn => -1 - turn))
}

// Every mark is at a corner of the barn, which gives the widest figures.
pub fn play_wildly(take played: Round) -> Round {
  with_marks(played, List.filled_by(shot_count, turn => if turn % 3 == 0 { 900 } else { -900 }))
}

// Makes a round's first marks, each this far to the right of its ball.
pub fn with_misses(take played: Round, misses: [Int]) -> Round {
  for turn, miss in misses { played.mark(turn, played.shot(turn).exit_spot() + miss) }
  played
}

// Plays a whole round, aiming `habit` to the right, and pulled the short way across by `pull`.
pub fn play_round(seed: Int, habit: Int, pull: fn(Kick) -> F64) -> Round {
  play_dealt(deal(seed), _ => habit, pull)
}

// Plays these kicks with a habit that may differ from one mark to the next.
pub fn play_dealt(take played: Round, habit: fn(Kick) -> Int, pull: fn(Kick) -> F64) -> Round {
  for turn in 0..shot_count {
    shot = played.shot(turn)
    seen = F64(shot.kick.exit_spot()) - pull(shot.kick)
    played.mark(
      turn,
      nearest_spot((if shot.is_mirrored { -seen } else { seen }) + F64(habit(shot.kick))),
    )
  }

  played
}

// The pull on a player who misses this share of the distance that the ball would run along the barn
// if it went straight on. The direction comes from two points of the trail, as it would by eye.
pub fn cutting_corners(kick: Kick, share: F64) -> F64 {
  step = kick.point(kick.entry() + 0.01) - kick.point(kick.entry() - 0.01)
  share * F64(kick.setup.width.centimeters) * step.x / -step.y
}

// How far from the ball's exit it would have come out if it had gone straight on.
pub fn straying(kick: Kick) -> F64 {
  F64(kick.exit_spot()) - kick.point(kick.entry()).x - cutting_corners(kick, 1.0)
}

// A round that's dealt by hand, with every radius 26 m.
pub fn set_round(kind: Kind = :ordinary) -> Round {
  cells: List<(Roof, Curl)> = [
    (:plain, :left), (:lengthwise, :right), (:crosswise, :straight),
    (:lengthwise, :straight), (:crosswise, :left), (:plain, :right),
    (:crosswise, :right), (:plain, :straight), (:lengthwise, :left),
  ]
  openers = List.filled_by(9, cell => {
    (roof, curl) = cells[cell]
    example(Setup { slant: Slant.all[cell / 3], width: Width.all[cell % 3], roof, curl })
  })

  Round(openers, kind: kind)
}

// No share explains a miss on a straight kick at a square barn.
pub fn is_square_on(kick: Kick) -> Bool {
  kick.setup.slant == :square and kick.setup.curl == :straight
}

// A player of the set round, who slips to the right on both marks of the straight kick at the
// square barn. They overlook a share of the slant under one roof, or under all three.
pub fn play_with_slip(
  share: F64,
  under: Roof? = none,
  slip: Int = 30,
  habit: Int = 0,
  kind: Kind = :ordinary,
) -> Round {
  play_dealt(
    set_round(kind: kind),
    kick => habit + if is_square_on(kick) { slip } else { 0 },
    kick => cutting_corners(
      kick,
      if under is none or under == kick.setup.roof { share } else { 0.0 },
    ),
  )
}

// They test themselves, practice, and test again.
pub fn practice_save(slip: Int = 30) -> List<Round> {
  [(Kind.blind, 0.2), (Kind.ordinary, 0.08), (Kind.blind, 0.04)].map(
    ((kind, share)) => play_with_slip(share, slip: slip, kind: kind)
  )
}

// The first `count` marks of these kicks, which are exact but for kicks 3, 8, 10 and 18.
pub fn four_misses(take played: Round, count: Int = shot_count) -> Round {
  with_misses(played, List.filled_by(count, turn => match turn + 1 {
    3 | 10 => 30
    8 => -60
    18 => 25
    else => 0
  }))
}
