import random

import ./deal { deal }
import ./findings { Findings }
import ./kick { Spot }
import ./pair { pairs_of }
import ./players { cutting_corners, play_dealt, play_with_slip, practice_save, with_marks }
import ./round { Round }

fn score_of(round: Round) -> Score {
  Score(Finished { number: 1, kind: round.kind, pairs: pairs_of(round) })
}

fn pulls(rounds: [Round]) -> List<(Int, Int)> {
  rounds.map(score_of).map(score => (score.pull, score.margin))
}

test "each round has a pull and a margin of its own" {
  expect pulls(practice_save()) == [(143, 21), (57, 21), (29, 21)]
  expect pulls(practice_save(slip: 120)) == [(143, 84), (57, 84), (29, 84)]
  expect pulls([play_with_slip(0.0), play_with_slip(0.1, under: :lengthwise)])
    == [(0, 21), (24, 21)]
}

test "a round's figures agree with its own report, however wild the marks" (
  seed: Int,
  marks: [Spot; 18],
) {
  played = with_marks(deal(seed), marks)
  (pairs, score) = (pairs_of(played), score_of(played))
  bars = Findings(pairs, Eye.fit(pairs), Margins(pairs)).by_roof
  expect F64(score.pull).is_near(bars.sum(bar => bar.pull) / 3.0, 0.5001)

  misses = List.filled_by(18, turn => (marks[turn] - played.shot(turn).exit_spot()).abs())
  expect score.mean_miss.is_near(F64(misses.sum()) / 18.0, 1e-9)
}

fn judged(first: (Int, Int), latest: (Int, Int)) -> (Int, Int, Bool) {
  scores = [first, latest].map(((pull, margin)) => Score {
    number: 1,
    kind: :blind,
    mean_miss: 0.0,
    pull,
    margin,
  })

  change = Change.between(scores[0], scores[1])
  (change.size, change.margin, change.may_be_chance())
}

// Before rounding, two margins of 21 make 29.7, and two of 20 make 28.3.
test judged {
  (143, 21), (29, 21)  => (114, 30, false)
  (143, 84), (29, 84)  => (114, 119, true)
  (-10, 21), (20, 21)  => (30, 30, true)
  (-10, 20), (-39, 20) => (29, 28, false)
  (0, 30), (51, 40)    => (51, 50, false)
  (7, 0), (7, 0)       => (0, 0, true)
}

// How many of 1,000 players are told of a change that's more than chance. Each has two blind rounds
// of their own deal, and marks that scatter evenly by up to 50 cm to either side.
fn count_told(first_share: F64, second_share: F64) -> Int {
  var rng = random.new(1)
  var told = 0
  for _ in 0..1000 {
    scores = [first_share, second_share].map(share => {
      dealt = deal(rng.below(1_000_000_000), kind: :blind)
      score_of(play_dealt(dealt, _ => rng.between(-50, 50), kick => cutting_corners(kick, share)))
    })

    if not Change.between(scores[0], scores[1]).may_be_chance() { told += 1 }
  }

  told
}

test "few players whose illusion is unchanged are told of a change" {
  set_time_limit(120s)
  expect count_told(0.1, 0.1) < 30
}

test "nearly all who stop overlooking a fifth of the slant are told so" {
  set_time_limit(120s)
  expect count_told(0.2, 0.0) > 950
}
