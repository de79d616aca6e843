import random

import ./deal { deal }
import ./examples { example }
import ./pair { pairs_of }
import ./players { cutting_corners, play_dealt, play_round, with_marks }
import ./setup { Setup }

type Habit = Int where -80 <= it <= 80

const steep = Kick {
  setup: Setup { slant: :steep, width: :wide, roof: :crosswise, curl: :straight },
  heading: 30,
  radius: 3000,
  offset: 0,
  run_up: 1000,
}

test "the run along the barn is split into slant and curl" {
  expect slant_run(steep).is_near(715.05, 0.01) and curl_run(steep).is_near(0.0, 1e-9)

  // This ball leaves level with where it went in, which was at an angle whose sine is 300 / 3000.
  square = Kick { ..steep, setup: Setup { ..steep.setup, slant: :square, curl: :right } }
  expect slant_run(square).is_near(-60.3, 0.01) and curl_run(square).is_near(60.3, 0.01)
}

test "a made-up eye is found again, whatever its owner's habit" (seed: Int, habit: Habit) {
  real = Eye { slant_missed: [0.1, -0.25, 0.2], curl_missed: 0.4 }
  found = Eye.fit(pairs_of(play_round(seed, habit, kick => real.pull(kick))))

  // Marks are whole centimeters, and the curl's run is the shorter of the two.
  for i in 0..3 {
    expect found.slant_missed[i].is_near(real.slant_missed[i], 0.005)
  }

  expect found.curl_missed.is_near(0.4, 0.01)
  expect found.worst_roof() == :lengthwise
}

test "to a perfect eye, the kick that looks right is the real one" (seed: Int, habit: Habit) {
  found = Eye.fit(pairs_of(play_round(seed, habit, _ => 0.0)))
  expect found.expected_spot(steep) == steep.exit_spot()
}

test "a kick looks as if it comes out nearer the short way across" {
  // It really comes out at 358, and a fifth of its 715 cm run is 143.
  eye = Eye { slant_missed: [0.0, 0.0, 0.2], curl_missed: 0.0 }
  expect eye.expected_spot(steep) == 215
}

test "no nearby shares fit wild marks any better" (seed: Int, marks: [Spot; 18]) {
  pairs = pairs_of(with_marks(deal(seed), marks))
  best = Eye.fit(pairs)

  for step in [-0.001, 0.001] {
    expect misfit(best, pairs) < misfit(Eye { ..best, curl_missed: best.curl_missed + step }, pairs)
    for roof in 0..3 {
      var nearby = copy best
      nearby.slant_missed[roof] += step
      expect misfit(best, pairs) < misfit(nearby, pairs)
    }
  }
}

fn misfit(eye: Eye, pairs: [Pair]) -> F64 {
  pairs.sum(pair => (eye.pull(pair.kick) - pair.pull()).powi(2))
}

type WildRounds = List<(Int, [Spot; 18])> where 1 <= it.size <= 3

// The fit's pull is a weighted sum of the pairs' pulls, and a pair's weight is the pull that it
// would give if it had a pull of 1 and the rest had none.
fn plain_margin(pairs: [Pair], kicks: [Kick]) -> F64 {
  weights = List.filled_by(pairs.size, only => {
    eye = least_squares(List.filled_by(pairs.size, i => Reading {
      kick: pairs[i].kick,
      pull: F64(Int(i == only)),
    }))

    kicks.sum(kick => eye.pull(kick)) / F64(kicks.size)
  })

  count = F64(pairs.size)
  mean_habit = pairs.sum(pair => pair.habit()) / count
  squares = misfit(Eye.fit(pairs), pairs) + pairs.sum(pair => (pair.habit() - mean_habit).powi(2))
  3.0 * (squares / (2.0 * count - 5.0)).sqrt() * weights.sum(weight => weight * weight).sqrt()
}

test "the margin of any kick, or of a mean, is three standard errors, however wild the marks" (
  rounds: WildRounds,
  setup: Setup,
  others: [Setup; 3],
) {
  pairs = rounds.flat_map(((seed, marks)) => pairs_of(with_marks(deal(seed), marks)))
  kick = example(setup).kick
  expect F64(Margins(pairs).for_kick(kick)).is_near(plain_margin(pairs, [kick]), 0.5001)

  kicks: List<Kick> = others.map(other => example(other).kick)
  expect F64(Margins(pairs).for_mean(kicks)).is_near(plain_margin(pairs, kicks), 0.5001)
}

test may_be_chance {
  0.0, 0    => true
  45.4, 45  => true
  -45.4, 45 => true
  45.5, 45  => false
  -45.5, 45 => false
}

// How many of 1,000 players are told that the ending's first gap is more than chance. Each has
// their own deals, and marks that scatter evenly by up to 50 cm to either side.
fn count_told(share: F64, round_count: Int) -> Int {
  var rng = random.new(1)
  var told = 0
  for _ in 0..1000 {
    var pairs = List<Pair>()
    for _ in 0..round_count {
      dealt = deal(rng.below(1_000_000_000))
      pairs += pairs_of(
        play_dealt(dealt, _ => rng.between(-50, 50), kick => cutting_corners(kick, share))
      )
    }

    eye = Eye.fit(pairs)
    kick =
      example(Setup { slant: :steep, width: :wide, roof: eye.worst_roof(), curl: :straight }).kick
    gap = eye.expected_spot(kick) - kick.exit_spot()
    if not may_be_chance(F64(gap), Margins(pairs).for_kick(kick)) { told += 1 }
  }

  told
}

test "few players with no illusion are told that their gap is more than chance" {
  set_time_limit(120s)
  expect count_told(0.0, 1) < 50
}

test "nearly all who overlook a tenth of the slant are told so after three rounds" {
  set_time_limit(120s)
  expect count_told(0.1, 3) > 950
}
