import ./deal { deal }
import ./pair { pairs_of }
import ./players { play_round }
import ./setup { Setup }

type Habit = Int where -80 <= it <= 80

const steep = Kick {
  setup: Setup { slant: :steep, width: :wide, roof: :crosswise, curl: :straight },
  heading: 30,
  radius: 3000,
  offset: 0,
  run_up: 1000,
}

test "the run along the barn is split into slant and curl" {
  expect slant_run(steep).is_near(715.05, 0.01) and curl_run(steep).is_near(0.0, 1e-9)

  // This ball leaves level with where it went in, which was at an angle whose sine is 300 / 3000.
  square = Kick { ..steep, setup: Setup { ..steep.setup, slant: :square, curl: :right } }
  expect slant_run(square).is_near(-60.3, 0.01) and curl_run(square).is_near(60.3, 0.01)
}

test "a made-up eye is found again, whatever its owner's habit" (seed: Int, habit: Habit) {
  real = Eye { slant_missed: [0.1, -0.25, 0.2], curl_missed: 0.4 }
  found = Eye.fit(pairs_of(play_round(seed, habit, kick => real.pull(kick))))

  // Marks are whole centimeters, and the curl's run is the shorter of the two.
  for i in 0..3 {
    expect found.slant_missed[i].is_near(real.slant_missed[i], 0.005)
  }

  expect found.curl_missed.is_near(0.4, 0.01)
  expect found.worst_roof() == :lengthwise
}

test "to a perfect eye, the kick that looks right is the real one" (seed: Int, habit: Habit) {
  found = Eye.fit(pairs_of(play_round(seed, habit, _ => 0.0)))
  expect found.expected_spot(steep) == steep.exit_spot()
}

test "a kick looks as if it comes out nearer the short way across" {
  // It really comes out at 358, and a fifth of its 715 cm run is 143.
  eye = Eye { slant_missed: [0.0, 0.0, 0.2], curl_missed: 0.0 }
  expect eye.expected_spot(steep) == 215
}

test "no nearby shares fit wild marks any better" (seed: Int, marks: [Spot; 18]) {
  var played = deal(seed)
  for turn, mark in marks { played.mark(turn, mark) }
  pairs = pairs_of(played)
  best = Eye.fit(pairs)

  for step in [-0.001, 0.001] {
    expect misfit(best, pairs) < misfit(Eye { ..best, curl_missed: best.curl_missed + step }, pairs)
    for roof in 0..3 {
      var nearby = copy best
      nearby.slant_missed[roof] += step
      expect misfit(best, pairs) < misfit(nearby, pairs)
    }
  }
}

fn misfit(eye: Eye, pairs: [Pair]) -> F64 {
  pairs.sum(pair => (eye.pull(pair.kick) - pair.pull()).powi(2))
}
