import ./setup { Setup }

const straight = Kick {
  setup: Setup { slant: :gentle, width: :middling, roof: :plain, curl: :straight },
  heading: 30,
  radius: 3000,
  offset: 0,
  run_up: 1000,
}

const curling = Kick { ..straight, setup: Setup { ..straight.setup, curl: :right } }
const steep_and_wide = Setup { ..straight.setup, slant: :steep, width: :wide }

test "an approach of under nine meters is refused" {
  expect is_fair(Kick { ..straight, run_up: 901 })
  expect not is_fair(Kick { ..straight, run_up: 899 })
}

test "an approach that's shorter than the hidden stretch is refused" {
  // The hidden stretch is 600 / cos 50° = 933 cm.
  expect is_fair(Kick { ..straight, setup: steep_and_wide, run_up: 935 })
  expect not is_fair(Kick { ..straight, setup: steep_and_wide, run_up: 930 })
}

test "a curl that bows by less than a ball's width is refused" {
  // The bow is about length² / (8 × radius), which is 41 cm here, and 52 cm on the tighter curl.
  expect not is_fair(curling)
  expect is_fair(Kick { ..curling, radius: 2400 })
}

test "an approach that starts off the field is refused" {
  // This one starts (467 + 1300) × cos 30° = 1530 cm below the barn's middle, so the farmhand
  // would be cut off.
  expect not is_fair(Kick { ..straight, setup: steep_and_wide, run_up: 1300 })
  expect is_fair(Kick { ..straight, setup: steep_and_wide, run_up: 1100 })
}

test "a ball that would roll off the field is refused" {
  // It would stop (467 + 560) × cos 20° = 965 cm above the barn's middle.
  expect not is_fair(Kick { ..straight, setup: steep_and_wide, heading: 20, run_up: 1000 })
}

// This follows the ball in small steps, and shares none of the measuring with is_fair.
test "on a fair kick, more of the path is seen before the barn than is hidden by it" (kick: Kick) {
  if not is_fair(kick) { return }

  var seen = 0.0, hidden = 0.0, progress = kick.start()
  while kick.point(progress).y > -kick.half_width() {
    here = kick.point(progress)
    step = (kick.point(progress + 1.0) - here).length()
    place = kick.on_field(here)
    expect place.x.abs() < 1500.0 and -1050.0 < place.y < 1550.0
    if here.y > kick.half_width() {
      expect hidden == 0.0
      seen += step
    } else {
      expect here.x.abs() < 900.0
      hidden += step
    }

    progress += 1.0
  }

  // Each of the two sums can be out by one step.
  expect seen >= 899.0 and seen >= hidden - 2.0
}

test "a fair kick leaves 2.5 m of wall on each side of its exit" (kick: Kick) {
  expect not is_fair(kick) or kick.point(kick.exit()).x.abs() <= 650.5
}
