import ./fairness { is_fair }
import ./round { shot_count }

fn shots(seed: Int) -> List<Shot> {
  dealt = deal(seed)
  List.filled_by(shot_count, turn => dealt.shot(turn))
}

test "every setup soon finds a fair kick" {
  setup = Setup {
    slant: Slant.all[each(0..3)],
    width: Width.all[each(0..3)],
    roof: :plain,
    curl: Curl.all[each(0..3)],
  }

  var rng = random.new(1), fair = 0
  for _ in 0..500 {
    if is_fair(any_kick(setup, edit rng)) { fair += 1 }
  }

  expect fair >= 10
}

test "each kick is dealt once as it is, and once mirrored" (seed: Int) {
  all = shots(seed)
  for shot in all {
    expect all.count(other => other.kick == shot.kick and other.is_mirrored) == 1
    expect all.count(other => other.kick == shot.kick and not other.is_mirrored) == 1
  }
}

test "each setting meets each of the other settings in one pair of kicks" (seed: Int) {
  settings = shots(seed).map(shot => {
    setup = shot.kick.setup
    [Int(setup.slant), Int(setup.width), Int(setup.roof), Int(setup.curl)]
  })

  for second in 0..4 {
    for first in 0..second {
      for levels in 0..9 {
        expect settings.count(row => row[first] == levels / 3 and row[second] == levels % 3) == 2
      }
    }
  }
}

test "a round may open with any setup, either way round" {
  openers = List.filled_by(1000, seed => deal(seed).shot(0))
  expect Set.of(openers.map(shot => shot.kick.setup)).size == 81
  expect 400 < openers.count(shot => shot.is_mirrored) < 600
}

test "a blind round is dealt just as an ordinary one is" (seed: Int) {
  blind = deal(seed, kind: :blind)
  expect List.filled_by(shot_count, turn => blind.shot(turn)) == shots(seed)
}
