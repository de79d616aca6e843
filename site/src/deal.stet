// Deals a round at random.
import random { Rng }

import ./fairness { FairKick }
import ./kick { Kick }
import ./round { Kind, Round, pair_count }
import ./setup { Curl, Roof, Setup, Slant, Width }
import ./shot { Shot }

pub fn deal(seed: Int, kind: Kind = :ordinary) -> Round {
  claim result.marks.is_empty() and result.kind == kind

  var rng = random.new(seed)
  var setups = balanced_setups(rng.below(3), rng.below(3))
  rng.shuffle(edit setups)
  openers =
    setups.map(setup => Shot { kick: fair_kick(setup, edit rng), is_mirrored: rng.chance(0.5) })

  Round(openers, kind: kind)
}

// Slant and width make a 3 × 3 grid, and roof and curl are two Latin squares laid over it. The
// shifts choose among nine such layouts, so that later rounds try other combinations.
fn balanced_setups(roof_shift: Size, curl_shift: Size) -> List<Setup> {
  List.filled_by(pair_count, cell => {
    (row, column) = (cell / 3, cell % 3)
    Setup {
      slant: Slant.all[row],
      width: Width.all[column],
      roof: Roof.all[(row + column + roof_shift) % 3],
      curl: Curl.all[(row + 2 * column + curl_shift) % 3],
    }
  })
}

fn fair_kick(setup: Setup, edit rng: Rng) -> FairKick {
  loop {
    if FairKick.of(any_kick(setup, edit rng)) is some(kick) { return kick }
  }
}

fn any_kick(setup: Setup, edit rng: Rng) -> Kick {
  Kick {
    setup,
    heading: rng.between(20, 40),
    radius: rng.between(2400, 3600),
    offset: rng.between(-150, 150),
    run_up: rng.between(600, 1300),
  }
}
