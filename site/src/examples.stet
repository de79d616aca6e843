// Kicks that are chosen by hand, and aren't dealt in any round.
import ./fairness { FairKick }
import ./kick { Kick }
import ./setup { Roof, Setup }
import ./shot { Shot }

// A straight kick at the steepest and widest barn is the plainest case, and gives the illusion the
// most to work with. The ending opens on it, and the bars for stripes are estimated for it.
pub fn standard_setup(roof: Roof) -> Setup {
  Setup { slant: :steep, width: :wide, roof, curl: :straight }
}

pub fn standard_kick(roof: Roof) -> Kick { example(standard_setup(roof)).kick }

pub fn warm_up() -> Shot { example(standard_setup(:lengthwise)) }

pub fn example(setup: Setup) -> Shot {
  kick = Kick { setup, heading: 38, radius: 2600, offset: -40, run_up: 1080 }
  Shot { kick: FairKick.of(kick) else panic("these numbers suit every setup") }
}
