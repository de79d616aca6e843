// Kicks that are chosen by hand, and aren't part of any measurement.
import ./fairness { FairKick }
import ./kick { Kick }
import ./setup { Setup }
import ./shot { Shot }

// The warm-up has the steepest and widest barn, where the illusion has the most to work with.
pub fn warm_up() -> Shot {
  example(Setup { slant: :steep, width: :wide, roof: :lengthwise, curl: :straight })
}

pub fn example(setup: Setup) -> Shot {
  kick = Kick { setup, heading: 38, radius: 2600, offset: -40, run_up: 1080 }
  Shot { kick: FairKick.of(kick) else panic("these numbers suit every setup") }
}
