import ./kick { Kick }
import ./setup { Curl, Setup, Slant, Width }

test "on every barn, the roof hides all of the waiting ball" {
  for cell in 0..27 {
    (slant, width, curl) = (Slant.all[cell / 9], Width.all[cell / 3 % 3], Curl.all[cell % 3])
    setup = Setup { slant, width, roof: :plain, curl }
    for radius in [2400, 3600] {
      kick = Kick { setup, heading: 30, radius, offset: 0, run_up: 1000 }
      expect kick.point(kick.entry() + out_of_sight).y.abs() + 24.0 <= F64(width.centimeters) / 2.0
    }
  }
}
