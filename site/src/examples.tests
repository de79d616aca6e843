import ./fairness { is_fair }
import ./setup { Curl, Slant, Width }

test "every setup has a fair example" {
  slant = Slant.all[each(0..3)]
  width = Width.all[each(0..3)]
  curl = Curl.all[each(0..3)]
  expect is_fair(example(Setup { slant, width, roof: :plain, curl }).kick)
}
