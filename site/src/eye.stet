// A small model of one player's eye, which says where any kick looks to them as if it comes out.
//
// Under the roof, a ball moves along the barn for two reasons: it went in at a slant, and it curls.
// The model has the player overlook some share of each, and the first share depends on the roof.
import ./kick { Kick, Spot, nearest_spot }
import ./pair { Pair }
import ./setup { Roof }

// Each share is 0 for a perfect eye, 1 for one that overlooks all of it, and negative for one that
// allows too much. `slant_missed` has a share for each roof.
pub type Eye { slant_missed: List<F64>, pub readonly curl_missed: F64 }

// How far the ball would move along the barn, under the roof, if it went straight on.
fn slant_run(kick: Kick) -> F64 { 2.0 * kick.half_width() * kick.arc().drift(kick.entry()) }

// How much further it moves because it curls.
fn curl_run(kick: Kick) -> F64 {
  kick.point(kick.exit()).x - kick.point(kick.entry()).x - slant_run(kick)
}

// The sums that least squares needs, for the pairs that were played under one roof.
type Sums { slant_slant: F64, slant_curl: F64, curl_curl: F64, slant_pull: F64, curl_pull: F64 }

fn sums(pairs: [Pair]) -> Sums {
  Sums {
    slant_slant: pairs.sum(pair => slant_run(pair.kick) * slant_run(pair.kick)),
    slant_curl: pairs.sum(pair => slant_run(pair.kick) * curl_run(pair.kick)),
    curl_curl: pairs.sum(pair => curl_run(pair.kick) * curl_run(pair.kick)),
    slant_pull: pairs.sum(pair => slant_run(pair.kick) * pair.pull()),
    curl_pull: pairs.sum(pair => curl_run(pair.kick) * pair.pull()),
  }
}

// Finds the shares that come closest to the pulls that were measured. It needs the pairs of at
// least one whole round, which has every slant and every curl under every roof.
pub fn Eye.fit(pairs: [Pair]) -> Eye {
  require not pairs.is_empty()

  roofs = Roof.all.map(roof => sums(pairs.filter(pair => pair.kick.setup.roof == roof)))

  // The curl's share comes from what's left once each roof's slant has explained all that it can.
  pull_left =
    roofs.sum(roof => roof.curl_pull - roof.slant_curl * roof.slant_pull / roof.slant_slant)
  curl_left =
    roofs.sum(roof => roof.curl_curl - roof.slant_curl * roof.slant_curl / roof.slant_slant)
  curl_missed = pull_left / curl_left
  slant_missed =
    roofs.map(roof => (roof.slant_pull - curl_missed * roof.slant_curl) / roof.slant_slant)
  Eye { slant_missed, curl_missed }
}

// How far this eye is pulled the short way across, on any kick.
pub fn Eye.pull(self, kick: Kick) -> F64 {
  @slant_missed[Int(kick.setup.roof)] * slant_run(kick) + @curl_missed * curl_run(kick)
}

// Where the kick looks to this eye as if it comes out. A sideways habit has no part in it.
pub fn Eye.expected_spot(self, kick: Kick) -> Spot {
  nearest_spot(F64(kick.exit_spot()) - @pull(kick))
}

// The roof whose slant misleads this eye the most, in either direction.
pub fn Eye.worst_roof(self) -> Roof {
  Roof.all.max_by(roof => @slant_missed[Int(roof)].abs()) else panic("there are three roofs")
}
