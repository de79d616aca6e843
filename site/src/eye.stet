// A small model of one player's eye, which says where any kick looks to them as if it comes out.
//
// Under the roof, a ball moves along the barn for two reasons: it went in at a slant, and it curls.
// The model has the player overlook some share of each, and the first share depends on the roof.
import ./arc { Arc, Progress, is_gentle }
import ./kick { Kick, Spot, nearest_spot }
import ./pair { Pair, a_habit_changes_no_pull, is_shifted }
import ./setup { Roof, Setup }

part proofs/eye

// Each share is 0 for a perfect eye, 1 for one that overlooks all of it, and negative for one that
// allows too much. `slant_missed` has a share for each roof.
pub type Eye { slant_missed: List<F64>, pub readonly curl_missed: F64 }
  claim @slant_missed.size == 3

// How far the ball really moves along the barn, from where it goes in to where it comes out.
spec fn whole_run(kick: Kick) -> F64 { kick.point(kick.exit()).x - kick.point(kick.entry()).x }

// How far the ball would move along the barn, under the roof, if it went straight on.
fn slant_run(kick: Kick) -> F64 {
  claim result.abs() <= 2500.0

  2.0 * kick.half_width() * kick.arc().drift(kick.entry())
}

// How much further it moves because it curls.
fn curl_run(kick: Kick) -> F64 {
  claim result.abs() <= 5000.0 and (slant_run(kick) + result - whole_run(kick)).abs() <= 1e-6
  claim if kick.setup.curl == :straight { result.abs() <= 0.001 }

  proof runs_add_up(kick.point(kick.exit()).x, kick.point(kick.entry()).x, slant_run(kick))
  proof if kick.setup.curl == :straight {
    a_line_keeps_its_drift(kick.arc(), kick.entry(), kick.exit(), kick.half_width())
  }

  kick.point(kick.exit()).x - kick.point(kick.entry()).x - slant_run(kick)
}

// This is all that the fit is told of a pair. It has no marks, so no habit can get in.
type Reading { kick: Kick, pull: F64 }

fn reading(pair: Pair) -> Reading { Reading { kick: pair.kick, pull: pair.pull() } }

// The sums that least squares needs, for the pairs that were played under one roof.
type Sums { slant_slant: F64, slant_curl: F64, curl_curl: F64, slant_pull: F64, curl_pull: F64 }

fn sums(readings: [Reading]) -> Sums {
  Sums {
    slant_slant: readings.sum(it => slant_run(it.kick) * slant_run(it.kick)),
    slant_curl: readings.sum(it => slant_run(it.kick) * curl_run(it.kick)),
    curl_curl: readings.sum(it => curl_run(it.kick) * curl_run(it.kick)),
    slant_pull: readings.sum(it => slant_run(it.kick) * it.pull),
    curl_pull: readings.sum(it => curl_run(it.kick) * it.pull),
  }
}

// Finds the shares that come closest to the pulls that were measured. It needs the pairs of at
// least one whole round, which has every slant and every curl under every roof.
pub fn Eye.fit(pairs: [Pair]) -> Eye {
  require not pairs.is_empty()

  least_squares(pairs.map(reading))
}

// However far to one side a player moves all of their marks, the same eye is found. So the kick
// that looks right to them is the same too.
pub proof fn a_habit_changes_no_eye(pairs: [Pair], shifted: [Pair], habit: Int) {
  require pairs.size == shifted.size > 0
  require every i, pair in pairs { is_shifted(pair, shifted[i], habit) }
  claim if Eye.fit(pairs) returns eye and Eye.fit(shifted) returns other { identical(eye, other) }

  prove every i in 0..pairs.size { identical(reading(pairs[i]), reading(shifted[i])) } by {
    a_habit_changes_no_pull(pairs[i], shifted[i], habit)
  }
}

fn sums_by_roof(readings: [Reading]) -> List<Sums> {
  Roof.all.map(roof => sums(readings.filter(it => it.kick.setup.roof == roof)))
}

// The sum of the squares of the curls' runs, less the part that goes along with the slants'.
fn curl_left(roofs: [Sums]) -> F64 {
  roofs.sum(roof => roof.curl_curl - roof.slant_curl * roof.slant_curl / roof.slant_slant)
}

fn least_squares(readings: [Reading]) -> Eye {
  roofs = sums_by_roof(readings)

  // The curl's share comes from what's left once each roof's slant has explained all that it can.
  pull_left =
    roofs.sum(roof => roof.curl_pull - roof.slant_curl * roof.slant_pull / roof.slant_slant)
  curl_missed = pull_left / curl_left(roofs)
  slant_missed =
    roofs.map(roof => (roof.slant_pull - curl_missed * roof.slant_curl) / roof.slant_slant)
  Eye { slant_missed, curl_missed }
}

// How far this eye is pulled the short way across, on any kick.
pub fn Eye.pull(self, kick: Kick) -> F64 {
  @slant_missed[Int(kick.setup.roof)] * slant_run(kick) + @curl_missed * curl_run(kick)
}

// The pull that a pair would have had with a straight kick under an average roof, at the same angle
// and width. Whatever the shares don't explain is left in it.
pub fn Eye.evened_pull(self, pair: Pair) -> F64 {
  kick = pair.kick
  straight_pulls = Roof.all.map(roof => @pull(Kick {
    ..kick,
    setup: Setup { ..kick.setup, roof, curl: :straight },
  }))

  pair.pull() - @pull(kick) + straight_pulls.sum() / F64(straight_pulls.size)
}

// Where the kick looks to this eye as if it comes out. A sideways habit has no part in it.
pub fn Eye.expected_spot(self, kick: Kick) -> Spot {
  nearest_spot(F64(kick.exit_spot()) - @pull(kick))
}

// To an eye that overlooks nothing, the kick that looks right is the real one.
pub proof fn a_perfect_eye_expects_the_real_kick(eye: Eye, kick: Kick) {
  require eye.slant_missed[Int(kick.setup.roof)] == 0.0, eye.curl_missed == 0.0
  claim eye.expected_spot(kick) == kick.exit_spot()

  nothing_is_missed(terms(eye, kick))
}

// An eye that overlooks everything expects the ball straight across from where it went in.
pub proof fn overlooking_all_expects_the_short_way(eye: Eye, kick: Kick) {
  require eye.slant_missed[Int(kick.setup.roof)] == 1.0, eye.curl_missed == 1.0
  claim (F64(eye.expected_spot(kick)) - kick.point(kick.entry()).x).abs() <= 1.1

  all_is_missed(terms(eye, kick), kick.point(kick.exit()).x, kick.point(kick.entry()).x)
}

// The final question is about a straight kick, which is slid back by its own roof's share of its
// run.
pub proof fn a_straight_kick_is_slid_by_its_share(eye: Eye, kick: Kick) {
  share = eye.slant_missed[Int(kick.setup.roof)]

  require kick.setup.curl == :straight, share.abs() <= 20.0, eye.curl_missed.abs() <= 100.0

  wanted = F64(kick.exit_spot()) - share * whole_run(kick)
  claim (F64(eye.expected_spot(kick)) - wanted.clamp(-900.0, 900.0)).abs() <= 1.0

  a_share_is_missed(terms(eye, kick), whole_run(kick))
}

// The roof whose slant misleads this eye the most, in either direction.
pub fn Eye.worst_roof(self) -> Roof {
  Roof.all.max_by(roof => @slant_missed[Int(roof)].abs()) else panic("there are three roofs")
}

// How far chance could have put the fit out, given how much one player's marks scatter.
pub type Margins { scatter: F64, roofs: List<Sums> }

// Like the fit, this needs the pairs of at least one whole round.
pub fn Margins.new(pairs: [Pair]) -> Margins {
  require not pairs.is_empty()

  margins_of(pairs.map(reading), pairs.map(pair => pair.habit_beyond(pairs[0])))
}

// The habits may be measured from anywhere, since only their spread counts.
fn margins_of(readings: [Reading], habits: [F64]) -> Margins {
  eye = least_squares(readings)
  mean_habit = habits.sum() / F64(habits.size)
  squares = readings.sum(it => (it.pull - eye.pull(it.kick)).powi(2))
    + habits.sum(habit => (habit - mean_habit).powi(2))

  // Each pair gives two figures, and five are used up by the four shares and the mean habit.
  Margins { scatter: (squares / F64(2 * readings.size - 5)).sqrt(), roofs: sums_by_roof(readings) }
}

// Three standard errors of the pull that the fit gives this kick, to the nearest centimeter.
pub fn Margins.for_kick(self, kick: Kick) -> Int { @for_mean([kick]) }

// The same for the mean of several kicks' pulls, which have the curl's error in common.
pub fn Margins.for_mean(self, kicks: [Kick]) -> Int {
  count = F64(kicks.size)
  var curl = kicks.sum(curl_run) / count, variance_ratio = 0.0

  // With the part of the curl that goes along with each roof's slant taken out, the four errors are
  // independent, and their variances add up.
  for i, roof in @roofs {
    slant = kicks.filter(kick => Int(kick.setup.roof) == i).sum(slant_run) / count
    curl -= slant * roof.slant_curl / roof.slant_slant
    variance_ratio += slant * slant / roof.slant_slant
  }

  variance_ratio += curl * curl / curl_left(@roofs)
  margin = 3.0 * @scatter * variance_ratio.sqrt()
  margin.round().to_int() else panic("a whole round settles every share")
}

// This judges a gap, a bar or a change as it's shown, in whole centimeters.
pub fn may_be_chance(length: F64, margin: Int) -> Bool { length.round().abs() <= F64(margin) }

// However far to one side a player moves all of their marks, every kick keeps its margin.
pub proof fn a_habit_changes_no_margin(pairs: [Pair], shifted: [Pair], habit: Int, kick: Kick) {
  require pairs.size == shifted.size > 0
  require every i, pair in pairs { is_shifted(pair, shifted[i], habit) }
  claim if Margins(pairs).for_kick(kick) returns margin
      and Margins(shifted).for_kick(kick) returns other {
    margin == other
  }

  prove every i in 0..pairs.size { identical(reading(pairs[i]), reading(shifted[i])) } by {
    a_habit_changes_no_pull(pairs[i], shifted[i], habit)
  }
}
