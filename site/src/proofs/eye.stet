// The steps behind the claims in eye.stet. They take plain numbers, so that the prover needn't look
// into where those came from.
part of eye

proof fn runs_add_up(exit_x: F64, entry_x: F64, slant: F64) {
  require exit_x.abs() <= 751.0, entry_x.abs() <= 751.0, slant.abs() <= 2500.0

  curl = exit_x - entry_x - slant
  claim curl.abs() <= 5000.0 and (slant + curl - (exit_x - entry_x)).abs() <= 1e-6
}

proof fn a_line_keeps_its_drift(arc: Arc, entry: Progress, exit: Progress, wall: F64) {
  require is_gentle(arc), arc.curvature.abs() <= 1e-17, 150.0 <= wall <= 300.0
  require entry.abs() <= 600.0, exit.abs() <= 600.0
  require (arc.at(entry).y - wall).abs() <= 1e-6, (arc.at(exit).y + wall).abs() <= 1e-6
  claim (arc.at(exit).x - arc.at(entry).x - 2.0 * wall * arc.drift(entry)).abs() <= 0.001

  drift = arc.sine / arc.cosine
  (run, rise) = (arc.at(exit).x - arc.at(entry).x, arc.at(entry).y - arc.at(exit).y)
  prove (arc.drift(entry) - drift).abs() <= 1e-9
  prove (run - rise * drift).abs() <= 1e-6
  prove (rise - 2.0 * wall).abs() <= 1e-5
  close_products(run, rise, 2.0 * wall, drift, arc.drift(entry))
}

proof fn close_products(run: F64, rise: F64, width: F64, drift: F64, other: F64) {
  require 0.0 <= width <= 600.0, drift.abs() <= 2.0, (other - drift).abs() <= 1e-9
  require (rise - width).abs() <= 1e-5, (run - rise * drift).abs() <= 1e-6
  claim (run - width * other).abs() <= 0.001
}

// The numbers that an expected spot is worked out from.
spec data Terms { slant_share: F64, curl_share: F64, slant: F64, curl: F64, exit: Spot }

spec fn terms(eye: Eye, kick: Kick) -> Terms {
  Terms {
    slant_share: eye.slant_missed[Int(kick.setup.roof)],
    curl_share: eye.curl_missed,
    slant: slant_run(kick),
    curl: curl_run(kick),
    exit: kick.exit_spot(),
  }
}

spec fn expected_x(terms: Terms) -> F64 {
  F64(terms.exit) - (terms.slant_share * terms.slant + terms.curl_share * terms.curl)
}

proof fn nothing_is_missed(given: Terms) {
  require given.slant_share == 0.0, given.curl_share == 0.0
  require given.slant.abs() <= 2500.0, given.curl.abs() <= 5000.0
  claim nearest_spot(expected_x(given)) == given.exit

  prove (expected_x(given) - F64(given.exit)).abs() <= 1e-6
  prove (F64(nearest_spot(expected_x(given))) - F64(given.exit)).abs() <= 0.6
}

proof fn all_is_missed(given: Terms, exit_x: F64, entry_x: F64) {
  require given.slant_share == 1.0, given.curl_share == 1.0
  require given.slant.abs() <= 2500.0, given.curl.abs() <= 5000.0
  require exit_x.abs() <= 751.0, entry_x.abs() <= 751.0, (F64(given.exit) - exit_x).abs() <= 0.501
  require (given.slant + given.curl - (exit_x - entry_x)).abs() <= 1e-6
  claim (F64(nearest_spot(expected_x(given))) - entry_x).abs() <= 1.1

  prove (expected_x(given) - entry_x).abs() <= 0.51
}

proof fn a_share_is_missed(given: Terms, whole: F64) {
  require given.slant_share.abs() <= 20.0, given.curl_share.abs() <= 100.0
  require given.slant.abs() <= 2500.0, given.curl.abs() <= 0.001
  require (given.slant + given.curl - whole).abs() <= 1e-6

  wanted = F64(given.exit) - given.slant_share * whole
  claim (F64(nearest_spot(expected_x(given))) - wanted.clamp(-900.0, 900.0)).abs() <= 1.0

  prove (given.slant - whole).abs() <= 0.002 and whole.abs() <= 2501.0
  prove (given.slant_share * given.slant - given.slant_share * whole).abs() <= 0.05
  prove (expected_x(given) - wanted).abs() <= 0.2
}
