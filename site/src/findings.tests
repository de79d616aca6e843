import ./pair { pairs_of }
import ./players { cutting_corners, play_round, straying }

// These keep every mark short of a corner of the barn.
type SlantPercent = Int where -10 <= it <= 25
type CurlPercent = Int where 0 <= it <= 100

test "the bars for angle and width depend on the player, and not on the deal" (
  seed: Int,
  slant_percents: [SlantPercent; 3],
  curl_percent: CurlPercent,
) {
  pairs = pairs_of(play_round(seed, 0, kick => {
    cutting_corners(kick, F64(slant_percents[Int(kick.setup.roof)]) / 100.0)
      + straying(kick) * F64(curl_percent) / 100.0
  }))

  found = Findings(pairs, Eye.fit(pairs), Margins(pairs))

  // A straight kick runs along the barn by its width times the tangent of its angle. The tangents
  // are 0.553 on average, and the widths 450 cm. Marks are rounded to whole centimeters.
  share = slant_percents.sum(percent => F64(percent)) / 300.0
  for i, tangent in [0.0, 0.466, 1.192] {
    expect found.by_slant[i].pull.is_near(share * 450.0 * tangent, 1.0)
  }

  for i, width in [300.0, 450.0, 600.0] {
    expect found.by_width[i].pull.is_near(share * width * 0.553, 1.0)
  }

  expect found.steep_pull.is_near(share * 450.0 * 1.192, 1.0)
}
