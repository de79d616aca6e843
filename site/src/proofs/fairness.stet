// The steps behind the claims in fairness.stet.
part of fairness

// How far along the approach `is_approach_in_view` takes each of its points.
spec fn checked(from: F64, to: F64, i: Int) -> F64 { from + (to - from) * F64(i) / 24.0 }

// The first of those points, from the ith on, that isn't far behind `progress`.
spec fn nearest_checked(from: F64, to: F64, progress: F64, i: Int) -> Int {
  require 0 <= i <= 24
  decreases 24 - i
  claim i <= result <= 24

  if i == 24 or progress - checked(from, to, i) <= 27.0 { return i }
  nearest_checked(from, to, progress, i + 1)
}

proof fn a_checked_point_is_near(from: F64, to: F64, progress: F64, i: Int) {
  require -1900.0 <= from <= 0.0, -700.0 <= to <= 0.0, 500.0 <= to - from <= 1277.0
  require 0 <= i <= 24,
    from <= progress <= to + 25.0,
    i == 0 or progress - checked(from, to, i - 1) > 27.0
  decreases 24 - i

  nearest = checked(from, to, nearest_checked(from, to, progress, i))
  claim nearest.abs() <= 2000.0 and (nearest - progress).abs() <= 28.0

  if i == 24 or progress - checked(from, to, i) <= 27.0 {
    prove nearest_checked(from, to, progress, i) == i
    prove checked(from, to, i).abs() <= 2000.0
    prove checked(from, to, i) - progress <= 28.0 by { cases i == 0 }
    prove progress - checked(from, to, i) <= 28.0 by { cases i == 24 }
  } else {
    a_checked_point_is_near(from, to, progress, i + 1)
  }
}

proof fn border_is_enough(checked_place: Point, place: Point) {
  require is_on_field(checked_place)
  require (checked_place.x - place.x).abs() <= 113.0, (checked_place.y - place.y).abs() <= 113.0
  claim is_ball_in_picture(place)
}

// The check only looks at 25 points, but its border is wider than the ball can stray between them.
proof fn is_near_a_checked_point(kick: FairKick, progress: Progress) {
  require kick.start() <= progress <= kick.entry()
  claim is_ball_in_picture(kick.on_field(kick.point(progress)))

  (from, to) = (kick.start(), kick.entry() - ball_radius)
  a_checked_point_is_near(from, to, progress, 0)
  i = nearest_checked(from, to, progress, 0)
  nearest = checked(from, to, i)
  prove identical(kick.arc().points(from, to)[i], kick.point(nearest))
  prove is_on_field(kick.on_field(kick.point(nearest)))
  moves_smoothly(kick.arc(), nearest, progress)
  turns_smoothly(kick, kick.point(nearest), kick.point(progress))
  border_is_enough(kick.on_field(kick.point(nearest)), kick.on_field(kick.point(progress)))
}
