// One shot as it plays out, from the kick to the reveal, or in a blind round to the mark.
import ./arc { Progress }
import ./kick { Spot, ball_radius }
import ./round { Kind }
import ./shot { Shot }
import ./stage { Stage }

const ball_speed = 0.85  // This is in centimeters a millisecond.
const wind_up = 500ms
const roof_lift = 350ms    // This pause also outlasts a double click, which would skip the verdict.
const blind_pause = 600ms  // So does this one, where no ball comes out.
const out_of_sight = 80.0  // The ball waits this far past the near wall, which hides all of it.

pub helper playback(shot: Shot, kind: Kind, on.mark: Spot) {
  pub var stage = Stage.approaching

  live roller = rolling_ball(shot.kick.start())
  pub live ball = @roller.progress
  pub live is_over = @stage is :revealed(_) | :marked(_)

  pub live mark: Spot? = match @stage {
    :emerging(spot) | :revealed(spot) | :pausing(spot) | :marked(spot) => spot
    else => none
  }

  // No roof is lifted in a blind round.
  tested claim if kind == :blind { @stage is not :emerging(_) | :revealed(_) }

  // Nobody is asked for a mark, or can make one, until the whole approach has been shown.
  tested claim @stage == :approaching or @ball >= shot.kick.entry()

  // While they aim, all of the ball is under the roof, and in a blind round it stays there.
  tested claim if @stage == :aiming or (kind == :blind and @stage != :approaching) {
    shot.kick.point(@ball).y.abs() <= shot.kick.half_width() - ball_radius
  }

  task approach {
    await sleep(wind_up)
    await @roller.roll_to(shot.kick.entry() + out_of_sight)
    @stage = :aiming
  }

  // No mark is taken until the whole approach has been seen, and only one is.
  pub fn make_mark(spot: Spot) {
    if @stage != :aiming { return }
    if kind == :blind { mark_blind(spot) } else { emerge(spot) }
  }

  action emerge(spot: Spot) {
    skip if running

    @stage = :emerging(spot)
    on.mark(spot)
    await sleep(roof_lift)
    await @roller.roll_to(shot.kick.exit())
    @stage = :revealed(spot)
    await @roller.roll_to(shot.kick.rest())
  }

  action mark_blind(spot: Spot) {
    skip if running

    @stage = :pausing(spot)
    on.mark(spot)
    await sleep(blind_pause)
    @stage = :marked(spot)
  }
}

helper rolling_ball(start: Progress) {
  pub var progress: Progress = start

  pub fn roll_to(end: Progress) {
    if Window.matches_media("(prefers-reduced-motion: reduce)") {
      @progress = end
      await sleep(wind_up)
      return
    }

    var last_frame = await Window.next_frame()
    while @progress < end {
      now = await Window.next_frame()

      // A hidden tab gets no frames, so a long gap counts as a short one.
      @progress = min(@progress + ball_speed * min(now - last_frame, 100.0), end)
      last_frame = now
    }
  }
}
