// One shot, played from the kick to the reveal, or in a blind round to the mark.
import page

import ./aim { Aim }
import ./arc { Progress }
import ./kick { Spot, ball_radius, half_length }
import ./picture { point_under }
import ./round { Kind }
import ./shot { Shot }
import ./stage { Prompt, Scene, Stage }

const ball_speed = 0.85  // This is in centimeters a millisecond.
const wind_up = 500ms
const roof_lift = 350ms    // This pause also outlasts a double click, which would skip the verdict.
const blind_pause = 600ms  // So does this one, where no ball comes out.
const out_of_sight = 80.0  // The ball waits this far past the near wall, which hides all of it.

// An arrow key's step, on its way to the ring from a control that's outside the attempt.
var passed_step: Spot? = none

pub fn pass_to_ring(event: KeyEvent) {
  if step_for(event) is some(step) and page.exists("#wall") {
    @passed_step = step
    event.prevent_default()
  }
}

// The children go at the top of the panel that's beside the field. `other_way` is offered along
// with the button that moves on.
pub view Attempt(
  shot: Shot,
  kind: Kind,
  next_label: Str,
  children: view(),
  other_way: view() = view() {},
  on.mark: Spot,
  on.next,
) {
  var stage = Stage.approaching
  var ball: Progress = shot.kick.start()
  var aim = Aim()
  var was_pressed_by_mouse = false

  live ring = @aim.ring()
  live mark: Spot? = match @stage {
    :emerging(spot) | :revealed(spot) | :pausing(spot) | :marked(spot) => spot
    else => none
  }

  live is_over = @stage is :revealed(_) | :marked(_)

  // No roof is lifted in a blind round.
  tested claim if kind == :blind { @stage is not :emerging(_) | :revealed(_) }

  // Nobody is asked for a mark, or can make one, until the whole approach has been shown.
  tested claim @stage == :approaching or @ball >= shot.kick.entry()

  // While they aim, all of the ball is under the roof, and in a blind round it stays there.
  tested claim if @stage == :aiming or (kind == :blind and @stage != :approaching) {
    shot.kick.point(@ball).y.abs() <= shot.kick.half_width() - ball_radius
  }

  fn roll_to(end: Progress) {
    if Window.matches_media("(prefers-reduced-motion: reduce)") {
      @ball = end
      await sleep(wind_up)
      return
    }

    var last_frame = await Window.next_frame()
    while @ball < end {
      now = await Window.next_frame()

      // A hidden tab gets no frames, so a long gap counts as a short one.
      @ball = min(@ball + ball_speed * min(now - last_frame, 100.0), end)
      last_frame = now
    }
  }

  task approach {
    await sleep(wind_up)
    await roll_to(shot.kick.entry() + out_of_sight)
    @stage = :aiming
  }

  fn hand_in(spot: Spot) {
    on.mark(spot)
    Window.focus("wall")  // The button may have had the focus, and it's now disabled.
  }

  action emerge(spot: Spot) {
    skip if running

    @stage = :emerging(spot)
    hand_in(spot)
    await sleep(roof_lift)
    await roll_to(shot.kick.exit())
    @stage = :revealed(spot)
    await roll_to(shot.kick.rest())
  }

  action mark_blind(spot: Spot) {
    skip if running

    @stage = :pausing(spot)
    hand_in(spot)
    await sleep(blind_pause)
    @stage = :marked(spot)
  }

  // No mark is taken until the whole approach has been seen.
  fn go_on() {
    match @stage {
      :aiming => if @ring is some(spot) {
        if kind == :blind { mark_blind(spot) } else { emerge(spot) }
      }
      else => if @is_over { on.next() }
    }
  }

  // A mouse only aims from near the wall. A finger can aim from anywhere, so that it needn't cover
  // the ring.
  fn move_pointer(event: PointerEvent) {
    point = point_under(event)
    if is_mouse(event) {
      @aim.hover(if shot.is_near_wall(point) { shot.spot_near(point) } else { none })
    } else {
      @aim.drag(shot.spot_near(point))
    }
  }

  fn press_pointer(event: PointerEvent) {
    @was_pressed_by_mouse = is_mouse(event)
    if is_mouse(event) {
      move_pointer(event)
    } else {
      @aim.touch(shot.spot_near(point_under(event)))
    }
  }

  // A stray click marks nothing, even if a ring has been placed.
  fn click_field() {
    is_stray = @stage == :aiming and @aim.hovered is none
    if @was_pressed_by_mouse and not is_stray { go_on() }
  }

  fn press_key(event: KeyEvent) {
    if step_for(event) is some(step) {
      @aim.nudge(step)
    } else if event.key is "Enter" | " " and not is_shortcut(event) {
      if not event.repeat { go_on() }
    } else {
      return
    }

    event.prevent_default()
  }

  task take_passed_step {
    restart on @passed_step

    if @passed_step.take() is some(step) { @aim.nudge(step) }
  }

  <div class="attempt">
    <div class="about">children()</div>
    <div
      id="wall"
      class="stage"
      class.aiming={@stage == :aiming and @ring is not none}
      role="slider"
      tabindex="0"
      autofocus
      aria-label="Your mark on the far wall"
      aria-valuemin={-half_length}
      aria-valuemax={half_length}
      aria-valuenow={@mark else @ring else 0}
      on.keydown={press_key(event)}
      on.pointerdown={press_pointer(event)}
      on.pointermove={move_pointer(event)}
      on.pointerup={@aim.lift()}
      on.pointercancel={@aim.cancel_touch()}
      on.pointerleave={if is_mouse(event) { @aim.hover(none) }}
      on.click={click_field()}
    >
      <Scene shot={shot} stage={@stage} ball={@ball} ring={@mark else @ring}/>
    </div>
    <div class="prompt">
      <Prompt shot={shot} stage={@stage}/>
      <button
        class="primary"
        disabled={not (@is_over or (@stage == :aiming and @ring is not none))}
        on.click={go_on()}
      >
        if @is_over { {next_label} } else if kind == :blind { "Mark it" } else { "Let it out" }
      </button>
      if @is_over { other_way() }
    </div>
  </div>
}

fn is_mouse(event: PointerEvent) -> Bool { not event.touch and not event.pen }

fn is_shortcut(event: KeyEvent) -> Bool { event.ctrl or event.alt or event.meta }

// How far a key moves the ring to the right, if it's one that does.
fn step_for(event: KeyEvent) -> Spot? {
  if is_shortcut(event) { return none }
  step = if event.shift { 50 } else { 5 }
  match event.key {
    "ArrowLeft" => -step
    "ArrowRight" => step
    else => none
  }
}
