// The far wall as a slider, which the mouse, a finger, a pen and the keys all work.
import page

import ./aim { Aim }
import ./kick { Spot, half_length }
import ./picture { point_under }
import ./playback { playback }
import ./shot { Shot }

// The children are the field. `on.go_on` is a click or a key that asks to mark, or to move on.
pub view Wall(shot: Shot, played: playback, edit aim: Aim, children: view(), on.go_on, ...div) {
  var was_pressed_by_mouse = false

  // A mouse only aims from near the wall. A finger can aim from anywhere, so that it needn't cover
  // the ring.
  fn move_pointer(event: PointerEvent) {
    point = point_under(event)
    if is_mouse(event) {
      @aim.hover(if shot.is_near_wall(point) { shot.spot_near(point) } else { none })
    } else {
      @aim.drag(shot.spot_near(point))
    }
  }

  fn press_pointer(event: PointerEvent) {
    @was_pressed_by_mouse = is_mouse(event)
    if is_mouse(event) {
      move_pointer(event)
    } else {
      @aim.touch(shot.spot_near(point_under(event)))
    }
  }

  // A stray click marks nothing, even if a ring has been placed.
  fn click_field() {
    is_stray = played.stage == :aiming and @aim.hovered is none
    if @was_pressed_by_mouse and not is_stray { on.go_on() }
  }

  fn press_key(event: KeyEvent) {
    if step_for(event) is some(step) {
      @aim.nudge(step)
    } else if event.key is "Enter" | " " and not is_shortcut(event) {
      if not event.repeat { on.go_on() }
    } else {
      return
    }

    event.prevent_default()
  }

  task take_passed_step {
    restart on @passed_step

    if @passed_step.take() is some(step) { @aim.nudge(step) }
  }

  <div
    id="wall"
    role="slider"
    tabindex="0"
    autofocus
    aria-label="Your mark on the far wall"
    aria-valuemin={-half_length}
    aria-valuemax={half_length}
    aria-valuenow={played.mark else @aim.ring() else 0}
    on.keydown={press_key(event)}
    on.pointerdown={press_pointer(event)}
    on.pointermove={move_pointer(event)}
    on.pointerup={@aim.lift()}
    on.pointercancel={@aim.cancel_touch()}
    on.pointerleave={if is_mouse(event) { @aim.hover(none) }}
    on.click={click_field()}
    ...
  >
    children()
  </div>
}

pub fn focus_wall() { Window.focus("wall") }

// An arrow key that's pressed outside the field gets back to it in two ways. From anywhere on the
// page, it only brings the focus back, and the next one moves the ring.
pub fn focus_on_arrow(event: KeyEvent) {
  if event.key is "ArrowLeft" | "ArrowRight" and has_wall() { focus_wall() }
}

// From a button that keeps the focus in the middle of a kick, it moves the ring at once. It then
// bubbles up to `focus_on_arrow` like any other.
pub fn nudge_on_arrow(event: KeyEvent) {
  if step_for(event) is some(step) and has_wall() {
    @passed_step = step
    event.prevent_default()
  }
}

// That arrow's step waits here for `Wall`, which alone can reach the ring.
var passed_step: Spot? = none

fn has_wall() -> Bool { page.exists("#wall") }

fn is_mouse(event: PointerEvent) -> Bool { not event.touch and not event.pen }

fn is_shortcut(event: KeyEvent) -> Bool { event.ctrl or event.alt or event.meta }

// How far a key moves the ring to the right, if it's one that does.
fn step_for(event: KeyEvent) -> Spot? {
  if is_shortcut(event) { return none }
  step = if event.shift { 50 } else { 5 }
  match event.key {
    "ArrowLeft" => -step
    "ArrowRight" => step
    else => none
  }
}
