// Where the ring is while a player aims. Only the keys and a finished touch place it. The mouse, or
// a touch that may yet turn out to be a scroll, just borrows it. A pen counts as a finger.
import ./kick { Spot, nearest_spot }

pub type Aim { placed: Spot?, pub readonly hovered: Spot?, touched: Spot? }

pub fn Aim.new() -> Aim { Aim { placed: none, hovered: none, touched: none } }

pub fn Aim.ring(self) -> Spot? {
  if @touched is not none { return @touched }
  if @hovered is not none { @hovered } else { @placed }
}

// The spot is none when the mouse is away from the wall.
pub fn Aim.hover(edit self, spot: Spot?) {
  claim @placed == old @placed

  @hovered = spot
}

pub fn Aim.touch(edit self, spot: Spot) {
  claim @placed == old @placed and @ring() == spot

  @touched = spot
}

pub fn Aim.drag(edit self, spot: Spot) {
  claim @placed == old @placed

  // A pen that's off the screen moves nothing.
  claim @ring() == if old @touched is none { old @ring() } else { spot }

  if @touched is not none { @touched = spot }
}

pub fn Aim.lift(edit self) {
  claim @ring() == old @ring()
  claim @placed == if old @touched is none { old @placed } else { old @touched }

  if @touched is some(spot) { @place(spot) }
}

// The browser has taken the touch, to scroll or zoom.
pub fn Aim.cancel_touch(edit self) {
  claim @placed == old @placed and @ring() == if @hovered is none { @placed } else { @hovered }

  @touched = none
}

// The keys start from the middle of the wall if there's no ring yet.
pub fn Aim.nudge(edit self, step: Spot) { @place(nearest_spot(F64((@ring() else 0) + step))) }

fn Aim.place(edit self, spot: Spot) { self = Aim { placed: spot, hovered: none, touched: none } }
