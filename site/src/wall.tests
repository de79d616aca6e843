// Aiming with the keys, the mouse and a finger. The warm-up's ball comes out at 318 on the far
// wall, which is (248, -359) on the field.
import test_tabs { BrowserTab, css, wait }

import ./arc { Point }
import ./deal { deal }
import ./examples { warm_up }
import ./reading { is_near, number, position, status }
import ./steps { aim_by_keys, mark_by_keys }
import ./visits { open_and_watch, open_page, open_with, saved_rounds }

with test_tabs

test "Space makes a mark and moves on, and Enter with a shortcut's key does neither" {
  tab = open_and_watch()
  for _ in 0..6 { tab.press("shift+right") }
  for held in ["ctrl", "alt", "meta"] { tab.press("{held}+enter") }
  expect status(tab) == ["Where will it come out?"]

  tab.press("space")
  expect status(tab) == ["Here it comes…"]
  wait(3s)
  for held in ["ctrl", "alt", "meta"] { tab.press("{held}+enter") }
  expect status(tab) == ["Spot on!", "Your mark was 18 cm left of the ball."]

  tab.press("space")
  expect tab.is_visible("Round 1") and tab.is_visible("Kick 1 of 18")
}

test "a mark stops at the corner of the barn" {
  tab = open_and_watch()
  for _ in 0..20 { tab.press("shift+left") }
  expect is_near(position(tab, ".mark"), -900.0, -300.0)
}

test "the arrow keys still work after a click somewhere else" {
  tab = open_with([deal(1)])
  tab.click(css("h1"))
  expect not tab.is_focused(css(".stage"))
  tab.press("right")
  mark_by_keys(tab, spot: 50)
  expect saved_rounds(tab)[0].marks == [50]
}

fn click_at(tab: BrowserTab, x: F64, y: F64) {
  tab.point_at(css(".field"), x, y)
  tab.pointer_down()
  tab.pointer_up()
}

test "a click where the ball comes out is spot on, and a stray click marks nothing" {
  tab = open_and_watch()
  click_at(tab, 900.0, 1200.0)
  expect status(tab) == ["Where will it come out?"] and tab.count(css(".mark")) == 0

  click_at(tab, 248.0, -359.0)
  wait(3s)
  expect status(tab)[0] == "Spot on!"
}

test "the ring is drawn under the mouse, and goes when the mouse leaves the field" {
  tab = open_and_watch()

  // This point is on the far wall, 700 cm to the right of its middle.
  tab.point_at(css(".field"), 622.0, -439.0)
  (field, ring) = (tab.bounding_box(css(".field")), tab.bounding_box(css(".mark .dot")))
  scale = 3000.0 / field.width
  expect ((ring.x + ring.width / 2.0 - field.x) * scale - 1500.0).is_near(622.0, 2.0 * scale)
  expect ((ring.y + ring.height / 2.0 - field.y) * scale - 1050.0).is_near(-439.0, 2.0 * scale)

  tab.hover(css("h1"))
  expect tab.count(css(".mark")) == 0 and tab.is_disabled("Let it out")
}

test "the mouse shows a ring from within 3 m of the far wall, or of its corner" {
  tab = open_and_watch()

  // These are in the barn's frame, where the far wall is at y = -300, and ends at x = 900.
  places: List<(F64, F64, F64?)> = [
    (0.0, -590.0, 0.0), (0.0, -610.0, none), (0.0, -10.0, 0.0), (0.0, 10.0, none),
    (1190.0, -300.0, 900.0), (1210.0, -300.0, none),
  ]
  for (x, y, spot) in places {
    place = warm_up().kick.on_field(Point { x, y })
    tab.point_at(css(".field"), place.x, place.y)
    expect tab.count(css(".mark")) == Int(spot is not none)
    if spot is some(wanted) { expect position(tab, ".mark").x == wanted }
  }
}

test "a finger places the ring, and only the button lets the ball out" {
  tab = open_page(has_touch_screen: true)
  wait(3s)
  tab.finger_down(css(".field"), 0.0, 0.0)
  tab.finger_move(css(".field"), 311.0, -66.0)
  tab.finger_up()
  wait(1s)
  expect status(tab) == ["Where will it come out?"]

  tab.tap("Let it out")
  wait(3s)
  expect status(tab)[0] == "Spot on!"
}

// The window is that of a small phone with its toolbars, where the button is below the fold.
fn open_on_phone() -> BrowserTab {
  tab = open_page(has_touch_screen: true)
  tab.resize(375, 553)
  wait(3s)
  tab
}

test "scrolling down to the button doesn't move the ring" {
  tab = open_on_phone()
  tab.finger_down(css(".field"), 248.0, -359.0)
  tab.finger_up()

  tab.finger_down(css(".field"), -600.0, 1200.0)
  tab.finger_move(css(".field"), -600.0, 0.0)
  tab.finger_up()
  tab.tap("Let it out")
  wait(3s)
  expect status(tab)[0] == "Spot on!"
}

// These are the ways to place a ring that then waits for the button.
type Placing = keys | tap | drag

// Nobody means to aim by any of these.
type Detour = scroll | pinch | interrupted_touch | mouse_passes | stray_click

fn place_ring(tab: BrowserTab, placing: Placing) {
  match placing {
    :keys => aim_by_keys(tab, 300)
    :tap => {
      tab.finger_down(css(".field"), 248.0, -359.0)
      tab.finger_up()
    }
    :drag => {
      tab.finger_down(css(".field"), -400.0, 0.0)
      tab.finger_move(css(".field"), 311.0, -66.0)
      tab.finger_up()
    }
  }
}

fn take_detour(tab: BrowserTab, detour: Detour) {
  match detour {
    :scroll => {
      tab.finger_down(css(".field"), -600.0, 1200.0)
      tab.finger_move(css(".field"), -600.0, 0.0)
      tab.finger_up()
    }
    :pinch => {
      tab.finger_down(css(".field"), -300.0, -300.0)
      tab.finger_down(css(".field"), 500.0, -300.0, finger: 2)
      tab.finger_move(css(".field"), 1200.0, -300.0, finger: 2)
      tab.finger_up()
      tab.finger_up(finger: 2)
    }
    :interrupted_touch => {
      tab.finger_down(css(".field"), -600.0, -200.0)
      tab.cancel_touch()
    }
    :mouse_passes => {
      tab.point_at(css(".field"), -600.0, -200.0)
      tab.hover(css("h1"))
    }
    :stray_click => click_at(tab, 900.0, 1200.0)
  }
}

test "however the ring was placed, it's the mark until the player aims again" {
  set_time_limit(120s)
  tab = open_on_phone()
  place_ring(tab, Placing.all[each(0..3)])
  placed = position(tab, ".mark")
  expect placed.x.is_near(310.0, 15.0)

  take_detour(tab, Detour.all[each(0..5)])
  expect status(tab) == ["Where will it come out?"] and position(tab, ".mark") == placed

  tab.click("Let it out")
  wait(3s)
  expect number(tab, ".gap", "x1") == placed.x
}
