// Helpers that read the page back.
import test_tabs { BoundingBox, BrowserTab, css }

import ./arc { Point }
import ./kick { Kick }

pub fn heading(tab: BrowserTab) -> Text { tab.texts(css("h2"))[0] }

// The prompt's heading, and the miss if it's given.
pub fn status(tab: BrowserTab) -> List<Text> { tab.texts(css(".prompt h3, .prompt .miss")) }

// Whether all of the box is in a window of this size.
pub fn is_inside(box: BoundingBox, width: Int, height: Int) -> Bool {
  box.x >= 0.0
    and box.y >= 0.0
    and box.x + box.width <= F64(width)
    and box.y + box.height <= F64(height)
}

pub fn are_apart(boxes: [BoundingBox]) -> Bool {
  for i, box in boxes {
    if boxes[..i].any(other => other.overlaps(box)) { return false }
  }

  true
}

pub fn number(tab: BrowserTab, selector: Str, attribute: Str) -> F64 {
  text = tab.attribute(css(selector), attribute) else panic("the attribute is missing")
  text.to_float() else panic("the attribute isn't a number")
}

// The points of a polyline, in the barn's frame.
pub fn points(tab: BrowserTab, selector: Str) -> List<Point> {
  text = tab.attribute(css(selector), "points") else panic("it isn't a polyline")
  text.split(' ').list().map(parse_point)
}

// Where a ball or a mark has been moved to, in the barn's frame.
pub fn position(tab: BrowserTab, selector: Str) -> Point {
  transform = tab.attribute(css(selector), "transform") else panic("it has no transform")
  parse_point(transform.replace("translate(", "").cut(')').0)
}

fn parse_point(text: Str) -> Point {
  (x, some(y)) = text.cut(',') else panic("a point has two parts")
  Point { x: x.to_float() else panic("x isn't a number"), y: y.to_float() else panic("nor is y") }
}

pub fn is_near(point: Point, x: F64, y: F64) -> Bool { (point - Point { x, y }).length() <= 1.0 }

// How far a point is from the circle or the line that a kick's numbers describe.
pub fn distance_from_circle(kick: Kick, point: Point) -> F64 {
  slant = F64(kick.setup.slant.degrees).to_radians()
  right = Point { x: slant.cos(), y: slant.sin() }
  from_ridge = point - Point { x: F64(kick.offset), y: 0.0 }
  radius = F64(kick.radius)
  match kick.setup.curl {
    :left => ((from_ridge + right.scale(radius)).length() - radius).abs()
    :straight => from_ridge.dot(right).abs()
    :right => ((from_ridge - right.scale(radius)).length() - radius).abs()
  }
}
