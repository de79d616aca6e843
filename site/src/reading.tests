// Helpers that read a drawing back from the page.
import test_tabs { BrowserTab, css }

import ./arc { Point }

pub fn number(tab: BrowserTab, selector: Str, attribute: Str) -> F64 {
  text = tab.attribute(css(selector), attribute) else panic("the attribute is missing")
  text.to_float() else panic("the attribute isn't a number")
}

// The points of a polyline, in the barn's frame.
pub fn points(tab: BrowserTab, selector: Str) -> List<Point> {
  text = tab.attribute(css(selector), "points") else panic("it isn't a polyline")
  text.split(' ').list().map(parse_point)
}

// Where a ball or a mark has been moved to, in the barn's frame.
pub fn position(tab: BrowserTab, selector: Str) -> Point {
  transform = tab.attribute(css(selector), "transform") else panic("it has no transform")
  parse_point(transform.replace("translate(", "").cut(')').0)
}

fn parse_point(text: Str) -> Point {
  (x, some(y)) = text.cut(',') else panic("a point has two parts")
  Point { x: x.to_float() else panic("x isn't a number"), y: y.to_float() else panic("nor is y") }
}

pub fn is_near(point: Point, x: F64, y: F64) -> Bool { (point - Point { x, y }).length() <= 1.0 }
