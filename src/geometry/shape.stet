// The geometry of SVG's seven shapes.
import /src/xml/dom { Element }
import ./matrix { Matrix, Point }
import ./numbers
import ./path { Arc, Segment }

// A distance along each axis.
pub data Extent { x: F64, y: F64 }

pub type Shape =
  | rect(corner: Point, size: Extent, radii: Extent?)
  | ellipse(center: Point, radii: Extent)  // Or a circle.
  | line(start: Point, end: Point)
  | points(List<Point>)  // A polyline or a polygon.
  | path(List<Segment>)

// The attributes that give an element of this name its geometry.
pub table attribute_names(name: Str) -> Str {
  "rect"                  => "x y width height rx ry"
  "circle"                => "cx cy r"
  "ellipse"               => "cx cy rx ry"
  "line"                  => "x1 y1 x2 y2"
  "polyline" or "polygon" => "points"
  "path"                  => "d"
  else                    => ""
}

// Returns none if the shape is malformed or empty, or isn't measured in user units.
pub fn parse(element: Element) -> Shape? {
  match dom.local_name(element.name) {
    "rect" => parse_rect(element)
    "circle" => :ellipse(try point(element, "cx", "cy"), try extent(element, "r", "r"))
    "ellipse" => :ellipse(try point(element, "cx", "cy"), try extent(element, "rx", "ry"))
    "line" => :line(try point(element, "x1", "y1"), try point(element, "x2", "y2"))
    "polyline" | "polygon" => parse_points(try element.get("points"))
    "path" => :path(try path.parse(try element.get("d")))
    else => none
  }
}

fn point(element: Element, x: Str, y: Str) -> Point? {
  Point {
    x: try numbers.parse_length(element.get(x) else "0"),
    y: try numbers.parse_length(element.get(y) else "0"),
  }
}

fn extent(element: Element, across: Str, down: Str) -> Extent? {
  Point { x, y } = try point(element, across, down)
  if x > 0.0 and y > 0.0 { Extent { x, y } } else { none }
}

fn parse_rect(element: Element) -> Shape? {
  corner = try point(element, "x", "y")
  size = try extent(element, "width", "height")

  // A radius that's left out is the same as the other one.
  rx = try numbers.parse_length(element.get("rx") else element.get("ry") else "0")
  ry = try numbers.parse_length(element.get("ry") else element.get("rx") else "0")
  if rx < 0.0 or ry < 0.0 { return none }
  if rx == 0.0 or ry == 0.0 { return :rect(corner, size, none) }
  :rect(corner, size, Extent { x: min(rx, size.x / 2.0), y: min(ry, size.y / 2.0) })
}

fn parse_points(text: Str) -> Shape? {
  values = try numbers.parse_list(text)
  if values.is_empty() or values.size % 2 != 0 { return none }
  :points(values.chunks(2).map(pair => Point { x: pair[0], y: pair[1] }))
}

// A rectangle or an ellipse becomes a path only if its own element can't express the result.
pub fn Shape.transformed(self, transform: Matrix) -> Shape? {
  match self {
    :rect(corner, size, radii) if transform.keeps_axes() => {
      near = transform.apply(corner)
      far = transform.apply(Point { x: corner.x + size.x, y: corner.y + size.y })
      top_left = Point { x: min(near.x, far.x), y: min(near.y, far.y) }
      :rect(top_left, size.stretched(transform), radii?.stretched(transform))
    }
    :rect(corner, size, radii) =>
      :path(try path.transformed(rect_outline(corner, size, radii), transform))
    :ellipse(center, radii) if transform.keeps_axes() =>
      :ellipse(transform.apply(center), radii.stretched(transform))
    :ellipse(center, radii) if radii.x == radii.y and transform.is_even() => {
      radius = radii.x * transform.scale()
      :ellipse(transform.apply(center), Extent { x: radius, y: radius })
    }
    :ellipse(center, radii) =>
      :path(try path.transformed(ellipse_outline(center, radii), transform))
    :line(start, end) => :line(transform.apply(start), transform.apply(end))
    :points(points) => :points(points.map(each => transform.apply(each)))
    :path(segments) => :path(try path.transformed(segments, transform))
  }
}

// The transform keeps the axes, though it may swap them.
fn Extent.stretched(self, transform: Matrix) -> Extent {
  Extent {
    x: (transform.a * @x + transform.c * @y).abs(),
    y: (transform.b * @x + transform.d * @y).abs(),
  }
}

fn to(letter: u8, x: F64, y: F64, arc: Arc? = none) -> Segment {
  Segment { letter, arc, end: Point { x, y } }
}

fn rect_outline(corner: Point, size: Extent, radii: Extent?) -> List<Segment> {
  (left, top, right, bottom) = (corner.x, corner.y, corner.x + size.x, corner.y + size.y)
  if radii is some(Extent { x: rx, y: ry }) {
    arc = Arc { rx, ry }
    return [
      to('M', left + rx, top),
      to('L', right - rx, top),
      to('A', right, top + ry, arc),
      to('L', right, bottom - ry),
      to('A', right - rx, bottom, arc),
      to('L', left + rx, bottom),
      to('A', left, bottom - ry, arc),
      to('L', left, top + ry),
      to('A', left + rx, top, arc),
      to('Z', left + rx, top),
    ]
  }

  [
    to('M', left, top),
    to('L', right, top),
    to('L', right, bottom),
    to('L', left, bottom),
    to('Z', left, top),
  ]
}

fn ellipse_outline(center: Point, radii: Extent) -> List<Segment> {
  Point { x, y } = center
  arc = Arc { rx: radii.x, ry: radii.y }
  [
    to('M', x + arc.rx, y),
    to('A', x, y + arc.ry, arc),
    to('A', x - arc.rx, y, arc),
    to('A', x, y - arc.ry, arc),
    to('A', x + arc.rx, y, arc),
    to('Z', x + arc.rx, y),
  ]
}

// Whether part of the shape may be a single point.
pub fn Shape.may_have_dot(self) -> Bool {
  match self {
    :rect(_, _, _) | :ellipse(_, _) => false
    :line(start, end) => start == end
    :points(points) => points.all(each => each == points[0])
    :path(segments) => path.may_have_dot(segments)
  }
}

// Replaces the element's geometry, and its name if that has to change.
pub fn Shape.write(self, edit element: Element) {
  old_name: Text = dom.local_name(element.name)
  for name in attribute_names(old_name).words() { element.remove(name) }
  match self {
    :rect(corner, size, none) =>
      write_as(edit element, "rect", [corner.x, corner.y, size.x, size.y])
    :rect(corner, size, some(radii)) =>
      write_as(edit element, "rect", [corner.x, corner.y, size.x, size.y, radii.x, radii.y])
    :ellipse(center, radii) if old_name == "circle" and radii.x == radii.y =>
      write_as(edit element, "circle", [center.x, center.y, radii.x])
    :ellipse(center, radii) =>
      write_as(edit element, "ellipse", [center.x, center.y, radii.x, radii.y])
    :line(start, end) => write_as(edit element, "line", [start.x, start.y, end.x, end.y])
    :points(points) =>
      element.set("points", points.map(each => numbers.format_list([each.x, each.y])).join(" "))
    :path(segments) => {
      element.rename("path")
      element.set("d", path.format(segments))
    }
  }
}

// The values are in the order of `attribute_names`.
fn write_as(edit element: Element, name: Str, values: [F64]) {
  element.rename(name)
  names = attribute_names(name).words().list()
  for at, value in values { element.set(names[at], numbers.format(value)) }
}
