// The model's cascade: the properties that an element has, and all that it inherits.
import /src/xml/dom { Element }
import ./outline { Spot, floats }

pub type Properties = Map<Text, Text>

// An attribute gives way to a rule, and that to a later rule or the style attribute.
pub fn properties_of(element: Element, sheet: Str) -> Properties {
  var properties: Properties = Map.of(element.attributes, each => (each.name, each.value))
  var declarations = ""
  for rule in sheet.split('}') {
    (selector, some(body)) = rule.cut('{') else continue
    if selects(selector.trim(), element) { declarations.add("{body};") }
  }

  declarations.add(element.get("style") else "")
  for declaration in declarations.split(';') {
    if declaration.cut(':') is (name, some(value)) { properties[name.trim()] = value.trim() }
  }

  properties
}

fn selects(selector: Str, element: Element) -> Bool {
  if selector.strip_prefix("#") is some(id) { return element.get("id") == id }
  if selector == "[id]" { return element.get("id") is not none }
  (element.get("class") else "").words().has(selector.trim_prefix("."))
}

pub const identity = [1.0, 0.0, 0.0, 1.0, 0.0, 0.0]

// What an element inherits. `style` has the properties that aren't worked out as numbers.
pub data Pen {
  matrix: [F64; 6] = identity,
  viewport: Spot = Spot { x: 100.0, y: 100.0 },
  style: Properties = Map(),
  width: F64 = 1.0,
  font_size: F64 = 16.0,
}

pub fn Pen.inside(self, element: Element, properties: Properties) -> Pen {
  var inner = copy self
  for transform in (element.get("transform") else "").split_inclusive(')') {
    inner = inner.transformed(matrix_of(transform.trim()))
  }

  if properties.get("font-size") is some(size) { inner.font_size = @length(size) }
  for name, value in properties {
    // A renderer passes over a value that's invalid.
    if value is "inherit" | "bogus" { continue }
    if name == "stroke-width" {
      inner.width = inner.length(value)
    } else if is_inherited(name) {
      inner.style[name] = value
    }
  }

  inner
}

fn is_inherited(name: Str) -> Bool {
  name.cut('-').0 is "fill" | "stroke" | "marker" | "color" | "visibility" | "paint" | "text"
    or name is "font-family" | "clip-rule"
}

fn matrix_of(transform: Str) -> [F64; 6] {
  (name, arguments) = transform.trim_suffix(")").cut('(')
  match (name, floats(arguments else "")) {
    ("matrix", [a, b, c, d, e, f]) => [a, b, c, d, e, f]
    ("translate", [x, y]) => [1.0, 0.0, 0.0, 1.0, x, y]
    ("scale", [x, y]) => [x, 0.0, 0.0, y, 0.0, 0.0]
    ("skewX", [angle]) => [1.0, 0.0, angle.to_radians().tan(), 1.0, 0.0, 0.0]
    ("rotate", [angle, x, y]) => {
      (cos, sin) = (angle.to_radians().cos(), angle.to_radians().sin())
      [cos, sin, -sin, cos, x - cos * x + sin * y, y - sin * x - cos * y]
    }
    else => panic("the model doesn't know this transform")
  }
}

pub fn Pen.transformed(self, m: [F64; 6]) -> Pen {
  [a, b, c, d, e, f] = @matrix
  matrix = [
    a * m[0] + c * m[1],
    b * m[0] + d * m[1],
    a * m[2] + c * m[3],
    b * m[2] + d * m[3],
    a * m[4] + c * m[5] + e,
    b * m[4] + d * m[5] + f,
  ]

  Pen { ..self, matrix }
}

pub fn Pen.length(self, text: Str) -> F64 {
  if text.strip_suffix("em") is some(ems) { return floats(ems)[0] * @font_size }
  outline.length(text, @viewport.x)
}

// The coordinate system.
pub fn Pen.place(self) -> List<List<F64>> { [copy @matrix[..], [@viewport.x, @viewport.y]] }

// Whether it makes a square into some other figure.
pub fn Pen.is_uneven(self) -> Bool {
  [a, b, c, d, _, _] = @matrix
  (across, down) = (a * a + b * b, c * c + d * d)
  (across - down).abs() + (a * c + b * d).abs() > 1e-10 * across
}

fn Pen.has(self, name: Str) -> Bool { @style.get(name) is some(value) and value != "none" }

// A stroke is drawn by a round nib, which the transform makes into this ellipse.
pub fn Pen.nib(self) -> List<F64> {
  [a, b, c, d, _, _] = @matrix
  width = if @has("stroke") { @width } else { 0.0 }
  [a * a + c * c, a * b + c * d, b * b + d * d].map(term => term * width * width)
}

// The dashes and their offset, counted in widths of the nib.
pub fn Pen.dashes(self) -> List<F64> {
  if not (@has("stroke") and @has("stroke-dasharray")) { return [] }
  lengths = floats("{@style["stroke-dasharray"]} {@style.get("stroke-dashoffset") else "0"}")
  lengths.map(each => each / @width)
}

// All that matters to a shape, besides its nib and its dashes.
pub fn Pen.shape_style(self) -> List<Text> {
  @style
    .filter_map((name, value) => if name.cut('-').0 is "font" | "text" or name.contains("dash") {
      none
    } else {
      "{name}: {value}"
    })
    .sorted()
}
