// A slow model of where a shape's outline runs. It's written from SVG's own definitions, and shares
// no geometry with the program. It reads only numbers that have spaces or commas between them.
import math { tau }
import /src/xml/dom { Element }

pub data Spot { x: F64, y: F64 }

// Four spots on each segment, in the order in which they're drawn.
pub data Outline { spots: List<Spot> = [], closed_parts: Int = 0 }

// These fix a cubic curve, and are the same from either end.
const stations = [0.125, 0.375, 0.625, 0.875]

pub fn floats(text: Str) -> List<F64> {
  text.replace(",", " ").words().map(word => word.to_float() else panic("not a number"))
}

// `whole` is what a percentage is a part of.
pub fn length(text: Str, whole: F64) -> F64 {
  if text.strip_suffix("%") is some(percent) { return floats(percent)[0] * whole / 100.0 }
  floats(text.trim_suffix("px"))[0]
}

// Returns none if the element isn't a shape. `viewport` has the sizes that percentages refer to.
pub fn of(element: Element, viewport: Spot) -> Outline? {
  radius = element.get("r") else "0"
  rx = length(element.get("rx") else element.get("ry") else radius, viewport.x)
  ry = length(element.get("ry") else element.get("rx") else radius, viewport.y)
  path: Text = match element.name {
    "path" => try element.get("d")
    "polyline" => "M{try element.get("points")}"
    "polygon" => "M{try element.get("points")} Z"
    "line" => {
      (start, end) = (spot(element, "x1", "y1", viewport), spot(element, "x2", "y2", viewport))
      "M{start.x} {start.y} L{end.x} {end.y}"
    }
    "circle" | "ellipse" => {
      Spot { x, y } = spot(element, "cx", "cy", viewport)
      arc = "a{rx} {ry} 0 0 1"
      "M{x + rx} {y} {arc} {-rx} {ry} {arc} {-rx} {-ry} {arc} {rx} {-ry} {arc} {rx} {ry} Z"
    }
    "rect" => {
      Spot { x, y } = spot(element, "x", "y", viewport)
      size = spot(element, "width", "height", viewport)
      rect_path(x, y, size.x, size.y, min(rx, size.x / 2.0), min(ry, size.y / 2.0))
    }
    else => return none
  }

  trace_path(path)
}

pub fn spot(element: Element, x: Str, y: Str, viewport: Spot) -> Spot {
  Spot {
    x: length(element.get(x) else "0", viewport.x),
    y: length(element.get(y) else "0", viewport.y),
  }
}

fn rect_path(x: F64, y: F64, width: F64, height: F64, rx: F64, ry: F64) -> Text {
  if rx == 0.0 or ry == 0.0 { return "M{x} {y} h{width} v{height} h{-width} Z" }
  (across, down, arc) = (width - 2.0 * rx, height - 2.0 * ry, "a{rx} {ry} 0 0 1")
  "M{x + rx} {y} h{across} {arc} {rx} {ry} v{down} {arc} {-rx} {ry}"
    + " h{-across} {arc} {-rx} {-ry} v{-down} {arc} {rx} {-ry} Z"
}

// `controls` has the last segment's control points, which a smooth curve reflects.
data Tracer {
  outline: Outline = Outline {},
  at: Spot = Spot { x: 0.0, y: 0.0 },
  start: Spot = Spot { x: 0.0, y: 0.0 },
  controls: List<Spot> = [],
}

table argument_count(command: u8) -> Int {
  'H' or 'V' => 1
  'S' or 'Q' => 4
  'C'        => 6
  'A'        => 7
  else       => 2
}

fn trace_path(path: Str) -> Outline {
  var tracer = Tracer {}, commands = List<(u8, Text)>()
  for byte in path.bytes {
    if byte.is_letter() and byte != 'e' {
      commands.push((byte, ""))
    } else {
      commands[commands.size - 1].1.push_char(Char(byte))
    }
  }

  for (letter, arguments) in commands {
    var command = letter.upper_ascii()
    is_relative = command != letter
    if command == 'Z' { tracer.close() }
    for values in floats(arguments).chunks(argument_count(command)) {
      tracer.follow(command, values, is_relative)
      if command == 'M' { command = 'L' }
    }
  }

  tracer.outline
}

fn Tracer.close(edit self) {
  @outline.closed_parts += 1
  if (@at.x - @start.x).hypot(@at.y - @start.y) > 1e-9 * @start.x.hypot(@start.y) {
    @curve([], copy @start)
  }

  @at = @start
  @controls = []
}

fn Tracer.follow(edit self, command: u8, values: [F64], is_relative: Bool) {
  origin = if is_relative { @at } else { Spot { x: 0.0, y: 0.0 } }
  if command == 'H' {
    return @curve([], Spot { x: origin.x + values[0], y: @at.y })
  }

  if command == 'V' {
    return @curve([], Spot { x: @at.x, y: origin.y + values[0] })
  }

  pairs = if command == 'A' { values[5..] } else { values }
  var spots = pairs.chunks(2).map(pair => Spot { x: origin.x + pair[0], y: origin.y + pair[1] })
  end = spots.pop() else panic("every command has an end")
  match command {
    'M' => (@at, @start, @controls) = (end, end, [])
    'S' => @curve([@reflected(2), spots[0]], end)
    'T' => @curve([@reflected(1)], end)
    'A' => @arc(values, end)
    else => @curve(spots, end)
  }
}

fn Tracer.reflected(self, control_count: Int) -> Spot {
  if @controls.size == control_count { mix(@controls[control_count - 1], @at, 2.0) } else { @at }
}

fn mix(p: Spot, q: Spot, t: F64) -> Spot {
  Spot { x: p.x + (q.x - p.x) * t, y: p.y + (q.y - p.y) * t }
}

fn Tracer.curve(edit self, controls: [Spot], end: Spot) {
  for t in stations {
    var spots = [@at] + controls + [end]
    while spots.size > 1 {
      spots = List.filled_by(spots.size - 1, i => mix(spots[i], spots[i + 1], t))
    }

    @outline.spots.push(spots[0])
  }

  @at = end
  @controls = copy controls
}

// This follows "Conversion from endpoint to center parameterization", in SVG's appendix.
fn Tracer.arc(edit self, values: [F64], end: Spot) {
  var rx = values[0].abs(), ry = values[1].abs()
  if rx == 0.0 or ry == 0.0 { return @curve([], end) }
  (cos, sin) = (values[2].to_radians().cos(), values[2].to_radians().sin())
  (dx, dy) = ((@at.x - end.x) / 2.0, (@at.y - end.y) / 2.0)
  growth = max(((cos * dx + sin * dy) / rx).hypot((cos * dy - sin * dx) / ry), 1.0)
  (rx, ry) = (rx * growth, ry * growth)

  // In these coordinates the ellipse is a unit circle, and the arc runs from (u, v) to (-u, -v).
  (u, v) = ((cos * dx + sin * dy) / rx, (cos * dy - sin * dx) / ry)
  side = if values[3] != values[4] { 1.0 } else { -1.0 }
  offset = if growth > 1.0 { 0.0 } else { side * max(1.0 / (u * u + v * v) - 1.0, 0.0).sqrt() }
  (center_u, center_v) = (offset * v, -offset * u)
  first = (v - center_v).atan2(u - center_u)
  turn = ((-v - center_v).atan2(-u - center_u) - first).floor_mod(tau)
  sweep = if values[4] == 1.0 { turn } else { turn - tau }
  middle = mix(@at, end, 0.5)
  for t in stations {
    x = rx * (center_u + (first + sweep * t).cos())
    y = ry * (center_v + (first + sweep * t).sin())
    @outline.spots.push(Spot { x: middle.x + cos * x - sin * y, y: middle.y + sin * x + cos * y })
  }

  @at = end
  @controls = []
}

pub fn Outline.transformed(self, matrix: [F64; 6]) -> Outline {
  [a, b, c, d, e, f] = matrix
  spots = @spots.map(p => Spot { x: a * p.x + c * p.y + e, y: b * p.x + d * p.y + f })
  Outline { spots, closed_parts: @closed_parts }
}

pub fn Outline.coordinates(self) -> List<F64> { @spots.flat_map(p => [p.x, p.y]) }

// The center and the moments around it, which describe a rectangle or an ellipse wherever its
// outline starts and whichever way it runs. Each is a length.
pub fn Outline.moments(self) -> List<F64> {
  count = F64(@spots.size)
  (x, y) = (@spots.sum(p => p.x) / count, @spots.sum(p => p.y) / count)
  radius = @spots.sum(p => (p.x - x).powi(2) + (p.y - y).powi(2)).sqrt()
  var moments: List<F64> = [x, y]
  for degree in 2..=4 {
    for i in 0..=degree {
      total = @spots.sum(p => (p.x - x).powi(i) * (p.y - y).powi(degree - i))
      moments.push(total / radius.powi(degree - 1))
    }
  }

  moments
}

// Where an arc is half an ellipse, an error in the twelfth digit moves its center in the sixth.
pub const rounding = 1e-5

// `tolerance` is a part of the largest number.
pub fn are_near(first: [F64], second: [F64], tolerance: F64) -> Bool {
  limit = tolerance * (first.map(each => each.abs()).max() else 0.0)
  first.size == second.size
    and List.filled_by(first.size, at => first[at] - second[at]).all(gap => gap.abs() <= limit)
}

test "the model follows lines, smooth curves and arcs" {
  expect trace_path("m1 1 8 0").coordinates() == [2.0, 1.0, 4.0, 1.0, 6.0, 1.0, 8.0, 1.0]
  expect trace_path("M0 0 q1 2 2 0 t2 0") == trace_path("M0 0 Q1 2 2 0 Q3 -2 4 0")

  // Both run clockwise, but the larger goes round (5, -5) and the smaller round (0, 0).
  expect trace_path("M0 -5 A5 5 0 0 1 5 0").spots.all(p => p.x.hypot(p.y).is_near(5.0, 1e-12))
  expect trace_path("M0 -5 A5 5 0 1 1 5 0").spots
    .all(p => (p.x - 5.0).hypot(p.y + 5.0).is_near(5.0, 1e-12) and (p.x > 5.0 or p.y < -5.0))
}
