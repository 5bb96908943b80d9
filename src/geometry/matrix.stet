// Affine transforms, and the `transform` attribute.
part proofs/matrix

import scan
import ./numbers

pub data Point { x: F64, y: F64 }

// It maps (x, y) to (ax + cy + e, bx + dy + f). The defaults make the identity.
pub data Matrix {
  a: F64 = 1.0,
  b: F64 = 0.0,
  c: F64 = 0.0,
  d: F64 = 1.0,
  e: F64 = 0.0,
  f: F64 = 0.0,
}

pub fn Matrix.apply(self, point: Point) -> Point {
  Point {
    x: numbers.sum([@a * point.x, @c * point.y, @e]),
    y: numbers.sum([@b * point.x, @d * point.y, @f]),
  }
}

// The transform that applies `inner` first, and then this one.
pub fn Matrix.times(self, inner: Matrix) -> Matrix {
  linear = Matrix { ..self, e: 0.0, f: 0.0 }
  across = linear.apply(Point { x: inner.a, y: inner.b })
  down = linear.apply(Point { x: inner.c, y: inner.d })
  origin = @apply(Point { x: inner.e, y: inner.f })
  Matrix { a: across.x, b: across.y, c: down.x, d: down.y, e: origin.x, f: origin.y }
}

pub fn Matrix.is_identity(self) -> Bool { self == Matrix {} }

pub fn Matrix.determinant(self) -> F64 { numbers.sum([@a * @d, -@b * @c]) }

// How much longer it makes a horizontal line, and so any line if it's even.
pub fn Matrix.scale(self) -> F64 { @a.hypot(@b) }

// Whether it scales every direction alike: it only moves, turns, mirrors and resizes. The tolerance
// allows for rounding, and no more.
pub fn Matrix.is_even(self) -> Bool {
  // No stretch of one axis that anyone could see counts as even.
  claim if @b == 0.0 and @c == 0.0 and 1e-12 <= @a.abs() <= 1e12 and @d.abs() <= 1e12 and result {
    0.999999 * @a.abs() <= @d.abs() <= 1.000001 * @a.abs()
  }

  // Nor does a skew, or a stretch in any other direction.
  claim if result and 1e-12 <= @a.abs() + @b.abs() <= 1e13 { keeps_squares(@a, @b, @c, @d) } by {
    even_keeps_squares(@a, @b, @c, @d)
  }

  // Whatever only moves, turns, mirrors and resizes is even.
  claim if @a.abs() + @b.abs() <= 1e13 and ((@c == -@b and @d == @a) or (@c == @b and @d == -@a)) {
    result
  }

  tolerance = 1e-9 * (@a.abs() + @b.abs())
  turns = (@a - @d).abs() <= tolerance and (@b + @c).abs() <= tolerance
  mirrors = (@a + @d).abs() <= tolerance and (@b - @c).abs() <= tolerance
  turns or mirrors
}

// Whether the sides (a, b) and (c, d) make a square, to a millionth: they're equally long, and at
// right angles.
spec fn keeps_squares(a: F64, b: F64, c: F64, d: F64) -> Bool {
  area = a * a + b * b
  (c * c + d * d - area).abs() <= 1e-6 * area and (a * c + b * d).abs() <= 1e-6 * area
}

// Whether it leaves the sides of a rectangle parallel to the axes.
pub fn Matrix.keeps_axes(self) -> Bool { (@b == 0.0 and @c == 0.0) or (@a == 0.0 and @d == 0.0) }

// Whether a horizontal or a vertical line doesn't stay so. A quarter turn tilts, and a flip
// doesn't.
pub fn Matrix.tilts(self) -> Bool { @b != 0.0 or @c != 0.0 }

// Whether it neither turns, skews nor mirrors.
pub fn Matrix.is_upright(self) -> Bool { @b == 0.0 and @c == 0.0 and @a > 0.0 and @d > 0.0 }

// Whether it flattens the drawing, or is too large or small for a renderer's 32-bit floats.
pub fn Matrix.is_extreme(self) -> Bool {
  @determinant().abs() < 1e-24 or [@a, @b, @c, @d, @e, @f].any(entry => entry.abs() > 1e12)
}

pub fn rotation(degrees: F64) -> Matrix {
  angle = degrees.floor_mod(360.0)
  var cos = angle.to_radians().cos(), sin = angle.to_radians().sin()

  // Quarter turns are exact, so that a rectangle stays one.
  if angle.floor_mod(90.0) == 0.0 { (cos, sin) = (cos.round(), sin.round()) }
  Matrix { a: cos, b: sin, c: -sin, d: cos }
}

pub fn parse(text: Str) -> Matrix? {
  var input = scan.new(text.trim()), product = Matrix {}
  while not input.is_at_end() {
    if input.offset() > 0 { _ = numbers.skip_separator(edit input) }
    (name, arguments) = input.eat_until(')').cut('(')
    if not input.eat(")") { return none }
    product =
      product.times(try from_function(name.trim_end(), try numbers.parse_list(try arguments)))
    if product.is_extreme() { return none }
  }

  product
}

fn from_function(name: Str, arguments: [F64]) -> Matrix? {
  match (name, arguments) {
    ("matrix", [a, b, c, d, e, f]) => Matrix { a, b, c, d, e, f }
    ("translate", [e]) => Matrix { e }
    ("translate", [e, f]) => Matrix { e, f }
    ("scale", [a]) => Matrix { a, d: a }
    ("scale", [a, d]) => Matrix { a, d }
    ("rotate", [angle]) => rotation(angle)
    ("rotate", [angle, e, f]) =>
      Matrix { e, f }.times(rotation(angle)).times(Matrix { e: -e, f: -f })
    ("skewX", [angle]) => Matrix { c: angle.to_radians().tan() }
    ("skewY", [angle]) => Matrix { b: angle.to_radians().tan() }
    else => none
  }
}

pub fn Matrix.format(self) -> Text {
  if self == (Matrix { e: @e, f: @f }) { return "translate({numbers.format_list([@e, @f])})" }
  if self == (Matrix { a: @a, d: @d }) { return "scale({numbers.format_list([@a, @d])})" }
  "matrix({numbers.format_list([@a, @b, @c, @d, @e, @f])})"
}
