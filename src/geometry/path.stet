// Path data, in absolute coordinates.
import scan { Scanner }
import ./matrix { Matrix, Point }
import ./numbers

// The letter is the upper-case one of the path's grammar. H and V are read as L. Each segment knows
// where it ends, even a Z.
pub data Segment { letter: u8, controls: List<Point> = [], arc: Arc? = none, end: Point }

pub data Arc {
  rx: F64,
  ry: F64,
  degrees: F64 = 0.0,
  is_large: Bool = false,
  is_clockwise: Bool = true,
}

// Returns none if there's any mistake, since renderers differ in how much they then draw.
pub fn parse(text: Str) -> List<Segment>? {
  var input = scan.new(text.trim()), segments = List<Segment>()
  var position = Point { x: 0.0, y: 0.0 }, subpath_start = position
  var letter = try input.peek_byte()
  if letter is not 'M' | 'm' { return none }

  while not input.is_at_end() {
    has_comma = numbers.skip_separator(edit input)
    next = try input.peek_byte()
    if next.is_letter() and not has_comma {
      letter = next
      _ = input.next()
    } else {
      letter = try implied_after(letter)
    }

    segment = if letter is 'Z' | 'z' {
      Segment { letter: 'Z', end: subpath_start }
    } else {
      try read_segment(edit input, letter, position)
    }

    position = segment.end
    if segment.letter == 'M' { subpath_start = position }
    segments.push(segment)
  }

  segments
}

// The command that's meant when more numbers follow without a letter.
table implied_after(letter: u8) -> u8? {
  'M'        => 'L'
  'm'        => 'l'
  'Z' or 'z' => none
  else       => letter
}

fn read_segment(edit input: Scanner, written: u8, position: Point) -> Segment? {
  letter = written.upper_ascii()
  origin = if letter == written { Point { x: 0.0, y: 0.0 } } else { position }
  var controls = List<Point>(), arc: Arc? = none
  match letter {
    'H' => return Segment {
      letter: 'L',
      end: Point { ..position, x: try read_offset(edit input, origin.x) },
    }
    'V' => return Segment {
      letter: 'L',
      end: Point { ..position, y: try read_offset(edit input, origin.y) },
    }
    'M' | 'L' | 'T' => {}
    'A' => arc = try read_arc(edit input)
    'S' | 'Q' => controls = [try read_control(edit input, origin)]
    'C' => controls = [try read_control(edit input, origin), try read_control(edit input, origin)]
    else => return none
  }

  Segment { letter, controls, arc, end: try read_point(edit input, origin) }
}

fn read_offset(edit input: Scanner, origin: F64) -> F64? {
  numbers.sum([origin, try numbers.read(edit input)])
}

fn read_point(edit input: Scanner, origin: Point) -> Point? {
  x = try read_offset(edit input, origin.x)
  _ = numbers.skip_separator(edit input)
  Point { x, y: try read_offset(edit input, origin.y) }
}

fn read_control(edit input: Scanner, origin: Point) -> Point? {
  point = try read_point(edit input, origin)
  _ = numbers.skip_separator(edit input)
  point
}

fn read_arc(edit input: Scanner) -> Arc? {
  radii = try read_control(edit input, Point { x: 0.0, y: 0.0 })
  degrees = try numbers.read(edit input)
  _ = numbers.skip_separator(edit input)
  is_large = try read_flag(edit input)
  is_clockwise = try read_flag(edit input)
  Arc { rx: radii.x.abs(), ry: radii.y.abs(), degrees, is_large, is_clockwise }
}

// A flag is one digit, and the next number may follow it at once.
fn read_flag(edit input: Scanner) -> Bool? {
  flag = if input.eat("1") { true } else if input.eat("0") { false } else { return none }
  _ = numbers.skip_separator(edit input)
  flag
}

// Returns none if rounding the new coordinates could visibly change the path.
pub fn transformed(segments: [Segment], transform: Matrix) -> List<Segment>? {
  var moved = List<Segment>(), start = Point { x: 0.0, y: 0.0 }
  for segment in segments {
    moved.push(Segment {
      letter: segment.letter,
      controls: segment.controls.map(point => transform.apply(point)),
      arc: segment.arc.map(
        arc => arc.with_slack(start, segment.end, transform).transformed(transform)
      ),
      end: transform.apply(segment.end),
    })

    start = segment.end
  }

  if has_fragile_arc(segments) or has_fragile_arc(moved) { none } else { moved }
}

// An arc whose ends all but meet can be a whole ellipse or nothing, depending on the last digit.
fn has_fragile_arc(segments: [Segment]) -> Bool {
  for at in 1..segments.size {
    if segments[at].arc?.is_large == true and is_near(segments[at - 1].end, segments[at].end) {
      return true
    }
  }

  false
}

fn is_near(p: Point, q: Point) -> Bool { (p.x - q.x).hypot(p.y - q.y) <= 1e-5 * p.x.hypot(p.y) }

// Whether a subpath may be a single point, which has no direction for its line caps to follow.
pub fn may_have_dot(segments: [Segment]) -> Bool {
  for at in 1..segments.size {
    before = segments[at - 1]
    if before.letter is 'M' | 'Z' and is_near(before.end, segments[at].end) { return true }
  }

  false
}

// If rounding leaves half an ellipse's radii too long, its center shifts, and far more so once it's
// squashed and tilted. A viewer lengthens radii that are too short, so this errs that way.
fn Arc.with_slack(self, start: Point, end: Point, transform: Matrix) -> Arc {
  untilt = matrix.rotation(-@degrees)
  if transform.is_even() or (transform.keeps_axes() and untilt.keeps_axes()) { return self }
  chord = untilt.apply(Point { x: end.x - start.x, y: end.y - start.y })
  is_half = @rx > 0.0 and @ry > 0.0 and (chord.x / @rx).hypot(chord.y / @ry).is_near(2.0, 1e-9)
  if is_half { Arc { ..self, rx: @rx * 0.9999, ry: @ry * 0.9999 } } else { self }
}

fn Arc.transformed(self, transform: Matrix) -> Arc {
  is_clockwise = @is_clockwise != (transform.determinant() < 0.0)

  // An arc with no radius is drawn as a straight line.
  if @rx == 0.0 or @ry == 0.0 { return self }

  // This takes the unit circle to the new ellipse.
  ellipse = transform.times(matrix.rotation(@degrees)).times(Matrix { a: @rx, d: @ry })
  Matrix { a, b, c, d, .. } = ellipse
  if transform.is_even() {
    degrees = if @rx == @ry { 0.0 } else { b.atan2(a).to_degrees() }
    return Arc {
      ..self,
      rx: @rx * transform.scale(),
      ry: @ry * transform.scale(),
      degrees,
      is_clockwise,
    }
  }

  // The matrix is the sum of one that turns and one that mirrors. They add up along the major axis.
  major = ((a + d).hypot(b - c) + (a - d).hypot(b + c)) / 2.0
  minor = if major > 0.0 { ellipse.determinant().abs() / major } else { 0.0 }
  radians = numbers.sum([(b - c).atan2(a + d), (b + c).atan2(a - d)]) / 2.0
  Arc { ..self, rx: major, ry: minor, degrees: radians.to_degrees(), is_clockwise }
}

pub fn format(segments: [Segment]) -> Text { segments.map(format_segment).join(" ") }

fn format_segment(segment: Segment) -> Text {
  if segment.letter == 'Z' { return "Z" }
  var values = List<F64>()
  if segment.arc is some(arc) {
    values = [arc.rx, arc.ry, arc.degrees, flag_value(arc.is_large), flag_value(arc.is_clockwise)]
  }

  for point in segment.controls + [segment.end] { values.extend([point.x, point.y]) }
  "{Char(segment.letter)}{numbers.format_list(values)}"
}

fn flag_value(flag: Bool) -> F64 {
  if flag { 1.0 } else { 0.0 }
}
