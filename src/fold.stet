// Folds a transform into a shape's coordinates, where the shape then looks the same.
import ./geometry/matrix { Matrix }
import ./geometry/numbers
import ./geometry/shape { Shape }
import ./style/look { Style }
import ./style/properties { Effect }
import ./xml/dom { Element }

// The new geometry, and the stroke's lengths where they had to change with it.
pub data Folded { shape: Shape, stroke: Style = Map() }

// `style` is all that applies to the shape, whether it's inherited or not. Returns none if the
// shape has to keep the transform as an attribute.
pub fn fold(shape: Shape, transform: Matrix, style: Style) -> Folded? {
  // Uneven scaling is never folded into a stroked shape.
  claim if style.get("stroke") is some(paint) and paint != "none" and not transform.is_even() {
    result is none
  }

  // What it returns is this shape, moved by this transform.
  claim if result is some(folded) { identical(shape.transformed(transform), some(folded.shape)) }

  claim if result is some(folded) { look.is_inheritable(folded.stroke) }

  // A gradient, a pattern or a marker is laid out in the shape's old coordinates.
  if look.has_url(style) { return none }
  if not look.is_stroked(style) { return Folded { shape: try shape.transformed(transform) } }

  if not transform.is_even() { return none }
  if not transform.is_upright() and stroke_follows_axes(shape, style) { return none }
  Folded {
    shape: try shape.transformed(transform),
    stroke: try scaled_stroke(style, transform.scale()),
  }
}

// Whether something besides the shape's paint is measured in its old coordinates.
pub fn is_anchored(element: Element, effects: [Effect]) -> Bool {
  // Inkscape redraws its stars, arcs and path effects from its own attributes.
  effects.any(effect => effect.uses_coordinates)
    or element.attributes.any(
      each => each.name is "pathLength" | "sodipodi:type" | "inkscape:original-d"
    )
}

// Dashes start at a rectangle's top left and an ellipse's right, and a square dot stands upright.
fn stroke_follows_axes(shape: Shape, style: Style) -> Bool {
  (look.is_on(style, "stroke-dasharray") and shape is :rect(_, _, _) | :ellipse(_, _))
    or (style.get("stroke-linecap") == "square" and shape.may_have_dot())
}

// Returns none if a length isn't in user units.
fn scaled_stroke(style: Style, scale: F64) -> Style? {
  var scaled: Style = Map()
  if scale.is_near(1.0, 1e-11) { return scaled }
  scaled["stroke-width"] = try scaled_lengths(style.get("stroke-width") else "1", scale)
  if style.get("stroke-dasharray") is some(dashes) and dashes != "none" {
    scaled["stroke-dasharray"] = try scaled_lengths(dashes, scale)
    if style.get("stroke-dashoffset") is some(offset) {
      scaled["stroke-dashoffset"] = try scaled_lengths(offset, scale)
    }
  }

  scaled
}

fn scaled_lengths(list: Str, scale: F64) -> Text? {
  var lengths = List<F64>()
  for word in list.replace(",", " ").words() {
    lengths.push((try numbers.parse_length(word)) * scale)
  }

  numbers.format_list(lengths)
}
