import ./geometry/path
import ./style/css

const origin = matrix.Point { x: 0.0, y: 0.0 }

fn circle() -> Shape { :ellipse(origin, shape.Extent { x: 1.0, y: 1.0 }) }

// The properties that change when the transform is folded, or none if it isn't.
fn changes(geometry: Shape, transform: Str, style: Str) -> Text? {
  declarations = css.parse_declarations(style) else panic("the test's CSS is malformed")
  parsed = matrix.parse(transform) else panic("the test's transform is malformed")
  folded = try fold(geometry, parsed, Map.of(declarations, each => (each.name, each.value)))
  folded.stroke.map((name, value) => "{name}:{value}").join(";")
}

test "uneven scaling is folded only where there's no stroke" {
  transform = each("scale(2 1)", "skewX(10)", "rotate(45) scale(1 1.001)")
  expect changes(circle(), transform, "stroke:red") is none
  expect changes(circle(), transform, each("", "stroke:none;stroke-width:3")) == ""
}

test "a stroke is scaled with its shape" {
  expect changes(circle(), "rotate(30)", "stroke:red;stroke-width:1mm") == ""
  expect changes(circle(), "scale(-2 2)", "stroke:red") == "stroke-width:2"
  expect changes(
    circle(),
    "scale(2)",
    "stroke:red;stroke-width:3px;stroke-dasharray:1,2;stroke-dashoffset:-1",
  ) == "stroke-width:6;stroke-dasharray:2 4;stroke-dashoffset:-2"
  expect changes(circle(), "scale(2)", "stroke:red;stroke-width:1mm") is none
}

test "paint that depends on the coordinates stops the fold" {
  expect changes(circle(), "translate(1)", each("fill:url(#a)", "marker-end:url(#a)")) is none
  expect changes(circle(), "rotate(90)", "stroke:red;stroke-dasharray:1") is none
  expect changes(:line(origin, origin), "rotate(30)", "stroke:red;stroke-linecap:square") is none
}

test "a square dot isn't turned, in any shape that can have one" {
  square = "stroke:red;stroke-linecap:square"
  dotted = try path.parse(each("M1 1z", "M1 1h0", "M0 0h5v5zM1 1L1 1", "M0 0h5v5zh0"))
  expect changes(:path(dotted), "rotate(30)", square) is none
  expect changes(:points([origin, origin]), "rotate(30)", square) is none
  expect changes(:path(dotted), "translate(1)", square) == ""
  expect changes(:path(try path.parse("M0 0h5v5z")), "rotate(30)", square) == ""
}
