// A slow model of what an SVG drawing paints. It shares only the XML reader with the program, and
// knows only as much of SVG as the tests' drawings use.
import /src/xml/dom { Element }
import /src/xml/reader
import ./figures
import ./outline { Outline, Spot, floats }
import ./pen { Pen, Properties }

// One thing that's painted, or the start or end of a layer. Each list of numbers has its own unit.
pub data Mark { words: Text, numbers: List<List<F64>> = [] }

// The first element that a link names, and the pen that's in force inside it.
data Target { element: Element, pen: Pen }

// It keeps the links that are being followed, so that a circle of them ends.
data Canvas {
  sheet: Text = "",
  targets: Map<Text, Frozen<Target>> = Map(),
  open_uses: List<Text> = [],
  open_definitions: List<Text> = [],
  marks: List<Mark> = [],

  // What the current element covers so far, in its own coordinates. Each child adds the corners of
  // its own box, as in a browser, so a tilted child adds more than it covers.
  extent: List<Spot> = [],
}

// Describes all that's painted, in order.
pub fn painting(source: Str) -> List<Mark> {
  root = reader.parse(source).root
  var canvas = Canvas {}
  root.walk(element => if element.name == "style" { canvas.sheet.add(element.own_text()) })
  canvas.index(root, Pen {})
  canvas.paint(root, Pen {})
  canvas.marks
}

// The first two marks that differ by more than `tolerance` allows.
pub fn difference(before: [Mark], after: [Mark], tolerance: F64) -> (Mark?, Mark?)? {
  for at in 0..max(before.size, after.size) {
    (first, second) = (before.get(at), after.get(at))
    if not (first is some(a) and second is some(b) and a.is_like(b, tolerance)) {
      return (first, second)
    }
  }

  none
}

fn Mark.is_like(self, other: Mark, tolerance: F64) -> Bool {
  if @words != other.words or @numbers.size != other.numbers.size { return false }
  for at, list in @numbers {
    if not outline.are_near(list, other.numbers[at], tolerance) { return false }
  }

  true
}

fn Canvas.paint(edit self, element: Element, outer: Pen) {
  if element.name is "defs" | "symbol" | "mask" | "clipPath" | "filter" | "pattern" | "marker" {
    return
  }

  properties = pen.properties_of(element, @sheet)
  if properties.get("display") == "none" { return }
  inner = placed(element, outer.inside(element, properties))
  layers = @begin_layers(properties, inner)
  outer_extent = replace(edit @extent, [])
  if outline.of(element, inner.viewport) is some(path) {
    @paint_shape(element, path, inner)
  } else if element.name is "text" | "tspan" | "image" {
    @paint_in_place("{element.name} {element.own_text()}", element, inner)
  } else if element.name == "use" {
    @paint_use(element, inner)
  }

  @paint_children(element, inner)
  box = bounding_box(@extent)
  if @is_sized_by_box(properties) {
    @marks.push(Mark { words: "box", numbers: [box.coordinates()] })
  }

  own = placed(element, Pen { viewport: outer.viewport }.inside(element, properties))
  @extent = outer_extent + box.transformed(own.matrix).spots
  for _ in 0..layers { @marks.push(Mark { words: "end" }) }
}

// The `x` and `y` of a <use> end its transform, so they move its clip too.
fn placed(element: Element, inner: Pen) -> Pen {
  if element.name != "use" { return inner }
  corner = outline.spot(element, "x", "y", inner.viewport)
  inner.transformed([1.0, 0.0, 0.0, 1.0, corner.x, corner.y])
}

// The corners of the upright rectangle around the spots.
fn bounding_box(spots: [Spot]) -> Outline {
  (xs, ys) = (spots.map(p => p.x), spots.map(p => p.y))
  var box = Outline {}
  for x in [xs.min(), xs.max()] {
    for y in [ys.min(), ys.max()] {
      box.spots.push(Spot { x: x else continue, y: y else continue })
    }
  }

  box
}

fn Canvas.is_sized_by_box(self, properties: Properties) -> Bool {
  ["clip-path", "mask", "filter"].any(name => {
    link = (properties.get(name) else return false).trim_prefix("url(").trim_suffix(")")
    definition = (@targets.get(link) else return false).element
    definition.attributes.any(each => each.value == "objectBoundingBox")
      or (name != "clip-path" and definition.get("{name}Units") is none)
  })
}

fn Canvas.paint_children(edit self, element: Element, inner: Pen) {
  for child in element.children {
    if child is :element(each) { @paint(each, inner) }
  }
}

// Returns how many effects apply to the element as a whole.
fn Canvas.begin_layers(edit self, properties: Properties, inner: Pen) -> Int {
  var count = 0
  everywhere = ["opacity", "mix-blend-mode", "systemLanguage"]
  for name in everywhere[..] + ["clip-path", "mask", "filter", "vector-effect"] {
    value = properties.get(name) else continue
    if value is "1" | "none" { continue }
    count += 1
    @marks.push(Mark { words: "begin {name}: {value}" })
    if not everywhere.has(name) { @paint_definition(value, inner) }
  }

  count
}

fn Canvas.paint_shape(edit self, element: Element, path: Outline, inner: Pen) {
  // `data-was` has the name that the shape started with.
  was = element.get("data-was") else element.name
  @extent.extend(path.spots)
  drawn = path.transformed(inner.matrix)
  @marks.push(Mark {
    words: "{element.get("data-step") else "?"} {was} {path.closed_parts} {inner.shape_style()}",
    numbers: [
      if figures.has_no_start(was) and inner.dashes().is_empty() {
        drawn.moments()
      } else {
        drawn.coordinates()
      },
      inner.nib(),
      inner.dashes(),
    ],
  })

  @paint_definitions(inner)
}

// Text, an image and a definition are all laid out in their own coordinates.
fn Canvas.paint_in_place(edit self, label: Str, element: Element, inner: Pen) {
  corner = outline.spot(element, "x", "y", inner.viewport)
  @extent.push(corner)
  @marks.push(Mark {
    words: "{label} {inner.style.entry_list().map(each => "{each.key}: {each.value}").sorted()}",
    numbers: inner.place() + [[corner.x, corner.y, inner.width, inner.font_size]],
  })

  @paint_definitions(inner)
}

fn Canvas.paint_definitions(edit self, inner: Pen) {
  for name in ["fill", "stroke", "marker-start", "marker-mid", "marker-end"] {
    if inner.style.get(name) is some(value) and value.starts_with("url(") {
      @paint_definition(value, inner)
    }
  }
}

// A definition inherits its styles from where it stands, and its coordinates from its user.
fn Canvas.paint_definition(edit self, value: Str, user: Pen) {
  @marks.push(Mark { words: value, numbers: user.place() })
  link = value.trim_prefix("url(").trim_suffix(")")
  target = @targets.get(link) else return
  (definition, around) = (target.element, target.pen)
  if @open_definitions.has(link) { return }
  @open_definitions.push(link)
  outer_uses = replace(edit @open_uses, [])
  outer_extent = replace(edit @extent, [])
  if definition.name == "linearGradient" {
    reach = around.length(definition.get("x2") else "100%")
    @marks.push(Mark { words: around.style.get("color") else "black", numbers: [[reach]] })
  } else {
    @marks.push(Mark { words: definition.name })
    @paint_children(definition, Pen { ..around, matrix: pen.identity, viewport: user.viewport })
  }

  @open_uses = outer_uses
  @extent = outer_extent
  _ = @open_definitions.pop()
}

fn Canvas.paint_use(edit self, element: Element, outer: Pen) {
  link = element.get("href") else return
  target = @targets.get(link) else return
  size = Spot {
    x: outline.length(element.get("width") else "100%", outer.viewport.x),
    y: outline.length(element.get("height") else "100%", outer.viewport.y),
  }

  if @open_uses.has(link) or size.x == 0.0 or size.y == 0.0 { return }
  @open_uses.push(link)
  if target.element.name == "symbol" {
    @paint_symbol(target.element, Pen { ..outer, viewport: size })
  } else {
    @paint(target.element, outer)
  }

  _ = @open_uses.pop()
}

fn Canvas.paint_symbol(edit self, symbol: Element, outer: Pen) {
  properties = pen.properties_of(symbol, @sheet)
  var inner = outer.inside(symbol, properties)
  var layers = @begin_layers(properties, inner)
  if properties.get("overflow") != "visible" {
    layers += 1
    @marks.push(Mark { words: "begin viewport", numbers: inner.place() })
  }

  if symbol.get("viewBox") is some(view) {
    [_, _, x, y] = floats(view) else panic("a viewBox has four numbers")
    inner = inner.transformed([inner.viewport.x / x, 0.0, 0.0, inner.viewport.y / y, 0.0, 0.0])
    inner.viewport = Spot { x, y }
  }

  @paint_children(symbol, inner)
  for _ in 0..layers { @marks.push(Mark { words: "end" }) }
}

fn Canvas.index(edit self, element: Element, outer: Pen) {
  inner = outer.inside(element, pen.properties_of(element, @sheet))
  if element.get("id") is some(id) and not @targets.has("#{id}") {
    @targets["#{id}"] = Frozen.of(Target { element, pen: inner })
  }

  for child in element.children {
    if child is :element(each) { @index(each, inner) }
  }
}
