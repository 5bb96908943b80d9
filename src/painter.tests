// A slow model of what an SVG drawing paints, and drawings to try it on. It shares only the XML
// reader with the program, and knows only as much of SVG as those drawings use.
import ./xml/dom { Element }
import ./xml/reader

// Every number is a sum of powers of two, so that results can be compared exactly.
pub table Trait | attribute: Str {
  moved         | `transform="translate(3 -5)"`
  doubled       | `transform="scale(2 2)"`
  stretched     | `transform="scale(1 0.5)"`
  turned        | `transform="matrix(0 1 -1 0 1 0)"`
  skewed        | `transform="matrix(1 0 1 1 0 0)"`
  red           | `fill="red"`
  tan           | `fill="tan"`
  stroked       | `stroke="blue"`
  unstroked     | `stroke="none"`
  thick         | `stroke-width="4"`
  faded         | `opacity="0.5"`
  unknown       | `systemLanguage="en"`
}

// There are few names, so that they're often repeated, referenced and missing.
pub type Name = a | b | c
pub data Tag { id: Name?, traits: List<Trait> }
pub type Step = open(Tag) | open_defs | close | shape(Tag) | use(Name, Tag)

pub fn drawing(steps: [Step]) -> Text {
  var out = "<svg>", unclosed = List<Text>()
  for at, step in steps {
    match step {
      :open(tag) => {
        out.add("<g{tag.attributes()}>")
        unclosed.push("</g>")
      }
      :open_defs => {
        out.add("<defs>")
        unclosed.push("</defs>")
      }
      :close => if unclosed.pop() is some(end) { out.add(end) }
      :shape(tag) => out.add("<polygon data-step='{at}' points='0 0 1 0 0 1'{tag.attributes()}/>")
      :use(target, tag) => out.add("<use href='#{target.name}' x='2'{tag.attributes()}/>")
    }
  }

  "{out}{unclosed.reversed().join("")}</svg>"
}

fn Tag.attributes(self) -> Text {
  by_name = Map.of(@traits, each => ("{each.attribute.cut('=').0}", " {each.attribute}"))
  by_name.values().join("") + if @id is some(id) { " id='{id.name}'" } else { "" }
}

// What an element inherits. `layers` numbers the translucent or conditional elements around it.
data Pen {
  matrix: [F64; 6] = [1.0, 0.0, 0.0, 1.0, 0.0, 0.0],
  fill: Text = "black",
  stroke: Text = "none",
  width: F64 = 1.0,
  layers: List<Int> = [],
  open_uses: List<Text> = [],
}

data Canvas { marks: List<Text> = [], layer_count: Int = 0 }

// Describes each shape that's painted, in order.
pub fn painting(source: Str) -> List<Text> {
  root = reader.parse(source).root
  var canvas = Canvas {}
  canvas.paint(root, root, Pen {})
  canvas.marks
}

fn Canvas.paint(edit self, root: Element, element: Element, outer: Pen) {
  if element.name == "defs" { return }
  var pen = copy outer
  for transform in (element.get("transform") else "").split_inclusive(')') {
    pen.apply(transform.trim())
  }

  if element.get("x") is some(x) { pen.apply("translate({x} 0)") }
  if element.get("fill") is some(fill) { pen.fill = fill }
  if element.get("stroke") is some(stroke) { pen.stroke = stroke }
  if element.get("stroke-width") is some(width) { pen.width = floats(width)[0] }
  if element.get("opacity") is not none or element.get("systemLanguage") is not none {
    @layer_count += 1
    pen.layers.push(@layer_count)
  }

  if element.get("points") is some(points) {
    @marks.push("{element.get("data-step") else "?"}: {pen.mark(floats(points))}")
  }

  if element.get("href") is some(link) and not pen.open_uses.has(link) {
    pen.open_uses.push(link)
    if find(root, link.trim_prefix("#")) is some(target) { @paint(root, target, pen) }
  }

  for child in element.children {
    if child is :element(inner) { @paint(root, inner, pen) }
  }
}

fn find(element: Element, id: Str) -> Element? {
  if element.get("id") == id { return element }
  for child in element.children {
    if child is :element(inner) and find(inner, id) is some(found) { return found }
  }

  none
}

fn floats(text: Str) -> List<F64> {
  text.words().map(word => word.to_float() else panic("not a number"))
}

fn Pen.apply(edit self, transform: Str) {
  (name, rest) = transform.trim_suffix(")").cut('(')
  n = floats(rest else "")
  [a, b, c, d, e, f] = @matrix
  m = match name {
    "translate" => [1.0, 0.0, 0.0, 1.0, n[0], n[1]]
    "scale" => [n[0], 0.0, 0.0, n[1], 0.0, 0.0]
    else => [n[0], n[1], n[2], n[3], n[4], n[5]]
  }

  @matrix = [
    a * m[0] + c * m[1],
    b * m[0] + d * m[1],
    a * m[2] + c * m[3],
    b * m[2] + d * m[3],
    a * m[4] + c * m[5] + e,
    b * m[4] + d * m[5] + f,
  ]
}

fn Pen.mark(self, points: [F64]) -> Text {
  [a, b, c, d, e, f] = @matrix
  corners = points.chunks(2).map(p => (a * p[0] + c * p[1] + e, b * p[0] + d * p[1] + f))

  // A stroke is drawn by a round nib, which the transform makes into this ellipse.
  width = if @stroke == "none" { 0.0 } else { @width }
  nib = [a * a + c * c, a * b + c * d, b * b + d * d].map(term => term * width * width + 0.0)
  "{corners} {@fill} {@stroke} {nib} {@layers}"
}
