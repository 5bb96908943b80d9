// What keeps a whole drawing as it is: above all, its root's effects and where its view is.
import /src/model/artist
import /src/model/outline
import /src/model/painter
import /src/svg
import /src/untangle { untangle }
import ./helpers { on_one_line, tower }

// The reason for each group and use, if the drawing comes out as it went in.
fn reasons_if_kept(source: Str, is_deep: Bool) -> List<Text>? {
  outcome = untangle(source, is_deep)
  if on_one_line(outcome.drawing) != source { return none }
  outcome.report.kept.map(each => each.reason.explain())
}

const filtered = `<svg viewBox="0 0 160 160" filter="url(#f)">`
  + `<filter id="f"><feOffset dx="20" dy="20"/></filter>`

test "a filter on the root keeps a turned disc as it is" {
  source = filtered + `<g transform="rotate(45 80 80)"><circle cx="80" cy="80" r="40"/></g></svg>`
  expect reasons_if_kept(source, is_deep: each(false, true)) == [
    "the drawing's root has a filter, and its bounding box could change, "
      + "since <g> on line 1 has a transform that tilts",
  ]
}

test "a mask on the root keeps a turned disc as it is, and the groups that don't tilt" {
  source = `<svg viewBox="0 0 160 160" mask="url(#m)">`
    + `<mask id="m" maskContentUnits="objectBoundingBox"><rect width="0.5" height="0.4" fill="white"/></mask>`
    + `<g fill="red"><circle cx="80" cy="80" r="40" transform="rotate(45 80 80)"/></g></svg>`
  expect reasons_if_kept(source, is_deep: each(false, true)) == [
    "the drawing's root has a mask, and its bounding box could change, "
      + "since <circle> on line 1 has a transform that tilts",
  ]
}

test "if nothing tilts, a filtered drawing is untangled" {
  source =
    filtered + `<g transform="translate(80 80) scale(2)"><circle cx="0" cy="0" r="20"/></g></svg>`
  outcome = untangle(source, is_deep: each(false, true))
  expect on_one_line(outcome.drawing) == filtered + `<circle cx="80" cy="80" r="40"/></svg>`
  expect outcome.report.format() == "groups: 1 -> 0, uses: 0 -> 0"
}

// The root has the effect, as an attribute, in its style or by a class.
fn check_effect_on_root(seed: Int) {
  (attribute, definition) = artist.effect(seed)
  declaration = attribute.replace("=", ":").replace("\"", "")
  contents = "{artist.sketch(seed)}{definition}<style>.root\{{declaration}\}</style>"
  as_group = untangle("<svg><g {attribute}>{contents}</g></svg>", is_deep: true)
  is_held = as_group.report.kept[0].reason is :bounding_box(_, _)

  for spelling in [attribute, "style=\"{declaration}\"", `class="root"`] {
    source = "<svg {spelling}>{contents}</svg>"
    for is_deep in [false, true] {
      outcome = untangle(source, is_deep)
      (before, after) = (painter.painting(source), painter.painting(outcome.drawing))
      expect painter.difference(before, after, outline.rounding) is none

      if is_held {
        expect outcome.drawing == svg.write(svg.parse(source))
        expect outcome.report.kept.all(each => each.reason.explain().contains("bounding box"))
      } else {
        plain = untangle("<svg>{contents}</svg>", is_deep)
        expect outcome.drawing.replace("<svg {spelling}>", "<svg>") == plain.drawing
        expect outcome.report == plain.report
      }
    }
  }
}

test "a root with an effect paints the same, and is held just where a group would be" (seed: u32) {
  check_effect_on_root(seed)
}

test "five hundred fixed roots with effects paint the same, and are held where a group would be" {
  check_effect_on_root(each(0..500))
}

const far_away =
  "the drawing is far from the origin, so viewers could round its shapes out of place"

test "a plan in map coordinates is kept as it is" {
  source = `<svg viewBox="500000 5400000 4 4"><g transform="translate(500000 5400000)">`
    + `<rect y="1.3" width="4" height=".2" fill="red"/><rect y="1.7" width="4" height=".2" fill="blue"/>`
    + "</g></svg>"
  expect reasons_if_kept(source, is_deep: each(false, true)) == [far_away]
}

test "a drawing that's just 1,000 times its shorter side from the origin is untangled" {
  root = `<svg viewBox="-4000 4000 8 4">`
  outcome = untangle(
    root + `<g transform="translate(-4000 4000)"><circle cx="2" cy="1.5" r="1"/></g></svg>`
  )
  expect on_one_line(outcome.drawing) == root + `<circle cx="-3998" cy="4001.5" r="1"/></svg>`
  expect outcome.report.format() == "groups: 1 -> 0, uses: 0 -> 0"
}

// Where a viewer that reads 32-bit floats puts the outline of each polygon.
fn as_viewed(source: Str) -> List<F64> {
  var document = svg.parse(source)
  document.root.edit_each(
    element => for edit attribute in element.attributes {
      if attribute.name is "points" | "x" | "y" | "transform" {
        attribute.value = with_short_floats(attribute.value)
      }
    }
  )

  painter.painting(svg.write(document)).flat_map(mark => mark.numbers.first() else [])
}

fn with_short_floats(text: Str) -> Text {
  words = text.replace(",", " ").replace("(", "( ").replace(")", " )").words().list()
  words
    .map(word => if word.to_f32() is some(number) { "{F64(number)}" } else { "{word}" })
    .join(" ")
}

// Each way of bringing a small triangle to (x, y).
fn placings(x: F64, y: F64, size: F64) -> List<Text> {
  points = "points='0 {0.3 * size} {0.7 * size} 0 {0.9 * size} {0.6 * size}'"
  moved = "transform='translate({x} {y})'"
  [
    "<g {moved}><polygon {points}/></g>",
    "<polygon {moved} {points}/>",
    "<g {moved}><g transform='scale(0.5 0.5)'><polygon {points}/></g></g>",
    "<g opacity='.5'><g {moved}><polygon {points}/></g></g>",
    "<defs><polygon id='a' {points}/></defs><use href='#a' x='{x}' y='{y}'/>",
    "<symbol id='a' overflow='visible'><polygon {points}/></symbol><use href='#a' {moved}/>",
  ]
}

test "wherever the view is, a viewer sees no shape move by a ten-thousandth of it" {
  size = each(0.03125, 4.0, 1024.0)
  distance = size * each(0.0, 1.0, 1000.0, 1001.0, 4096.0, 1e5, 1.35e6)
  (x, y) = each((1.0, 0.0), (0.0, 1.0), (-1.0, 0.0), (0.0, -1.0), (1.0, -1.0))
  (width, height) = each((size, size), (size * 1e4, size), (size, size * 1e4))
  for body in placings(x * distance, y * distance, size) {
    source = "<svg viewBox='{x * distance} {y * distance} {width} {height}'>{body}</svg>"
    for is_deep in [false, true] {
      (before, after) = (as_viewed(source), as_viewed(untangle(source, is_deep).drawing))
      expect before.size == after.size and not before.is_empty()
      for at, number in before { expect (after[at] - number).abs() <= 1e-4 * size }
    }
  }
}

// Whether the drawing is kept for being far away. If not, its needless group has to go.
fn is_held_far(attributes: Str, contents: Str) -> Bool {
  source = "<svg {attributes}><g><path/></g>{contents}</svg>"
  is_deep = each(false, true)
  reasons = reasons_if_kept(source, is_deep)
  expect reasons is some(all) and all.all(reason => reason == far_away)
    or not on_one_line(untangle(source, is_deep).drawing).contains("<g><path/></g>")
  reasons is not none
}

test "a drawing is far by either coordinate, of either sign, against its shorter side" {
  (view, is_far) = each(
    ("4000.001 0 4 8", true),
    ("0 4000.001 4 8", true),
    ("-4000.001 0 8 4", true),
    (" 0,-4.000001e3 , 8,4 ", true),
    ("4000 -4000 4 4", false),
    ("32300 0 32.3 40", false),  // In floats, 1000 * 32.3 is a little less.
    ("0 0 1e-9 1e9", false),
    // A viewer passes over these.
    ("5000 0 -4 4", false),
    ("5000 0 4", false),
    ("5000 0 4 4px", false),
  )

  expect is_held_far("viewBox=\"{view}\"", `<path transform="scale(2)"/>`) == is_far
}

const far_view = `viewBox="5000 0 4 4"`

test "a far drawing is kept for a transform or a use anywhere, and for nothing else" {
  (contents, is_held) = each(
    (`<g transform="translate(0)"/>`, true),
    (`<defs><text transform="scale(2)"/></defs>`, true),
    (`<path style="transform:scale(2)"/>`, true),
    (`<style>.a{transform:scale(2)}</style><path class="a"/>`, true),
    (`<use href="other.svg#a"/>`, true),
    (`<clipPath><use/></clipPath>`, true),
    ("", false),
    (`<linearGradient gradientTransform="scale(2)"/>`, false),
    (`<use xmlns="editor" transform="scale(2)"/>`, false),
  )

  expect is_held_far(far_view, contents) == is_held
}

test "a far drawing is kept for its root's transform, and only the root's viewBox makes it far" {
  expect is_held_far(far_view + ` transform="scale(2)"`, "")
  expect not is_held_far(`id="a"`, "<svg {far_view}><path transform=\"scale(2)\"/></svg>")
}

test "references that are nested too deep refuse a far drawing only if its root has a box effect" {
  body = `<use href="#n0"/>` + tower(3000, 1)
  is_deep = each(false, true)
  expect untangle("<svg {far_view}>{body}</svg>", is_deep).report.kept[0].reason.explain()
    == far_away
  expect untangle(
    "<svg {far_view} filter='blur(1px)'>{body}</svg>",
    is_deep,
  ) fails svg.InvalidDrawing { .. }
}

test "a far drawing with a script is reported for the script" {
  expect reasons_if_kept("<svg {far_view}><script/><use/></svg>", is_deep: false)
    == ["the drawing has a script, which may depend on its structure"]
}

test "of all that keeps a drawing whole, the report gives the first" {
  depends = "which may depend on its structure"
  ranked: List<(Str, Str, Text)> = [
    ("", `<?xml-stylesheet href="a.css"?>`, "the drawing has an external stylesheet, {depends}"),
    ("", "<script/>", "the drawing has a script, {depends}"),
    (
      "",
      `<include xmlns="http://www.w3.org/2001/XInclude"/>`,
      "the drawing has an included file, {depends}",
    ),
    (
      ` id="a"`,
      `<set href="#a"/>`,
      "the drawing has an unsupported feature on its root (animation), {depends}",
    ),
    (
      "",
      `<style>g{fill:red}</style>`,
      "the drawing has a stylesheet with more than plain class rules, {depends}",
    ),
    (
      ` stroke-width="1em"`,
      "",
      "the drawing has an unsupported feature on its root (stroke-width: 1em), {depends}",
    ),
    (
      ` filter="blur(1px)"`,
      "",
      "the drawing's root has a filter, and its bounding box could change, "
        + "since <g> on line 1 has a transform that tilts",
    ),
    (` viewBox="5000 0 4 4"`, "", far_away),
  ]

  rest = ranked[each(0..ranked.size)..]
  attributes = rest.map(each => each.0).join("")
  contents = rest.map(each => each.1).join("")
  source = "<svg{attributes}><g transform=\"rotate(9)\"/>{contents}</svg>"
  expect reasons_if_kept(source, is_deep: each(false, true)) == [rest[0].2]
}
