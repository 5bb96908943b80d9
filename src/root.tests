// What a drawing's root rules out for all that's in it.
import ./model/artist
import ./model/outline
import ./model/painter
import ./svg
import ./untangle { untangle }

// The reason for each group and use, if the drawing comes out as it went in.
fn reasons_if_kept(source: Str, is_deep: Bool) -> List<Text>? {
  outcome = untangle(source, is_deep)
  if on_one_line(outcome.drawing) != source { return none }
  outcome.report.kept.map(each => each.reason.explain())
}

fn on_one_line(drawing: Str) -> Text { drawing.lines().map(line => line.trim()).join("") }

const filtered = `<svg viewBox="0 0 160 160" filter="url(#f)">`
  + `<filter id="f"><feOffset dx="20" dy="20"/></filter>`

test "a filter on the root keeps a turned disc as it is" {
  source = filtered + `<g transform="rotate(45 80 80)"><circle cx="80" cy="80" r="40"/></g></svg>`
  expect reasons_if_kept(source, is_deep: each(false, true)) == [
    "the drawing's root has a filter, and its bounding box could change, "
      + "since <g> on line 1 has a transform that tilts",
  ]
}

test "so does a mask, and it keeps the groups that don't tilt too" {
  source = `<svg viewBox="0 0 160 160" mask="url(#m)">`
    + `<mask id="m" maskContentUnits="objectBoundingBox"><rect width="0.5" height="0.4" fill="white"/></mask>`
    + `<g fill="red"><circle cx="80" cy="80" r="40" transform="rotate(45 80 80)"/></g></svg>`
  expect reasons_if_kept(source, is_deep: each(false, true)) == [
    "the drawing's root has a mask, and its bounding box could change, "
      + "since <circle> on line 1 has a transform that tilts",
  ]
}

test "if nothing tilts, a filtered drawing is untangled" {
  source =
    filtered + `<g transform="translate(80 80) scale(2)"><circle cx="0" cy="0" r="20"/></g></svg>`
  outcome = untangle(source, is_deep: each(false, true))
  expect on_one_line(outcome.drawing) == filtered + `<circle cx="80" cy="80" r="40"/></svg>`
  expect outcome.report.format() == "groups: 1 -> 0, uses: 0 -> 0"
}

// The root has the effect, as an attribute, in its style or by a class.
fn check_effect_on_root(seed: Int) {
  (attribute, definition) = artist.effect(seed)
  declaration = attribute.replace("=", ":").replace("\"", "")
  contents = "{artist.sketch(seed)}{definition}<style>.root\{{declaration}\}</style>"
  as_group = untangle("<svg><g {attribute}>{contents}</g></svg>", is_deep: true)
  is_held = as_group.report.kept[0].reason is :bounding_box(_, _)

  for spelling in [attribute, "style=\"{declaration}\"", `class="root"`] {
    source = "<svg {spelling}>{contents}</svg>"
    for is_deep in [false, true] {
      outcome = untangle(source, is_deep)
      (before, after) = (painter.painting(source), painter.painting(outcome.drawing))
      expect painter.difference(before, after, outline.rounding) is none

      if is_held {
        expect outcome.drawing == svg.write(svg.parse(source))
        expect outcome.report.kept.all(each => each.reason.explain().contains("bounding box"))
      } else {
        plain = untangle("<svg>{contents}</svg>", is_deep)
        expect outcome.drawing.replace("<svg {spelling}>", "<svg>") == plain.drawing
        expect outcome.report == plain.report
      }
    }
  }
}

test "a root with an effect paints the same, and is held just where a group would be" (seed: u32) {
  check_effect_on_root(seed)
}

test "so are five hundred that are always tried" { check_effect_on_root(each(0..500)) }

const far_away =
  "the drawing is far from the origin, so viewers could round its shapes out of place"

test "a plan in map coordinates is kept as it is" {
  source = `<svg viewBox="500000 5400000 4 4"><g transform="translate(500000 5400000)">`
    + `<rect y="1.3" width="4" height=".2" fill="red"/><rect y="1.7" width="4" height=".2" fill="blue"/>`
    + "</g></svg>"
  expect reasons_if_kept(source, is_deep: each(false, true)) == [far_away]
}

test "a drawing that's just 1,000 times its shorter side from the origin is untangled" {
  root = `<svg viewBox="-4000 4000 8 4">`
  outcome = untangle(
    root + `<g transform="translate(-4000 4000)"><circle cx="2" cy="1.5" r="1"/></g></svg>`
  )
  expect on_one_line(outcome.drawing) == root + `<circle cx="-3998" cy="4001.5" r="1"/></svg>`
  expect outcome.report.format() == "groups: 1 -> 0, uses: 0 -> 0"
}
