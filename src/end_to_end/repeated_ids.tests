// Which repeated ids are made unique, which are left, and when the drawing is refused.
import /src/model/links
import /src/model/outline
import /src/model/painter
import /src/svg
import /src/untangle { Outcome, untangle }
import ./helpers { drawn, outcome }

test "repeated and missing ids are reported" {
  body = `<mask id="a"/><mask id="a"/><path mask="url(#a)" fill="url(#b)"/>`
  expect drawn(body) == `<mask id="a"/><mask/><path mask="url(#a)" fill="url(#b)"/>`
  expect outcome(body).report.format().lines() == [
    `warning: several elements had the id "a", and only the first keeps it`,
    "warning: #b is referenced, but the original has no such id",
    "groups: 0 -> 0, uses: 0 -> 0",
  ]
}

test "repeated ids are reported in the order in which they're first taken off" {
  body = `<path id="a"/><path id="b"/><path id="b"/><path id="a"/><path aria-owns="a b"/>`
  expect outcome(body).report.repeated_ids.keys() == ["b", "a"]
}

test "an id that only an unknown attribute names is made unique too" {
  (first, rest) = (`<circle id="dot" r="1"/>`, `<rect width="1" height="1" data-next="#dot"/>`)
  body = first + `<circle id="dot" cx="5" r="2"/>` + rest
  expect drawn(body) == first + `<circle cx="5" r="2"/>` + rest
  expect outcome(body).report.repeated_ids.keys() == ["dot"]
}

test "a repeated id that nothing refers to is left alone" {
  body = `<style>#dot{fill:red}</style><circle id="dot" r="1"/><circle id="x" r="2"/><circle id="x" r="3"/>`
  expect drawn(body) == body
  expect outcome(body).report.format() == "groups: 0 -> 0, uses: 0 -> 0"
}

// What may come before a drawing's shapes, when it has no rules but plain class rules.
const plain_heads: List<Text> = [
  `<svg>`,
  `<svg><style>.a{fill:red}</style>`,
  `<svg><script/>`,
  `<svg stroke-width="1em">`,
  `<svg><set attributeName="stroke" to="red"/>`,
  `<svg><style xmlns="editor"/>`,
]

// Each of these has other rules, or may get them from another file. None names an id.
const styled_heads: List<Text> = [
  `<svg><style>[id]{fill:red}</style>`,
  `<svg><style>text{fill:red}</style><style>.a{fill:red}</style>`,
  `<svg><script/><style>[id]{fill:red}</style>`,
  `<svg><set attributeName="stroke" to="red"/><style>[id]{fill:red}</style>`,
  `<svg><style>@import "a.css";</style>`,
  `<?xml-stylesheet href="a.css"?><svg>`,
  `<svg><link xmlns="http://www.w3.org/1999/xhtml" rel="stylesheet" href="a.css"/>`,
  `<svg><include xmlns="http://www.w3.org/2001/XInclude" href="styles.svg"/>`,
]

// The id is on lines 2, 4 and so on, each time in another kind of place.
fn with_namesakes(head: Str, id: Str, count: Int) -> Text {
  shapes = [
    "<circle id='{id}' r='1'/>",
    "<g opacity='.5'><circle id='{id}' r='2'/></g>",
    "<defs><circle id='{id}' r='3'/></defs>",
  ]

  declared = head.replace("<svg", "<svg xmlns:xlink='{svg.xlink_namespace}'")
  "{declared}\n{shapes[..count].join("\n\n")}</svg>"
}

fn check_refused(head: Str, id: Str) {
  message = "the id \"{id}\" is on lines 2 and 4, and a stylesheet may depend on it, so rename one"
  for count in [2, 3] {
    source = with_namesakes(head, id, count)
    expect untangle(source) fails svg.InvalidDrawing { message: said } and said == message
  }
}

// `left` is how many of the `count` elements should still have the id.
fn check_accepted(head: Str, id: Str, count: Int, left: Int) {
  source = with_namesakes(head, id, count)
  Outcome { drawing, report: summary } = untangle(source)
  expect painter.difference(painter.painting(source), painter.painting(drawing), outline.rounding)
    is none
  expect drawing.count(" id=\"{id}\"") == left
  expect summary.repeated_ids.has(id) == (left < count)
}

test "however a repeated id is referenced, it's refused if a stylesheet may depend on it" {
  head = styled_heads[each(0..styled_heads.size)]
  for reference in links.to_plain_id + links.unknown_forms {
    check_accepted(head + reference, "n1", 1, left: 1)
    check_refused(head + reference, "n1")
  }
}

test "with only class rules, the first element keeps a repeated id, and the picture is the same" {
  head = plain_heads[each(0..plain_heads.size)]
  for reference in links.to_plain_id + links.unknown_forms {
    check_accepted(head + reference, "n1", 3, left: 1)
  }
}

test "a rule refers to each id in its selector" {
  rest = each("", ".b", ":hover", "[r]", ">g", "+g", "~g", " g", ",g", "#n2", "/**/")
  for start in ["", "circle", "g>", `@media print{`] {
    check_refused("<svg><style>{start}#n1{rest}\{fill:red\}</style>", "n1")
  }

  check_refused(`<svg><style>:not(#n\31\.é.b){fill:red}</style>`, "n1.é")
}

test "whatever the stylesheet, an id that's only like a color or another id stays repeated" {
  (other, id) = each(
    ("", "n1"),
    (`<path fill="#fade"/>`, "fade"),
    (`<style>#fade{fill:red}</style>`, "fade"),
    (`<style>#n12{fill:red} #n1-b{fill:red}</style>`, "n1"),
    (`<style>.a{fill:url(#n1.b)} .b{fill:red}</style>`, "n1"),
  )

  for head in plain_heads + styled_heads { check_accepted(head + other, id, 3, left: 3) }
}
