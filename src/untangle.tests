import random { Rng }
import ./end_to_end/helpers { drawn, nested, outcome, reasons, tower }
import ./model/artist
import ./model/links
import ./model/outline
import ./model/painter
import ./model/pen { Pen }
import ./model/steps as triangles { Name, Step, Tag, Trait }

test "nested groups dissolve into their shapes, in order" {
  expect drawn(
    `<g transform="translate(10)" fill="red"><line/><!--c--><g style="stroke:tan">`
      + nested
      + `</g><g/></g>`
  )
    == `<line x1="10" y1="0" x2="10" y2="0" fill="red"/><!--c-->`
      + `<path d="M12 2 L14 2" fill="red" stroke="tan" stroke-width="2"/>`
}

test "a group with an effect or an unsupported feature stays intact, and is reported" {
  (attribute, reason) = each(
    (`opacity=".5"`, "it has opacity"),
    (`style="opacity:.5;clip-path:url(#c)"`, "it has opacity and clipping"),
    (`mask="url(#m)"`, "it has a mask"),
    (`filter="url(#f)"`, "it has a filter"),
    (`style="mix-blend-mode:multiply"`, "it has its own blending"),
    (`display="none"`, "it has display: none"),
    (`style="isolation:isolate"`, "it has its own blending"),
    (`vector-effect="non-scaling-stroke"`, "it has a vector effect"),
    (
      `style="opacity:.5 !important"`,
      "it has an unsupported feature (CSS that's malformed or !important)",
    ),
    (`transform-origin="center"`, "it has an unsupported feature (transform-origin: center)"),
  )

  body = "<g {attribute}>{nested}</g>"
  expect drawn(body) == body
  expect reasons(body) == [reason, "it's inside <g> on line 1, which stays intact"]
}

test "an intact group, text and a gradient's shape take a transform as an attribute" {
  expect drawn(
    `<g transform="scale(2)" font-size="9"><g opacity="0"/><text>a</text><line stroke="url(#a)"/></g>`
  )
    == `<g opacity="0" font-size="9" transform="scale(2 2)"/>`
      + `<text font-size="9" transform="scale(2 2)">a</text>`
      + `<line stroke="url(#a)" font-size="9" transform="scale(2 2)"/>`
}

test "so does a shape with anything else that's measured in its old coordinates" {
  attribute = each(
    `clip-path="url(#a)"`,
    `filter="blur(1em)"`,
    `pathLength="1"`,
    `xmlns:sodipodi="s" sodipodi:type="star"`,
  )

  expect drawn("<g transform='scale(2)' font-size='9'><path d='m1 1' {attribute}/></g>")
    == "<path d=\"m1 1\" {attribute} font-size=\"9\" transform=\"scale(2 2)\"/>"
}

test "uneven scaling stays outside a stroked shape" {
  body = `<g transform="scale(2,1)" stroke="red"><path id="p" d="m1 1h1"/></g>`
  expect drawn("<g>{body}</g>") == body
  expect reasons(body)
    == [`its uneven scaling can't be folded into the stroked <path id="p"> on line 1`]

  shape = `<path transform="skewX(9)" d="m1 1h1"/>`
  expect untangle("<svg stroke='red'>{shape}</svg>").drawing.contains(shape)
}

fn transformed(transform: Str, contents: Str) -> Text {
  "<g transform=\"{transform}\">{contents}</g>"
}

const stroked_line = `<line x2="5" stroke="red"/>`

test "stretches that cancel leave no group" {
  expect drawn(transformed("scale(2 1)", transformed("scale(0.5 1)", stroked_line))) == stroked_line

  line = `<line x1="1" y1="2" x2="5" y2="2" stroke="red" stroke-width="3"/>`
  body = transformed("scale(4 1)", transformed("scale(0.5 2)", line))
  expect drawn(body) == `<line stroke="red" stroke-width="6" x1="2" y1="4" x2="10" y2="4"/>`
  expect outcome(body).report.format() == "groups: 2 -> 0, uses: 0 -> 0"
}

test "a kept group cancels nothing, and neither does a shape's own transform" {
  contents = each(
    transformed("scale(0.5 1)", stroked_line) + `<line y2="5" stroke="blue"/>`,
    `<line x2="5" stroke="red" transform="scale(0.5 1)"/>`,
  )

  body = transformed("scale(2 1)", contents)
  expect drawn(body) == body
}

test "a stretch that's nearly cancelled, or stretched again, keeps the innermost group" {
  inner = "<g id='a' transform='scale(0.5 1)'>{stroked_line}</g>"
  expect drawn(transformed("scale(2.00000001 1)", inner))
    == "<g id=\"a\" transform=\"scale(1.000000005 1)\">{stroked_line}</g>"
  expect drawn(transformed("scale(3 1)", transformed("scale(2 1)", inner)))
    == "<g id=\"a\" transform=\"scale(3 1)\">{stroked_line}</g>"
}

test "a group whose stretch is cancelled may still be kept for another reason" {
  body = transformed("scale(2 1)", transformed("scale(0.5 1)", stroked_line + "<switch/>"))
  expect drawn(body) == "<g>{stroked_line}<switch/></g>"
  expect reasons(body)
    == ["it holds <switch> on line 1, which is unsupported (that kind of element)"]
}

test "classes are followed, and overridden where a stroke is scaled" {
  sheet = `<style>.a{fill:red}.b{stroke:tan;stroke-width:3}.c{opacity:.5}</style>`
  expect drawn(
    sheet + `<g class="a" transform="scale(2)"><path class="b" d="M0 0h1"/></g><g class="c"/>`
  ) == sheet + `<path class="b" d="M0 0 L2 0" fill="red" style="stroke-width:6"/><g class="c"/>`
}

test "icons that each bring a rule for the same class keep their rules" {
  (red, blue) = (
    `<style>.cls-1{fill:none;stroke:red}</style>`,
    `<style>.cls-1{stroke:blue;stroke-width:2}</style>`,
  )

  line = `<path class="cls-1" d="M0 0h9"/>`
  body = transformed("translate(1 5)", red + line)
    + transformed("translate(11 5)", blue + line)
    + transformed("translate(21 5)", red + line)
  expect drawn(body)
    == red
      + `<path class="cls-1" d="M1 5 L10 5"/>`
      + blue
      + `<path class="cls-1" d="M11 5 L20 5"/>`
      + red
      + `<path class="cls-1" d="M21 5 L30 5"/>`
  expect outcome(body).report.format() == "groups: 3 -> 0, uses: 0 -> 0"
}

test "a kept group keeps the opacity in its style attribute" {
  rect = `<rect width="4" height="4"/>`
  body = "<g fill='red'><g style='opacity:.5;fill:inherit'>{rect}</g></g>"
  expect drawn(body) == "<g style=\"opacity:.5;fill:red\">{rect}</g>"
  expect reasons(body) == ["it has opacity"]
}

test "a shape keeps its blending when its stroke is scaled" {
  line = `<line x2="5" style="mix-blend-mode:multiply;stroke:red;stroke-width:3"/>`
  expect drawn(transformed("scale(2)", line))
    == `<line style="mix-blend-mode:multiply;stroke:red;stroke-width:6" x1="0" y1="0" x2="10" y2="0"/>`
}

test "whatever is given a style or a transform keeps its other declarations" {
  tag = each("g", "use", "line", "text", "image", "mask")
  declaration = each(
    "opacity:.5",
    "clip-path:url(#a)",
    "mask:url(#a)",
    "filter:blur(1px)",
    "mix-blend-mode:multiply",
    "isolation:isolate",
    "display:none",
    "vector-effect:non-scaling-stroke",
    "fill-opacity:.5",
    "cursor:pointer",
  )

  // The title keeps a group.
  element = "<{tag} style='stroke:inherit;{declaration};stroke-width:3'><title/></{tag}>"
  output = drawn("<g stroke='red' transform='scale(2)'>{element}</g>")
  style = (try output.cut_text("style=\"").1).cut('"').0.split(';').list()
  expect style.size == 3 and style.has(declaration) and style.has("stroke:red")
}

test "a value that a style attribute couldn't hold isn't moved" {
  attribute =
    each(`font-family="'Yahoo!'"`, `fill="url(#a!)"`, `fill="url(#a/*)"`, `fill="url(#a')"`)
  child = `<text style="font-family:inherit;fill:inherit;stroke:inherit"/>`
  body = "<g {attribute} stroke=\"red\">{child}</g>"
  expect drawn(body) == body
}

test "CSS that a viewer reads differently is left as it is" {
  body = each(
    `<g style="fill:url(#a/**/b)"><path/></g>`,
    `<g style="fill:r/**/ed"><path/></g>`,
    `<g transform="scale(2)"><line style="stroke:red;stroke-width:5;font-x:Bob's"/></g>`,
    `<style>.a{font-family:Bob's}.b{fill:red}</style><g class="b"><path/></g>`,
    `<style>.a{fill:rgb(1,2,3}.b{fill:red}</style><g class="b"><path/></g>`,
    `<style>.a{fill:tan}}.b{fill:red}</style><g class="b"><path/></g>`,
  )

  expect drawn(body) == body
}

test "a wide-gamut color keeps the fallback that other viewers paint" {
  paint = `fill="red" style="fill:color(display-p3 1 0 0)"`
  expect drawn("<g {paint}>{nested}</g>") == "<g {paint}><path d=\"M2 2 L4 2\"/></g>"
  expect reasons("<g {paint}/>") == ["its fill can't be moved to its contents"]

  // A shape can keep both, so it doesn't hold up its group.
  expect drawn("<g transform='scale(2)' fill='tan'><path {paint} d='m1 1'/></g>")
    == "<path {paint} d=\"M2 2\"/>"
}

test "a paint that a viewer may pass over keeps the one that it would inherit" {
  paint = each("oklch(.6 .2 30)", "rgb(100%,0,0)", "url(#a b)")
  body = "<g fill=\"red\"><path fill=\"{paint}\"/></g>"
  expect drawn(body) == body
}

test "definitions keep what they inherited, and take no transform" {
  expect drawn(`<g transform="scale(2)" fill="red" color="tan"><mask x="1"/><linearGradient/></g>`)
    == `<mask x="1" fill="red" color="tan"/><linearGradient color="tan"/>`
}

test "a definition's CSS variable keeps its name" {
  rect = `<rect fill="var(--Ink)"/>`
  expect drawn("<g fill='red'><mask style='--Ink:white;fill:inherit'>{rect}</mask></g>")
    == "<mask style=\"--Ink:white;fill:red\">{rect}</mask>"
}

test "a gradient keeps the font that its ems refer to" {
  expect drawn(`<g font-size="9"><linearGradient x2="1em"/></g>`)
    == `<linearGradient x2="1em" font-size="9"/>`
}

test "so does a shape that a gradient paints, though another drops it" {
  body = `<g font-size="9"><line/></g>`
  expect untangle("<svg stroke='url(#a)'>{body}</svg>").drawing.contains(`<line font-size="9"/>`)
  expect drawn(body) == "<line/>"
}

test "what's referenced from elsewhere doesn't change" {
  clip = `<clipPath><use href="#a"/></clipPath>`
  shape = `<g transform="scale(2)"><path id="a" d="m1 1h1"/></g>` + clip
  expect drawn(shape) == shape
  expect reasons(shape) == [
    `its transform and styles would also change <path id="a"> on line 1 where that's referenced`,
    "it's inside <clipPath> on line 1, which stays intact",
  ]
  expect reasons(`<g id="a"/>` + clip)
    == ["its id is still referenced", "it's inside <clipPath> on line 1, which stays intact"]
}

test "a title or an unknown element keeps its group, whose other contents are untangled" {
  expect drawn("<g><title>Eye</title>{nested}</g>")
    == `<g><title>Eye</title><path d="M2 2 L4 2"/></g>`
  expect reasons("<g><title>Eye</title></g>") == ["its <title> can't be moved to its contents"]
  expect reasons("<g><switch><g/></switch>{nested}</g>") == [
    "it holds <switch> on line 1, which is unsupported (that kind of element)",
    "it's inside <switch> on line 1, which stays intact",
  ]
}

test "a script leaves the whole drawing as it is" {
  expect drawn("<script/>{nested}") == "<script/>{nested}"
  expect reasons("<script/>{nested}")
    == ["the drawing has a script, which may depend on its structure"]
}

test "an Inkscape path effect isn't taken for a script" {
  effect = `<i:path-effect xmlns:i="inkscape" effect="bspline" only_selected="false"/>`
  expect drawn(effect + nested) == effect + `<path d="M2 2 L4 2"/>`
}

test "an element from outside SVG that a viewer acts on keeps its group" {
  element = each(
    `<rect xmlns="" width="9" height="9"/>`,
    `<include xmlns="http://www.w3.org/2001/XInclude" href="eye.svg"/>`,
    `<link xmlns="http://www.w3.org/1999/xhtml" rel="Stylesheet" href="a.css"/>`,
  )

  body = "<g transform=\"scale(2)\">{element}</g>"
  expect drawn(body) == body
}

test "a stylesheet that's named inside the root leaves the drawing as it is" {
  body = `<?xml-stylesheet type="text/css" href="a.css"?>` + nested
  expect drawn(body) == body
}

test "prefixes are followed and kept" {
  source = "<s:svg xmlns:s='{svg.namespace}'><s:g transform='skewX(45)'><s:rect width='1' height='1'/></s:g></s:svg>"
  expect untangle(source).drawing.lines()[1] == `  <s:path d="M0 0 L1 0 L2 1 L1 1 Z"/>`
}

test "repeated and missing ids are reported" {
  body = `<mask id="a"/><mask id="a"/><path mask="url(#a)" fill="url(#b)"/>`
  expect drawn(body) == `<mask id="a"/><mask/><path mask="url(#a)" fill="url(#b)"/>`
  expect outcome(body).report.format().lines() == [
    `warning: several elements had the id "a", and only the first keeps it`,
    "warning: #b is referenced, but the original has no such id",
    "groups: 0 -> 0, uses: 0 -> 0",
  ]
}

test "an id that only an unknown attribute names is made unique too" {
  (first, rest) = (`<circle id="dot" r="1"/>`, `<rect width="1" height="1" data-next="#dot"/>`)
  body = first + `<circle id="dot" cx="5" r="2"/>` + rest
  expect drawn(body) == first + `<circle cx="5" r="2"/>` + rest
  expect outcome(body).report.repeated_ids.keys() == ["dot"]
}

test "a repeated id that nothing refers to is left alone" {
  body = `<style>#dot{fill:red}</style><circle id="dot" r="1"/><circle id="x" r="2"/><circle id="x" r="3"/>`
  expect drawn(body) == body
  expect outcome(body).report.format() == "groups: 0 -> 0, uses: 0 -> 0"
}

// What may come before a drawing's shapes, when it has no rules but plain class rules.
const plain_heads: List<Text> = [
  `<svg>`,
  `<svg><style>.a{fill:red}</style>`,
  `<svg><script/>`,
  `<svg stroke-width="1em">`,
  `<svg><set attributeName="stroke" to="red"/>`,
  `<svg><style xmlns="editor"/>`,
]

// Each of these has other rules, or may get them from another file. None names an id.
const styled_heads: List<Text> = [
  `<svg><style>[id]{fill:red}</style>`,
  `<svg><style>text{fill:red}</style><style>.a{fill:red}</style>`,
  `<svg><script/><style>[id]{fill:red}</style>`,
  `<svg><set attributeName="stroke" to="red"/><style>[id]{fill:red}</style>`,
  `<svg><style>@import "a.css";</style>`,
  `<?xml-stylesheet href="a.css"?><svg>`,
  `<svg><link xmlns="http://www.w3.org/1999/xhtml" rel="stylesheet" href="a.css"/>`,
  `<svg><include xmlns="http://www.w3.org/2001/XInclude" href="styles.svg"/>`,
]

// The id is on lines 2, 4 and so on, each time in another kind of place.
fn with_namesakes(head: Str, id: Str, count: Int) -> Text {
  shapes = [
    "<circle id='{id}' r='1'/>",
    "<g opacity='.5'><circle id='{id}' r='2'/></g>",
    "<defs><circle id='{id}' r='3'/></defs>",
  ]

  declared = head.replace("<svg", "<svg xmlns:xlink='{svg.xlink_namespace}'")
  "{declared}\n{shapes[..count].join("\n\n")}</svg>"
}

fn check_refused(head: Str, id: Str) {
  message = "the id \"{id}\" is on lines 2 and 4, and a stylesheet may depend on it, so rename one"
  for count in [2, 3] {
    source = with_namesakes(head, id, count)
    expect untangle(source) fails svg.InvalidDrawing { message: said } and said == message
  }
}

// `left` is how many of the `count` elements should still have the id.
fn check_accepted(head: Str, id: Str, count: Int, left: Int) {
  source = with_namesakes(head, id, count)
  Outcome { drawing, report: summary } = untangle(source)
  expect painter.difference(painter.painting(source), painter.painting(drawing), outline.rounding)
    is none
  expect drawing.count(" id=\"{id}\"") == left
  expect summary.repeated_ids.has(id) == (left < count)
}

test "however a repeated id is referenced, it's refused if a stylesheet may depend on it" {
  head = styled_heads[each(0..styled_heads.size)]
  for reference in links.to_plain_id + links.unknown_forms {
    check_accepted(head + reference, "n1", 1, left: 1)
    check_refused(head + reference, "n1")
  }
}

test "with no such stylesheet, the first element keeps it and the drawing looks the same" {
  head = plain_heads[each(0..plain_heads.size)]
  for reference in links.to_plain_id + links.unknown_forms {
    check_accepted(head + reference, "n1", 3, left: 1)
  }
}

test "a rule refers to each id in its selector" {
  rest = each("", ".b", ":hover", "[r]", ">g", "+g", "~g", " g", ",g", "#n2", "/**/")
  for start in ["", "circle", "g>", `@media print{`] {
    check_refused("<svg><style>{start}#n1{rest}\{fill:red\}</style>", "n1")
  }

  check_refused(`<svg><style>:not(#n\31\.é.b){fill:red}</style>`, "n1.é")
}

test "whatever the stylesheet, an id that's only like a color or another id stays repeated" {
  (other, id) = each(
    ("", "n1"),
    (`<path fill="#fade"/>`, "fade"),
    (`<style>#fade{fill:red}</style>`, "fade"),
    (`<style>#n12{fill:red} #n1-b{fill:red}</style>`, "n1"),
    (`<style>.a{fill:url(#n1.b)} .b{fill:red}</style>`, "n1"),
  )

  for head in plain_heads + styled_heads { check_accepted(head + other, id, 3, left: 3) }
}

// The reference comes in a group that's dissolved, and each target has a namesake.
fn check_reference(reference: Str, id: Str) {
  for target in links.targets(id) {
    expect not drawn(target).contains("id=\"{id}\"")
    Outcome { drawing, report: summary } = outcome("<g>{reference}</g>{target}<path id='{id}'/>")
    expect drawing.count("id=\"{id}\"") == 1
    expect summary.repeated_ids.keys() == ["{id}"] and summary.dangling_ids.is_empty()
  }
}

test "each form of reference keeps its target, exactly once" {
  check_reference(links.to_plain_id[each(0..links.to_plain_id.size)], "n1")
}

test "so does one that has to quote or escape the id" {
  check_reference(links.to_odd_id[each(0..links.to_odd_id.size)], "n1.(é")
}

test "a reference in a form that isn't known keeps its target too" {
  (reference, id) = each(
    (`<path data-target="#n1"/>`, "n1"),
    (`<metadata><about xmlns="notes" resource="#n0;#n1"/></metadata>`, "n1"),
    (`<path style="fill:u\72l(#n1)"/>`, "n1"),
    (`<style>.b{fill:src("#n1")}</style>`, "n1"),
    (`<use href="this-file.svg#n1"/>`, "n1"),
    (`<use href="#n%31"/>`, "n%31"),
  )

  for target in links.targets(id) { expect drawn(reference + target).count("id=\"{id}\"") == 1 }
}

test "a color isn't taken for a reference" {
  expect drawn(`<g id="fade"><path fill="#fade"/></g>`) == `<path fill="#fade"/>`
}

test "an id that could be a color is kept if a file's name comes before it" {
  body = `<g id="face"/><a href="logo.svg#face"/>`
  expect drawn(body) == body
}

test "a link keeps its target, whatever the id looks like" {
  id = each("bed", "face", "100", "facade", "20270108")
  reference = links.to_plain_id[each(0..links.to_plain_id.size)].replace("n1", id)
  linked = reference.replace("#{id}", each("#{id}", "logo.svg#{id}"))
  for target in links.targets(id) { expect drawn(linked + target).count("id=\"{id}\"") == 1 }
}

test "an id with a space, a bracket or an escape is kept if a file's name comes before it" {
  leaves = `<g id="Leaf 1"><rect width="9" height="9"/></g>`
    + `<g id="Leaf(2)"><rect y="10" width="9" height="9"/></g>`
    + `<g id="café"><rect y="20" width="9" height="9"/></g>`
  stem = `<rect y="30" width="9" height="9"/>`
  uses = `<use href="logo.svg#Leaf 1" x="20"/><use href="logo.svg#Leaf(2)" x="20"/>`
    + `<use href="logo.svg#caf%C3%A9" x="20"/>`
  body = "{leaves}<g id='Stem 1'>{stem}</g>{uses}"
  expect drawn(body) == leaves + stem + uses
  expect outcome(body).report.format().ends_with("groups: 4 -> 3, uses: 3 -> 3")
}

fn check_through_files(id: Str) {
  for file in [""] + links.file_names {
    for reference in links.to_any_id(id, file) { check_reference(reference, id) }
  }
}

type IdPieces = List<links.IdPiece> where 1 <= it.size <= 4

test "any id is kept exactly once, whether or not its link has a file's name" (pieces: IdPieces) {
  check_through_files(pieces.map(piece => piece.text).join(""))
}

test "so is each that's always tried" { check_through_files(each(links.IdPiece.all).text) }

test "so is the target of each form of reference that has a #" {
  file = links.file_names[each(0..links.file_names.size)]
  for reference in links.to_plain_id { check_reference(reference.replace("#", "{file}#"), "n1") }
  for reference in links.to_odd_id { check_reference(reference.replace("#", "{file}#"), "n1.(é") }
}

test "a link to an id that this file doesn't have gets no warning, if it names a file" {
  for reference in links.to_any_id("Leaf 1", "other.svg") {
    expect outcome(reference).report.dangling_ids.is_empty()
  }
}

test "an id can't add a line to the report" {
  expect outcome(`<g id="a&#10;b" opacity="0"/>`).report.format().lines().size == 2
}

test "a reused shape is copied without its id, and inherits from where it's used" {
  expect drawn(
    `<g fill="red"><path id="a" d="M0 0"/></g><use xlink:href="#a" x="1" transform="scale(2)" fill="tan"/>`
  ) == `<path id="a" d="M0 0" fill="red"/><path d="M2 0" fill="tan"/>`
}

test "references to groups and to other references are resolved" {
  expect drawn(`<use href="#b" y="2"/><g id="a"><path d="M0 0"/></g><use id="b" href="#a" x="1"/>`)
    == `<path d="M1 2"/><path d="M0 0"/><path d="M1 0"/>`
}

test "one reference that stays protects its target, while the others are resolved" {
  stays = `<g transform="scale(2)"><path id="a" d="m1 1"/></g><use href="#a" opacity=".5"/>`
  expect drawn(stays + `<use href="#a" x="1"/>`) == stays + `<path d="M2 1"/>`
}

test "a reference that can't be resolved stays, and is reported" {
  viewport = "its target is a symbol that may clip or resize its contents"
  (rest, reason) = each(
    ("", "its target isn't in this file"),
    (`<g id="a"><use href="#a"/></g>`, "its references go round in a circle"),
    (`<symbol id="a"/>`, viewport),
    (`<symbol id="a" overflow="visible" viewBox="0 0 1 1"/>`, viewport),
    (`<symbol id="a" overflow="visible" transform="scale(2)"/>`, viewport),
    (`<symbol id="a" overflow="visible" display="none"/>`, viewport),
    (`<symbol id="a" overflow="visible" style="overflow:hidden"/>`, viewport),
    (`<symbol id="a" overflow="visible" style="overflow:hidden !important"/>`, viewport),
    (`<path id="a" fill="context-fill"/>`, "its target has an unsupported feature"),
    (`<path id="a"/><set href="#a"/>`, "its target has an unsupported feature"),
    (`<g xmlns:p="p"><path id="a" p:q=""/></g>`, "its target has an unsupported feature"),
    (`<svg id="a"/>`, "its target has an unsupported feature"),
  )

  body = `<use href="#a"/>` + rest
  expect drawn(body) == body and reasons(body)[0] == reason
}

test "so does one that names the root, or whose position depends on the viewer" {
  expect untangle(`<svg id="a"><use href="#a"/></svg>`).report.kept[0].reason
    == :unresolved(:circular)
  body = `<path id="a"/><use href="#a" x="10%"/>`
  expect drawn(body) == body
  expect reasons(body) == ["it has an unsupported feature (a position that isn't in user units)"]
}

test "so does one that would change how its copy or its title is read" {
  reference = each(
    `<use href="#a" xml:space="preserve"/>`,
    `<use xmlns:l="http://www.w3.org/1999/xlink" l:href="#a"><title l:role="r"/></use>`,
  )

  body = `<text id="a">a   b</text>` + reference
  expect drawn(body) == body
}

test "a reference may declare the prefix of its own link" {
  expect drawn("<defs><path id='a'/></defs><use xmlns:l='{svg.xlink_namespace}' l:href='#a'/>")
    == "<path/>"
}

// Each element that has a data-step, with the namespaces and the xml: settings that it's read in.
fn readings(element: Element, outer: Text = "") -> Set<Text> {
  settings = outer
    + element.attributes
      .filter(each => each.name.starts_with("xml:"))
      .map(each => "{each}")
      .join("")
  var found = Set<Text>()
  if element.get("data-step") is some(step) {
    namespaces =
      element.attributes.filter_map(each => if each.name.has(':') { "{each}" } else { none })
    found.add("{step} {element.namespace} {namespaces} {settings}")
  }

  for child in element.children {
    if child is :element(inner) { found.add_all(readings(inner, settings)) }
  }

  found
}

test "wherever a scope is set, each element and each copy is read as it was" {
  scope = each(
    `xml:space="preserve"`,
    `xml:lang="tr"`,
    `xmlns="other"`,
    `xmlns:p="other"`,
    "xmlns:p='{svg.xlink_namespace}'",
  )
  place = each(0..5)
  at = [0, 1, 2, 3, 4].map(index => if index == place { scope } else { "" })
  source = "<svg xmlns:s='{svg.namespace}' xmlns:p='p'>"
    + "<s:g {at[0]}><s:g id='a' {at[1]}><text data-step='1' p:note=''/></s:g></s:g>"
    + "<s:g {at[2]}><s:use href='#a' {at[3]}><s:title data-step='2' p:note='' {at[4]}/></s:use></s:g></svg>"
  expect readings(svg.parse(untangle(source).drawing).root) == readings(svg.parse(source).root)
}

test "a reference whose size hides its target stays" {
  size = each(`width="0"`, `height="0.0%"`, `width="9" height="-1"`, `width=""`)
  body = "<path id=\"a\"/><use href=\"#a\" {size}/>"
  expect drawn(body) == body and reasons(body) == ["its width or height may hide its target"]
}

test "so does one whose size is what a symbol's percentages refer to" {
  body = `<symbol id="a" overflow="visible"><rect width="50%"/></symbol><use href="#a" width="9"/>`
  expect drawn(body) == body
  expect reasons(body) == ["its target is a symbol that may clip or resize its contents"]
}

test "any other size changes nothing" {
  size = each(`width="100%" height="100%"`, `width="auto"`)
  expect drawn("<symbol id='a' overflow='visible'><path/></symbol><use href='#a' {size}/>")
    == "<path/>"
  expect drawn("<defs><path id='a'/></defs><use href='#a' width='9' height='2mm'/>") == "<path/>"
}

// The use comes first, so that the whole tower is measured in one descent.
fn used_tower(levels: Int, uses_per_level: Int) -> Text {
  `<use href="#n0"/>` + tower(levels, uses_per_level)
}

test "references can't exhaust the memory or the stack" {
  expect reasons(used_tower(80, 10))[0] == "it stands for too many elements to copy"
  expect outcome(used_tower(3000, 1)) fails svg.InvalidDrawing { .. }

  // Each level is loaded as a use, the group that it stands for, and its target.
  expect drawn(used_tower(1364, 1)) == "<path/>"
  expect outcome(used_tower(1365, 1)) fails svg.InvalidDrawing { .. }
}

// Each way for an element to hold a megabyte.
fn heavy_elements() -> List<Text> {
  bulk = "a".repeat(1_000_000)
  [
    "<image href='{bulk}'/>",
    "<text><tspan>{bulk}</tspan></text>",
    "<text><![CDATA[{bulk}]]></text>",
    "<!--{bulk}-->",
    "<{bulk} xmlns='editor'/>",
    "<path data-{bulk}=''/>",
    "<use href='#heavy'/>",
  ]
}

test "however they're spread, copies add at most 100 MB, and the small ones are still made" {
  set_time_limit(120s)
  heavy = heavy_elements()
  target = heavy[each(0..heavy.size)]
  (targets, uses_of_each) = each((1, 150), (3, 50))
  var definitions = "<path id='small'/><g id='heavy'>{heavy[0]}</g>", uses = ""
  for at in 0..targets {
    definitions.add("<g id='n{at}'>{target}</g>")
    uses.add("<g><use href='#n{at}'/></g>".repeat(uses_of_each))
  }

  body = "<defs>{definitions}</defs>{uses}<use href='#small'/>"
  drawing = outcome(body).drawing
  expect drawing.size <= body.size + 100_000_000
  expect drawing.ends_with("<path/>\n</svg>\n")
}

test "a definition goes once all its uses are resolved" {
  glyph = `<defs><g><symbol id="a" overflow="visible"><path d="M0 0"/></symbol></g></defs>`
  expect drawn(glyph + `<use href="#a" x="1"/><use href="#a" x="2"/>`)
    == `<path d="M1 0"/><path d="M2 0"/>`
  expect drawn(used_tower(3, 2)) == "<path/>".repeat(8)
}

test "a definition stays if it was never used, or anything in it is still needed" {
  unused = `<defs><path id="a"/><g id="b"><use href="#a"/></g></defs>`
  expect drawn(unused + `<use href="#a"/>`) == unused + "<path/>"

  with_paint = `<defs><g id="a"><pattern id="p"/><path fill="url(#p)"/></g></defs>`
  expect drawn(with_paint + `<use href="#a"/>`) == with_paint + `<path fill="url(#p)"/>`

  with_style = `<defs><g id="a"><style/><path/></g></defs>`
  expect drawn(with_style + `<use href="#a"/>`) == with_style + "<path/>"
}

test "a spent definition stays whole if it holds one that was never used" {
  logo = `<symbol id="logo" overflow="visible">`
    + `<defs><path id="spare" d="M0 0h9v9z"/><linearGradient id="brand"/></defs>`
    + `<circle cx="9" cy="9" r="9"/></symbol>`
  berry = `<symbol id="berry" overflow="visible"><circle id="dot" cx="30" cy="30" r="2"/></symbol>`
  body = logo + berry + `<use href="#logo"/><use href="#berry"/>`
  expect drawn(body) == logo + `<circle cx="9" cy="9" r="9"/><circle cx="30" cy="30" r="2"/>`
  expect outcome(body).report.format() == "groups: 0 -> 0, uses: 2 -> 0"
}

// Each puts a definition, in place of the %, somewhere inside the target `a`.
const hiding_places: List<Text> = [
  `<symbol id="a" overflow="visible">%<path/></symbol>`,
  `<defs><g id="a"><g><g id="inner">%</g></g><path/></g></defs>`,
  `<defs><g><symbol id="a" overflow="visible"><defs><defs>%</defs></defs><path/></symbol></g></defs>`,
  `<symbol id="a" overflow="visible"><defs><g id="b">%<path/></g></defs><use href="#b"/></symbol>`,
]

test "each kind of unused definition stays, wherever it is, with or without an id" {
  definition = each(
    "<symbol%/>",
    "<linearGradient%/>",
    "<radialGradient%/>",
    "<pattern%/>",
    "<marker%/>",
    "<clipPath%/>",
    "<mask%/>",
    "<filter%/>",
    "<defs><rect%/></defs>",
    "<defs><g%><rect/></g></defs>",
    "<defs><g><text%/></g></defs>",
  ).replace("%", each(` id="spare"`, ""))
  for place in hiding_places {
    holder = place.replace("%", definition)
    expect drawn(holder + `<use href="#a"/>`) == holder + "<path/>"
  }
}

test "a definition still goes if all those in it were used, whatever ids its shapes have" {
  contents = each(
    `<defs/><!--c--><g id="part"><path id="dot"/></g>`,
    `<defs><path id="b"/></defs><use href="#b"/>`,
    `<defs><g id="b"><path id="dot"/></g></defs><use href="#b"/>`,
    `<defs><g><symbol id="b" overflow="visible"><path/></symbol></g></defs><use href="#b"/>`,
  )

  body = "<symbol id='a' overflow='visible'>{contents}</symbol><use href='#a'/>"
  expect drawn(body).replace("<!--c-->", "") == "<path/>"
}

// Nests of definitions and groups, about half of which are used.
data Hoard { rng: Rng, count: Int = 0, uses: Text = "", unused: List<Text> = [] }

fn Hoard.contents(edit self, parent: Str, depth: Int) -> Text {
  var all = ""
  for _ in 0..=@rng.below(2) {
    @count += 1
    id = "n{@count}"
    tags = ["path", "pattern", "mask", "defs", "defs", "symbol", "symbol", "g", "g"]
    tag = tags[@rng.below(if depth > 0 { tags.size } else { 3 })]
    if tag is "path" | "symbol" | "g" and @rng.chance(0.6) {
      @uses.add("<use href='#{id}'/>")
    } else if tag is "pattern" | "mask" | "symbol" or (parent == "defs" and tag != "defs") {
      @unused.push(id)
    }

    inside = if tag == "path" or depth == 0 { "" } else { @contents(tag, depth - 1) }
    overflow = if tag == "symbol" { "overflow='visible'" } else { "" }
    all.add("<{tag} id='{id}' {overflow}>{inside}</{tag}>")
  }

  all
}

fn check_unused_definitions(seed: Int) {
  var hoard = Hoard { rng: random.new(seed) }
  contents = hoard.contents("svg", 3)
  for is_deep in [false, true] {
    Outcome { drawing, report: summary } = untangle("<svg>{contents}{hoard.uses}</svg>", is_deep)
    for id in hoard.unused { expect drawing.count(" id=\"{id}\"") == 1 }
    expect summary.after.uses == 0
  }
}

test "however they're nested, no unused definition is lost and each use is resolved" (seed: u32) {
  check_unused_definitions(seed)
}

test "nor in a thousand nests that are always tried" { check_unused_definitions(each(0..1000)) }

test "a definition stays if it animates another shape" {
  definition =
    `<defs><g id="a"><defs><set href="#b" attributeName="fill" to="red"/></defs></g></defs>`
  expect drawn(definition + `<use href="#a"/><path id="b"/>`) == definition + `<path id="b"/>`
}

test "whatever acts on the drawing without being linked to is there once, wherever it stood" {
  name = each("style", "font", "font-face", "color-profile", "set", "animateTransform", "discard")
  holder = each("", "defs", "symbol", "pattern", "g")
  element = "<{name} href=\"#b\"/>"
  held = if holder.is_empty() { element } else { "<{holder}>{element}</{holder}>" }
  target = each(
    "<g id='a'>{held}</g>",
    "<defs><g id='a'>{held}</g></defs>",
    "<symbol id='a' overflow='visible'>{held}</symbol>",
  )

  expect drawn(target + `<use href="#a"/><path id="b"/>`).count(element) == 1
}

// Each group and use has an entry, in order, and those that blame uneven scaling are right.
fn check_reasons(drawing: Str, summary: Report) {
  var are_uneven = List<Bool>()
  svg.parse(drawing).root.walk(element => if element.name is "g" | "use" {
    are_uneven.push(Pen {}.inside(element, Map()).is_uneven())
  })

  expect summary.kept.size == are_uneven.size
  for at, entry in summary.kept {
    expect are_uneven[at] or entry.reason is not :uneven_scale(_)
  }
}

fn check_against_model(steps: [Step]) {
  source = triangles.drawing(steps)
  before = painter.painting(source)
  for is_deep in [false, true] {
    Outcome { drawing, report: summary } = untangle(source, is_deep)
    expect painter.painting(drawing) == before
    check_reasons(drawing, summary)
    for name in ["a", "b", "c"] {
      if drawing.contains("#{name}") {
        expect drawing.count("id=\"{name}\"") == min(source.count("id='{name}'"), 1)
      }
    }
  }
}

test "any drawing paints the same, keeps its ids and explains its groups" (steps: List<Step>) {
  // The model paints every way round a circle of references, which on rare inputs is slow.
  set_time_limit(120s)
  check_against_model(steps)
}

test "so does each mix of a group, a shape in it and a reference to either" {
  for outer in Trait.all {
    for inner in Trait.all {
      for reused in Trait.all {
        for target in [Name.a, Name.b] {
          check_against_model([
            :open(Tag { id: :a, traits: [outer] }),
            :shape(Tag { id: :b, traits: [inner] }),
            :close,
            :use(target, Tag { id: none, traits: [reused] }),
          ])
        }
      }
    }
  }
}

fn check_painting(source: Str) {
  before = painter.painting(source)
  for is_deep in [false, true] {
    Outcome { drawing, report: summary } = untangle(source, is_deep)
    expect painter.difference(before, painter.painting(drawing), outline.rounding) is none
    check_reasons(drawing, summary)
  }
}

test "a drawing with every kind of shape, style and definition paints the same" (seed: u32) {
  check_painting(artist.drawing(seed))
}

test "so do a thousand that are always tried" { check_painting(artist.drawing(each(0..1000))) }

// Many pairs of these cancel, and so do some threes.
const stretches: List<Text> = [
  "scale(2 1)",
  "scale(0.5 1)",
  "scale(1 -2)",
  "matrix(0 1 -1 0 1 0)",
  "matrix(1 0 1 1 0 0)",
  "matrix(1 0 -1 1 0 0)",
]

test "in any three nested groups, each reason is true and a second run finds no more to do" {
  set_time_limit(120s)
  neighbor = each(
    "",
    `<line y2="1" stroke="tan"/>`,
    `<polygon points="0 0 1 0 0 1"/>`,
    `<text stroke="tan">a</text>`,
    `<line id="pinned" y2="1"/>`,
    `<image transform="scale(4e11 4e11)"/>`,
    "<title/>",
    "<switch/>",
  )

  (level, is_first) = (each(0..3), each(true, false))
  for choice in 0..stretches.size.pow(3) {
    var body: Text = stroked_line
    for at in 0..3 {
      if at == level {
        body = if is_first { neighbor + body } else { body + neighbor }
      }

      body = transformed(stretches[choice / stretches.size.pow(at) % stretches.size], body)
    }

    source = "<svg>{body}<a href='#pinned'/></svg>"
    check_painting(source)
    once = untangle(source)
    expect untangle(once.drawing).report.after == once.report.after
  }
}

const effects: List<Text> = [
  "",
  `opacity=".5"`,
  `style="mix-blend-mode:multiply"`,
  `clip-path="url(#clip)"`,
  `clip-path="url(#half)"`,
  `mask="url(#veil)"`,
]

const placings: List<Text> = ["translate(3 -5)", "scale(-2 1)", "rotate(37 5 9)"]

fn circle(radius: Int) -> Text { "<circle data-was='circle' r='{radius}'/>" }

test "each mix of effects on a group, a use and its target keeps its order, place and box" {
  (outer, reused, inner) = (each(0..effects.size), each(0..effects.size), each(0..effects.size))
  for choice in 0..placings.size.pow(3) {
    at = [1, 3, 9].map(step => "transform='{placings[choice / step % 3]}'")
    check_painting(
      `<svg><clipPath id="clip"/><clipPath id="half" clipPathUnits="objectBoundingBox"/><mask id="veil"/>`
        + "<defs><g id='a' transform='scale(1 -1)' {effects[inner]}>"
        + "<g {at[0]}>{stroked_line}{circle(4)}</g></g></defs>"
        + "<g fill='red' {at[1]}><g {effects[outer]}><g transform='scale(2 2)'>{circle(1)}"
        + "<use href='#a' x='7' y='-4' {at[2]} {effects[reused]}/></g></g>{circle(2)}</g></svg>"
    )
  }
}

test "damaged input is refused, or gives a drawing that can be read again" (
  position: u16,
  new_byte: u8?,
) {
  var input = concat([
    `<?xml version="1.0"?><!DOCTYPE svg [<!ENTITY e "red">]><svg><style>.a{fill:url(#p)}</style>`,
    `<g id="g" transform="rotate(3 1 1) scale(2)" style="stroke:&e;;stroke-dasharray:1,2">`,
    `<path class="a" d="m1 1a3 4 5 016 7c1 2 3 4 5 6z"/><rect width="3" height="2" rx="1"/>`,
    `<text font-family="'A b'"><![CDATA[a]]>&#233;</text></g><!--c--><use href="#g" x="1"/></svg>`,
  ])

  at = Int(position) % input.size
  if new_byte is some(byte) { input[at] = byte } else { input.truncate(at) }
  drawing = untangle(input, is_deep: each(false, true)).drawing catch _ { return }
  _ = svg.parse(drawing)
}
