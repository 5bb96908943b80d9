// What `--deep` opens, and what it leaves. pictures.tests compares it with the model.
import /src/svg
import ./helpers { drawn, folded, nested, on_one_line, outcome, reasons, tower }

fn totals(body: Str) -> Text {
  outcome(body, is_deep: true).report.format().lines().last()
    else panic("a report ends with its totals")
}

test "a group with effects stays, even around nothing, and its contents are untangled" {
  (attribute, reason) = each(
    (`opacity=".5"`, "it has opacity"),
    (`style="mix-blend-mode:multiply"`, "it has its own blending"),
    (`style="isolation:isolate;opacity:.5"`, "it has its own blending and opacity"),
    (`clip-path="url(#a)"`, "it has clipping"),
    (`mask="url(#a)" filter="blur(1px)"`, "it has a mask and a filter"),
    (`opacity=".5" aria-label="eye"`, "it has opacity"),
  )

  expect drawn("<g {attribute}>{nested}</g>", is_deep: true) == "<g {attribute}>{folded}</g>"
  expect reasons("<g {attribute}>{nested}</g>", is_deep: true) == [reason]
  expect drawn("<g {attribute}><g/></g>", is_deep: true) == "<g {attribute}/>"
}

test "two opened groups are never merged" {
  group = "<g opacity=\".5\">{folded}</g>"
  body = each(group + group, "<g opacity=\".5\">{group}</g>")
  expect drawn(body, is_deep: true) == body
}

test "an opened group takes in the groups around it, at any depth, and keeps its own look" {
  body = `<g transform="translate(10 0)" fill="blue"><g opacity=".5"><g transform="scale(2)">`
    + `<rect x="1" y="1" width="4" height="4"/>`
    + `<g opacity=".5"><g transform="translate(3 3)" fill="red"><circle cx="1" cy="1" r="2"/></g></g>`
    + `<rect x="4" y="4" width="4" height="4"/></g></g></g>`
  expect drawn(body, is_deep: true)
    == `<g opacity=".5" fill="blue" transform="translate(10 0)">`
      + `<rect x="2" y="2" width="8" height="8"/>`
      + `<g opacity=".5" transform="scale(2 2)"><circle cx="4" cy="4" r="2" fill="red"/></g>`
      + `<rect x="8" y="8" width="8" height="8"/></g>`
  expect totals(body) == "groups: 5 -> 2, uses: 0 -> 0"
}

test "a stroke that's inherited through an opened group still counts" {
  start = `<g opacity=".5" stroke="red" stroke-width="2" transform="scale(2 1)">`
  stretched = `<g transform="scale(0.5 1)"><line x1="4" y1="10" x2="4" y2="20"/></g>`
  body =
    start + `<g transform="scale(3)"><line x1="1" y1="1" x2="5" y2="1"/></g>` + stretched + "</g>"
  expect drawn(body, is_deep: true)
    == start + `<line x1="3" y1="3" x2="15" y2="3" stroke-width="6"/>` + stretched + "</g>"
  expect reasons(body, is_deep: true)
    == ["it has opacity", "its uneven scaling can't be folded into the stroked <line> on line 1"]
  expect reasons("<g stroke='red'><g opacity='.5'>{stretched}</g></g>", is_deep: true)
    == reasons(body, is_deep: true)
}

test "a group is opened in a copy too, and in the original once nothing refers to it" {
  expect drawn("<g id='a' opacity='.5'>{nested}</g><use href='#a' x='1'/>", is_deep: true)
    == "<g id=\"a\" opacity=\".5\">{folded}</g>"
      + "<g opacity=\".5\" transform=\"translate(1 0)\">{folded}</g>"
}

test "inside an opened group, uses are resolved and spent definitions go" {
  body = "<g opacity='.5'><defs><g id='a'>{nested}</g></defs><use href='#a'/><use href='#b'/></g>"
  expect drawn(body, is_deep: true) == "<g opacity=\".5\">{folded}<use href=\"#b\"/></g>"
  expect reasons(body, is_deep: true) == ["it has opacity", "its target isn't in this file"]
}

test "a hidden or a referenced group stays intact inside an opened one" {
  intact = `<g display="none" opacity=".5"><g><circle r="1"/></g></g>`
    + `<g id="badge" opacity=".5"><g><circle r="2"/></g></g>`
  label = `<rect width="9" height="9" aria-labelledby="badge"/>`
  body = "<g opacity='.5'><g>{intact}</g></g>{label}"
  expect drawn(body, is_deep: true) == "<g opacity=\".5\">{intact}</g>{label}"
  expect totals(body) == "groups: 6 -> 5, uses: 0 -> 0"
}

test "--deep changes neither the output nor the report of what's intact for more than an effect" {
  faded = "<g opacity=\".5\">{nested}</g>"
  body = each(
    "<g opacity='.5' display='none'>{faded}</g>",
    "<g opacity='.5' vector-effect='non-scaling-stroke'>{faded}</g>",
    "<g opacity='.5' systemLanguage='en'>{faded}</g>",
    "<g opacity='.5'><set/>{faded}</g>",
    "<g opacity='.5' id='a'>{faded}</g><a href='#a'/>",
    "<clipPath>{faded}</clipPath><mask>{faded}</mask><pattern>{faded}</pattern>",
    "<marker>{faded}</marker><symbol>{faded}</symbol><defs>{faded}</defs>",
    "<script/>{faded}",
    "<style>g\{fill:red\}</style>{faded}",
  )

  expect outcome(body, is_deep: true) == outcome(body)
  expect drawn(body, is_deep: true).contains(faded)
}

test "a clipped frame is cleared out, but only with --deep" {
  start = `<clipPath id="frame"><rect width="30" height="30"/></clipPath>`
    + `<g id="Logo" clip-path="url(#frame)">`
  body = start
    + `<g id="Mark" transform="translate(5 5)"><g fill="red"><circle cx="4" cy="4" r="3"/></g></g>`
    + `<g id="Word" transform="rotate(90)"><path d="M10 -10 L20 -10 L20 -20 Z"/></g></g>`
  expect drawn(body, is_deep: true)
    == start + `<circle cx="9" cy="9" r="3" fill="red"/><path d="M10 10 L10 20 L20 20 Z"/></g>`
  expect totals(body) == "groups: 4 -> 1, uses: 0 -> 0"

  shallow = outcome(body)
  expect on_one_line(shallow.drawing) == "<svg>{body}</svg>"
  expect shallow.report.after.groups == 4
}

const fade = `<mask id="fade"><rect width="30" height="30" fill="white"/></mask>`

fn masked(contents: Str) -> Text { "{fade}<g mask=\"url(#fade)\">{contents}</g>" }

test "a masked group is opened if nothing in it tilts" {
  body = `<defs><circle id="dot" cx="5" cy="5" r="4"/></defs>`
    + masked(`<g fill="green"><use href="#dot" x="10" y="20"/></g>`)
  expect drawn(body, is_deep: true) == masked(`<circle cx="15" cy="25" r="4" fill="green"/>`)
  expect totals(body) == "groups: 2 -> 1, uses: 1 -> 0"
}

const tilted = `<g transform="rotate(45 20 20)"><circle cx="20" cy="20" r="10"/></g>`

test "a masked group stays intact if something in it tilts, and the report says what" {
  expect drawn(masked(tilted), is_deep: true) == masked(tilted)
  expect reasons(masked("\n{tilted}"), is_deep: true) == [
    "it has a mask, and its bounding box could change, since <g> on line 2 has a transform that tilts",
    "it's inside <g> on line 1, which stays intact",
  ]
}

// Whether the group with this attribute is left intact around `contents`, for its bounding box.
fn is_held(attribute: Str, contents: Str, definitions: Str = "") -> Bool {
  body = "<g {attribute}>{contents}{nested}</g><defs>{definitions}</defs>"
  is_blamed = reasons(body, is_deep: true)[0].contains("bounding box")
  expect is_blamed == drawn(body, is_deep: true).contains("{contents}{nested}</g>")
  is_blamed
}

const in_user_space = `<clipPath id="c"/><mask id="m" maskUnits="userSpaceOnUse"/>`
  + `<filter id="f" filterUnits="userSpaceOnUse"/><style>.c{clip-path:url(#c)}.b{mask:url(#b)}</style>`

test "an effect that's wholly in user space doesn't mind a tilt" {
  (attribute, definition) = each(
    (`opacity=".5" clip-path="url(#c)" mask="url(#m)" filter="url(#f)"`, ""),
    (`class="c" clip-path="circle(9px)" mask="none"`, ""),
    (`class="b" style="mask: URL( '#m' )"`, `<mask id="b"/>`),
    (`filter="url(#f) url(#f)"`, ""),
    (`clip-path="url(#a)"`, `<clipPath id="a" clipPathUnits="userSpaceOnUse" class="c"/>`),
    (`clip-path="url(#a)"`, `<clipPath id="a" clip-path="url(#a)"/>`),
    (
      `mask="url(#a)"`,
      `<mask id="a" maskUnits="userSpaceOnUse" maskContentUnits="userSpaceOnUse"/>`,
    ),
    (
      `mask="url(#a)"`,
      `<mask id="a" maskUnits="userSpaceOnUse" style="mask-type:alpha"><path mask="url(#b)"/></mask>`,
    ),
    (
      `filter="url(#a)"`,
      `<filter id="a" filterUnits="userSpaceOnUse" primitiveUnits="userSpaceOnUse" href="#f"/>`,
    ),
  )

  expect not is_held(attribute, tilted + "<switch/>", in_user_space + definition)
}

test "an effect that isn't wholly in user space counts as sized by the bounding box" {
  (attribute, definition) = each(
    (`clip-path="url(#a)"`, `<clipPath id="a" clipPathUnits="objectBoundingBox"/>`),
    (`clip-path="url(#a)"`, `<clipPath id="a" clip-path="inset(1%)"/>`),
    (
      `clip-path="url(#a)"`,
      `<clipPath id="a" style="clip-path:url(#b)"/><clipPath id="b" clip-path="url(#d)"/><clipPath id="d" clip-path="url(#a)" clipPathUnits="objectBoundingBox"/>`,
    ),
    (`clip-path="url(#a)"`, `<clipPath id="a"><set attributeName="clipPathUnits"/></clipPath>`),
    (`clip-path="url(#c)"`, `<set href="#c" attributeName="clipPathUnits"/>`),
    (`clip-path="url(#a)"`, `<clipPath id="a" xmlns="other"/>`),
    (`clip-path="url(#missing)"`, ""),
    (`clip-path="url(#m)"`, ""),
    (`clip-path="url(other.svg#c)"`, ""),
    (`clip-path="url(#c) fill-box"`, ""),
    (`clip-path="url(#c) url(#c)"`, ""),
    (`clip-path="url(#c)" style="clip-path:circle(50%)"`, ""),
    (`clip-path="url(#c)" class="b"`, `<mask id="b"/>`),
    (`mask="url(#a)"`, `<mask id="a" maskContentUnits="userSpaceOnUse"/>`),
    (
      `mask="url(#a)"`,
      `<mask id="a" maskUnits="userSpaceOnUse" maskContentUnits="objectBoundingBox"/>`,
    ),
    (`mask="url(#a)"`, `<mask id="a" maskUnits="userSpaceOnUse" class="b"/><mask id="b"/>`),
    (`filter="url(#a)"`, `<filter id="a"/>`),
    (
      `filter="url(#a)"`,
      `<filter id="a" filterUnits="userSpaceOnUse" primitiveUnits="objectBoundingBox"/>`,
    ),
    (
      `filter="url(#a)"`,
      `<filter id="a" filterUnits="userSpaceOnUse" xlink:href="#b"/><filter id="b" primitiveUnits="objectBoundingBox"/>`,
    ),
    (
      `filter="url(#a)"`,
      `<filter id="a" filterUnits="userSpaceOnUse"><feBlend in2="FillPaint"/></filter>`,
    ),
    (`filter="url(#f) blur(1px)"`, ""),
  )

  expect is_held(attribute, tilted, in_user_space + definition)
  expect not is_held(attribute, "", in_user_space + definition)
}

const blurred = `filter="blur(1px)"`

test "a transform tilts unless horizontal lines stay horizontal and vertical ones vertical" {
  (transform, does_tilt) = each(
    ("rotate(90)", true),
    ("rotate(.001)", true),
    ("skewX(1)", true),
    ("skewY(1)", true),
    ("matrix(0 1 1 0 0 0)", true),
    ("rotate(180 3 4)", false),
    ("scale(-1 2) translate(3)", false),
    ("rotate(30) rotate(-30)", false),
  )

  tag = each("g", "path", "text", "image", "use", "clipPath")
  expect is_held(blurred, "<g><{tag} transform=\"{transform}\"/></g>") == does_tilt
}

test "a group's bounding box is put at risk by a tilt inside it, but not on it or around it" {
  turned = "<g {blurred} transform=\"rotate(9)\">{nested}</g>"
  expect drawn(turned, is_deep: true) == "<g {blurred} transform=\"rotate(9)\">{folded}</g>"
  expect drawn("<g transform='rotate(90)'><g {blurred}>{nested}</g></g>", is_deep: true)
    == "<g {blurred} transform=\"matrix(0 1 -1 0 0 0)\">{folded}</g>"
  expect is_held(blurred, turned)
}

test "each group that's sized by its box is judged by its own contents" {
  expect drawn(
    "<g opacity='.5'><g {blurred}>{nested}</g><g><g {blurred}>{tilted}</g></g></g>",
    is_deep: true,
  ) == "<g opacity=\".5\"><g {blurred}>{folded}</g><g {blurred}>{tilted}</g></g>"
}

test "a tilt or anything unsupported puts a bounding box at risk, even through several uses" {
  hazard = each(
    tilted,
    "<g display=\"none\">{tilted}</g>",
    "<switch/>",
    "<svg/>",
    "<tspan/>",
    `<path stroke-width="1em"/>`,
    `<path transform="rotate(9deg)"/>`,
    `<text><tspan font-size="2em"/></text>`,
    `<path><set/></path>`,
    `<path id="animated"/>`,
    `<use href="#plain" x="10%"/>`,
  )

  others = `<path id="plain"/><set href="#animated"/>`
  expect is_held(blurred, "<g>{hazard}</g>", others)

  // The uses in `b` and `c` go round in a circle.
  chain = "<symbol id='a'><use href='#b'/></symbol><g id='b'><use href='#c'/><use href='#d'/></g>"
    + "<g id='c'><use href='#b'/></g><g id='d'>{hazard}</g>"
  expect is_held(blurred, "<use href=\"#{each("a", "b", "c", "d")}\"/>", others + chain)
}

test "what's understood is no hazard to a bounding box, even if it has to stay" {
  contents = each(
    `<linearGradient gradientTransform="rotate(9)"><stop/></linearGradient>`,
    `<filter><feOffset/></filter>`,
    `<title>a</title><metadata><unknown/></metadata>`,
    `<text><tspan>a</tspan></text>`,
    `<use href="#missing"/><use href="other.svg#a"/><use href="#circle"/>`,
  )

  expect not is_held(blurred, contents, `<g id="circle"><use href="#circle"/></g>`)
}

test "a use with an effect becomes a group around a copy of its target" {
  frame = `<clipPath id="frame"><rect width="30" height="30"/></clipPath>`
  body = frame
    + `<defs><circle id="dot" cx="25" cy="5" r="8"/></defs>`
    + "\n"
    + `<use href="#dot" x="4" y="10" fill="red" clip-path="url(#frame)"/>`
  expect drawn(body, is_deep: true)
    == frame
      + `<g fill="red" clip-path="url(#frame)" transform="translate(4 10)"><circle cx="25" cy="5" r="8"/></g>`
  expect outcome(body, is_deep: true).report.format()
    == "line 2: kept <g>: it has clipping\ngroups: 0 -> 1, uses: 1 -> 0"
}

// Has `#a` stand for the target, ahead of the uses.
fn with_target(target: Str, uses: Str) -> Text { "<defs><g id=\"a\">{target}</g></defs>{uses}" }

test "an opened use's group has the use's other attributes in order, and its title" {
  reference =
    `<use id="u" width="9" transform="scale(2)" xlink:href="#a" y="3" class="k" height="9" `
      + `xlink:title="t" opacity=".5" href="#a" data-n="1"><title>Eye</title></use>`
  expect drawn(with_target(nested, reference), is_deep: true)
    == `<g id="u" transform="scale(2) translate(0 3)" class="k" xlink:title="t" opacity=".5" data-n="1">`
      + "<title>Eye</title>{folded}</g>"
}

test "an opened use's declaration of XLink goes with its link" {
  reference =
    `<use xmlns:l="http://www.w3.org/1999/xlink" l:href="#a" l:type="simple" opacity=".5"/>`
  expect drawn(with_target(nested, reference), is_deep: true) == "<g opacity=\".5\">{folded}</g>"
}

test "a use and its target each keep their own effect, in a copy too" {
  body = `<defs><g id="a" opacity=".2"><path/></g><use id="b" href="#a" opacity=".3"/></defs>`
    + `<g fill="red"><use href="#b" opacity=".4"/></g>`
  expect drawn(body, is_deep: true)
    == `<g opacity=".4" fill="red"><g opacity=".3"><g opacity=".2"><path/></g></g></g>`
}

test "a use stays if its group would be intact for its bounding box" {
  (target, cause) = each(
    (tilted, "<g> on line 1 has a transform that tilts"),
    ("<a/>", "<a> on line 1 is unsupported"),
  )
  body = "<use href=\"#a\" {blurred}/>" + with_target(target, "")
  expect drawn(body, is_deep: true) == body
  expect reasons(body, is_deep: true)[0]
    == "it has a filter, and its bounding box could change, since {cause}"
}

test "a use's bounding box is put at risk by its target's tilt, and not by its own" {
  body = "<use href=\"#a\" {blurred}/><defs><path id=\"a\" transform=\"rotate(9)\"/></defs>"
  expect drawn(body, is_deep: true) == body
  expect drawn(
    with_target(nested, "<use href='#a' {blurred} transform='rotate(9)'/>"),
    is_deep: true,
  ) == "<g {blurred} transform=\"rotate(9)\">{folded}</g>"
}

test "a use with an effect stays for each reason that would keep one without" {
  (attribute, rest, reason) = each(
    (` display="none"`, `<path id="a"/>`, "it has opacity and display: none"),
    (` vector-effect="non-scaling-stroke"`, `<path id="a"/>`, "it has opacity and a vector effect"),
    (` id="u"`, `<path id="a"/><path aria-owns="u"/>`, "its id is still referenced"),
    (` xml:lang="tr"`, `<path id="a"/>`, "it has an unsupported feature (xml:lang)"),
    (
      ` x="1%"`,
      `<path id="a"/>`,
      "it has an unsupported feature (a position that isn't in user units)",
    ),
    (` width="0"`, `<path id="a"/>`, "its width or height may hide its target"),
    ("", "", "its target isn't in this file"),
    ("", `<g id="a"><use href="#a"/></g>`, "its references go round in a circle"),
    ("", `<symbol id="a"/>`, "its target is a symbol that may clip or resize its contents"),
    ("", `<path id="a" fill="context-fill"/>`, "its target has an unsupported feature"),
  )

  body = "<use href=\"#a\" opacity=\".5\"{attribute}/>{rest}"
  expect drawn(body, is_deep: true) == body and reasons(body, is_deep: true)[0] == reason
}

// Only `--deep` resolves these uses.
fn faded_tower(levels: Int, uses_per_level: Int) -> Text {
  tower(levels, uses_per_level, `opacity=".5"`) + `<use href="#n0" opacity=".5"/>`
}

test "the limits on size and nesting count the copies that only --deep makes" {
  set_time_limit(120s)
  expect reasons(faded_tower(80, 10), is_deep: true).last()
    == "it stands for too many elements to copy"
  expect totals(faded_tower(1364, 1)) == "groups: 1364 -> 1365, uses: 1365 -> 0"
  expect outcome(faded_tower(1365, 1), is_deep: true) fails svg.InvalidDrawing { .. }

  reference = each(`<use href="#a" opacity=".5"/>`, `<g opacity=".5"><use href="#a"/></g>`)
  body = with_target("<image href='{"a".repeat(1_000_000)}'/>", reference.repeat(101))
  expect reasons(body, is_deep: true).last()
    == "copies of its target would make the drawing too large"
}

fn nest(attribute: Str, depth: Int, contents: Str) -> Text {
  "<g {attribute}>".repeat(depth) + contents + "</g>".repeat(depth)
}

test "the limit on nesting counts what stays intact in a copy" {
  set_time_limit(120s)

  // A target is measured once, and here that's done for a use at the top.
  start = with_target(nest("display='none'", 2000, "<path/>"), "<use href='#a'/>")
  deepest = start + nest("opacity='.5'", 2092, "<use href='#a'/>")
  expect svg.parse(outcome(deepest, is_deep: true).drawing).root.depth() == 4094

  too_deep = start + nest("opacity='.5'", 2093, "<use href='#a'/>")
  expect outcome(too_deep, is_deep: true) fails svg.InvalidDrawing { message }
    and message == "groups and references are nested more than 4096 deep"
  expect outcome(too_deep).report.after.uses == 1
}
