fn outcome(body: Str) -> Outcome { untangle("<svg>{body}</svg>") }

// The contents of the untangled drawing, on one line.
fn drawn(body: Str) -> Text {
  outcome(body).drawing
    .lines()
    .map(line => line.trim())
    .join("")
    .trim_prefix("<svg>")
    .trim_suffix("</svg>")
}

fn reasons(body: Str) -> List<Text> { outcome(body).report.kept.map(each => each.reason.explain()) }

const nested = `<g transform="scale(2)"><path d="m1 1h1"/></g>`

test "nested groups dissolve into their shapes, in order" {
  expect drawn(
    `<g transform="translate(10)" fill="red"><line/><!--c--><g style="stroke:tan">`
      + nested
      + `</g><g/></g>`
  )
    == `<line x1="10" y1="0" x2="10" y2="0" fill="red"/><!--c-->`
      + `<path d="M12 2 L14 2" fill="red" stroke="tan" stroke-width="2"/>`
}

test "a group with an effect or an unsupported feature stays intact, and is reported" {
  (attribute, reason) = each(
    (`opacity=".5"`, "it has opacity"),
    (`style="opacity:.5;clip-path:url(#c)"`, "it has opacity and clipping"),
    (`mask="url(#m)"`, "it has a mask"),
    (`filter="url(#f)"`, "it has a filter"),
    (`style="mix-blend-mode:multiply"`, "it has its own blending"),
    (`display="none"`, "it has display: none"),
    (`transform-origin="center"`, "it has an unsupported feature (transform-origin: center)"),
  )

  body = "<g {attribute}>{nested}</g>"
  expect drawn(body) == body
  expect reasons(body) == [reason, "it's inside <g> on line 1, which stays intact"]
}

test "an intact group, text and a gradient's shape take a transform as an attribute" {
  expect drawn(
    `<g transform="scale(2)" font-size="9"><g opacity="0"/><text>a</text><line stroke="url(#a)"/></g>`
  )
    == `<g opacity="0" font-size="9" transform="scale(2 2)"/>`
      + `<text font-size="9" transform="scale(2 2)">a</text>`
      + `<line stroke="url(#a)" transform="scale(2 2)"/>`
}

test "uneven scaling stays outside a stroked shape" {
  body = `<g transform="scale(2,1)" stroke="red"><path id="p" d="m1 1h1"/></g>`
  expect drawn("<g>{body}</g>") == body
  expect reasons(body)
    == [`its uneven scaling can't be folded into the stroked <path id="p"> on line 1`]

  shape = `<path transform="skewX(9)" d="m1 1h1"/>`
  expect untangle("<svg stroke='red'>{shape}</svg>").drawing.contains(shape)
}

test "classes are followed, and overridden where a stroke is scaled" {
  sheet = `<style>.a{fill:red}.b{stroke:tan;stroke-width:3}.c{opacity:.5}</style>`
  expect drawn(
    sheet + `<g class="a" transform="scale(2)"><path class="b" d="M0 0h1"/></g><g class="c"/>`
  ) == sheet + `<path class="b" d="M0 0 L2 0" fill="red" style="stroke-width:6"/><g class="c"/>`
}

test "definitions keep what they inherited, and take no transform" {
  expect drawn(`<g transform="scale(2)" fill="red" color="tan"><mask x="1"/><linearGradient/></g>`)
    == `<mask x="1" fill="red" color="tan"/><linearGradient color="tan"/>`
}

test "what's referenced from elsewhere doesn't change" {
  clip = `<clipPath><use href="#a"/></clipPath>`
  shape = `<g transform="scale(2)"><path id="a" d="m1 1h1"/></g>` + clip
  expect drawn(shape) == shape
  expect reasons(shape) == [
    `its transform and styles would also change <path id="a"> on line 1 where that's referenced`,
  ]
  expect reasons(`<g id="a"/>` + clip) == ["its id is still referenced"]
}

test "a title or an unknown element keeps its group, whose other contents are untangled" {
  expect drawn("<g><title>Eye</title>{nested}</g>")
    == `<g><title>Eye</title><path d="M2 2 L4 2"/></g>`
  expect reasons("<g><title>Eye</title></g>") == ["its <title> can't be moved to its contents"]
  expect reasons("<g><switch><g/></switch>{nested}</g>") == [
    "it holds <switch> on line 1, which is unsupported (that kind of element)",
    "it's inside <switch> on line 1, which stays intact",
  ]
}

test "a script leaves the whole drawing as it is" {
  expect drawn("<script/>{nested}") == "<script/>{nested}"
  expect reasons("<script/>{nested}")
    == ["the drawing has a script, which may depend on its structure"]
}

test "prefixes are followed and kept" {
  source = "<s:svg xmlns:s='{svg.namespace}'><s:g transform='skewX(45)'><s:rect width='1' height='1'/></s:g></s:svg>"
  expect untangle(source).drawing.lines()[1] == `  <s:path d="M0 0 L1 0 L2 1 L1 1 Z"/>`
}

test "repeated and missing ids are reported" {
  body = `<mask id="a"/><mask id="a"/><path mask="url(#a)" fill="url(#b)"/>`
  expect drawn(body) == `<mask id="a"/><mask/><path mask="url(#a)" fill="url(#b)"/>`
  expect outcome(body).report.format().lines() == [
    `warning: several elements had the id "a", and only the first keeps it`,
    "warning: #b is referenced, but the original has no such id",
    "groups: 0 before, 0 after",
  ]
}

test "an id can't add a line to the report" {
  expect outcome(`<g id="a&#10;b" opacity="0"/>`).report.format().lines().size == 2
}
