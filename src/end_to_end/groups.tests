// Which groups are dissolved, and which are kept for what they have or hold.
import /src/svg
import /src/untangle { untangle }
import ./helpers { drawn, nested, reasons }

test "nested groups dissolve into their shapes, in order" {
  expect drawn(
    `<g transform="translate(10)" fill="red"><line/><!--c--><g style="stroke:tan">`
      + nested
      + `</g><g/></g>`
  )
    == `<line x1="10" y1="0" x2="10" y2="0" fill="red"/><!--c-->`
      + `<path d="M12 2 L14 2" fill="red" stroke="tan" stroke-width="2"/>`
}

test "a group with an effect or an unsupported feature stays intact, and is reported" {
  (attribute, reason) = each(
    (`opacity=".5"`, "it has opacity"),
    (`style="opacity:.5;clip-path:url(#c)"`, "it has opacity and clipping"),
    (`mask="url(#m)"`, "it has a mask"),
    (`filter="url(#f)"`, "it has a filter"),
    (`style="mix-blend-mode:multiply"`, "it has its own blending"),
    (`display="none"`, "it has display: none"),
    (`style="isolation:isolate"`, "it has its own blending"),
    (`vector-effect="non-scaling-stroke"`, "it has a vector effect"),
    (
      `style="opacity:.5 !important"`,
      "it has an unsupported feature (CSS that's malformed or !important)",
    ),
    (`transform-origin="center"`, "it has an unsupported feature (transform-origin: center)"),
  )

  body = "<g {attribute}>{nested}</g>"
  expect drawn(body) == body
  expect reasons(body) == [reason, "it's inside <g> on line 1, which stays intact"]
}

test "a title or an unknown element keeps its group, whose other contents are untangled" {
  expect drawn("<g><title>Eye</title>{nested}</g>")
    == `<g><title>Eye</title><path d="M2 2 L4 2"/></g>`
  expect reasons("<g><title>Eye</title></g>") == ["its <title> can't be moved to its contents"]
  expect reasons("<g><switch><g/></switch>{nested}</g>") == [
    "it holds <switch> on line 1, which is unsupported (that kind of element)",
    "it's inside <switch> on line 1, which stays intact",
  ]
}

test "a nested <svg> is unsupported, and keeps its group" {
  body = "<g fill=\"red\"><svg>{nested}</svg></g>"
  expect drawn(body) == body
  expect reasons(body)[0] == "it holds <svg> on line 1, which is unsupported (that kind of element)"
}

test "a script leaves the whole drawing as it is" {
  expect drawn("<script/>{nested}") == "<script/>{nested}"
  expect reasons("<script/>{nested}")
    == ["the drawing has a script, which may depend on its structure"]
}

test "an Inkscape path effect isn't taken for a script" {
  effect = `<i:path-effect xmlns:i="inkscape" effect="bspline" only_selected="false"/>`
  expect drawn(effect + nested) == effect + `<path d="M2 2 L4 2"/>`
}

test "an element from outside SVG that a viewer acts on keeps its group" {
  element = each(
    `<rect xmlns="" width="9" height="9"/>`,
    `<include xmlns="http://www.w3.org/2001/XInclude" href="eye.svg"/>`,
    `<link xmlns="http://www.w3.org/1999/xhtml" rel="Stylesheet" href="a.css"/>`,
  )

  body = "<g transform=\"scale(2)\">{element}</g>"
  expect drawn(body) == body
}

test "a stylesheet that's named inside the root leaves the drawing as it is" {
  body = `<?xml-stylesheet type="text/css" href="a.css"?>` + nested
  expect drawn(body) == body
}

test "prefixes are followed and kept" {
  source = "<s:svg xmlns:s='{svg.namespace}'><s:g transform='skewX(45)'><s:rect width='1' height='1'/></s:g></s:svg>"
  expect untangle(source).drawing.lines()[1] == `  <s:path d="M0 0 L1 0 L2 1 L1 1 Z"/>`
}
