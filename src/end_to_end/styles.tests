// How inherited styles reach the shapes and definitions, from attributes, classes and CSS.
import /src/untangle { untangle }
import ./helpers { drawn, nested, outcome, reasons, transformed }

test "classes are followed, and overridden where a stroke is scaled" {
  sheet = `<style>.a{fill:red}.b{stroke:tan;stroke-width:3}.c{opacity:.5}</style>`
  expect drawn(
    sheet + `<g class="a" transform="scale(2)"><path class="b" d="M0 0h1"/></g><g class="c"/>`
  ) == sheet + `<path class="b" d="M0 0 L2 0" fill="red" style="stroke-width:6"/><g class="c"/>`
}

test "icons that each bring a rule for the same class keep their rules" {
  (red, blue) = (
    `<style>.cls-1{fill:none;stroke:red}</style>`,
    `<style>.cls-1{stroke:blue;stroke-width:2}</style>`,
  )

  line = `<path class="cls-1" d="M0 0h9"/>`
  body = transformed("translate(1 5)", red + line)
    + transformed("translate(11 5)", blue + line)
    + transformed("translate(21 5)", red + line)
  expect drawn(body)
    == red
      + `<path class="cls-1" d="M1 5 L10 5"/>`
      + blue
      + `<path class="cls-1" d="M11 5 L20 5"/>`
      + red
      + `<path class="cls-1" d="M21 5 L30 5"/>`
  expect outcome(body).report.format() == "groups: 3 -> 0, uses: 0 -> 0"
}

test "a kept group keeps the opacity in its style attribute" {
  rect = `<rect width="4" height="4"/>`
  body = "<g fill='red'><g style='opacity:.5;fill:inherit'>{rect}</g></g>"
  expect drawn(body) == "<g style=\"opacity:.5;fill:red\">{rect}</g>"
  expect reasons(body) == ["it has opacity"]
}

test "a shape keeps its blending when its stroke is scaled" {
  line = `<line x2="5" style="mix-blend-mode:multiply;stroke:red;stroke-width:3"/>`
  expect drawn(transformed("scale(2)", line))
    == `<line style="mix-blend-mode:multiply;stroke:red;stroke-width:6" x1="0" y1="0" x2="10" y2="0"/>`
}

test "whatever is given a style or a transform keeps its other declarations" {
  tag = each("g", "use", "line", "text", "image", "mask")
  declaration = each(
    "opacity:.5",
    "clip-path:url(#a)",
    "mask:url(#a)",
    "filter:blur(1px)",
    "mix-blend-mode:multiply",
    "isolation:isolate",
    "display:none",
    "vector-effect:non-scaling-stroke",
    "fill-opacity:.5",
    "cursor:pointer",
  )

  // The title keeps a group.
  element = "<{tag} style='stroke:inherit;{declaration};stroke-width:3'><title/></{tag}>"
  output = drawn("<g stroke='red' transform='scale(2)'>{element}</g>")
  style = (try output.cut_text("style=\"").1).cut('"').0.split(';').list()
  expect style.size == 3 and style.has(declaration) and style.has("stroke:red")
}

test "a value that a style attribute couldn't hold isn't moved" {
  attribute =
    each(`font-family="'Yahoo!'"`, `fill="url(#a!)"`, `fill="url(#a/*)"`, `fill="url(#a')"`)
  child = `<text style="font-family:inherit;fill:inherit;stroke:inherit"/>`
  body = "<g {attribute} stroke=\"red\">{child}</g>"
  expect drawn(body) == body
}

test "CSS that a viewer reads differently is left as it is" {
  body = each(
    `<g style="fill:url(#a/**/b)"><path/></g>`,
    `<g style="fill:r/**/ed"><path/></g>`,
    `<g transform="scale(2)"><line style="stroke:red;stroke-width:5;font-x:Bob's"/></g>`,
    `<style>.a{font-family:Bob's}.b{fill:red}</style><g class="b"><path/></g>`,
    `<style>.a{fill:rgb(1,2,3}.b{fill:red}</style><g class="b"><path/></g>`,
    `<style>.a{fill:tan}}.b{fill:red}</style><g class="b"><path/></g>`,
  )

  expect drawn(body) == body
}

test "a wide-gamut color keeps the fallback that other viewers paint" {
  paint = `fill="red" style="fill:color(display-p3 1 0 0)"`
  expect drawn("<g {paint}>{nested}</g>") == "<g {paint}><path d=\"M2 2 L4 2\"/></g>"
  expect reasons("<g {paint}/>") == ["its fill can't be moved to its contents"]

  // A shape can keep both, so it doesn't hold up its group.
  expect drawn("<g transform='scale(2)' fill='tan'><path {paint} d='m1 1'/></g>")
    == "<path {paint} d=\"M2 2\"/>"
}

test "a paint that a viewer may pass over keeps the one that it would inherit" {
  paint = each("oklch(.6 .2 30)", "rgb(100%,0,0)", "url(#a b)")
  body = "<g fill=\"red\"><path fill=\"{paint}\"/></g>"
  expect drawn(body) == body
}

test "definitions keep what they inherited, and take no transform" {
  expect drawn(`<g transform="scale(2)" fill="red" color="tan"><mask x="1"/><linearGradient/></g>`)
    == `<mask x="1" fill="red" color="tan"/><linearGradient color="tan"/>`
}

test "a definition's CSS variable keeps its name" {
  rect = `<rect fill="var(--Ink)"/>`
  expect drawn("<g fill='red'><mask style='--Ink:white;fill:inherit'>{rect}</mask></g>")
    == "<mask style=\"--Ink:white;fill:red\">{rect}</mask>"
}

test "a gradient keeps the font that its ems refer to" {
  expect drawn(`<g font-size="9"><linearGradient x2="1em"/></g>`)
    == `<linearGradient x2="1em" font-size="9"/>`
}

test "a shape keeps its font if a gradient paints it, and drops it otherwise" {
  body = `<g font-size="9"><line/></g>`
  expect untangle("<svg stroke='url(#a)'>{body}</svg>").drawing.contains(`<line font-size="9"/>`)
  expect drawn(body) == "<line/>"
}
