// When a transform is folded into a shape, and when it stays as an attribute or on its group.
import /src/untangle { untangle }
import ./helpers { drawn, outcome, reasons, stroked_line, transformed }

test "an intact group, text and a gradient's shape take a transform as an attribute" {
  expect drawn(
    `<g transform="scale(2)" font-size="9"><g opacity="0"/><text>a</text><line stroke="url(#a)"/></g>`
  )
    == `<g opacity="0" font-size="9" transform="scale(2 2)"/>`
      + `<text font-size="9" transform="scale(2 2)">a</text>`
      + `<line stroke="url(#a)" font-size="9" transform="scale(2 2)"/>`
}

test "a shape with anything measured in its old coordinates takes a transform as an attribute" {
  attribute = each(
    `clip-path="url(#a)"`,
    `filter="blur(1em)"`,
    `pathLength="1"`,
    `xmlns:sodipodi="s" sodipodi:type="star"`,
  )

  expect drawn("<g transform='scale(2)' font-size='9'><path d='m1 1' {attribute}/></g>")
    == "<path d=\"m1 1\" {attribute} font-size=\"9\" transform=\"scale(2 2)\"/>"
}

test "uneven scaling stays outside a stroked shape" {
  body = `<g transform="scale(2,1)" stroke="red"><path id="p" d="m1 1h1"/></g>`
  expect drawn("<g>{body}</g>") == body
  expect reasons(body)
    == [`its uneven scaling can't be folded into the stroked <path id="p"> on line 1`]

  shape = `<path transform="skewX(9)" d="m1 1h1"/>`
  expect untangle("<svg stroke='red'>{shape}</svg>").drawing.contains(shape)
}

test "stretches that cancel leave no group" {
  expect drawn(transformed("scale(2 1)", transformed("scale(0.5 1)", stroked_line))) == stroked_line

  line = `<line x1="1" y1="2" x2="5" y2="2" stroke="red" stroke-width="3"/>`
  body = transformed("scale(4 1)", transformed("scale(0.5 2)", line))
  expect drawn(body) == `<line stroke="red" stroke-width="6" x1="2" y1="4" x2="10" y2="4"/>`
  expect outcome(body).report.format() == "groups: 2 -> 0, uses: 0 -> 0"
}

test "a kept group cancels nothing, and neither does a shape's own transform" {
  contents = each(
    transformed("scale(0.5 1)", stroked_line) + `<line y2="5" stroke="blue"/>`,
    `<line x2="5" stroke="red" transform="scale(0.5 1)"/>`,
  )

  body = transformed("scale(2 1)", contents)
  expect drawn(body) == body
}

test "a stretch that's nearly cancelled, or stretched again, keeps the innermost group" {
  inner = "<g id='a' transform='scale(0.5 1)'>{stroked_line}</g>"
  expect drawn(transformed("scale(2.00000001 1)", inner))
    == "<g id=\"a\" transform=\"scale(1.000000005 1)\">{stroked_line}</g>"
  expect drawn(transformed("scale(3 1)", transformed("scale(2 1)", inner)))
    == "<g id=\"a\" transform=\"scale(3 1)\">{stroked_line}</g>"
}

test "a group whose stretch is cancelled may still be kept for another reason" {
  body = transformed("scale(2 1)", transformed("scale(0.5 1)", stroked_line + "<switch/>"))
  expect drawn(body) == "<g>{stroked_line}<switch/></g>"
  expect reasons(body)
    == ["it holds <switch> on line 1, which is unsupported (that kind of element)"]
}
