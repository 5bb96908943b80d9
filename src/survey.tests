test "an ordinary root and class rules are supported" {
  source =
    `<svg viewBox="0 0 9 9" style="background:red"><defs><style>.a{fill:red}</style></defs></svg>`
  expect survey(svg.parse(source)) is :supported(sheet) and sheet.declarations_for("a").size == 1
}

test "whatever may depend on the structure rules out every change" {
  source = each(
    `<?xml-stylesheet href="a.css"?><svg/>`,
    `<svg><link xmlns="http://www.w3.org/1999/xhtml" rel="stylesheet" href="a.css"/></svg>`,
    `<svg><script/></svg>`,
    `<svg><g onclick="go()"/></svg>`,
    `<svg><style>g > path{fill:red}</style></svg>`,
    `<svg><style media="print">.a{fill:red}</style></svg>`,
    `<svg stroke-width="1em"/>`,
    `<svg><set attributeName="stroke" to="red"/></svg>`,
    `<svg id="a"><g><set href="#a" attributeName="stroke" to="red"/></g></svg>`,
  )

  expect survey(svg.parse(source)) is :unsupported(_)
}
