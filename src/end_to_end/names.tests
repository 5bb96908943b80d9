// What `--names` names, and what it leaves.
import /src/model/namer
import /src/model/outline
import /src/model/painter
import /src/untangle { untangle }
import /src/xml/reader
import ./helpers { on_one_line }

// The contents of the named drawing, on one line. The root has an id, which gives no name.
fn with_names(body: Str, is_deep: Bool = false) -> Text {
  source = "<svg id='Layer_1'>{body}</svg>"
  named = untangle(source, is_deep, adds_names: true)
  expect named.report.format() == untangle(source, is_deep).report.format()
  on_one_line(named.drawing).trim_prefix(`<svg id="Layer_1">`).trim_suffix("</svg>")
}

test "only with --names, shapes that have no id are numbered in painting order" {
  body = `<g id="Leaves" fill="green" transform="translate(10 0)">`
    + `<circle cx="5" cy="5" r="2"/>`
    + `<circle id="Bud" cx="15" cy="5" r="2"/>`
    + `<g><circle cx="25" cy="5" r="2"/></g>`
    + `</g>`
    + `<g id="Stem"><rect x="1" y="2" width="3" height="4"/></g>`

  expect with_names(body)
    == `<circle id="Leaves-1" cx="15" cy="5" r="2" fill="green"/>`
      + `<circle id="Bud" cx="25" cy="5" r="2" fill="green"/>`
      + `<circle id="Leaves-2" cx="35" cy="5" r="2" fill="green"/>`
      + `<rect id="Stem-1" x="1" y="2" width="3" height="4"/>`

  expect untangle("<svg>{body}</svg>").drawing.lines()[1..5].map(line => "{line.trim()}") == [
    `<circle cx="15" cy="5" r="2" fill="green"/>`,
    `<circle id="Bud" cx="25" cy="5" r="2" fill="green"/>`,
    `<circle cx="35" cy="5" r="2" fill="green"/>`,
    `<rect x="1" y="2" width="3" height="4"/>`,
  ]
}

test "the nearest dissolved group that has an id gives the name, as it's written" {
  body = `<rect width="100" height="100" fill="white"/>`
    + `<g id="Logo">`
    + `<circle r="1"/>`
    + `<g id="Left wing"><circle r="2"/><circle r="3"/></g>`
    + `<circle r="4"/>`
    + `</g>`
    + `<g><circle r="5"/></g>`

  expect with_names(body)
    == `<rect width="100" height="100" fill="white"/>`
      + `<circle id="Logo-1" r="1"/>`
      + `<circle id="Left wing-1" r="2"/>`
      + `<circle id="Left wing-2" r="3"/>`
      + `<circle id="Logo-2" r="4"/>`
      + `<circle r="5"/>`
}

test "a copy is named from its use and the groups around that" {
  body = `<defs><g id="petal"><circle id="tip" cx="1" cy="1" r="1"/><rect x="0" y="2" width="2" height="5"/></g></defs>`
    + `<g id="Flower">`
    + `<use id="Top" href="#petal" x="10"/>`
    + `<use href="#petal" x="20"/>`
    + `<use href="#petal" x="30"/>`
    + `</g>`
    + `<use href="#petal" x="40"/>`

  expect with_names(body)
    == `<circle id="Top-1" cx="11" cy="1" r="1"/>`
      + `<rect id="Top-2" x="10" y="2" width="2" height="5"/>`
      + `<circle id="Flower-1" cx="21" cy="1" r="1"/>`
      + `<rect id="Flower-2" x="20" y="2" width="2" height="5"/>`
      + `<circle id="Flower-3" cx="31" cy="1" r="1"/>`
      + `<rect id="Flower-4" x="30" y="2" width="2" height="5"/>`
      + `<circle cx="41" cy="1" r="1"/>`
      + `<rect x="40" y="2" width="2" height="5"/>`
}

test "the search for a name stops at a kept group" {
  body = `<g id="Badge">`
    + `<circle r="1"/>`
    + `<g id="Word"><title>Acme</title><circle r="2"/><g id="Dot"><circle r="3"/></g></g>`
    + `<circle r="4"/>`
    + `</g>`

  expect with_names(body)
    == `<circle id="Badge-1" r="1"/>`
      + `<g id="Word">`
      + `<title>Acme</title>`
      + `<circle r="2"/>`
      + `<circle id="Dot-1" r="3"/>`
      + `</g>`
      + `<circle id="Badge-2" r="4"/>`
}

test "an intact group has no names in it, unless --deep opens it" {
  body = `<clipPath id="frame"><rect width="30" height="30"/></clipPath>`
    + `<g id="Page">`
    + `<g id="Logo" clip-path="url(#frame)">`
    + `<g id="Mark"><circle r="1"/><circle r="2"/></g>`
    + `<circle r="3"/>`
    + `</g>`
    + `<circle r="4"/>`
    + `</g>`

  expect with_names(body)
    == `<clipPath id="frame">`
      + `<rect width="30" height="30"/>`
      + `</clipPath>`
      + `<g id="Logo" clip-path="url(#frame)">`
      + `<g id="Mark">`
      + `<circle r="1"/>`
      + `<circle r="2"/>`
      + `</g>`
      + `<circle r="3"/>`
      + `</g>`
      + `<circle id="Page-1" r="4"/>`

  expect with_names(body, is_deep: true)
    == `<clipPath id="frame">`
      + `<rect width="30" height="30"/>`
      + `</clipPath>`
      + `<g id="Logo" clip-path="url(#frame)">`
      + `<circle id="Mark-1" r="1"/>`
      + `<circle id="Mark-2" r="2"/>`
      + `<circle r="3"/>`
      + `</g>`
      + `<circle id="Page-1" r="4"/>`
}

test "text and images are named, but no definition, use or part of a text" {
  body = `<g id="Card">`
    + `<clipPath id="round"><circle cx="10" cy="10" r="10"/></clipPath>`
    + `<image href="photo.png" width="20" height="20" clip-path="url(#round)"/>`
    + `<use href="icons.svg#star"/>`
    + `<text x="5" y="40">Acme <tspan fill="red">Ltd</tspan></text>`
    + `</g>`

  expect with_names(body)
    == `<clipPath id="round">`
      + `<circle cx="10" cy="10" r="10"/>`
      + `</clipPath>`
      + `<image id="Card-1" href="photo.png" width="20" height="20" clip-path="url(#round)"/>`
      + `<use href="icons.svg#star"/>`
      + `<text id="Card-2" x="5" y="40">Acme <tspan fill="red">Ltd</tspan></text>`
}

test "a group that's kept at first, and dissolved in the end, gives its name" {
  line = `<line y2="1" stroke="red"/>`
  expect with_names(
    `<g id="a" transform="scale(2 1)"><g id="b" transform="scale(.5 1)">`
      + line
      + `</g><g transform="scale(.5 1)">`
      + line
      + `</g></g>`
  ) == `<line id="b-1" y2="1" stroke="red"/><line id="a-1" y2="1" stroke="red"/>`
}

test "a use that becomes a kept group gives no name" {
  body = `<defs><path id="p"/></defs><g id="a"><use id="u" href="#p" opacity=".5"/></g>`
  expect with_names(body, is_deep: true) == `<g id="u" opacity=".5"><path/></g>`
}

test "a use inside a target gives no name to its copies" {
  expect with_names(`<path id="p"/><g id="a"><use id="b" href="#p"/></g><use id="c" href="#a"/>`)
    == `<path id="p"/><path id="b-1"/><path id="c-1"/>`
}

test "the report doesn't mention a new id" {
  expect with_names(`<g transform="scale(2 1)"><g id="a"><path stroke="red"/></g></g>`)
    == `<g transform="scale(2 1)"><path id="a-1" stroke="red"/></g>`
}

test "a number is skipped if the output has that id, or refers to it" {
  other = each(
    `<path id="a-2"/>`,
    `<g opacity=".5"><path id="a-2"/></g>`,
    `<defs><path id="a-2"/></defs>`,
    `<metadata id="a-2"/>`,
    `<use href="#a-2"/>`,
    `<use href="#a%2D2"/>`,
    `<path clip-path="url(#a-2)"/>`,
    `<style>.b{fill:url(#a-2)}</style>`,
    `<path aria-labelledby="a-2"/>`,
    `<set href="#a-2"/>`,
    `<use href="this-file.svg#a-2"/>`,
    `<use href="this-file.svg#a%2D2"/>`,
  )

  expect with_names(`<g id="a"><path/><path/></g>` + other)
    == `<path id="a-1"/><path id="a-3"/>` + other
}

test "an id that has gone is free again" {
  expect with_names(
    `<g id="a"><path/><g id="a-1"><path/></g><use id="a-2" href="#a-3"/><path/></g><defs><line id="a-3"/></defs>`
  ) == `<path id="a-1"/><path id="a-1-1"/><line id="a-2-1"/><path id="a-2"/>`
}

test "groups that have the same id share a count" {
  expect with_names(`<g id="a"><path/></g><g id="a"><path/></g>`)
    == `<path id="a-1"/><path id="a-2"/>`
}

test "an element that loses a repeated id counts as having none" {
  expect with_names(`<path id="p"/><g id="a"><path id="p"/><g id="p"><path/></g></g><a href="#p"/>`)
    == `<path id="p"/><path id="a-1"/><path id="a-2"/><a href="#p"/>`
}

test "an empty id gives no name, and a hidden shape is named" {
  expect with_names(`<g id="a"><g id=""><path id=""/><path display="none"/></g></g>`)
    == `<path id=""/><path id="a-1" display="none"/>`
}

test "a name may look like markup or a reference" {
  name = each("é &amp; &quot;&lt;", "url(#p)", "x#p")
  expect with_names("<defs><path id='p'/></defs><g id='{name}'><use href='#p'/></g>")
    == "<path id=\"{name}-1\"/>"
}

test "nothing is named if the whole drawing's structure is kept" {
  body = `<script/><g id="a"><path/></g>`
  expect with_names(body) == body
}

fn check_against_model(seed: Int) {
  source = namer.drawing(seed)
  before = painter.painting(source)
  for is_deep in [false, true] {
    (unnamed, named) = (untangle(source, is_deep), untangle(source, is_deep, adds_names: true))
    expect reader.parse(named.drawing).root == namer.named(source, unnamed.drawing)
    expect named.report.format() == unnamed.report.format()
    expect painter.difference(before, painter.painting(named.drawing), outline.rounding) is none
  }
}

test "any drawing gains just the model's ids, and has the same picture and report" (seed: u32) {
  check_against_model(seed)
}

test "a thousand fixed drawings gain just the model's ids, and keep their picture and report" {
  check_against_model(each(0..1000))
}
