// Which definitions are removed. One is spent once all its uses are resolved.
import random { Rng }
import /src/untangle { Outcome, untangle }
import ./helpers { drawn, outcome, tower }

test "a definition goes once all its uses are resolved" {
  glyph = `<defs><g><symbol id="a" overflow="visible"><path d="M0 0"/></symbol></g></defs>`
  expect drawn(glyph + `<use href="#a" x="1"/><use href="#a" x="2"/>`)
    == `<path d="M1 0"/><path d="M2 0"/>`
  expect drawn(`<use href="#n0"/>` + tower(3, 2)) == "<path/>".repeat(8)
}

test "a definition stays if it was never used, or anything in it is still needed" {
  unused = `<defs><path id="a"/><g id="b"><use href="#a"/></g></defs>`
  expect drawn(unused + `<use href="#a"/>`) == unused + "<path/>"

  with_paint = `<defs><g id="a"><pattern id="p"/><path fill="url(#p)"/></g></defs>`
  expect drawn(with_paint + `<use href="#a"/>`) == with_paint + `<path fill="url(#p)"/>`

  with_style = `<defs><g id="a"><style/><path/></g></defs>`
  expect drawn(with_style + `<use href="#a"/>`) == with_style + "<path/>"
}

test "a spent definition stays whole if it holds one that was never used" {
  logo = `<symbol id="logo" overflow="visible">`
    + `<defs><path id="spare" d="M0 0h9v9z"/><linearGradient id="brand"/></defs>`
    + `<circle cx="9" cy="9" r="9"/></symbol>`
  berry = `<symbol id="berry" overflow="visible"><circle id="dot" cx="30" cy="30" r="2"/></symbol>`
  body = logo + berry + `<use href="#logo"/><use href="#berry"/>`
  expect drawn(body) == logo + `<circle cx="9" cy="9" r="9"/><circle cx="30" cy="30" r="2"/>`
  expect outcome(body).report.format() == "groups: 0 -> 0, uses: 2 -> 0"
}

// Each puts a definition, in place of the %, somewhere inside the target `a`.
const hiding_places: List<Text> = [
  `<symbol id="a" overflow="visible">%<path/></symbol>`,
  `<defs><g id="a"><g><g id="inner">%</g></g><path/></g></defs>`,
  `<defs><g><symbol id="a" overflow="visible"><defs><defs>%</defs></defs><path/></symbol></g></defs>`,
  `<symbol id="a" overflow="visible"><defs><g id="b">%<path/></g></defs><use href="#b"/></symbol>`,
]

test "each kind of unused definition stays, wherever it is, with or without an id" {
  definition = each(
    "<symbol%/>",
    "<linearGradient%/>",
    "<radialGradient%/>",
    "<pattern%/>",
    "<marker%/>",
    "<clipPath%/>",
    "<mask%/>",
    "<filter%/>",
    "<defs><rect%/></defs>",
    "<defs><g%><rect/></g></defs>",
    "<defs><g><text%/></g></defs>",
  ).replace("%", each(` id="spare"`, ""))
  for place in hiding_places {
    holder = place.replace("%", definition)
    expect drawn(holder + `<use href="#a"/>`) == holder + "<path/>"
  }
}

test "a definition still goes if all those in it were used, whatever ids its shapes have" {
  contents = each(
    `<defs/><!--c--><g id="part"><path id="dot"/></g>`,
    `<defs><path id="b"/></defs><use href="#b"/>`,
    `<defs><g id="b"><path id="dot"/></g></defs><use href="#b"/>`,
    `<defs><g><symbol id="b" overflow="visible"><path/></symbol></g></defs><use href="#b"/>`,
  )

  body = "<symbol id='a' overflow='visible'>{contents}</symbol><use href='#a'/>"
  expect drawn(body).replace("<!--c-->", "") == "<path/>"
}

// Nests of definitions and groups, about half of which are used.
data Hoard { rng: Rng, count: Int = 0, uses: Text = "", unused: List<Text> = [] }

fn Hoard.contents(edit self, parent: Str, depth: Int) -> Text {
  var all = ""
  for _ in 0..=@rng.below(2) {
    @count += 1
    id = "n{@count}"
    tags = ["path", "pattern", "mask", "defs", "defs", "symbol", "symbol", "g", "g"]
    tag = tags[@rng.below(if depth > 0 { tags.size } else { 3 })]
    if tag is "path" | "symbol" | "g" and @rng.chance(0.6) {
      @uses.add("<use href='#{id}'/>")
    } else if tag is "pattern" | "mask" | "symbol" or (parent == "defs" and tag != "defs") {
      @unused.push(id)
    }

    inside = if tag == "path" or depth == 0 { "" } else { @contents(tag, depth - 1) }
    overflow = if tag == "symbol" { "overflow='visible'" } else { "" }
    all.add("<{tag} id='{id}' {overflow}>{inside}</{tag}>")
  }

  all
}

fn check_unused_definitions(seed: Int) {
  var hoard = Hoard { rng: random.new(seed) }
  contents = hoard.contents("svg", 3)
  for is_deep in [false, true] {
    Outcome { drawing, report: summary } = untangle("<svg>{contents}{hoard.uses}</svg>", is_deep)
    for id in hoard.unused { expect drawing.count(" id=\"{id}\"") == 1 }
    expect summary.after.uses == 0
  }
}

test "however they're nested, no unused definition is lost and each use is resolved" (seed: u32) {
  check_unused_definitions(seed)
}

test "in a thousand fixed nests, no unused definition is lost and each use is resolved" {
  check_unused_definitions(each(0..1000))
}

test "a definition stays if it animates another shape" {
  definition =
    `<defs><g id="a"><defs><set href="#b" attributeName="fill" to="red"/></defs></g></defs>`
  expect drawn(definition + `<use href="#a"/><path id="b"/>`) == definition + `<path id="b"/>`
}

test "whatever acts on the drawing without being linked to is there once, wherever it stood" {
  name = each("style", "font", "font-face", "color-profile", "set", "animateTransform", "discard")
  holder = each("", "defs", "symbol", "pattern", "g")
  element = "<{name} href=\"#b\"/>"
  held = if holder.is_empty() { element } else { "<{holder}>{element}</{holder}>" }
  target = each(
    "<g id='a'>{held}</g>",
    "<defs><g id='a'>{held}</g></defs>",
    "<symbol id='a' overflow='visible'>{held}</symbol>",
  )

  expect drawn(target + `<use href="#a"/><path id="b"/>`).count(element) == 1
}
