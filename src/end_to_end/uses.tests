// Which uses are replaced by a copy of their target, and the limits on those copies.
import /src/svg
import /src/untangle { untangle }
import /src/xml/dom { Element }
import ./helpers { drawn, outcome, reasons, tower }

test "a reused shape is copied without its id, and inherits from where it's used" {
  expect drawn(
    `<g fill="red"><path id="a" d="M0 0"/></g><use xlink:href="#a" x="1" transform="scale(2)" fill="tan"/>`
  ) == `<path id="a" d="M0 0" fill="red"/><path d="M2 0" fill="tan"/>`
}

test "references to groups and to other references are resolved" {
  expect drawn(`<use href="#b" y="2"/><g id="a"><path d="M0 0"/></g><use id="b" href="#a" x="1"/>`)
    == `<path d="M1 2"/><path d="M0 0"/><path d="M1 0"/>`
}

test "one reference that stays protects its target, while the others are resolved" {
  stays = `<g transform="scale(2)"><path id="a" d="m1 1"/></g><use href="#a" opacity=".5"/>`
  expect drawn(stays + `<use href="#a" x="1"/>`) == stays + `<path d="M2 1"/>`
}

test "a reference that can't be resolved stays, and is reported" {
  viewport = "its target is a symbol that may clip or resize its contents"
  (rest, reason) = each(
    ("", "its target isn't in this file"),
    (`<g id="a"><use href="#a"/></g>`, "its references go round in a circle"),
    (`<symbol id="a"/>`, viewport),
    (`<symbol id="a" overflow="visible" viewBox="0 0 1 1"/>`, viewport),
    (`<symbol id="a" overflow="visible" transform="scale(2)"/>`, viewport),
    (`<symbol id="a" overflow="visible" display="none"/>`, viewport),
    (`<symbol id="a" overflow="visible" style="overflow:hidden"/>`, viewport),
    (`<symbol id="a" overflow="visible" style="overflow:hidden !important"/>`, viewport),
    (`<path id="a" fill="context-fill"/>`, "its target has an unsupported feature"),
    (`<path id="a"/><set href="#a"/>`, "its target has an unsupported feature"),
    (`<g xmlns:p="p"><path id="a" p:q=""/></g>`, "its target has an unsupported feature"),
    (`<svg id="a"/>`, "its target has an unsupported feature"),
    (`<g id="a"><svg/></g>`, "its target has an unsupported feature"),
  )

  body = `<use href="#a"/>` + rest
  expect drawn(body) == body and reasons(body)[0] == reason
}

test "a use stays if it names the root, or its position depends on the viewer" {
  expect untangle(`<svg id="a"><use href="#a"/></svg>`).report.kept[0].reason
    == :unresolved(:circular)
  body = `<path id="a"/><use href="#a" x="10%"/>`
  expect drawn(body) == body
  expect reasons(body) == ["it has an unsupported feature (a position that isn't in user units)"]
}

test "a use stays if resolving it would change how its copy or its title is read" {
  reference = each(
    `<use href="#a" xml:space="preserve"/>`,
    `<use xmlns:l="http://www.w3.org/1999/xlink" l:href="#a"><title l:role="r"/></use>`,
  )

  body = `<text id="a">a   b</text>` + reference
  expect drawn(body) == body
}

test "a reference may declare the prefix of its own link" {
  expect drawn("<defs><path id='a'/></defs><use xmlns:l='{svg.xlink_namespace}' l:href='#a'/>")
    == "<path/>"
}

// Each element that has a data-step, with the namespaces and the xml: settings that it's read in.
fn readings(element: Element, outer: Text = "") -> Set<Text> {
  settings = outer
    + element.attributes
      .filter(each => each.name.starts_with("xml:"))
      .map(each => "{each}")
      .join("")
  var found = Set<Text>()
  if element.get("data-step") is some(step) {
    namespaces =
      element.attributes.filter_map(each => if each.name.has(':') { "{each}" } else { none })
    found.add("{step} {element.namespace} {namespaces} {settings}")
  }

  for child in element.children {
    if child is :element(inner) { found.add_all(readings(inner, settings)) }
  }

  found
}

test "wherever a scope is set, each element and each copy is read as it was" {
  scope = each(
    `xml:space="preserve"`,
    `xml:lang="tr"`,
    `xmlns="other"`,
    `xmlns:p="other"`,
    "xmlns:p='{svg.xlink_namespace}'",
  )
  place = each(0..5)
  at = [0, 1, 2, 3, 4].map(index => if index == place { scope } else { "" })
  source = "<svg xmlns:s='{svg.namespace}' xmlns:p='p'>"
    + "<s:g {at[0]}><s:g id='a' {at[1]}><text data-step='1' p:note=''/></s:g></s:g>"
    + "<s:g {at[2]}><s:use href='#a' {at[3]}><s:title data-step='2' p:note='' {at[4]}/></s:use></s:g></svg>"
  expect readings(svg.parse(untangle(source).drawing).root) == readings(svg.parse(source).root)
}

test "a reference whose size hides its target stays" {
  size = each(`width="0"`, `height="0.0%"`, `width="9" height="-1"`, `width=""`)
  body = "<path id=\"a\"/><use href=\"#a\" {size}/>"
  expect drawn(body) == body and reasons(body) == ["its width or height may hide its target"]
}

test "a use stays if its size is what a symbol's percentages refer to" {
  body = `<symbol id="a" overflow="visible"><rect width="50%"/></symbol><use href="#a" width="9"/>`
  expect drawn(body) == body
  expect reasons(body) == ["its target is a symbol that may clip or resize its contents"]
}

test "a use is resolved if its size neither hides nor resizes its target" {
  size = each(`width="100%" height="100%"`, `width="auto"`)
  expect drawn("<symbol id='a' overflow='visible'><path/></symbol><use href='#a' {size}/>")
    == "<path/>"
  expect drawn("<defs><path id='a'/></defs><use href='#a' width='9' height='2mm'/>") == "<path/>"
}

// The use comes first, so that the whole tower is measured in one descent.
fn used_tower(levels: Int, uses_per_level: Int) -> Text {
  `<use href="#n0"/>` + tower(levels, uses_per_level)
}

test "references can't exhaust the memory or the stack" {
  expect reasons(used_tower(80, 10))[0] == "it stands for too many elements to copy"
  expect outcome(used_tower(3000, 1)) fails svg.InvalidDrawing { .. }

  // Each level is loaded as a use, the group that it stands for, and its target.
  expect drawn(used_tower(1364, 1)) == "<path/>"
  expect outcome(used_tower(1365, 1)) fails svg.InvalidDrawing { .. }
}

// Each way for an element to hold a megabyte.
fn heavy_elements() -> List<Text> {
  bulk = "a".repeat(1_000_000)
  [
    "<image href='{bulk}'/>",
    "<text><tspan>{bulk}</tspan></text>",
    "<text><![CDATA[{bulk}]]></text>",
    "<!--{bulk}-->",
    "<{bulk} xmlns='editor'/>",
    "<path data-{bulk}=''/>",
    "<use href='#heavy'/>",
  ]
}

test "however they're spread, copies add at most 100 MB, and the small ones are still made" {
  set_time_limit(120s)
  heavy = heavy_elements()
  target = heavy[each(0..heavy.size)]
  (targets, uses_of_each) = each((1, 150), (3, 50))
  var definitions = "<path id='small'/><g id='heavy'>{heavy[0]}</g>", uses = ""
  for at in 0..targets {
    definitions.add("<g id='n{at}'>{target}</g>")
    uses.add("<g><use href='#n{at}'/></g>".repeat(uses_of_each))
  }

  body = "<defs>{definitions}</defs>{uses}<use href='#small'/>"
  drawing = outcome(body).drawing
  expect drawing.size <= body.size + 100_000_000
  expect drawing.ends_with("<path/>\n</svg>\n")
}
