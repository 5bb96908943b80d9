test "an ordinary root and class rules leave the drawing free to change" {
  source =
    `<svg viewBox="0 0 9 9" style="background:red"><defs><style>.a{fill:red}</style></defs></svg>`
  expect survey(svg.parse(source)) is :may_change(found)
    and found.sheet.declarations_for("a").size == 1
}

test "whatever may depend on the structure rules out every change" {
  source = each(
    `<?xml-stylesheet href="a.css"?><svg/>`,
    `<svg><link xmlns="http://www.w3.org/1999/xhtml" rel="stylesheet" href="a.css"/></svg>`,
    `<svg><script/></svg>`,
    `<svg><g onclick="go()"/></svg>`,
    `<svg><style>g > path{fill:red}</style></svg>`,
    `<svg><style media="print">.a{fill:red}</style></svg>`,
    `<svg stroke-width="1em"/>`,
    `<svg><set attributeName="stroke" to="red"/></svg>`,
    `<svg id="a"><g><set href="#a" attributeName="stroke" to="red"/></g></svg>`,
  )

  expect survey(svg.parse(source)) is :kept_whole(_)
}

// Each of these rules out every change where a viewer acts on it.
const obstacles: List<Text> = [
  `<script/>`,
  `<style>g{fill:red}</style>`,
  `<link rel="stylesheet"/>`,
  `<a onclick="go()"/>`,
]

fn is_kept_whole(namespace: Str, contents: Str) -> Bool {
  source = "<svg><metadata><a xmlns='{namespace}'>{contents}</a></metadata></svg>"
  survey(svg.parse(source)) is :kept_whole(_)
}

test "an obstacle counts in any language that a viewer knows" {
  namespace = each(svg.namespace, "http://www.w3.org/1999/xhtml", "")
  for obstacle in obstacles { expect is_kept_whole(namespace, obstacle) }
}

test "an editor's notes are never an obstacle, whatever they're called" {
  for obstacle in obstacles { expect not is_kept_whole("editor", obstacle) }
  for name in ["onyx", "rel", "style", "script"] {
    source = "<svg xmlns:{name}='editor'><g {name}:{name}='stylesheet'/></svg>"
    expect survey(svg.parse(source)) is :may_change(_)
  }
}

test "an external stylesheet is found between any two tags, and other instructions are harmless" {
  tags = ["<svg>", "<g>", "<text>", "</text>", "</g>", "<a xmlns='editor'>", "</a>", "</svg>"]
  at = each(0..=tags.size)
  (instruction, is_stylesheet) = each(
    (`<?xml-stylesheet href="a.css"?>`, true),
    (`<?xpacket end="w"?>`, false),
    (`<!--<?xml-stylesheet href="a.css"?>-->`, false),
  )

  document = svg.parse(tags[..at].join("") + instruction + tags[at..].join(""))
  expect may_style_by_id(document) == is_stylesheet
  expect (survey(document) is :kept_whole(_)) == is_stylesheet
}
