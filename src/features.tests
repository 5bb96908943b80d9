fn sheet() -> Stylesheet {
  var rules = Stylesheet()
  _ = rules.add(`.blue{fill:blue;stroke:blue}`)
  rules
}

fn features(source: Str) -> Features { of(svg.parse("<svg>{source}</svg>").root.first(), sheet()) }

fn Element.first(self) -> Element {
  [:element(child), ..] = @children else panic("the test's drawing is empty")
  child
}

test "a style attribute beats a class, which beats an attribute" {
  style =
    features(`<g class="blue" style="stroke:tan" color="red" fill="red" stroke="red"/>`).look.style
  expect style == Map.of_pairs([("color", "red"), ("fill", "blue"), ("stroke", "tan")])
  expect features(`<g fill="red" style="fill:inherit"/>`).look.is_plain()
  expect features(`<g opacity=".5" style="opacity:1"/>`).effects.is_empty()
  expect features(`<g style="marker:url(#a)"/>`).look.style.size == 3
}

test "names and editors' notes are no obstacle" {
  expect features(`<g id="a" class="b" data-name="c" xlink:title="d"/>`) == Features {}
  expect features(`<g aria-label="a"><title/></g>`).own == ["aria-label", "<title>"]
}

test "anything unknown is unsupported" {
  expect features(`<g systemLanguage="en"/>`).unsupported == ["systemLanguage: en"]
  expect features(`<g style="transform:scale(2)"/>`).unsupported == ["transform: scale(2)"]
  expect features(`<g xml:space="preserve"/>`).unsupported == ["xml:space"]
  expect features(`<g transform="scale(0)"/>`).unsupported == ["a malformed or extreme transform"]
  expect features(`<rect><set/></rect>`).unsupported == ["animation"]
  expect features(`<text><tspan font-size="2em"/></text>`).unsupported == ["font-size: 2em"]
}

test "a property that's set takes effect, wherever it was declared" {
  attributes = each("", `fill="red"`, `class="blue"`, `style="fill:red"`, `style="fill:inherit"`)
  var element = svg.parse("<svg><g {attributes}/></svg>").root.first()
  set_property(edit element, "fill", "tan", sheet())
  expect of(element, sheet()).look.style.get("fill") == "tan"
}
