import random

fn sheet() -> Stylesheet {
  var rules = Stylesheet()
  _ = rules.add(`.blue{fill:blue;stroke:blue}`)
  rules
}

fn features(source: Str) -> Features { of(svg.parse("<svg>{source}</svg>").root.first(), sheet()) }

fn Element.first(self) -> Element {
  [:element(child), ..] = @children else panic("the test's drawing is empty")
  child
}

test "a style attribute beats a class, which beats an attribute" {
  style =
    features(`<g class="blue" style="stroke:tan" color="red" fill="red" stroke="red"/>`).look.style
  expect style == Map.of_pairs([("color", "red"), ("fill", "blue"), ("stroke", "tan")])
  expect features(`<g fill="red" style="fill:inherit"/>`).look.is_plain()
  expect features(`<g opacity=".5" style="opacity:1"/>`).effects.is_empty()
  expect features(`<g style="marker:url(#a)"/>`).look.style.size == 3
}

test "names and editors' notes are no obstacle" {
  expect features(`<g id="a" class="b" data-name="c" xlink:title="d"/>`) == Features {}
  expect features(`<g aria-label="a"><title/></g>`).immovable == ["aria-label", "<title>"]
}

test "the root's effects are found only when they're asked for" {
  root = svg.parse(`<svg width="9" fill="red" opacity=".5" style="mask:url(#a)"/>`).root
  expect of(root, sheet()) == features(`<g fill="red"/>`)
  expect effects_of(root, sheet()) == [:opacity, :mask]
}

test "anything unknown is unsupported" {
  expect features(`<g systemLanguage="en"/>`).unsupported == ["systemLanguage: en"]
  expect features(`<g style="transform:scale(2)"/>`).unsupported == ["transform: scale(2)"]
  expect features(`<g xml:space="preserve"/>`).unsupported == ["xml:space"]
  expect features(`<g transform="scale(0)"/>`).unsupported == ["a malformed or extreme transform"]
  expect features(`<rect><set/></rect>`).unsupported == ["animation"]
  expect features(`<text><tspan font-size="2em"/></text>`).unsupported == ["font-size: 2em"]
}

test "a property that's set takes effect, wherever it was declared" {
  attributes = each("", `fill="red"`, `class="blue"`, `style="fill:red"`, `style="fill:inherit"`)
  var element = svg.parse("<svg><g {attributes}/></svg>").root.first()
  set_property(edit element, "fill", "tan", sheet())
  expect of(element, sheet()).look.style.get("fill") == "tan"
}

// Each kind of declaration, with fallbacks, and values that have CSS's own punctuation in them.
const declarations: List<Text> = [
  "opacity:.5",
  "clip-path:url(#a;b)",
  "mask:url('#A')",
  "filter:blur(1px) drop-shadow(0 0 2px rgb(0,0,0))",
  "mix-blend-mode:multiply",
  "isolation:isolate",
  "display:none",
  "vector-effect:non-scaling-stroke",
  "overflow:visible",
  "fill:red",
  "fill:color(display-p3 1 0 0)",
  "fill-opacity:.25",
  "stroke:inherit",
  "stroke-width:3px",
  "stroke-dasharray:1, 2",
  "marker:url(data:image/svg+xml;base64,QQ==)",
  "font-family:'A;  b:/*c*/', Serif",
  "-inkscape-font-specification:'Sans Bold'",
  "stop-color:#ABC",
  "unheard-of:1",
  "--ink:red",
  "--Ink:Tan",
  "--STROKE:var(--Ink)",
  "--é_1:[a;B: c]",
  "--empty:",
]

fn check_setting(tag: Str, name: Str, inline: [Text]) {
  attributes = "id='a' opacity='.7' class='blue' {name}='old' color='tan'"
  before = svg.parse("<svg><{tag} {attributes} style=\"{inline.join(" ; ")}\"/></svg>").root.first()
  var element = before
  set_property(edit element, name, "new", sheet())

  others = inline.filter(each => each.cut(':').0 != name)
  expect element.get("style") == (others + ["{name}:new"]).join(";")
  element.attributes.retain(each => each.name != "style")
  expect element == svg.parse("<svg><{tag} {attributes}/></svg>").root.first()
}

test "setting a property leaves every other as it was, on any element" {
  for tag in ["g", "use", "path", "line", "text", "image", "mask", "linearGradient"] {
    for name in ["fill", "stroke", "stroke-width", "font-family", "marker-end"] {
      check_setting(tag, name, declarations)
    }
  }
}

test "setting a property leaves the others as they were, whichever they are and in any order" (
  choices: List<u8>,
) {
  inline = choices.map(choice => declarations[Int(choice) % declarations.size])
  check_setting("g", "stroke", inline)
}

// Few classes and properties, so that rules often clash. Order matters to each of these: as a
// fallback, a shorthand, an effect or the first thing that's unsupported.
table Clash  | declaration: Str {
  red        | "fill:red"
  tan        | "fill:tan"
  wide_gamut | "fill:oklch(.6 .2 30)"
  inherited  | "fill:inherit"
  stroked    | "stroke:red"
  markers    | "marker:url(#a)"
  no_markers | "marker:none"
  marker_end | "marker-end:url(#b)"
  faded      | "opacity:.5"
  blurred    | "filter:blur(1px)"
  unknown    | "unheard-of:1"
}

const clashing_properties = 7
const class_lists: List<Text> = ["a", "b", "c", "b a", "a a c"]

// An element is read just as if each rule that it matches were written out in its style attribute.
fn check_rules(seed: Int) {
  var rng = random.new(seed), rules = Stylesheet(), written_out = ""
  classes = class_lists[rng.below(class_lists.size)]
  for _ in 0..rng.below(60) {
    selected = class_lists[rng.below(class_lists.size)].words().map(class => "{class}")
    var body = ""
    for _ in 0..rng.below(3) {
      body.add("{Clash.all[rng.below(Clash.all.size)].declaration};")
    }

    expect rules.add(".{selected.join(",.")}\{{body}\}")
    if selected.any(class => classes.words().has(class)) { written_out.add(body) }
  }

  for inline in ["", Clash.red.declaration, Clash.wide_gamut.declaration] {
    source = "<svg><g fill='tan' class='{classes}' style='{inline}'/></svg>"
    found = of(svg.parse(source).root.first(), rules)
    expected = features("<g fill='tan' style='{written_out}{inline}'/>")
    expect found == expected and found.look.style.keys() == expected.look.style.keys()
  }

  // What each element has to go through doesn't grow with the number of rules.
  expect rules.declarations_for("a").size <= 3 * clashing_properties
}

test "however many rules there are, an element gets all that they say, in short" (seed: u32) {
  check_rules(seed)
}

test "from a thousand fixed sheets, an element gets all that the rules say, in short" {
  check_rules(each(0..1000))
}
