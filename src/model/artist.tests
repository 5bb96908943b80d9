// Random drawings, with every kind of element and style that the model knows.
import random { Rng }
import ./figures { Figure }

const head = `<style>.warm{fill:orange;stroke-width:3} .inked{stroke:navy} .bare{stroke:none}`
  + `.dashed{stroke-dasharray:2 1} .faint{opacity:.4}</style>`

const classes: List<Text> = ["warm", "inked", "bare inked", "inked dashed warm", "faint"]

const transforms: List<Text> = [
  "translate(13 -8)",
  "scale(1.3 1.3)",
  "scale(1.4 .8)",
  "scale(-1 1)",
  "rotate(90 0 0)",
  "rotate(180 1 1)",
  "rotate(37 5 9)",
  "skewX(20)",
  "matrix(.9 .3 .5 -1 4 2)",
]

const common_styles: List<Text> = [
  "fill:red",
  "fill:none",
  "fill:inherit",
  "fill:currentColor",
  "color:teal",
  "fill-opacity:.5",
  "fill-rule:evenodd",
  "stroke:blue",
  "stroke:gold",
  "stroke:none",
  "stroke:inherit",
  "stroke-width:4",
  "stroke-width:.5px",
  "stroke-dasharray:7.3,3.1",
  "stroke-dasharray:none",
  "stroke-dashoffset:2.3",
  "stroke-linecap:square",
  "stroke-miterlimit:2",
  "paint-order:stroke",
  "font-size:9",
  "font-family:serif",
  "text-anchor:end",
]

// Each of these stops something from being rewritten, or looks as if it might.
const rare_styles: List<Text> = [
  "opacity:.6",
  "opacity:1",
  "mix-blend-mode:multiply",
  "display:none",
  "visibility:hidden",
  "fill:bogus",
  "stroke-width:.2em",
  "vector-effect:non-scaling-stroke",
]

// Each kind of definition, its attributes, and a property that refers to it.
const definitions: List<(Text, Text, Text)> = [
  ("linearGradient", "", "fill"),
  ("linearGradient", `gradientUnits="userSpaceOnUse" x2="2em"`, "stroke"),
  ("pattern", "", "stroke"),
  ("marker", "", "marker-mid"),
  ("clipPath", "", "clip-path"),
  ("clipPath", `clipPathUnits="objectBoundingBox"`, "clip-path"),
  ("mask", "", "mask"),
  ("mask", `maskUnits="userSpaceOnUse"`, "mask"),
  ("filter", "", "filter"),
  ("filter", `filterUnits="userSpaceOnUse"`, "filter"),
]

const symbols: List<Text> = [
  `overflow="visible"`,
  `style="overflow:visible"`,
  `overflow="visible" viewBox="0 0 20 20"`,
  "",
]

const sizes: List<Text> = [
  "",
  "",
  "",
  `width="100%" height="100%"`,
  `width="30" height="20"`,
  `height="50%"`,
  `width="0"`,
]

// Elements that the program never rewrites, though it may move them.
const fixed_figures: List<Text> = [
  `rect width="50%" height="10%"`,
  `image x="1" y="2" width="3" height="4" href="a.png"`,
]

// `targets` has the ids that a <use> may name, and `references` the properties that name one.
data Artist { rng: Rng, count: Int = 0, targets: List<Text> = [], references: List<Text> = [] }

pub fn drawing(seed: Int) -> Text {
  var artist = Artist { rng: random.new(seed) }
  root = artist.pick(["", "", `stroke="gray"`, `class="inked"`])
  "<svg {root}>{head}\n{artist.elements(4)}{artist.elements(3)}</svg>"
}

// An attribute that gives an element a clip, a mask or a filter, and the definition that it names.
pub fn effect(seed: Int) -> (Text, Text) {
  effects = definitions.filter(each => each.2 is "clip-path" | "mask" | "filter")
  (name, attributes, property) = effects[seed % effects.size]
  ("{property}=\"url(#effect)\"", "<{name} id='effect' {attributes}/>")
}

// Elements as a drawing has them, but so few that often nothing tilts.
pub fn sketch(seed: Int) -> Text {
  var artist = Artist { rng: random.new(seed) }
  head + artist.elements(2)
}

fn Artist.pick(edit self, choices: [Text]) -> Text { choices[@rng.below(choices.size)] }

fn Artist.elements(edit self, depth: Int) -> Text {
  var all = ""
  for _ in 0..=@rng.below(3) { all.add(@element(depth)) }
  all
}

fn Artist.element(edit self, depth: Int) -> Text {
  @count += 1
  id = "n{@count}"
  attributes = @attributes(id)
  (tag, contents): (Text, Text) = match @rng.below(20) {
    0 if depth > 0 => return "<defs>{@elements(depth - 1)}</defs>\n"
    1 => return @definition(id)
    2 if depth > 0 => ("symbol {@pick(symbols)}", @elements(depth - 1))
    3..=9 if depth > 0 => ("g", @pick(["", "", "", "", "<title/>"]) + @elements(depth - 1))
    10..=13 if not @targets.is_empty() =>
      ("use href='#{@pick(copy @targets)}' x='7' y='-4' {@pick(sizes)}", "")
    14 => (
      "text x='3'",
      "{id}<tspan {@attributes("{id}-part").replace("transform", "data-t")}>b</tspan>",
    )
    15 => (@pick(fixed_figures), "")
    else => (@pick(Figure.all.map(figure => "{figure.tag}")), "")
  }

  name = tag.cut(' ').0
  @targets.push(id)
  if name == "symbol" {
    // A symbol is seen only where it's used.
    @targets.extend([id, id])
    style = @pick(["", "fill='tan'", "class='inked'", "opacity='.5'"])
    return "<{tag} data-step='{id}' id='{id}' {style}>{contents}</symbol>\n"
  }

  "<{tag} data-step='{id}' data-was='{name}' {attributes}>{contents}</{name}>\n"
}

fn Artist.definition(edit self, id: Str) -> Text {
  (name, attributes, property) = definitions[@rng.below(definitions.size)]
  contents = match name {
    "linearGradient" => "<stop stop-color='currentColor'/>"
    "filter" => "<feGaussianBlur stdDeviation='2'/>"
    else => @element(0)
  }

  @references.push("{property}:url(#{id})")
  "<{name} id='{id}' {attributes}>{contents}</{name}>\n"
}

fn Artist.attributes(edit self, id: Str) -> Text {
  count = @rng.below(4)
  var styles = @rng.sample(common_styles, count)
  if @rng.chance(0.1) { styles.push(@pick(rare_styles)) }
  if @rng.chance(0.15) and @rng.choice(@references) is some(reference) { styles.push(reference) }

  var attributes = Map.of_pairs([("id", "{id}")])
  if @rng.chance(0.3) {
    attributes["style"] = styles.join(";")
  } else {
    for style in styles { attributes[style.cut(':').0] = style.cut(':').1 else "" }
  }

  if @rng.chance(0.15) { attributes["class"] = @pick(classes) }
  if @rng.chance(0.6) {
    steps = 1 + @rng.below(2)
    attributes["transform"] = @rng.sample(transforms, steps).join(" ")
  }

  attributes.map((name, value) => "{name}='{value}'").join(" ")
}
