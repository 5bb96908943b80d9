// What each style property means for untangling.
import colors
import /src/geometry/numbers
import ./css

// Something that's done to an element as a whole, so that it can't be shared among its children.
// `may_open` says whether `--deep` may untangle what's under it.
pub table Effect | noun: Str          | uses_coordinates: Bool | may_open: Bool {
  opacity        | "opacity"          | false                  | true
  clipping       | "clipping"         | true                   | true
  mask           | "a mask"           | true                   | true
  filter         | "a filter"         | true                   | true
  blending       | "its own blending" | false                  | true
  hidden         | "display: none"    | false                  | false
  vector_effect  | "a vector effect"  | true                   | false
}

pub type Meaning =
  | inherited                // It can be pushed from a group to its children.
  | inherited_with_fallback  // Only some viewers know it, so it has to stay beside the other value.
  | effect(Effect)
  | neutral    // It does nothing to a group or a shape.
  | immovable  // It has to stay on its element, but doesn't get in the way of anything else.
  | unsupported

// `overridden` is the value that the element would have without this one.
pub fn meaning(name: Str, value: Str, overridden: Str = "") -> Meaning {
  claim if result is :inherited | :inherited_with_fallback { is_inherited_by_svg(name) }

  if name is "fill" | "stroke" | "color" and is_new_color(value) and is_color(overridden) {
    return :inherited_with_fallback
  }

  // A renderer passes over an invalid value and inherits the parent's, and a relative one would be
  // applied twice. So only values that are known to be valid and absolute are supported.
  if syntax_of_inherited(name) is some(syntax) {
    // It may have to go in a child's style attribute.
    is_movable = syntax.allows(value) and css.can_hold(value)
    return if is_movable or value == "inherit" { :inherited } else { :unsupported }
  }

  // These would come from another parent once the group had gone.
  if value.lower_ascii() == "inherit" { return :unsupported }

  match (name, value) {
    ("opacity", _) => if numbers.parse(value) == 1.0 { :neutral } else { :effect(:opacity) }
    ("clip-path" | "mask" | "filter" | "vector-effect", "none") => :neutral
    ("clip-path", _) => :effect(:clipping)
    ("mask", _) => :effect(:mask)
    ("filter", _) => :effect(:filter)
    ("vector-effect", _) => :effect(:vector_effect)
    ("mix-blend-mode", "normal") | ("isolation", "auto") | ("enable-background", "accumulate") =>
      :neutral
    ("mix-blend-mode" | "isolation" | "enable-background", _) => :effect(:blending)
    ("display", "none") => :effect(:hidden)
    ("display", "inline" | "block") | ("overflow", _) => :neutral
    else => if is_immovable(name) { :immovable } else { :unsupported }
  }
}

// The values that a property may have.
type Syntax =
  | keyword(choices: Str)
  | paint
  | color
  | number
  | size
  | length
  | dashes
  | miter_limit
  | marker
  | paint_order
  | font_family
  | font_size
  | font_weight
  | spacing

// Returns none if the property isn't one that's pushed to children.
fn syntax_of_inherited(name: Str) -> Syntax? {
  match name {
    "fill" | "stroke" => :paint
    "color" => :color
    "fill-opacity" | "stroke-opacity" => :number
    "fill-rule" | "clip-rule" => :keyword("nonzero evenodd")
    "stroke-width" => :size
    "stroke-dashoffset" => :length
    "stroke-dasharray" => :dashes
    "stroke-miterlimit" => :miter_limit
    "stroke-linecap" => :keyword("butt round square")
    "stroke-linejoin" => :keyword("miter round bevel")
    "marker-start" | "marker-mid" | "marker-end" => :marker
    "paint-order" => :paint_order
    "visibility" => :keyword("visible hidden collapse")
    "shape-rendering" => :keyword("auto optimizeSpeed crispEdges geometricPrecision")
    "text-rendering" => :keyword("auto optimizeSpeed optimizeLegibility geometricPrecision")
    "image-rendering" | "color-rendering" => :keyword("auto optimizeSpeed optimizeQuality")
    "color-interpolation" | "color-interpolation-filters" => :keyword("auto sRGB linearRGB")
    "font-family" => :font_family
    "font-size" => :font_size
    "font-style" => :keyword("normal italic oblique")
    "font-weight" => :font_weight
    "letter-spacing" | "word-spacing" => :spacing
    "text-anchor" => :keyword("start middle end")
    else => none
  }
}

// Whether the value is valid and absolute.
fn Syntax.allows(self, value: Str) -> Bool {
  match self {
    :keyword(choices) => choices.words().has(value)
    :paint => is_paint(value)
    :color => is_color(value)
    :number => numbers.parse(value) is not none
    :size => is_size(value)
    :length => absolute_length(value) is not none
    :dashes => value == "none"
      or value.split(',').all(part => not part.is_blank() and part.words().all(is_size))
    :miter_limit => numbers.parse(value) is some(limit) and limit >= 1.0
    :marker => value == "none" or after_url(value) == ""
    :paint_order => value == "normal" or is_paint_order(value.words().list())
    :font_family => value.split(',').all(family => is_font_family(family.trim()))
    :font_size => value is "small" | "medium" | "large" or is_size(value)
    :font_weight => value is "normal" | "bold" or value.to_int() is some(1..=1000)
    :spacing => value == "normal" or absolute_length(value) is not none
  }
}

fn is_immovable(name: Str) -> Bool {
  families = ["font-", "text-", "shape-", "solid-", "stop-", "flood-", "-inkscape-"]
  families.any(prefix => name.starts_with(prefix))
    or name is "line-height" | "writing-mode" | "direction" | "white-space" | "inline-size"
    or name is "block-progression" | "baseline-shift" | "dominant-baseline" | "alignment-baseline"
    or name is "pointer-events" | "cursor"
}

// Whether this is one of the properties that are pushed to children, or a shorthand for some.
pub fn sets_inherited(name: Str) -> Bool {
  name is "font" | "all" or syntax_of_inherited(name) is not none
}

// These are all properties that SVG says are inherited.
pub spec fn is_inherited_by_svg(name: Str) -> Bool {
  opaque

  name is "fill" | "fill-opacity" | "fill-rule" | "clip-rule" | "color" | "paint-order"
    or name is "stroke" | "stroke-width" | "stroke-opacity" | "stroke-dasharray"
      | "stroke-dashoffset"
    or name is "stroke-linecap" | "stroke-linejoin" | "stroke-miterlimit"
    or name is "marker-start" | "marker-mid" | "marker-end" | "visibility"
    or name is "shape-rendering" | "text-rendering" | "image-rendering" | "color-rendering"
    or name is "color-interpolation" | "color-interpolation-filters"
    or name is "font-family" | "font-size" | "font-style" | "font-weight"
    or name is "letter-spacing" | "word-spacing" | "text-anchor"
}

// Whether an inherited property matters only to text.
pub fn is_for_text(name: Str) -> Bool {
  name.starts_with("font-") or name.starts_with("text-") or name.ends_with("-spacing")
}

// Whether an inherited property matters to a gradient, which may be measured in ems.
pub fn is_for_gradients(name: Str) -> Bool {
  name is "color" | "color-interpolation" or name.starts_with("font-")
}

fn is_paint(value: Str) -> Bool {
  if after_url(value) is some(fallback) {
    fallback.is_empty() or is_plain_paint(fallback)
  } else {
    is_plain_paint(value)
  }
}

fn is_plain_paint(value: Str) -> Bool {
  value == "none" or value.lower_ascii() == "currentcolor" or is_color(value)
}

const between_channels = ascii_set(", /)")

// Whether it's a color that viewers agree on: a name, hex digits, or a strict rgb() or hsl().
fn is_color(value: Str) -> Bool {
  if colors.parse(value) is none { return false }
  text = value.lower_ascii()
  (function, some(arguments)) = text.cut('(') else return true
  channels = arguments.split_in(between_channels).filter(each => not each.is_blank())
  percentages = channels.first_items(3).count(each => each.trim().ends_with("%"))
  not arguments.contains("none") and match function {
    "rgb" | "rgba" => percentages is 0 | 3
    "hsl" | "hsla" => percentages == 2
    else => false
  }
}

fn is_new_color(value: Str) -> Bool { colors.parse(value) is not none and not is_color(value) }

const needs_quotes = ascii_set(" \t\r\n\"'(")

// Returns none unless the value begins with a valid url().
fn after_url(value: Str) -> Str? {
  (inside, rest) = (try value.strip_prefix("url(")).cut(')')
  link = inside.trim()
  is_valid = is_quoted(link) or (not link.is_empty() and link.find_in(needs_quotes) is none)
  if is_valid { rest?.trim() } else { none }
}

// The link in each url(), if the value has one or more and nothing else.
pub fn only_urls(value: Str) -> List<Text>? {
  lower = value.lower_ascii()
  var rest = try after_url(lower)
  while not rest.is_empty() { rest = try after_url(rest) }
  css.urls(value)
}

fn is_quoted(text: Str) -> Bool {
  text.get(0) is some(quote)
    and quote is '"' | '\''
    and text.bytes[1..].find(quote) == text.size - 2
}

fn absolute_length(value: Str) -> F64? {
  has_unit = ["px", "pt", "pc", "mm", "cm", "in"].any(unit => value.ends_with(unit))
  numbers.parse(if has_unit { value.first_bytes(value.size - 2) } else { value })
}

fn is_size(value: Str) -> Bool { absolute_length(value) is some(length) and length >= 0.0 }

fn is_paint_order(words: [Str]) -> Bool {
  not words.is_empty()
    and words.size == ["fill", "stroke", "markers"].count(layer => words.has(layer))
}

fn is_font_family(name: Str) -> Bool {
  if is_quoted(name) { return true }
  name.lower_ascii() is not "" | "inherit" | "initial" | "unset" | "revert"
    and name.words().all(css.is_identifier)
}

test "only valid, absolute values are inherited" {
  expect meaning("fill", each("#f00", "none", "url(#a)", "url('#a') red", "currentColor"))
    == :inherited
  expect meaning("fill", each("", "reed", "var(--a)", "context-fill", "unset")) == :unsupported
  expect meaning("stroke-width", each("-1", "1em", "5%")) == :unsupported
  expect meaning("stroke-dasharray", "1, 2px 3") == :inherited
  expect meaning("stroke-dasharray", each("1,,2", "1 -2", "null")) == :unsupported
  expect meaning("font-family", "'Font 3', Open Sans") == :inherited
  expect meaning("font-family", "Font 3") == :unsupported
  expect meaning("font-weight", "bolder") == :unsupported
  expect meaning("stroke-linecap", each("butt", "round", "square")) == :inherited
  expect meaning("stroke-linecap", each("", "but", "butt round")) == :unsupported
}

test "the colors that exporters write can all be moved" {
  color = each("#FF000080", "rgb(0%, 49.8%, 100%)", "rgba(1,2,3,.5)", "hsl(9deg 50% 50% / 50%)")
  expect meaning(each("fill", "stroke", "color"), color) == :inherited
}

test "an effect that's switched off is neutral" {
  expect meaning("opacity", "1.0") == :neutral and meaning("opacity", ".99") == :effect(:opacity)
  expect meaning("clip-path", "none") == :neutral
    and meaning("clip-path", "inherit") == :unsupported
  expect meaning("transform-origin", "center") == :unsupported
}
