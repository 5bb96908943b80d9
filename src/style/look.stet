// What a group passes down to its contents.
import /src/geometry/matrix { Matrix }
import ./properties

// Inherited properties and their values.
pub type Style = Map<Text, Text>

pub spec fn is_inheritable(style: Style) -> Bool {
  every name, _ in style { properties.is_inherited_by_svg(name) }
}

pub data Look {
  transform: Matrix = Matrix {},
  style: Style = Map(),
  // A group's id, for `--names`. It has no bearing on what's dissolved.
  name: Frozen<Text>? = none,
}

pub fn Look.is_plain(self) -> Bool { @transform.is_identity() and @style.is_empty() }

// The look that does by itself what this one does inside `outer`.
pub fn Look.inside(self, outer: Look) -> Look {
  Look {
    transform: outer.transform.times(@transform),
    style: cascade(outer.style, @style),
    name: @name else outer.name,
  }
}

pub fn cascade(outer: Style, inner: Style) -> Style {
  // The inner value wins, and any other is inherited.
  claim every name: Text {
    result.get(name) == if inner.has(name) { inner.get(name) } else { outer.get(name) }
  }

  claim if is_inheritable(outer) and is_inheritable(inner) { is_inheritable(result) }

  var style = copy outer
  for name, value in inner { style[name] = value }
  style
}

// Whether a property whose initial value is `none` has been given another.
pub fn is_on(style: Style, name: Str) -> Bool { style.get(name) is some(value) and value != "none" }

// Whether it names a gradient, a pattern or a marker.
pub fn has_url(style: Style) -> Bool { style.any((_, value) => value.starts_with("url(")) }

pub fn is_stroked(style: Style) -> Bool { is_on(style, "stroke") }
