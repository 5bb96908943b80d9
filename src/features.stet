// Reads all that one element says about itself, in attributes, classes and its style attribute.
// Whatever isn't known to be harmless counts as unsupported.
import ./geometry/matrix
import ./geometry/shape
import ./parts
import ./style/css { Declaration, Stylesheet }
import ./style/look { Look }
import ./style/properties { Effect }
import ./svg
import ./xml/dom { Attribute, Element }

pub data Features {
  look: Look = Look {},
  effects: List<Effect> = [],
  immovable: List<Text> = [],  // What can't go to its children, and would be lost with the element.
  unsupported: List<Text> = [],
}

pub fn of(element: Element, sheet: Stylesheet) -> Features {
  // Opacity, clipping, an id or a coordinate is never passed down.
  claim look.is_inheritable(result.look.style)

  var features = Features {}
  var declarations = features.read_attributes(element, sheet)

  // These stay where they are, so only what they pass down matters.
  if svg.kind_of(element) is :svg | :symbol | :defs | :gradient | :resource {
    declarations.retain(each => properties.sets_inherited(each.name))
  }

  features.add_properties(declarations)
  for child in element.children {
    if child is :element(inner) { features.add_child(inner, svg.kind_of(element), sheet) }
  }

  features
}

// Any element's effects, even the root's, which `of` leaves out.
pub fn effects_of(element: Element, sheet: Stylesheet) -> List<Effect> {
  var features = Features {}
  declarations = features.read_attributes(element, sheet)
  features.add_properties(declarations)
  features.effects
}

// Returns all the properties that the element declares, weakest first, and records the rest.
fn Features.read_attributes(edit self, element: Element, sheet: Stylesheet) -> List<Declaration> {
  var declarations = List<Declaration>()
  for attribute in element.attributes {
    match role_of(attribute, element) {
      :property =>
        declarations.push(Declaration { name: attribute.name, value: attribute.value.trim() })
      :other => {}
      :immovable => @immovable.push(attribute.name)
      :unsupported => @unsupported.push(attribute.name)
    }
  }

  match matrix.parse(element.get("transform") else "") {
    some(transform) => @look.transform = transform
    none => @unsupported.push("a malformed or extreme transform")
  }

  match css_declarations(element, sheet) {
    some(from_css) => declarations.append(from_css)
    none => @unsupported.push("CSS that's malformed or !important")
  }

  declarations
}

// The declarations that override the element's attributes, weakest first.
pub fn css_declarations(element: Element, sheet: Stylesheet) -> List<Declaration>? {
  inline = try css.parse_declarations(element.get("style") else "")
  (sheet.declarations_for(element.get("class") else "") + inline).flat_map(longhands)
}

fn longhands(declaration: Declaration) -> List<Declaration> {
  if declaration.name != "marker" { return [declaration] }
  ["start", "mid", "end"].map(place => Declaration {
    name: "marker-{place}",
    value: declaration.value,
  })
}

type AttributeRole = property | immovable | unsupported | other

fn role_of(attribute: Attribute, element: Element) -> AttributeRole {
  name = attribute.name
  if attribute.sets_scope() {
    return if svg.kind_of(element) is :group { :unsupported } else { :other }
  }

  // An editor's own notes don't change the picture, but Inkscape redraws a path effect.
  if not attribute.namespace.is_empty() {
    return if name.ends_with(":path-effect") { :immovable } else { :other }
  }

  if name is "id" | "class" | "style" | "transform" or name.starts_with("data-") { return :other }
  if name is "role" | "tabindex" | "pathLength" or name.starts_with("aria-") { return :immovable }
  if geometry_attributes(element).words().has(name) { :other } else { :property }
}

fn geometry_attributes(element: Element) -> Str {
  match svg.kind_of(element) {
    :text | :text_part => "x y dx dy rotate textLength lengthAdjust href startOffset"
    :image => "x y width height href preserveAspectRatio"
    :use => "x y width height href"
    else => shape.attribute_names(dom.local_name(element.name))
  }
}

fn Features.add_properties(edit self, declarations: [Declaration]) {
  var winners = Map<Text, Text>(), overridden = Map<Text, Text>()
  for declaration in declarations {
    if winners.get(declaration.name) is some(earlier) and earlier != declaration.value {
      overridden[declaration.name] = earlier
    }

    winners[declaration.name] = declaration.value
  }

  for name, value in winners {
    match properties.meaning(name, value, overridden.get(name) else "") {
      :inherited => if value != "inherit" { @look.style[name] = value }
      :inherited_with_fallback => {
        @look.style[name] = value
        @immovable.push(name)
      }
      :effect(effect) => @effects.push_unique(effect)
      :neutral => {}
      :immovable => @immovable.push(name)
      :unsupported => @unsupported.push("{name}: {value}")
    }
  }
}

// A group's children are judged one by one, but text or a shape is judged as a whole.
fn Features.add_child(edit self, child: Element, parent: svg.Kind, sheet: Stylesheet) {
  claim identical(@look, old @look)

  match svg.kind_of(child) {
    :label => @immovable.push("<{child.name}>")
    // One with a link animates the element that it names, and not its parent.
    :animation => if not child.attributes.any(svg.is_link) { @unsupported.push("animation") }
    :metadata => {}
    :text_part => @unsupported.append(of(child, sheet).unsupported)
    else => if parent is :shape | :text | :text_part | :image | :use {
      @unsupported.push("<{child.name}>")
    }
  }
}

// Gives a supported element a property, in a place where nothing overrides it.
pub fn set_property(edit element: Element, name: Str, value: Str, sheet: Stylesheet) {
  proved require properties.is_inherited_by_svg(name)

  claim parts.is_restyled(old element, element)

  // No other attribute or declaration is lost, added, changed or moved.
  claim other_attributes(element, name) == other_attributes(old element, name)
  claim element.get("style") == (old element).get("style") or any after: List<Declaration> {
    element.get("style") == css.format(after)
      and css.parse_declarations((old element).get("style") else "") is some(before)
      and other_declarations(after, name) == other_declarations(before, name)
  }

  overriding = css_declarations(element, sheet) else panic("unsupported elements are never changed")
  if not overriding.any(each => each.name == name) { return element.set(name, value) }

  var inline = css.parse_declarations(element.get("style") else "") else panic("it was just read")
  inline.retain(each => each.name != name)
  inline.push(Declaration { name, value })
  element.set("style", css.format(inline))
}

spec fn other_attributes(element: Element, name: Str) -> List<Attribute> {
  element.attributes.filter(each => each.name != name and each.name != "style")
}

spec fn other_declarations(declarations: [Declaration], name: Str) -> List<Declaration> {
  declarations.filter(each => each.name != name)
}
