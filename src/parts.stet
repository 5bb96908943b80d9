// What the output has to show, in the terms that the proofs use. The program calls none of this.
part proofs/parts

import ./geometry/matrix { Matrix }
import ./geometry/shape
import ./style/look { Style }
import ./style/properties
import ./svg
import ./xml/dom { Attribute, Element, Node }

// Something that has to be in the output, such as a shape, some text or a group that stays intact.
// Only an opened group has `contents`, and then its node has no children.
pub spec data Part { node: Node, is_stroked: Bool, contents: List<Part>? = none }

// An opened group, as one part that holds others.
pub spec fn as_opened(shell: Element, contents: List<Part>) -> List<Part> {
  [Part { node: :element(Element { ..shell, children: [] }), is_stroked: false, contents }]
}

// Whether there's a stroke inside an element that declares `style`.
pub spec fn strokes(style: Style, is_stroked_around: Bool) -> Bool {
  if style.get("stroke") is some(paint) { paint != "none" } else { is_stroked_around }
}

// Whether an element is a <defs> or a <symbol>, which is never painted where it stands.
pub spec fn is_store(element: Element) -> Bool { svg.kind_of(element) is :defs | :symbol }

// The element as one part, or as none if it's a store.
pub spec fn as_part(element: Element, has_stroke: Bool) -> List<Part> {
  if is_store(element) { return [] }
  [Part { node: :element(element), is_stroked: has_stroke and svg.kind_of(element) is :shape }]
}

// Whether the nodes are exactly these parts, in this order. They may have groups around them, and
// stores between them.
pub spec fn are_shown(parts: [Part], nodes: [Node]) -> Bool {
  decreases (nodes.sum(node => node_count(node)), 1)

  last = nodes.last() else return parts.is_empty()
  any cut in 0..=parts.size {
    are_shown(parts[..cut], nodes[..nodes.size - 1]) and are_shown_in(parts[cut..], last)
  }
}

pub spec fn are_shown_in(parts: [Part], node: Node) -> Bool {
  decreases (node_count(node), 0)

  if parts.size == 1 and parts[0].contents is none and is_written_as(parts[0], node) { return true }
  :element(element) = node else return false
  if is_store(element) { return parts.is_empty() }
  if svg.kind_of(element) is not :group { return false }

  // An opened group keeps its own attributes, and holds its own parts and no others.
  if parts is [Part { node: :element(shell), contents: some(contents), .. }]
      and is_restyled(Element { ..shell, children: element.children }, element)
      and are_shown(contents, element.children) {
    return true
  }

  are_shown(parts, element.children)
}

spec fn node_count(node: Node) -> Int {
  claim result >= 1

  if node is :element(element) { 1 + element.children.sum(child => node_count(child)) } else { 1 }
}

// Whether a node is this part. Only a shape gets new coordinates, and a stroked one only from an
// even transform.
pub spec fn is_written_as(part: Part, node: Node) -> Bool {
  :element(before) = part.node else return identical(node, part.node)
  :element(after) = node else return false
  is_restyled(before, after) or any transform: Matrix {
    (transform.is_even() or not part.is_stroked)
      and redrawn(before, transform) is some(moved)
      and is_restyled(moved, after)
  }
}

// The shape with this transform folded in, by the program's own geometry. Only claims call this,
// but it can't be a `spec fn`, which would have to prove that reading and writing any shape come to
// an end.
fn redrawn(element: Element, transform: Matrix) -> Element? {
  var moved = element
  (try (try shape.parse(element)).transformed(transform)).write(edit moved)
  moved
}

// Whether nothing differs but the transform and the styles. All the contents are the same.
pub spec fn is_restyled(before: Element, after: Element) -> Bool {
  identical(after, Element { ..before, attributes: after.attributes })
    and fixed_attributes(after) == fixed_attributes(before)
}

pub spec fn fixed_attributes(element: Element) -> List<Attribute> {
  element.attributes.filter(each => not is_for_look(each.name))
}

pub spec fn is_for_look(name: Str) -> Bool {
  name is "transform" | "style" or properties.is_inherited_by_svg(name)
}

// Whatever a part is, it keeps its contents. A group keeps its opacity and clipping attributes too.
pub proof fn groups_stay_intact(part: Part, node: Node) {
  claim if is_written_as(part, node) and part.node is :element(before) {
    node is :element(after)
      and identical(after.children, before.children)
      and (svg.kind_of(before) is not :group or is_restyled(before, after))
  }

  claim every name in ["opacity", "clip-path", "mask", "filter", "display", "id"] {
    not is_for_look(name)
  }
}
