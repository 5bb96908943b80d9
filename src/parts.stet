// What the output has to show, in the terms that the proofs use. None of this runs.
part proofs/parts

import ./geometry/matrix { Matrix }
import ./geometry/shape
import ./style/look { Style }
import ./style/properties
import ./xml/dom { Attribute, Element, Node }

// Something that isn't taken apart, such as a shape, some text or a group that stays intact.
pub spec data Part { node: Node, is_stroked: Bool }

// Whether there's a stroke inside an element that declares `style`.
pub spec fn strokes(style: Style, is_stroked_around: Bool) -> Bool {
  if style.get("stroke") is some(paint) { paint != "none" } else { is_stroked_around }
}

// Whether a node is this part. Only a shape gets new coordinates, and a stroked one only from an
// even transform.
pub spec fn is_written_as(part: Part, node: Node) -> Bool {
  :element(before) = part.node else return identical(node, part.node)
  :element(after) = node else return false
  is_restyled(before, after) or any transform: Matrix {
    (transform.is_even() or not part.is_stroked)
      and redrawn(before, transform) is some(moved)
      and is_restyled(moved, after)
  }
}

// Whether nothing differs but the transform and the styles. All the contents are the same.
pub spec fn is_restyled(before: Element, after: Element) -> Bool {
  identical(after, Element { ..before, attributes: after.attributes })
    and fixed_attributes(after) == fixed_attributes(before)
}

pub spec fn fixed_attributes(element: Element) -> List<Attribute> {
  element.attributes.filter(each => not is_for_look(each.name))
}

pub spec fn is_for_look(name: Str) -> Bool {
  name is "transform" | "style" or properties.is_inherited_by_svg(name)
}

pub fn redrawn(element: Element, transform: Matrix) -> Element? {
  var moved = element
  (try (try shape.parse(element)).transformed(transform)).write(edit moved)
  moved
}
