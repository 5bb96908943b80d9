// Decides which definitions go. A definition is a symbol, a gradient or a resource, or anything
// that's stored in a holder. It's spent once all its uses are resolved.
import ./reuse { Library }
import ./svg
import ./xml/dom { Element, Node }

// `library` knows what the original's uses name, and `pinned` has what the output will refer to.
pub data Pruner { library: read Library, pinned: read Set<Text> }

// The element without the definitions that may be removed, or none if nothing is left of it.
pub fn Pruner.prune(self, take element: Element) -> Element? {
  if svg.kind_of(element) is :defs | :symbol { @prune_stored(element) } else { element }
}

fn Pruner.prune_stored(self, take stored: Element) -> Element? {
  claim if result is some(rest) { svg.kind_of(rest) == svg.kind_of(old stored) }

  if @may_remove(stored) { return none }
  if not is_holder(stored) or stored.has_id_in(@pinned) { return stored }

  var needed = List<Node>()
  children = replace(edit stored.children, [])
  for child in take children {
    match take child {
      :element(inner) => if @prune_stored(inner) is some(rest) { needed.push(:element(rest)) }
      :text(text) if text.is_blank() => {}
      other => needed.push(other)
    }
  }

  if needed.is_empty() { none } else { Element { ..stored, children: needed } }
}

// Whether a stored element only holds definitions. A group with any attribute is a definition
// itself and stays whole, since it may be named by an id or hand a style to its contents.
fn is_holder(stored: Element) -> Bool {
  kind = svg.kind_of(stored)
  kind is :defs or (kind is :group and stored.attributes.is_empty())
}

// Whether it's spent, and nothing in it is still needed. A definition that was never used is
// needed, since another file may refer to it.
fn Pruner.may_remove(self, stored: Element) -> Bool {
  @was_used(stored)
    and @all_were_used(stored)
    and not stored.is_or_holds(element => element.has_id_in(@pinned) or svg.acts_from_afar(element))
}

fn Pruner.was_used(self, element: Element) -> Bool {
  element.get("id") is some(id) and @library.is_reused(id)
}

// Whether a <use> named each definition that a stored element is or holds.
fn Pruner.all_were_used(self, stored: Element) -> Bool {
  if not is_holder(stored) {
    return @was_used(stored) and @all_in_artwork_were_used(stored)
  }

  stored.children.all(child => child is not :element(inner) or @all_were_used(inner))
}

// Outside a holder, a shape or a group is only artwork, though it may have definitions in it.
fn Pruner.all_in_artwork_were_used(self, parent: Element) -> Bool {
  parent.children.all(child => {
    :element(inner) = child else return true
    if svg.kind_of(inner) is :defs | :symbol | :gradient | :resource {
      @all_were_used(inner)
    } else {
      @all_in_artwork_were_used(inner)
    }
  })
}
