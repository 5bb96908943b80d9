// Sorts a drawing's elements into groups and leaves.
import ./boxes { Boxes }
import ./definitions { Pruner }
import ./features { Features }
import ./parts { Part, as_opened, as_part, strokes }
import ./reason { Reason }
import ./reuse { Library }
import ./style/css { Stylesheet }
import ./style/look { Look }
import ./style/properties { Effect }
import ./svg
import ./tree { Group, Item }
import ./xml/dom { Element, Node }

// `--deep` opens groups that have effects, so it has to know which bounding boxes matter.
pub type Mode = shallow | deep(Boxes)

// `pinned` has the ids that the output will refer to.
pub data Loader {
  sheet: read Stylesheet,
  library: read Library,
  pinned: read Set<Text>,
  mode: read Mode,
  is_searched: Bool = false,  // A group around here has been found to hold no hazard to its box.
}

// The parts that some nodes paint, in order, down to a depth of `room`.
pub spec fn Loader.parts_in(self, nodes: [Node], is_stroked_around: Bool, room: Int) -> List<Part> {
  decreases (max(room, 0), 1)

  nodes.flat_map(node => match node {
    :element(element) => @parts_of(element, is_stroked_around, room)
    :text(text) if text.is_blank() => []
    else => [Part { node, is_stroked: false }]
  })
}

// A group stands for its contents and a <use> for its target, unless it has to stay intact. A group
// with effects that's opened is a part itself.
spec fn Loader.parts_of(self, element: Element, is_stroked_around: Bool, room: Int) -> List<Part> {
  decreases (max(room, 0), 0)

  kind = svg.kind_of(element)
  if room <= 0 or kind is not :group | :use | :shape { return as_part(element, false) }

  found = features.of(element, @sheet)
  has_stroke = strokes(found.look.style, is_stroked_around)
  if kind is not :shape
      and found.unsupported.is_empty()
      and not element.has_id_in(@pinned)
      and @open(element, found.effects) is :opened(is_searched) {
    inner = Loader { ..self, is_searched }
    has_effects = not found.effects.is_empty()
    if kind is :group {
      contents = inner.parts_in(element.children, has_stroke, room - 1)
      return if has_effects { as_opened(element, contents) } else { contents }
    }

    if @library.resolve(element, has_effects) is :resolved(group) {
      return inner.parts_of(group, is_stroked_around, room - 1)
    }
  }

  as_part(element, has_stroke)
}

// `room` is how much deeper the groups and references may nest.
pub fn Loader.load_all(self, take nodes: List<Node>, room: Size) -> List<Item> {
  // No part is lost, added, changed or moved, and none loses the stroke that it inherits.
  claim if succeeds {
    every around: Bool {
      tree.all_parts(result, around) == @parts_in(old nodes, around, room)
    }
  }

  claim if succeeds { tree.are_inheritable(result) }

  pruner = Pruner { library: @library, pinned: @pinned }
  var items = List<Item>()
  for at, node in take nodes {
    invariant every around: Bool {
      tree.all_parts(items, around) == @parts_in((old nodes)[..at], around, room)
    }

    match take node {
      :element(element) => if pruner.prune(element) is some(needed) {
        items.push(@load(needed, room))
      }
      :text(text) if text.is_blank() => {}
      other => items.push(:leaf(Look {}, :inert(other)))
    }
  }

  items
}

fn Loader.load(self, take element: Element, room: Size) -> Item {
  claim if succeeds {
    every around: Bool {
      tree.parts_of(result, around) == @parts_of(old element, around, room)
    }
  }

  claim if succeeds { tree.is_inheritable(result) }

  // A group with an unsupported feature becomes one leaf, which is never opened. So does one with
  // an effect, unless `--deep` opens it.
  claim if succeeds and svg.kind_of(old element) is :group {
    found = features.of(old element, @sheet)
    if not found.unsupported.is_empty()
        or (@mode is :shallow and not found.effects.is_empty())
        or found.effects.has(:hidden)
        or found.effects.has(:vector_effect) {
      result is :leaf(_, :whole(kept, _) | :pinned(kept) | :unsupported(kept, _))
        and identical(kept, old element)
    }
  }

  if room == 0 { fail TooDeep {} }
  kind = svg.kind_of(element)
  if kind is :label | :metadata | :animation { return :leaf(Look {}, :inert(:element(element))) }
  if kind is :unknown | :svg | :text_part {
    return :leaf(Look {}, :unsupported(element, "that kind of element"))
  }

  Features { look: own, effects, immovable, unsupported } = features.of(element, @sheet)
  if unsupported.first() is some(feature) { return :leaf(own, :unsupported(element, feature)) }
  if kind is :defs | :gradient | :resource { return :leaf(own, :style_only(element)) }
  if kind is :symbol or element.has_id_in(@pinned) { return :leaf(own, :pinned(element)) }
  if kind is :shape { return :leaf(own, :shape(element)) }
  if kind is :text | :image { return :leaf(own, :whole(element, none)) }
  inner = match @open(element, effects) {
    :opened(is_searched) => Loader { ..self, is_searched }
    :intact(reason) => return :leaf(own, :whole(element, reason))
  }

  if kind is :use {
    return match @library.resolve(element, has_effects: not effects.is_empty()) {
      :resolved(group) => {
        // What stays intact in the copy isn't loaded, so it wouldn't be counted otherwise.
        if @mode is :deep(_) and group.depth() > room - 1 { fail TooDeep {} }
        inner.load(group, room - 1)
      }
      :kept(reason) => :leaf(own, :whole(element, reason))
    }
  }

  children = inner.load_all(replace(edit element.children, []), room - 1)
  kept_because: Reason? = if effects.is_empty() {
    immovable.first().map(name => Reason.immovable(name))
  } else {
    Reason.effects(effects)
  }

  name = name_of(element)
  :group(Look { ..own, name }, Group { shell: element, kept_because }, children)
}

// A resolved <use> has become a group with its id, and nothing in its copy has one.
fn name_of(group: Element) -> Frozen<Text>? {
  id: Text = try group.get("id")
  if id.is_empty() { none } else { Frozen.of(id) }
}

type Opening = opened(is_searched: Bool) | intact(Reason)

// Whether these effects let an element's contents be untangled.
fn Loader.open(self, element: Element, effects: [Effect]) -> Opening {
  // Only `--deep` opens what has an effect, and never what's hidden or has a vector effect.
  claim if result is :opened(_) and not effects.is_empty() {
    @mode is :deep(_) and not effects.has(:hidden) and not effects.has(:vector_effect)
  }

  if effects.is_empty() { return :opened(@is_searched) }
  :deep(boxes) = @mode else return :intact(:effects(effects))
  if effects.any(effect => not effect.may_open) { return :intact(:effects(effects)) }

  if @is_searched or not boxes.is_sized_by_box(element, @library, @sheet) {
    return :opened(@is_searched)
  }

  if boxes.hazard_in(element, @library, @sheet) is some(hazard) {
    return :intact(:bounding_box(effects, hazard))
  }

  :opened(true)
}
