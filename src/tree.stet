// The drawing as groups that might be dissolved and leaves that can't be, and dissolving them.
import ./parts { Part, as_opened, as_part, strokes }
import ./reason { Reason, mention }
import ./style/look { Look, Style }
import ./svg
import ./xml/dom { Element, Node }

// `look` starts as what the element declares, and takes in that of each group dissolved around it.
pub type Item = leaf(look: Look, leaf: Leaf) | group(look: Look, group: Group, children: List<Item>)

// `shell` is the group's element without its children.
pub data Group { shell: Element, kept_because: Reason? = none } where svg.kind_of(shell) is :group

pub type Leaf =
  | shape(Element)  // Its coordinates can be rewritten.
  | whole(Element, reason: Reason?)  // It takes a look as attributes, and its contents stay intact.
  | style_only(Element)  // It inherits styles, but no transform.
  | pinned(Element)  // It's used from elsewhere too, so it mustn't change.
  | unsupported(Element, feature: Text)  // It mustn't change, or get another parent.
  | inert(Node)  // It draws nothing.

pub fn Leaf.into_node(take self) -> Node {
  match take self {
    :shape(element) | :whole(element, _) | :style_only(element) => :element(element)
    :pinned(element) | :unsupported(element, _) => :element(element)
    :inert(node) => node
  }
}

// The leaves in painting order. Each has its whole element, with all that's inside it.
pub spec fn leaves(item: Item) -> List<Leaf> {
  match item {
    :leaf(_, leaf) => [leaf]
    :group(_, _, children) => children.flat_map(child => leaves(child))
  }
}

pub spec fn all_leaves(items: [Item]) -> List<Leaf> { items.flat_map(item => leaves(item)) }

// The parts in painting order, each with the stroke that it has or inherits.
pub spec fn parts_of(item: Item, is_stroked_around: Bool) -> List<Part> {
  match item {
    :leaf(own, leaf) => leaf_parts(leaf, strokes(own.style, is_stroked_around))
    :group(own, group, children) => {
      contents = children.flat_map(child => parts_of(child, strokes(own.style, is_stroked_around)))
      if group.kept_because is some(:effects(_)) {
        as_opened(group.shell, contents)
      } else {
        contents
      }
    }
  }
}

pub spec fn all_parts(items: [Item], is_stroked_around: Bool) -> List<Part> {
  items.flat_map(item => parts_of(item, is_stroked_around))
}

pub spec fn leaf_parts(leaf: Leaf, has_stroke: Bool) -> List<Part> {
  match leaf {
    :shape(element) | :whole(element, _) | :style_only(element) => as_part(element, has_stroke)
    :pinned(element) | :unsupported(element, _) => as_part(element, has_stroke)
    :inert(node) => [Part { node, is_stroked: false }]
  }
}

// Whether each look, at any depth, has only properties that can be inherited.
pub spec fn is_inheritable(item: Item) -> Bool {
  match item {
    :leaf(own, _) => look.is_inheritable(own.style)
    :group(own, _, children) => look.is_inheritable(own.style) and are_inheritable(children)
  }
}

pub spec fn are_inheritable(items: [Item]) -> Bool {
  every item in items { is_inheritable(item) }
}

pub spec fn is_explained(item: Item) -> Bool {
  match item {
    :leaf(_, _) => true
    :group(_, group, children) => group.kept_because is not none
      and every child in children { is_explained(child) }
  }
}

// Whether each group that's kept for uneven scaling, at any depth, has uneven scaling.
pub spec fn is_fairly_blamed(item: Item) -> Bool {
  match item {
    :leaf(_, _) => true
    :group(own, group, children) => are_fairly_blamed(children)
      and (group.kept_because is not some(:uneven_scale(_)) or not own.transform.is_even())
  }
}

pub spec fn are_fairly_blamed(items: [Item]) -> Bool {
  every item in items { is_fairly_blamed(item) }
}

// Replaces each needless group by its children. `inherited` is the style around the items.
pub fn dissolve_all(take items: List<Item>, inherited: Style) -> List<Item> {
  // No shape or intact group is lost, added, opened up or painted out of turn.
  claim identical(all_leaves(result), all_leaves(old items))

  // Each shape has a stroke afterwards exactly if it had one before, and is in the same opened
  // groups.
  claim every around: Bool { all_parts(result, around) == all_parts(old items, around) }

  // Every group that's left, at any depth, has a reason.
  claim every item in result { is_explained(item) }

  claim if are_inheritable(old items) { are_inheritable(result) }

  var flat = List<Item>()
  for item in take items { flat.append(dissolve(item, inherited)) }

  flat
}

fn dissolve(take item: Item, inherited: Style) -> List<Item> {
  claim identical(all_leaves(result), leaves(old item))
  claim every around: Bool { all_parts(result, around) == parts_of(old item, around) }
  claim every each in result { is_explained(each) }
  claim if is_inheritable(old item) { are_inheritable(result) }

  match take item {
    :leaf(own, leaf) => [:leaf(own, leaf)]
    :group(own, group, nested) => {
      style = look.cascade(inherited, own.style)
      children = dissolve_all(nested, style)
      kept_because = group.kept_because else reason_to_keep(own, children, style)
      if kept_because is none { return push_down(own, children) }
      [:group(own, Group { shell: group.shell, kept_because }, children)]
    }
  }
}

// A group that was kept may since have taken in a transform that cancels its own. So this judges it
// again by the look that it will be written with, which is known once those around it are settled.
pub fn reconsider_all(take items: List<Item>, inherited: Style) -> List<Item> {
  proved require every item in items { is_explained(item) }

  // A group is kept for uneven scaling only if it still has it.
  claim are_fairly_blamed(result)

  // All that `dissolve_all` promised still holds.
  claim identical(all_leaves(result), all_leaves(old items))
  claim every around: Bool { all_parts(result, around) == all_parts(old items, around) }
  claim every item in result { is_explained(item) }
  claim if are_inheritable(old items) { are_inheritable(result) }

  var flat = List<Item>()
  for item in take items { flat.append(reconsider(item, inherited)) }

  flat
}

fn reconsider(take item: Item, inherited: Style) -> List<Item> {
  proved require is_explained(item)

  claim are_fairly_blamed(result)
  claim identical(all_leaves(result), leaves(old item))
  claim every around: Bool { all_parts(result, around) == parts_of(old item, around) }
  claim every each in result { is_explained(each) }
  claim if is_inheritable(old item) { are_inheritable(result) }

  match take item {
    :leaf(own, leaf) => [:leaf(own, leaf)]
    :group(own, group, children) => {
      style = look.cascade(inherited, own.style)
      kept_because = if group.kept_because is some(why) and surely_holds(why, own) {
        group.kept_because
      } else {
        reason_to_keep(own, children, style)
      }

      if kept_because is none { return reconsider_all(push_down(own, children), inherited) }
      [:group(own, Group { shell: group.shell, kept_because }, reconsider_all(children, style))]
    }
  }
}

// Whether a reason is sure to be still true of a group that now has this look.
fn surely_holds(why: Reason, own: Look) -> Bool {
  match why {
    :uneven_scale(_) => not own.transform.is_even()
    :holds_pinned(_) => not own.is_plain()
    :extreme_scale => false
    else => true
  }
}

fn push_down(outer: Look, take children: List<Item>) -> List<Item> {
  claim identical(all_leaves(result), all_leaves(old children))
  claim every around: Bool {
    all_parts(result, around) == all_parts(old children, strokes(outer.style, around))
  }

  claim if look.is_inheritable(outer.style) and are_inheritable(old children) {
    are_inheritable(result)
  }

  claim result.size == (old children).size
  claim every at, child in result { is_explained(child) == is_explained((old children)[at]) }

  var pushed = List<Item>()
  for at, child in take children {
    invariant every around: Bool {
      all_parts(pushed, around) == all_parts((old children)[..at], strokes(outer.style, around))
    }

    pushed.push(child.inside(outer))
  }

  pushed
}

fn Item.inside(take self, outer: Look) -> Item {
  claim every around: Bool {
    parts_of(result, around) == parts_of(old self, strokes(outer.style, around))
  }

  match take self {
    :leaf(own, leaf) => :leaf(own.inside(outer), leaf)
    :group(own, group, children) => :group(own.inside(outer), group, children)
  }
}

// Why the children can't take on their group's look. `style` is all that they inherit.
fn reason_to_keep(outer: Look, children: [Item], style: Style) -> Reason? {
  // A shape that's used from elsewhere is never handed a transform or a style.
  claim if result is none and not outer.is_plain() {
    every child in children { child is not :leaf(_, :pinned(_)) }
  }

  claim if result is some(:uneven_scale(_)) { not outer.transform.is_even() }
  claim result is not some(:effects(_))

  for child in children {
    (:leaf(own, _) | :group(own, _, _)) = child
    if outer.transform.times(own.transform).is_extreme() { return :extreme_scale }
    :leaf(_, leaf) = child else continue
    match leaf {
      :unsupported(element, feature) => return :holds_unsupported(mention(element), feature)
      :pinned(element) => if not outer.is_plain() { return :holds_pinned(mention(element)) }
      :shape(element) | :whole(element, _) => {
        if outer.transform.is_even() or svg.kind_of(element) is not :shape | :text { continue }
        if look.is_stroked(look.cascade(style, own.style)) {
          return :uneven_scale(mention(element))
        }
      }
      :style_only(_) | :inert(_) => {}
    }
  }

  none
}
