// Turns dissolved items back into elements, and notes each group that's left.
import ./features
import ./fold
import ./geometry/matrix { Matrix }
import ./geometry/shape
import ./parts { Part, are_shown, are_shown_in, is_restyled, is_written_as, strokes }
import ./reason { Reason, mention }
import ./report { Kept }
import ./style/css { Stylesheet }
import ./style/look { Look, Style }
import ./style/properties
import ./svg
import ./tree { Item, Leaf }
import ./xml/dom { Element, Node }

pub data Emitter { sheet: read Stylesheet, kept: List<Kept> = [] }

pub fn Emitter.emit_all(edit self, take items: List<Item>, inherited: Style) -> List<Node> {
  proved require tree.are_inheritable(items), tree.are_fairly_blamed(items)

  // Every part is written once, in its turn.
  claim are_shown(tree.all_parts(old items, strokes(inherited, false)), result)

  var nodes = List<Node>()
  for at, item in take items {
    // The nodes so far show the items that are done.
    invariant are_shown(tree.all_parts((old items)[..at], strokes(inherited, false)), nodes)

    spec done = tree.all_parts((old items)[..at], strokes(inherited, false))
    spec more = tree.parts_of(item, strokes(inherited, false))
    node = @emit(item, inherited)
    proof parts.one_more_is_shown(done, nodes, more, node)
    nodes.push(node)
  }

  nodes
}

fn Emitter.emit(edit self, take item: Item, inherited: Style) -> Node {
  proved require tree.is_inheritable(item), tree.is_fairly_blamed(item)

  claim are_shown_in(tree.parts_of(old item, strokes(inherited, false)), result)

  match take item {
    :leaf(wanted, leaf) => @emit_leaf(leaf, wanted, inherited)
    :group(wanted, group, children) => {
      var element = group.shell
      @note(element, group.kept_because else panic("a group without a reason is dissolved"))
      @dress(edit element, wanted)
      element.children = @emit_all(children, look.cascade(inherited, wanted.style))
      :element(element)
    }
  }
}

fn Emitter.emit_leaf(edit self, take leaf: Leaf, wanted: Look, inherited: Style) -> Node {
  proved require look.is_inheritable(wanted.style)

  claim are_shown_in(
    tree.leaf_parts(old leaf, strokes(wanted.style, strokes(inherited, false))),
    result,
  )

  match edit leaf {
    :shape(element) => @dress_shape(edit element, wanted, inherited)
    :whole(element, reason) => {
      @dress(edit element, wanted)
      if reason is some(why) { @note(element, why) }
    }
    :style_only(element) => @dress_style_only(edit element, copy wanted.style)
    :pinned(element) => @note(element, :referenced)
    :unsupported(element, feature) => @note(element, :unsupported(feature))
    :inert(_) => {}
  }

  node = leaf.into_node()
  if node is :element(element) {
    @kept.append(report.kept_inside(element, :inside(mention(element))))
  }

  node
}

fn Emitter.note(edit self, element: Element, reason: Reason) {
  if report.kept(element, reason) is some(entry) { @kept.push(entry) }
}

// Gives the element a look, and leaves alone whatever it already says correctly.
fn Emitter.dress(self, edit element: Element, wanted: Look) {
  proved require look.is_inheritable(wanted.style)

  claim is_restyled(old element, element)

  own = features.of(element, @sheet).look
  for name, value in wanted.style {
    invariant is_restyled(old element, element)

    if own.style.get(name) != value { features.set_property(edit element, name, value, @sheet) }
  }

  if wanted.transform == own.transform { return }
  if wanted.transform.is_identity() {
    proof parts.transform_is_not_fixed(element.attributes)
    element.remove("transform")
  } else {
    element.set("transform", wanted.transform.format())
  }
}

fn Emitter.dress_style_only(self, edit element: Element, take style: Style) {
  proved require look.is_inheritable(style)

  if svg.kind_of(element) is :gradient {
    style.retain((name, _) => properties.is_for_gradients(name))
  }

  @dress(edit element, Look { ..features.of(element, @sheet).look, style })
}

fn Emitter.dress_shape(self, edit element: Element, take wanted: Look, inherited: Style) {
  proved require look.is_inheritable(wanted.style)

  claim is_written_as(
    Part {
      node: :element(old element),
      is_stroked: strokes((old wanted).style, strokes(inherited, false)),
    },
    :element(element),
  )

  // These may be measured in ems, so they need their font too.
  geometry = shape.parse(element) else return @dress(edit element, wanted)
  if fold.is_anchored(element, features.of(element, @sheet).effects) {
    return @dress(edit element, wanted)
  }

  // Some renderers measure a gradient's ems by the font of the shape that it paints.
  if not look.has_url(wanted.style) and not look.has_url(inherited) {
    wanted.style.retain((name, _) => not properties.is_for_text(name))
  }

  if not wanted.transform.is_identity()
      and fold.fold(geometry, wanted.transform, look.cascade(inherited, wanted.style))
        is some(folded) {
    folded.shape.write(edit element)
    wanted = Look { transform: Matrix {}, style: look.cascade(wanted.style, folded.stroke) }
  }

  @dress(edit element, wanted)
}
