// Gives shapes ids, after the groups that they came from.
import ./ids
import ./svg
import ./tree { Item }
import ./xml/dom { Attribute, Element, Node }

// The name that was handed down to a node of the output. A kept group passes none on, but its
// contents have their own origins.
pub type Origin = leaf(name: Frozen<Text>?) | group(List<Origin>)

// There's one for each item, and so for each node that the items are written as.
pub fn origins_of(items: [Item]) -> List<Origin> {
  items.map(item => match item {
    :leaf(own, _) => Origin.leaf(own.name)
    :group(_, _, children) => Origin.group(origins_of(children))
  })
}

// `origins` are those of the root's children.
pub fn add(edit root: Element, origins: [Origin]) {
  claim only_gains_ids(old root, root)

  // No id is given twice, and none that the drawing already has or refers to is given at all.
  claim every id: Text {
    is_in_use = ids.defined(old root).has(id)
      or ids.referenced(old root).has(id)
      or ids.possibly_referenced(old root).has(id)
    holders(id, root.children) <= holders(id, (old root).children) + if is_in_use { 0 } else { 1 }
  }

  var namer = Namer { taken: ids.taken(root) }
  namer.name_all(edit root.children, origins)
}

// Whether all that differs, at any depth, is that some shapes, texts and images that had no id have
// one as their first attribute.
spec fn only_gains_ids(before: Element, after: Element) -> Bool {
  if identical(after, before) { return true }
  if after.attributes.size == before.attributes.size + 1 {
    return svg.kind_of(before) is :shape | :text | :image
      and before.get("id") is none
      and after.attributes[0].name == "id"
      and identical(after, Element { ..before, attributes: after.attributes })
      and after.attributes[1..] == before.attributes
  }

  identical(after, Element { ..before, children: after.children })
    and after.children.size == before.children.size
    and every at, child in before.children { node_only_gains_ids(child, after.children[at]) }
}

spec fn node_only_gains_ids(before: Node, after: Node) -> Bool {
  :element(element) = before else return identical(after, before)
  after is :element(named) and only_gains_ids(element, named)
}

// How many elements have this id, at any depth.
spec fn holders(id: Str, nodes: [Node]) -> Int {
  nodes.sum(node => if node is :element(element) { holders_from(id, element) } else { 0 })
}

spec fn holders_from(id: Str, element: Element) -> Int {
  holders(id, element.children) + if element.get("id") == id { 1 } else { 0 }
}

// `counts` has the last number that was given for each name.
type Namer { taken: Set<Text>, counts: Map<Text, Size> = Map() }
  claim every name, count in @counts {
    every number in 1..=count { @taken.has(numbered(name, number)) }
  }

spec fn Namer.tally(self, id: Str) -> Int {
  if @taken.has(id) { 1 } else { 0 }
}

fn Namer.name_all(edit self, edit nodes: List<Node>, origins: [Origin]) {
  claim nodes.size == (old nodes).size
  claim every at, node in old nodes { node_only_gains_ids(node, nodes[at]) }
  claim every id: Text {
    holders(id, nodes) - holders(id, old nodes) == @tally(id) - (old self).tally(id)
  }

  for at, origin in origins {
    invariant every i in at..nodes.size { identical(nodes[i], (old nodes)[i]) }

    if edit nodes[at] is :element(element) { @name(edit element, origin) }
  }
}

fn Namer.name(edit self, edit element: Element, origin: Origin) {
  claim only_gains_ids(old element, element)
  claim every id: Text {
    holders_from(id, element) - holders_from(id, old element) == @tally(id) - (old self).tally(id)
  }

  match origin {
    :group(contents) => @name_all(edit element.children, contents)
    :leaf(some(name)) if needs_id(element) =>
      element.attributes.insert(0, Attribute { name: "id", value: @next_id(name.value) })
    :leaf(_) => {}
  }
}

fn needs_id(element: Element) -> Bool {
  svg.kind_of(element) is :shape | :text | :image and element.get("id") is none
}

fn Namer.next_id(edit self, name: Str) -> Text {
  // It's the lowest of this name's ids that's free.
  claim not (old self).taken.has(result)
  claim any lowest: Size {
    lowest >= 1
      and result == numbered(name, lowest)
      and every lower in 1..lowest { (old self).taken.has(numbered(name, lower)) }
  }

  var number = (@counts.get(name) else 0) + 1
  while @taken.has(numbered(name, number)) {
    invariant number >= 1 and every lower in 1..number { @taken.has(numbered(name, lower)) }

    number += 1
  }

  @counts[name] = number
  id = numbered(name, number)
  @taken.add(id)
  id
}

fn numbered(name: Str, number: Int) -> Text { "{name}-{number}" }
