// Gives shapes ids, after the groups that they came from.
import ./ids
import ./svg
import ./tree { Item }
import ./xml/dom { Attribute, Element, Node }

// The name that was handed down to a node of the output. A kept group passes none on, but its
// contents have their own origins.
pub type Origin = leaf(name: Frozen<Text>?) | group(List<Origin>)

// There's one for each item, and so for each node that the items are written as.
pub fn origins_of(items: [Item]) -> List<Origin> {
  items.map(item => match item {
    :leaf(own, _) => Origin.leaf(own.name)
    :group(_, _, children) => Origin.group(origins_of(children))
  })
}

// `origins` are those of the root's children.
pub fn add(edit root: Element, origins: [Origin]) {
  // A reference that leads nowhere would lead to a shape that took its id, and change the picture.
  taken = Set.of(ids.defined(root).keys()).union(ids.referenced(root)).union(ids.mentioned(root))
  var namer = Namer { taken }
  namer.name_all(edit root.children, origins)
}

// `counts` has the last number that was tried for each name.
data Namer { taken: Set<Text>, counts: Map<Text, Int> = Map() }

fn Namer.name_all(edit self, edit nodes: List<Node>, origins: [Origin]) {
  for at, origin in origins {
    if edit nodes[at] is :element(element) { @name(edit element, origin) }
  }
}

fn Namer.name(edit self, edit element: Element, origin: Origin) {
  match origin {
    :group(contents) => @name_all(edit element.children, contents)
    :leaf(some(name)) if needs_id(element) =>
      element.attributes.insert(0, Attribute { name: "id", value: @next_id(name.value) })
    :leaf(_) => {}
  }
}

fn needs_id(element: Element) -> Bool {
  svg.kind_of(element) is :shape | :text | :image and element.get("id") is none
}

fn Namer.next_id(edit self, name: Str) -> Text {
  var number = (@counts.get(name) else 0) + 1
  while @taken.has(numbered(name, number)) { number += 1 }
  @counts[name] = number
  id = numbered(name, number)
  @taken.add(id)
  id
}

fn numbered(name: Str, number: Int) -> Text { "{name}-{number}" }
