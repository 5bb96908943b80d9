// An XML document as a tree. It keeps comments, prefixes and the order of attributes, so that
// whatever isn't changed is written back as it came.

// Deeper nesting is refused, so that it can't overflow the stack.
pub const max_nesting = 4096

pub data Document { before_root: List<Text>, root: Element, after_root: List<Text> }

pub type Node =
  | element(Element)
  | text(Text)
  | cdata(Text)
  | markup(Text)  // A comment or a processing instruction, with its delimiters.

pub data Element {
  name: Text,
  namespace: Text,
  attributes: List<Attribute>,
  children: List<Node>,
  line: Int,
}

pub data Attribute { name: Text, value: Text, namespace: Text = "" }

pub fn local_name(name: Str) -> Str { name.cut(':').1 else name }

pub fn Attribute.declares_namespace(self) -> Bool { @name.cut(':').0 == "xmlns" }

// Whether it says how to read everything inside its element, as xmlns and xml:space do.
pub fn Attribute.sets_scope(self) -> Bool { @declares_namespace() or @name.starts_with("xml:") }

pub fn Element.get(self, name: Str) -> Str? {
  from self

  for attribute in @attributes {
    if attribute.name == name { return attribute.value[..] }
  }

  none
}

pub fn Element.has_id_in(self, ids: Set<Text>) -> Bool { @get("id") is some(id) and ids.has(id) }

pub fn Element.set(edit self, name: Str, value: Str) {
  if @attributes.find_where(attribute => attribute.name == name) is some(at) {
    @attributes[at].value = value
  } else {
    @attributes.push(Attribute { name, value })
  }
}

pub fn Element.remove(edit self, name: Str) {
  @attributes.retain(attribute => attribute.name != name)
}

// Changes the local name, and keeps the prefix.
pub fn Element.rename(edit self, name: Str) {
  @name = if @name.cut(':') is (prefix, some(_)) { "{prefix}:{name}" } else { "{name}" }
}

// The text that's directly inside the element.
pub fn Element.own_text(self) -> Text {
  var all = ""
  for child in @children {
    if child is :text(text) | :cdata(text) { all.add(text) }
  }

  all
}

// How long its name, attributes and text are, without the elements inside it.
pub fn Element.own_bytes(self) -> Int {
  @name.size
    + @attributes.sum(each => each.name.size + each.value.size)
    + @children.sum(child => if child is :text(text) | :cdata(text) | :markup(text) {
      text.size
    } else {
      0
    })
}

// How many levels of elements it has, counting its own.
pub fn Element.depth(self) -> Int {
  var deepest = 0
  for child in @children {
    if child is :element(inner) { deepest = max(deepest, inner.depth()) }
  }

  deepest + 1
}

// Visits this element and all those inside it, in document order.
pub fn Element.walk(self, visit: fn(Element)) {
  visit(self)
  for child in @children {
    if child is :element(inner) { inner.walk(visit) }
  }
}

// Whether this element passes the test, or one inside it does, at any depth.
pub fn Element.is_or_holds(self, matches: fn(Element) -> Bool) -> Bool {
  if matches(self) { return true }
  for child in @children {
    if child is :element(inner) and inner.is_or_holds(matches) { return true }
  }

  false
}

pub fn Element.edit_each(edit self, change: fn(edit Element)) {
  change(edit self)
  for edit child in @children {
    if edit child is :element(inner) { inner.edit_each(change) }
  }
}
