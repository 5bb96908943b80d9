// Writes a tree as UTF-8 XML.
import ./dom { Document, Element, Node }

// `may_indent` says whether the whitespace directly inside an element means nothing. Every other
// element's contents are written exactly as they are.
pub fn write(document: Document, may_indent: fn(Element) -> Bool) -> Text {
  var out = ""
  for piece in document.before_root {
    // The old declaration may name another encoding.
    out.add(
      if piece.words().first() == "<?xml" {
        `<?xml version="1.0" encoding="UTF-8"?>`
      } else {
        piece
      }
    )
    out.push('\n')
  }

  add_indented(edit out, document.root, 0, may_indent)
  out.push('\n')
  for piece in document.after_root { out.add("{piece}\n") }
  out
}

fn add_indented(edit out: Text, element: Element, depth: Int, may_indent: fn(Element) -> Bool) {
  if not may_indent(element) or element.children.is_empty() {
    return add_element(edit out, element)
  }

  add_tag_start(edit out, element)
  out.push('>')
  for child in element.children {
    if child is :text(text) and text.is_blank() { continue }
    start_line(edit out, depth + 1)
    match child {
      :element(inner) => add_indented(edit out, inner, depth + 1, may_indent)
      :text(text) => out.add(escape(text.trim()))
      :cdata(_) | :markup(_) => add_node(edit out, child)
    }
  }

  start_line(edit out, depth)
  out.add("</{element.name}>")
}

fn start_line(edit out: Text, depth: Int) { out.add("\n{"  ".repeat(depth)}") }

fn add_element(edit out: Text, element: Element) {
  add_tag_start(edit out, element)
  if element.children.is_empty() { return out.add("/>") }
  out.push('>')
  for child in element.children { add_node(edit out, child) }
  out.add("</{element.name}>")
}

fn add_tag_start(edit out: Text, element: Element) {
  out.add("<{element.name}")
  for attribute in element.attributes {
    value =
      escape(attribute.value).replace("\"", "&quot;").replace("\n", "&#10;").replace("\t", "&#9;")
    out.add(" {attribute.name}=\"{value}\"")
  }
}

fn add_node(edit out: Text, node: Node) {
  match node {
    :element(element) => add_element(edit out, element)
    :text(text) => out.add(escape(text))
    :cdata(text) => out.add("<![CDATA[{text}]]>")
    :markup(source) => out.add(source)
  }
}

fn escape(text: Str) -> Text {
  text.replace("&", "&amp;").replace("<", "&lt;").replace(">", "&gt;").replace("\r", "&#13;")
}
