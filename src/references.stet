// Finds references by their known forms, such as a link, a url() or an ARIA attribute.
import scan
import ./style/css
import ./svg
import ./xml/dom { Attribute, Element }

// The ids in links such as "#star", and those in links such as "logo.svg#star".
pub data References { local: Set<Text> = Set(), through_files: Set<Text> = Set() }

data Reference { id: Text, names_file: Bool = false }

// All the references at or below `root`.
pub fn of(root: Element) -> References {
  var found = References {}
  root.walk(element => {
    for attribute in element.attributes { found.extend(named_by(attribute, element)) }
    if dom.local_name(element.name) == "style" { found.extend(in_urls(element.own_text())) }
  })

  found
}

fn References.extend(edit self, more: [Reference]) {
  for reference in more {
    edit ids = if reference.names_file { @through_files } else { @local }
    ids.add(reference.id)
  }
}

// The id that a link such as "#star" leads to, or none if it leads to another file.
pub fn fragment(link: Str) -> Text? {
  id = try link.trim().strip_prefix("#")
  id.percent_decode() else id
}

fn in_link(link: Str) -> Reference? {
  id = try fragment(link[(try link.find('#'))..])
  Reference { id, names_file: not link.trim().starts_with("#") }
}

fn in_urls(text: Str) -> List<Reference> { css.urls(text).filter_map(link => in_link(link)) }

// SVG 1.1 also has "#xpointer(id('star'))" and "#svgView(viewTarget(star))". Few viewers follow
// them, so they keep their targets but are never resolved.
fn in_pointer(pointer: Str) -> Text? {
  rest = try (pointer.strip_prefix("xpointer(id(") else pointer.cut_text("viewTarget(").1)
  rest.cut(')').0.trim_chars(ascii_set("\"'"))
}

fn named_by(attribute: Attribute, element: Element) -> List<Reference> {
  value = attribute.value
  if svg.is_link(attribute) {
    link = in_link(value) else return []
    return [Reference { ..link, id: in_pointer(link.id) else link.id }]
  }

  match dom.local_name(attribute.name) {
    "aria-labelledby" | "aria-describedby" | "aria-details" | "aria-controls" | "aria-owns"
      | "aria-flowto" | "aria-activedescendant" | "aria-errormessage" | "viewTarget" =>
        value.words().map(id => Reference { id })
    "begin" | "end" if svg.kind_of(element) is :animation => value.split(';').filter_map(in_timing)
    "from" | "to" | "values" if element.get("attributeName")?.ends_with("href") == true =>
      value.split(';').filter_map(in_link)
    // These are Inkscape's.
    "path-effect" | "perspectiveID" | "connection-start" | "connection-end" | "href" =>
      value.split(';').filter_map(in_link)
    else => in_urls(value)
  }
}

// A time such as "button.click + 0.5s" names an element, and "0.5s" doesn't. A backslash keeps a
// dot or a hyphen in the id.
fn in_timing(timing: Str) -> Reference? {
  var input = scan.new(timing.trim()), id = ""
  loop {
    id.add(input.eat_until_one_of(ascii_set(`.\`)))
    if not input.eat(`\`) { break }
    id.push_char(try input.next())
  }

  if input.eat(".") and (try input.peek_byte()).is_letter() { Reference { id } } else { none }
}
