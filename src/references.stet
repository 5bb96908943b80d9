// Finds references by their known forms, such as a link, a url() or an ARIA attribute.
import scan
import ./style/css
import ./svg
import ./xml/dom { Attribute, Element }

// The ids that are referred to at or below `root`, without a file's name.
pub fn local(root: Element) -> Set<Text> { named_in(root, fragment) }

// The ids that are referred to at or below `root`, with or without a file's name.
pub fn in_any_file(root: Element) -> Set<Text> { named_in(root, fragment_in_any_file) }

// `follow` gives the id that a link leads to.
fn named_in(root: Element, follow: fn(Str) -> Text?) -> Set<Text> {
  var found = Set<Text>()
  root.walk(element => {
    for attribute in element.attributes { found.extend(named_by(attribute, element, follow)) }
    if dom.local_name(element.name) == "style" {
      found.extend(css.urls(element.own_text()).filter_map(link => follow(link)))
    }
  })

  found
}

// The id that a link such as "#star" leads to, or none if it leads to another file.
pub fn fragment(link: Str) -> Text? {
  id = try link.trim().strip_prefix("#")
  id.percent_decode() else id
}

// The id that a link such as "logo.svg#star" leads to, in whichever file it names.
fn fragment_in_any_file(link: Str) -> Text? { fragment(link[(try link.find('#'))..]) }

// SVG 1.1 also has "#xpointer(id('star'))" and "#svgView(viewTarget(star))". Few viewers follow
// them, so they keep their targets but are never resolved.
fn in_pointer(pointer: Str) -> Text? {
  rest = try (pointer.strip_prefix("xpointer(id(") else pointer.cut_text("viewTarget(").1)
  rest.cut(')').0.trim_chars(ascii_set("\"'"))
}

fn named_by(attribute: Attribute, element: Element, follow: fn(Str) -> Text?) -> List<Text> {
  value = attribute.value
  if svg.is_link(attribute) {
    return if follow(value) is some(id) { [in_pointer(id) else id] } else { [] }
  }

  match dom.local_name(attribute.name) {
    "aria-labelledby" | "aria-describedby" | "aria-details" | "aria-controls" | "aria-owns"
      | "aria-flowto" | "aria-activedescendant" | "aria-errormessage" | "viewTarget" =>
        value.words().map(id => "{id}")
    "begin" | "end" if svg.kind_of(element) is :animation =>
      value.split(';').filter_map(named_in_timing)
    "from" | "to" | "values" if element.get("attributeName")?.ends_with("href") == true =>
      value.split(';').filter_map(link => follow(link))
    // These are Inkscape's.
    "path-effect" | "perspectiveID" | "connection-start" | "connection-end" | "href" =>
      value.split(';').filter_map(link => follow(link))
    else => css.urls(value).filter_map(link => follow(link))
  }
}

// A time such as "button.click + 0.5s" names an element, and "0.5s" doesn't. A backslash keeps a
// dot or a hyphen in the id.
fn named_in_timing(timing: Str) -> Text? {
  var input = scan.new(timing.trim()), id = ""
  loop {
    id.add(input.eat_until_one_of(ascii_set(`.\`)))
    if not input.eat(`\`) { break }
    id.push_char(try input.next())
  }

  if input.eat(".") and (try input.peek_byte()).is_letter() { id } else { none }
}
