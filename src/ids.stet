// Identifiers, and the references to them.
import scan
import ./style/css
import ./svg
import ./xml/dom { Attribute, Element }

// How many elements have each id, at or below `root`.
pub fn defined(root: Element) -> Map<Text, Int> {
  var counts = Map<Text, Int>()
  root.walk(element => {
    if element.get("id") is some(id) { counts.increment(id) }
  })

  counts
}

// The ids that are referred to at or below `root`.
pub fn referenced(root: Element) -> Set<Text> { named_in(root, fragment) }

// `follow` gives the id that a link leads to.
fn named_in(root: Element, follow: fn(Str) -> Text?) -> Set<Text> {
  var found = Set<Text>()
  root.walk(element => {
    for attribute in element.attributes { found.extend(named_by(attribute, element, follow)) }
    if dom.local_name(element.name) == "style" {
      found.extend(css.urls(element.own_text()).filter_map(link => follow(link)))
    }
  })

  found
}

// The id that a link such as "#star" leads to, or none if it leads to another file.
pub fn fragment(link: Str) -> Text? {
  id = try link.trim().strip_prefix("#")
  id.percent_decode() else id
}

// The id that a link such as "logo.svg#star" leads to, in whichever file it names.
fn fragment_in_any_file(link: Str) -> Text? { fragment(link[(try link.find('#'))..]) }

// SVG 1.1 also has "#xpointer(id('star'))" and "#svgView(viewTarget(star))". Few viewers follow
// them, so they keep their targets but are never resolved.
fn in_pointer(pointer: Str) -> Text? {
  rest = try (pointer.strip_prefix("xpointer(id(") else pointer.cut_text("viewTarget(").1)
  rest.cut(')').0.trim_chars(ascii_set("\"'"))
}

fn named_by(attribute: Attribute, element: Element, follow: fn(Str) -> Text?) -> List<Text> {
  value = attribute.value
  if svg.is_link(attribute) {
    return if follow(value) is some(id) { [in_pointer(id) else id] } else { [] }
  }

  match dom.local_name(attribute.name) {
    "aria-labelledby" | "aria-describedby" | "aria-details" | "aria-controls" | "aria-owns"
      | "aria-flowto" | "aria-activedescendant" | "aria-errormessage" | "viewTarget" =>
        value.words().map(id => "{id}")
    "begin" | "end" if svg.kind_of(element) is :animation =>
      value.split(';').filter_map(named_in_timing)
    "from" | "to" | "values" if element.get("attributeName")?.ends_with("href") == true =>
      value.split(';').filter_map(link => follow(link))
    // These are Inkscape's.
    "path-effect" | "perspectiveID" | "connection-start" | "connection-end" | "href" =>
      value.split(';').filter_map(link => follow(link))
    else => css.urls(value).filter_map(link => follow(link))
  }
}

// A time such as "button.click + 0.5s" names an element, and "0.5s" doesn't. A backslash keeps a
// dot or a hyphen in the id.
fn named_in_timing(timing: Str) -> Text? {
  var input = scan.new(timing.trim()), id = ""
  loop {
    id.add(input.eat_until_one_of(ascii_set(`.\`)))
    if not input.eat(`\`) { break }
    id.push_char(try input.next())
  }

  if input.eat(".") and (try input.peek_byte()).is_letter() { id } else { none }
}

const ends_mention = ascii_set(" \t\r\n\"'(),;\{\}")

// The ids that may be referred to at or below `root`. A file that a link names may be this one.
pub fn mentioned(root: Element) -> Set<Text> {
  words_after_hashes(root).union(named_in(root, fragment_in_any_file))
}

// Each word that follows a #, unless it could be a color. This is a second way to find references.
// It knows none of their forms, so that it doesn't miss the same ones.
fn words_after_hashes(root: Element) -> Set<Text> {
  var found = Set<Text>()
  root.walk(element => {
    for attribute in element.attributes { add_mentions(edit found, attribute.value) }
    if dom.local_name(element.name) == "style" { add_mentions(edit found, element.own_text()) }
  })

  found
}

fn add_mentions(edit found: Set<Text>, text: Str) {
  var rest = text
  while rest.cut('#') is (before, some(after)) {
    piece = after.cut('#').0
    word = piece.first_bytes(piece.find_in(ends_mention) else piece.size)
    follows_file_name = before.bytes.last()?.is_letter() == true
    if follows_file_name or not could_be_color(word) { found.add(word) }
    rest = after
  }
}

fn could_be_color(word: Str) -> Bool {
  word.size is 3 | 4 | 6 | 8 and word.bytes.all(c => c.to_digit(16) is not none)
}

// The lines of the elements that have each id that's repeated, if anything may refer to it.
pub fn repeats(root: Element) -> Map<Text, List<Int>> {
  var lines_by_id = Map<Text, List<Int>>()
  root.walk(element => {
    if element.get("id") is some(id) { lines_by_id.get_or_insert(id, []).push(element.line) }
  })

  lines_by_id.retain((_, lines) => lines.size > 1)
  if lines_by_id.is_empty() { return lines_by_id }

  wanted = referenced(root).union(mentioned(root)).union(selected(root))
  lines_by_id.retain((id, _) => wanted.has(id))
  lines_by_id
}

// In a selector such as `#dot:hover`, the id ends before the word does.
fn selected(root: Element) -> Set<Text> {
  var found = Set<Text>()
  root.walk(element => if dom.local_name(element.name) == "style" {
    found.extend(css.ids_in_selectors(element.own_text()).filter(id => not could_be_color(id)))
  })

  found
}

// A reference leads to the first element that has the id, so this takes it off the later ones.
// Returns the ids that were repeated.
pub fn make_unique(edit root: Element) -> Set<Text> {
  wanted = repeats(root)
  var seen = Set<Text>(), repeated = Set<Text>()
  root.edit_each(element => {
    id: Text = element.get("id") else return
    if seen.has(id) {
      repeated.add(id)
      element.remove("id")
    } else if wanted.has(id) {
      seen.add(id)
    }
  })

  repeated
}

// Whether each reference leads to exactly one element, unless it's one of those that were
// `dangling` to begin with.
pub fn are_sound(root: Element, dangling: Set<Text>) -> Bool {
  counts = defined(root)
  referenced(root).all(id => dangling.has(id) or counts.get(id) == 1)
}

// Whether each id that's mentioned is still there, if it was one of the `original` ids.
pub fn keeps_mentioned(root: Element, original: Set<Text>) -> Bool {
  needed = mentioned(root).intersection(original)
  needed.is_empty() or Set.of(defined(root).keys()).has_all(needed)
}
