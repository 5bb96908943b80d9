// Which ids are in use. Each job asks its own question, and they're all answered here, from the two
// searches in references.stet and mentions.stet.
import ./mentions
import ./references
import ./style/css
import ./xml/dom { Element }

// How many elements have each id, at or below `root`.
pub fn defined(root: Element) -> Map<Text, Int> {
  var counts = Map<Text, Int>()
  root.walk(element => {
    if element.get("id") is some(id) { counts.increment(id) }
  })

  counts
}

// The ids that are surely referred to in this file, so that it's worth a warning if one is missing.
pub fn referenced(root: Element) -> Set<Text> { references.local(root) }

// The ids that anything may refer to. A file that a link names may be this one, and a word after a
// # may be a reference in a form that isn't known.
pub fn possibly_referenced(root: Element) -> Set<Text> {
  references.in_any_file(root).union(mentions.of(root))
}

// The ids that an untangled drawing mustn't lose. It can only lose one of the `original` ids.
pub fn needed(root: Element, original: Set<Text>) -> Set<Text> {
  possibly_referenced(root).intersection(original)
}

// The ids that a shape mustn't be given. These include the missing ones, since a reference that
// leads nowhere would lead to the shape that took its id, and change the picture.
pub fn taken(root: Element) -> Set<Text> {
  // `referenced` adds no id here, but the claim on `names.add` needs it and can't know that.
  Set.of(defined(root).keys()).union(referenced(root)).union(possibly_referenced(root))
}

// The ids that mustn't be repeated. Only this question has to read selectors, since a drawing that
// has an id in one is kept whole, and nothing in it is dissolved or named.
fn must_be_unique(root: Element) -> Set<Text> { possibly_referenced(root).union(selected(root)) }

// In a selector such as `#dot:hover`, the id ends before the word does.
fn selected(root: Element) -> Set<Text> {
  var found = Set<Text>()
  root.walk(element => if dom.local_name(element.name) == "style" {
    found.extend(
      css.ids_in_selectors(element.own_text()).filter(id => not mentions.could_be_color(id))
    )
  })

  found
}

// The lines of the elements that have each id that's repeated, if anything may refer to it.
pub fn repeats(root: Element) -> Map<Text, List<Int>> {
  var lines_by_id = Map<Text, List<Int>>()
  root.walk(element => {
    if element.get("id") is some(id) { lines_by_id.get_or_insert(id, []).push(element.line) }
  })

  lines_by_id.retain((_, lines) => lines.size > 1)
  if lines_by_id.is_empty() { return lines_by_id }

  wanted = must_be_unique(root)
  lines_by_id.retain((id, _) => wanted.has(id))
  lines_by_id
}

// A reference leads to the first element that has the id, so this takes each of the `wanted` ids
// off the later ones. Returns the ids that it took off, in that order.
pub fn make_unique(edit root: Element, wanted: Set<Text>) -> Set<Text> {
  var seen = Set<Text>(), repeated = Set<Text>()
  root.edit_each(element => {
    id: Text = element.get("id") else return
    if seen.has(id) {
      repeated.add(id)
      element.remove("id")
    } else if wanted.has(id) {
      seen.add(id)
    }
  })

  repeated
}

// Whether each reference leads to exactly one element, unless it's one of those that were
// `dangling` to begin with.
pub fn are_sound(root: Element, dangling: Set<Text>) -> Bool {
  counts = defined(root)
  referenced(root).all(id => dangling.has(id) or counts.get(id) == 1)
}

// Whether each of the `original` ids that's needed is still there.
pub fn keeps_needed(root: Element, original: Set<Text>) -> Bool {
  wanted = needed(root, original)
  wanted.is_empty() or Set.of(defined(root).keys()).has_all(wanted)
}
