// A slow model of `--names`. It walks the original beside the drawing that's written without that
// option, and tells by `data-step` which groups and uses are still there.
import random
import /src/xml/dom { Attribute, Element, Node }
import /src/xml/reader
import ./artist

// One of the artist's drawings, in which some ids look like new ones and others are missing. What
// referred to a missing one now leads nowhere.
pub fn drawing(seed: Int) -> Text {
  var source = artist.drawing(seed), rng = random.new(seed)
  for number in 1..=source.count(" id='") {
    var id = "n{number}"
    look_alike = "n{1 + rng.below(number)}-{1 + rng.below(2)}"
    if rng.chance(0.4) and not source.contains(look_alike) {
      for (start, end) in [("id='", "'"), ("#", "'"), ("#", ")")] {
        source = source.replace("{start}{id}{end}", "{start}{look_alike}{end}")
      }

      id = look_alike
    }

    if rng.chance(0.5) { source = source.replace(" id='{id}'", "") }
  }

  source
}

// `unnamed` is the drawing without the option, and `given` has the new ids so far.
data Namer { targets: Map<Text, Element> = Map(), unnamed: Text, given: List<Text> = [] }

// What's known on the way down to an element of the original.
data Trail { name: Text? = none, is_copy: Bool = false }

// The drawing that `--names` should write in place of `unnamed`.
pub fn named(source: Str, unnamed: Str) -> Element {
  original = reader.parse(source).root
  var namer = Namer { unnamed }, root = reader.parse(unnamed).root, at = 0
  original.walk(element => if element.get("id") is some(id) { namer.targets["#{id}"] = element })
  namer.follow_contents(original, Trail {}, edit root.children, edit at)
  root
}

// `written[at..]` are the nodes that are yet to be matched with the original's.
fn Namer.follow_contents(
  edit self,
  parent: Element,
  trail: Trail,
  edit written: List<Node>,
  edit at: Int,
) {
  if parent.name == "use" {
    target = copy (@targets.get(parent.get("href") else "") else panic("such a use stays"))
    return @follow(target, Trail { ..trail, is_copy: true }, edit written, edit at)
  }

  for child in parent.children {
    if child is :element(element) and is_drawn(element) {
      @follow(element, trail, edit written, edit at)
    }
  }
}

fn Namer.follow(
  edit self,
  original: Element,
  trail: Trail,
  edit written: List<Node>,
  edit at: Int,
) {
  while written.get(at) is some(node) and not (node is :element(next) and is_drawn(next)) {
    at += 1
  }

  if at < written.size
      and edit written[at] is :element(element)
      and element.get("data-step") == original.get("data-step") {
    at += 1
    if element.name == "g" {
      var start = 0
      @follow_contents(original, Trail { ..trail, name: none }, edit element.children, edit start)
    } else if element.name != "use" and element.get("id") is none and trail.name is some(name) {
      element.attributes.insert(0, Attribute { name: "id", value: @lowest_free(name) })
    }

    return
  }

  if original.name is not "g" | "use" | "symbol" { panic("a shape was lost") }
  var inner = trail
  if not trail.is_copy and original.get("id") is some(id) { inner.name = id }
  @follow_contents(original, inner, edit written, edit at)
}

fn is_drawn(element: Element) -> Bool {
  element.get("data-step") is not none and element.name != "symbol"
}

fn Namer.lowest_free(edit self, name: Str) -> Text {
  var number = 0
  loop {
    number += 1
    id = "{name}-{number}"
    is_in_output = ["id=\"{id}\"", "#{id}\"", "#{id})"].any(form => @unnamed.contains(form))
    if not is_in_output and not @given.has(id) {
      @given.push(id)
      return id
    }
  }
}
