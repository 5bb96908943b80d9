// A clip, a mask or a filter may be sized by its group's bounding box. A viewer works that out from
// the boxes of the group's children, so it can shrink when a tilt is folded into one of them.
import ./features
import ./reason { Hazard, mention }
import ./references
import ./reuse { Library }
import ./style/css { Stylesheet }
import ./style/properties
import ./svg
import ./xml/dom { Element }

// This borrows nothing, so that it can be handed on beside the library and the sheet that it was
// made from. Its methods have to be given those same ones.
pub type Boxes {
  sized_by_box: Set<Text>,     // The resources that aren't wholly in user space.
  hazards: Map<Text, Hazard>,  // The targets of uses that have or lead to a hazard.
}

pub fn Boxes.new(library: Library, sheet: Stylesheet) -> Boxes {
  finder = Finder { library, sheet }
  Boxes { sized_by_box: finder.find_sized_by_box(), hazards: finder.find_hazards() }
}

// Whether it has a clip, a mask or a filter that isn't defined in this file wholly in user space.
pub fn Boxes.is_sized_by_box(self, element: Element, library: Library, sheet: Stylesheet) -> Bool {
  resources = Finder { library, sheet }.resources_of(element) else return true
  resources.any(id => @sized_by_box.has(id))
}

// Something in a group, or in the targets of its uses, that's tilted or unsupported.
pub fn Boxes.hazard_in(self, group: Element, library: Library, sheet: Stylesheet) -> Hazard? {
  var targets = List<Text>()
  if Finder { library, sheet }.search_inside(group, edit targets) is some(hazard) { return hazard }
  @hazards.get(try targets.first_where(id => @hazards.has(id)))
}

data Finder { library: read Library, sheet: read Stylesheet }

fn Finder.find_sized_by_box(self) -> Set<Text> {
  var sources = List<Text>(), users = Map<Text, List<Text>>()
  for id, element in @library.elements {
    if svg.kind_of(element) is not :resource { continue }
    match @relied_on(element) {
      some(others) => for other in others { users.get_or_insert(other, []).push(id) }
      none => sources.push(id)
    }
  }

  Set.of(spread(sources, users).keys())
}

fn Finder.find_hazards(self) -> Map<Text, Hazard> {
  var found = Map<Text, Hazard>(), users = Map<Text, List<Text>>()
  for id, element in @library.elements {
    if not @library.is_reused(id) { continue }
    var targets = List<Text>()
    if @search(element, edit targets) is some(hazard) { found[id] = hazard }
    for target in targets { users.get_or_insert(target, []).push(id) }
  }

  Map.of_pairs(spread(found.keys(), users).map((id, source) => (id, found[source])))
}

// The sources, the elements that use them, and so on, even round a circle. Each comes with a source
// that it leads to.
fn spread(sources: [Text], users: Map<Text, List<Text>>) -> Map<Text, Text> {
  var source_of = Map.of(sources, id => (id, id)), waiting = copy sources
  while waiting.pop() is some(id) {
    for user in users.get(id) else continue {
      if source_of.has(user) { continue }
      source_of[user] = copy source_of[id]
      waiting.push(user)
    }
  }

  source_of
}

// The ids of an element's clip, mask and filters, or none if one isn't defined in this file.
fn Finder.resources_of(self, element: Element) -> List<Text>? {
  declarations = try features.css_declarations(element, @sheet)
  var found = List<Text>()
  for (name, tag) in [("clip-path", "clipPath"), ("mask", "mask"), ("filter", "filter")] {
    in_css = declarations.last_where(each => each.name == name)
    value = (in_css?.value[..] else element.get(name) else continue).trim()
    if value == "none" { continue }
    links = try properties.only_urls(value)
    if links.size > 1 and name != "filter" { return none }
    for link in links { found.push(try @id_of(link, tag)) }
  }

  found
}

// The id that a link leads to, if that's a resource with this tag.
fn Finder.id_of(self, link: Str, tag: Str) -> Text? {
  id = try references.fragment(link)
  target = try @library.elements.get(id)
  if svg.kind_of(target) is :resource and dom.local_name(target.name) == tag { id } else { none }
}

// A resource is wholly in user space if those that this returns are. If it returns none, it
// isn't.
fn Finder.relied_on(self, resource: Element) -> List<Text>? {
  if not is_in_user_space(resource) or @is_animated(resource) { return none }
  var others = try @resources_of(resource)
  if svg.link(resource) is some(template) {
    others.push(try @id_of(template, dom.local_name(resource.name)))
  }

  others
}

const user_space = "userSpaceOnUse"

fn is_in_user_space(resource: Element) -> Bool {
  match dom.local_name(resource.name) {
    "clipPath" => (resource.get("clipPathUnits") else user_space) == user_space
    "mask" => resource.get("maskUnits") == user_space
      and (resource.get("maskContentUnits") else user_space) == user_space
    "filter" => resource.get("filterUnits") == user_space
      and (resource.get("primitiveUnits") else user_space) == user_space
      and not reads_paint(resource)
    else => false
  }
}

// The group's fill or stroke may be a gradient that's laid out on its box.
fn reads_paint(filter: Element) -> Bool {
  filter.is_or_holds(
    step => ["in", "in2"].any(name => step.get(name) is some("FillPaint" | "StrokePaint"))
  )
}

fn Finder.is_animated(self, element: Element) -> Bool {
  element.has_id_in(@library.animated)
    or element.children.any(child => child is :element(inner) and svg.kind_of(inner) is :animation)
}

// Looks at an element and all that's in it, and adds the targets of the uses that it passes.
fn Finder.search(self, element: Element, edit targets: List<Text>) -> Hazard? {
  kind = svg.kind_of(element)
  if kind is :label | :metadata { return none }

  found = features.of(element, @sheet)
  if kind is :unknown | :svg | :animation
      or not found.unsupported.is_empty()
      or @is_animated(element)
      or (kind is :use
        and @library.reason_to_keep(element) is some(:unsupported(_) | :unresolved(:unsupported))) {
    return :unsupported(mention(element))
  }

  if found.look.transform.tilts() { return :tilted(mention(element)) }

  // A gradient's stops and a filter's steps are of no kind that's known, and have no box.
  if kind is :gradient or dom.local_name(element.name) == "filter" { return none }
  @search_inside(element, edit targets)
}

fn Finder.search_inside(self, parent: Element, edit targets: List<Text>) -> Hazard? {
  if reuse.target_id(parent) is some(id) { targets.push(id) }
  for child in parent.children {
    :element(element) = child else continue
    if svg.kind_of(element) is :text_part and svg.kind_of(parent) is not :text | :text_part {
      return :unsupported(mention(element))
    }

    if @search(element, edit targets) is some(hazard) { return hazard }
  }

  none
}
