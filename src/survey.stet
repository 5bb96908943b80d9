// Looks over a whole drawing for its stylesheet, and for anything that rules out every change.
import ./boxes { Boxes }
import ./features
import ./geometry/numbers
import ./load { Mode }
import ./reason { Hindrance }
import ./references
import ./reuse { Library }
import ./style/css { Stylesheet }
import ./style/properties { Effect }
import ./svg
import ./xml/dom { Document, Element }

pub type Survey = may_change(Findings) | kept_whole(Hindrance)

// What untangling has to know about the drawing as a whole.
pub data Findings { sheet: Stylesheet, library: Library, mode: Mode }

// Only one hindrance is reported, and it's the first that's found here.
pub fn survey(document: Document, is_deep: Bool = false) -> Survey {
  from document

  root = document.root
  if has_stylesheet_instruction(document) { return :kept_whole(:external_stylesheet) }
  if has_script(root) { return :kept_whole(:script) }
  if has_include(root) { return :kept_whole(:included_file) }
  if is_animated(root) { return :kept_whole(:unsupported_root("animation")) }

  sheet = class_rules(root) else return :kept_whole(:complex_stylesheet)
  if features.of(root, sheet).unsupported.first() is some(feature) {
    return :kept_whole(:unsupported_root(feature))
  }

  effects = box_effects(root, sheet)
  if not effects.is_empty() { return survey_with_box(root, effects, sheet, is_deep) }

  // This comes before the library, which would refuse references that are nested too deep.
  if could_be_rounded(root, sheet) { return :kept_whole(:far_from_origin) }

  library = Library(root, sheet)
  mode: Mode = if is_deep { :deep(Boxes(library, sheet)) } else { :shallow }
  :may_change(Findings { sheet, library, mode })
}

// The rest of the survey, for a root whose effects are judged as they would be on a group. That
// takes the library and the boxes in either mode, and outranks being far from the origin.
fn survey_with_box(
  root: Element,
  effects: [Effect],
  take sheet: Stylesheet,
  is_deep: Bool,
) -> Survey {
  from root

  library = Library(root, sheet)
  boxes = Boxes(library, sheet)
  if boxes.is_sized_by_box(root, library, sheet)
      and boxes.hazard_in(root, library, sheet) is some(hazard) {
    return :kept_whole(:root_box(effects, hazard))
  }

  if could_be_rounded(root, sheet) { return :kept_whole(:far_from_origin) }
  :may_change(Findings { sheet, library, mode: if is_deep { :deep(boxes) } else { :shallow } })
}

// The root's effects that may be sized by its bounding box.
fn box_effects(root: Element, sheet: Stylesheet) -> List<Effect> {
  features.effects_of(root, sheet).filter(each => each is :clipping | :mask | :filter)
}

// Whether folding could give numbers so large that a viewer would round shapes out of place.
fn could_be_rounded(root: Element, sheet: Stylesheet) -> Bool {
  is_far_from_origin(root) and moves_anything(root, sheet)
}

// Viewers read coordinates as 32-bit floats, which grow coarse this many sides from the origin.
const max_sides_from_origin = 1000.0

fn is_far_from_origin(root: Element) -> Bool {
  some([x, y, width, height]) = numbers.parse_list(root.get("viewBox") else "") else return false
  side = min(width, height)
  side >= 0.0 and numbers.sum([max(x.abs(), y.abs()), -max_sides_from_origin * side]) > 0.0
}

// Whether there's a transform or a <use> anywhere.
fn moves_anything(root: Element, sheet: Stylesheet) -> Bool {
  root.is_or_holds(element => not svg.is_editors_note(element) and moves(element, sheet))
}

fn moves(element: Element, sheet: Stylesheet) -> Bool {
  svg.kind_of(element) is :use
    or element.get("transform") is not none
    or features.css_declarations(element, sheet)?.any(each => each.name == "transform") == true
}

// Whether it may have rules that aren't plain class rules, whatever else it has. An included file
// isn't read, and may hold a stylesheet.
pub fn may_style_by_id(document: Document) -> Bool {
  has_include(document.root)
    or has_stylesheet_instruction(document)
    or class_rules(document.root) is none
}

fn has_include(root: Element) -> Bool {
  root.is_or_holds(element => element.namespace == svg.xinclude_namespace)
}

// It belongs before the root, but librsvg follows it anywhere.
fn has_stylesheet_instruction(document: Document) -> Bool {
  (document.before_root + document.after_root).any(piece => names_stylesheet(piece))
    or document.root.is_or_holds(
      element => element.children.any(child => child is :markup(piece) and names_stylesheet(piece))
    )
}

fn names_stylesheet(markup: Str) -> Bool { markup.starts_with("<?xml-stylesheet") }

// Returns none if there's any other rule, or a link to a stylesheet.
fn class_rules(root: Element) -> Stylesheet? {
  var sheet = Stylesheet(), is_understood = true
  root.walk(element => {
    if svg.is_editors_note(element) { return }
    if (element.get("rel") else "").lower_ascii().contains("stylesheet") { is_understood = false }
    if dom.local_name(element.name) == "style"
        and not (always_applies(element) and sheet.add(element.own_text())) {
      is_understood = false
    }
  })

  if is_understood { sheet } else { none }
}

fn has_script(root: Element) -> Bool {
  root.is_or_holds(element => is_scripted(element) and not svg.is_editors_note(element))
}

fn is_scripted(element: Element) -> Bool {
  dom.local_name(element.name) == "script"
    or element.attributes.any(each => each.name.starts_with("on") and each.namespace.is_empty())
}

// An animation of the root could give a stroke to shapes that were taken to have none.
fn is_animated(root: Element) -> Bool {
  id = root.get("id") else return false
  root.is_or_holds(
    element => svg.kind_of(element) is :animation
      and references.fragment(svg.link(element) else "") == id
  )
}

fn always_applies(style: Element) -> Bool {
  style.namespace == svg.namespace
    and style.get("media") is none
    and style.get("type") is none | some("text/css")
}
