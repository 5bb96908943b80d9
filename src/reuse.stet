// Resolves a <use> into the group that SVG says it stands for, which holds a copy of its target.
import ./features
import ./geometry/numbers
import ./ids
import ./reason { Reason, Unresolved }
import ./references
import ./style/css { Stylesheet }
import ./svg
import ./xml/dom { Attribute, Element, Node }

// A few lines of references to references can stand for billions of shapes. One that stands for
// more elements than this is simpler as it is.
const max_copied_elements = 100_000

// This is for all the copies together. An element counts for more than its text, since it takes
// more memory than that, and gains a transform and styles.
const max_copied_bytes = 100_000_000
const bytes_per_element = 100

// The elements that have ids, and what's known about those that a <use> names.
pub type Library {
  pub readonly elements: Map<Text, read Element>,
  scoped: Set<Text>,  // These rely on a namespace or an xml: setting that's declared around them.
  pub readonly animated: Set<Text>,  // An animation names these, and wouldn't reach a copy.
  verdicts: Map<Text, Verdict>,
}
  claim every id, element in @elements { element.get("id") == id }

// `size` counts the elements that the target stands for, once every reference in it is resolved,
// and `bytes` is how long they are.
data Verdict { size: Int = 0, bytes: Int = 0, obstacle: Unresolved? = none }

pub fn Library.new(root: Element, sheet: Stylesheet) -> Library {
  from root

  var library = Library { elements: Map(), scoped: Set(), animated: Set(), verdicts: Map() }
  if root.get("id") is some(id) { library.elements[id] = root }
  for child in root.children {
    if child is :element(element) { library.index(element, false) }
  }

  _ = library.measure(root, sheet)
  library.limit_copies(root)
  library
}

fn Library.index(edit self, element: Element, is_scoped: Bool) {
  from element

  if element.get("id") is some(id) {
    @elements[id] = element
    if is_scoped { @scoped.add(id) }
  }

  if svg.kind_of(element) is :animation
      and references.fragment(svg.link(element) else "") is some(id) {
    @animated.add(id)
  }

  scopes_children = is_scoped or element.attributes.any(each => each.sets_scope())
  for child in element.children {
    if child is :element(inner) { @index(inner, scopes_children) }
  }
}

// Judges every target that's reached from this element, and finds out whether they ever end.
fn Library.measure(edit self, element: Element, sheet: Stylesheet) -> Verdict {
  max_depth dom.max_nesting

  var parts = List<Verdict>()
  if target_id(element) is some(id) { parts.push(@judge(id, sheet)) }
  for child in element.children {
    if child is :element(inner) { parts.push(@measure(inner, sheet)) }
  }

  endless = parts.first_where(part => part.obstacle is some(:circular | :too_large))
  if endless is some(verdict) { return verdict }
  size = 1 + parts.sum(part => part.size)
  if size > max_copied_elements { return Verdict { obstacle: :too_large } }
  Verdict { size, bytes: bytes_per_element + element.own_bytes() + parts.sum(part => part.bytes) }
}

// Allows the targets whose copies add least, for as long as there's room.
fn Library.limit_copies(edit self, root: Element) {
  var added = Map<Text, i128>()
  for id in drawn_targets(root) {
    if @verdicts.get(id) is some(verdict) and verdict.obstacle is none {
      added.get_or_insert(id, 0) += i128(verdict.bytes)
    }
  }

  var total: i128 = 0
  for target in added.entry_list().sorted_by(each => each.value) {
    total += target.value
    if total > max_copied_bytes { @verdicts[target.key] = Verdict { obstacle: :too_costly } }
  }
}

// The target of each <use> that's in nothing but groups. Only these are resolved where they stand.
fn drawn_targets(parent: Element) -> List<Text> {
  var targets = List<Text>()
  for child in parent.children {
    :element(element) = child else continue
    if target_id(element) is some(id) { targets.push(id) }
    if svg.kind_of(element) is :group { targets.append(drawn_targets(element)) }
  }

  targets
}

fn Library.judge(edit self, id: Str, sheet: Stylesheet) -> Verdict {
  if @verdicts.get(id) is some(known) { return known }
  target = @elements.get(id) else return Verdict { obstacle: :missing }

  // Only a reference from inside the target can see this.
  @verdicts[id] = Verdict { obstacle: :circular }
  var verdict = @measure(target, sheet)
  if verdict.obstacle is none {
    is_animated = ids.defined(target).any((inner, _) => @animated.has(inner))
    verdict.obstacle = if is_animated or @scoped.has(id) {
      :unsupported
    } else {
      obstacle_in(target, sheet)
    }
  }

  @verdicts[id] = verdict
  verdict
}

fn obstacle_in(target: Element, sheet: Stylesheet) -> Unresolved? {
  if svg.kind_of(target) is :symbol and not is_plain_symbol(target, sheet) { return :viewport }
  duplicate = copy_of(target)
  if svg.kind_of(duplicate) is not :group | :shape | :text | :image | :use { return :unsupported }
  if duplicate.is_or_holds(element => is_unsupported(element, sheet)) { :unsupported } else { none }
}

fn is_unsupported(element: Element, sheet: Stylesheet) -> Bool {
  match svg.kind_of(element) {
    :label | :metadata => false
    :unknown | :svg | :animation => true
    else => not features.of(element, sheet).unsupported.is_empty()
  }
}

// Whether a symbol is drawn just as a group would be. By default, one clips its contents.
fn is_plain_symbol(symbol: Element, sheet: Stylesheet) -> Bool {
  declarations = features.css_declarations(symbol, sheet) else return false
  in_css = declarations.last_where(each => each.name == "overflow")
  overflows = if in_css is some(overflow) {
    overflow.value == "visible"
  } else {
    symbol.get("overflow") == "visible"
  }

  overflows
    and symbol.get("viewBox") is none
    and symbol.get("transform") is none
    and features.of(copy_of(symbol), sheet).effects.is_empty()
}

// A copy has no ids, so references from inside it lead to the original's definitions.
fn copy_of(target: Element) -> Element {
  // A copy paints all that its target does, in the same order.
  claim contents(result) == contents(target)
  claim result.attributes == without_id(target)
  claim if svg.kind_of(target) is :symbol {
    svg.kind_of(result) is :group
  } else {
    result.name == target.name and result.namespace == target.namespace
  }

  var duplicate = target
  if svg.kind_of(duplicate) is :symbol { duplicate.rename("g") }
  strip(edit duplicate)
  duplicate
}

fn strip(edit element: Element) {
  claim contents(element) == contents(old element)
  claim element.attributes == without_id(old element)
  claim element.name == (old element).name, element.namespace == (old element).namespace

  element.remove("id")
  proof filter_flat_map(element.children, child => is_copied(child), child => pieces(child))
  element.children.retain(child => is_copied(child))
  spec kept = element.children
  for edit child in element.children {
    invariant element.children.size == kept.size
    invariant every i in 0..kept.size { identical(pieces(element.children[i]), pieces(kept[i])) }

    if edit child is :element(inner) { strip(edit inner) }
  }

  proof flat_map_same(element.children, child => pieces(child), kept, child => pieces(child))
}

fn is_copied(node: Node) -> Bool {
  not (node is :element(element) and is_only_needed_once(element))
}

// The tags and text that are painted inside an element, in order.
spec type Piece = start(name: Text, attributes: List<Attribute>) | text(Node) | end

spec fn contents(element: Element) -> List<Piece> {
  element.children.flat_map(child => pieces(child))
}

spec fn pieces(node: Node) -> List<Piece> {
  :element(element) = node else return [:text(node)]
  if svg.kind_of(element) is not :group | :shape | :text | :text_part | :image | :use { return [] }
  [Piece.start(element.name, without_id(element))]
    + element.children.flat_map(child => pieces(child))
    + [Piece.end]
}

spec fn without_id(element: Element) -> List<Attribute> {
  element.attributes.filter(each => each.name != "id")
}

fn is_only_needed_once(element: Element) -> Bool {
  svg.kind_of(element) is :defs | :symbol | :gradient | :resource
    or dom.local_name(element.name) == "style"
}

// The id that a <use> names, or none for any other element.
pub fn target_id(element: Element) -> Text? {
  if svg.kind_of(element) is :use { references.fragment(try svg.link(element)) } else { none }
}

pub type Resolution = resolved(Element) | kept(Reason)

pub fn Library.resolve(self, reference: Element, has_effects: Bool = false) -> Resolution {
  // The group holds what the <use> did, and one copy of the element that it names.
  claim if result is :resolved(group) {
    svg.kind_of(group) is :group
      and target_id(reference) is some(id)
      and @elements.get(id) is some(target)
      and target.get("id") == id
      and identical(group.children, reference.children + [Node.element(copy_of(target))])
  }

  if @reason_to_keep(reference) is some(reason) { return :kept(reason) }
  id = target_id(reference) else panic("a use without a target is kept")
  target = @elements.get(id) else panic("only elements are judged")
  (x, y) = position(reference) else panic("a use without a position is kept")

  var group = reference
  group.rename("g")
  group.attributes.retain(
    each => each.name is not "x" | "y" | "width" | "height" and not svg.is_link(each)
  )

  // A group with effects stays, so it keeps an xlink:title. But no group may declare the prefix.
  if not has_effects or reference.attributes.any(each => each.declares_namespace()) {
    group.attributes.retain(each => not svg.is_for_xlink(each))
  }

  if x != 0.0 or y != 0.0 {
    group.set(
      "transform",
      "{reference.get("transform") else ""} translate({numbers.format_list([x, y])})".trim(),
    )
  }

  group.children.push(:element(copy_of(target)))
  :resolved(group)
}

// Why a <use> can't be resolved.
pub fn Library.reason_to_keep(self, reference: Element) -> Reason? {
  id = target_id(reference) else return :unresolved(:missing)
  verdict = @verdicts.get(id) else return :unresolved(:missing)
  if verdict.obstacle is some(obstacle) { return :unresolved(obstacle) }
  target = @elements.get(id) else panic("only elements are judged")
  if obstacle_in_size(reference, target) is some(obstacle) { return :unresolved(obstacle) }
  if scope_of(reference) is some(name) { return :unsupported(name) }
  if position(reference) is none { return :unsupported("a position that isn't in user units") }
  none
}

fn position(reference: Element) -> (F64, F64)? {
  (
    try numbers.parse_length(reference.get("x") else "0"),
    try numbers.parse_length(reference.get("y") else "0"),
  )
}

// An attribute of a <use> that would change how its copy is read. A declaration of XLink is simply
// dropped, unless something inside the <use> may need it.
fn scope_of(reference: Element) -> Text? {
  has_contents = reference.children.any(child => child is :element(_))
  reference.attributes.first_where(
    each => each.sets_scope() and (has_contents or not svg.is_for_xlink(each))
  )?.name
}

const unit_letters = ascii_set_where(c => c.is_letter() or c == '%')

// A size of zero turns a <use> off, and any other is what a symbol's percentages refer to.
fn obstacle_in_size(reference: Element, target: Element) -> Unresolved? {
  for name in ["width", "height"] {
    size = (reference.get(name) else continue).trim()
    if size is "100%" | "auto" { continue }
    if (numbers.parse(size.trim_chars(unit_letters)) else 0.0) <= 0.0 { return :no_size }
    if svg.kind_of(target) is :symbol { return :viewport }
  }

  none
}

// Whether some <use> in the original names this id.
pub fn Library.is_reused(self, id: Str) -> Bool { @verdicts.has(id) }

// Adds each id that's referred to from inside one of these, and so on.
pub fn Library.with_dependencies(self, take found: Set<Text>) -> Set<Text> {
  var waiting = found.keys()
  while waiting.pop() is some(id) {
    element = @elements.get(id) else continue
    for next in ids.referenced(element) {
      if not found.has(next) { waiting.push(next) }
      found.add(next)
    }
  }

  found
}
