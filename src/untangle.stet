// The whole job, from the bytes of one drawing to the text of another.
import ./boxes { Boxes }
import ./emit { Emitter }
import ./features
import ./ids
import ./load { Loader, Mode }
import ./names { Origin }
import ./parts
import ./report { Census, Kept, Report }
import ./reuse { Library }
import ./style/css { Stylesheet }
import ./survey { Findings }
import ./svg
import ./tree
import ./xml/dom { Document, Element, Node }

pub data Outcome { drawing: Text, report: Report }

// With `is_deep`, a group that has to stay for its effects has its contents untangled. With
// `adds_names`, shapes are named after the groups that were dissolved around them.
pub fn untangle(input: [u8], is_deep: Bool = false, adds_names: Bool = false) -> Outcome {
  var document = svg.parse(input)
  before = Census.of(document.root)
  repeated_ids = make_ids_unique(edit document)
  original_ids = Set.of(ids.defined(document.root).keys())
  dangling_ids = ids.referenced(document.root).difference(original_ids)

  Account { kept, origins } = rewrite(edit document, original_ids, is_deep) catch TooDeep(_) {
    fail svg.InvalidDrawing {
      message: "groups and references are nested more than {dom.max_nesting} deep",
    }
  }

  if not ids.are_sound(document.root, dangling_ids)
      or not ids.keeps_needed(document.root, original_ids) {
    panic("a referenced id was lost or repeated")
  }

  after = Census.of(document.root)
  if kept.size != after.groups + after.uses { panic("a group or a use was kept without a reason") }

  // This comes last, so that a new id is neither in the report nor mistaken for a reference.
  if adds_names { names.add(edit document.root, origins) }

  Outcome {
    drawing: svg.write(document),
    report: Report { kept, repeated_ids, dangling_ids, before, after },
  }
}

// Returns the ids that were repeated.
fn make_ids_unique(edit document: Document) -> Set<Text> {
  // No element loses an id that a rule may pick it by.
  claim if survey.may_style_by_id(old document) { identical(document, old document) }

  repeats = ids.repeats(document.root)
  repeat = repeats.entry_list().first() else return Set()
  if survey.may_style_by_id(document) {
    fail svg.InvalidDrawing {
      message: "the id \"{repeat.key}\" is on lines {repeat.value[0]} and {repeat.value[1]}, "
        + "and a stylesheet may depend on it, so rename one",
    }
  }

  ids.make_unique(edit document.root, Set.of(repeats.keys()))
}

// What became of the groups and uses: why some were kept, and the names that the others left.
data Account { kept: List<Kept>, origins: List<Origin> }

fn rewrite(edit document: Document, original_ids: Set<Text>, is_deep: Bool) -> Account {
  // Only the root's contents change, and they still show all that they did.
  claim identical(document, Document {
    ..old document,
    root: Element { ..(old document).root, children: document.root.children },
  })

  claim if succeeds {
    match survey.survey(old document, is_deep) {
      :may_change(Findings { sheet, .. }) => {
        library = Library((old document).root, sheet)
        mode: Mode = if is_deep { :deep(Boxes(library, sheet)) } else { :shallow }
        shows_the_same((old document).root, sheet, library, mode, document.root.children)
      }
      :kept_whole(_) => identical(document, old document)
    }
  }

  match survey.survey(document, is_deep) {
    :may_change(Findings { sheet, library, mode }) => {
      Simplified { children, account } = simplify(document.root, sheet, library, mode, original_ids)
      document.root.children = children
      account
    }
    :kept_whole(hindrance) => Account {
      kept: report.kept_inside(document.root, :whole_drawing(hindrance)),
      origins: [],
    }
  }
}

// Whether the nodes show each of the root's parts once and in order, with each intact group's
// contents unchanged, each opened group around just its own parts, and no uneven transform folded
// into a shape that has or inherits a stroke.
spec fn shows_the_same(
  root: Element,
  sheet: Stylesheet,
  library: Library,
  mode: Mode,
  nodes: [Node],
) -> Bool {
  is_stroked = parts.strokes(features.of(root, sheet).look.style, false)
  any pinned: Set<Text> {
    parts.are_shown(
      Loader { sheet, library, pinned, mode }.parts_in(root.children, is_stroked, dom.max_nesting),
      nodes,
    )
  }
}

// `children` are the root's new contents.
data Simplified { children: List<Node>, account: Account }

// What's still referenced has to be left alone, but which references remain depends on what's left
// alone. So this hopes that every <use> is resolved, and starts again if it finds that one isn't.
fn simplify(
  root: Element,
  sheet: Stylesheet,
  library: Library,
  mode: Mode,
  original_ids: Set<Text>,
) -> Simplified {
  claim if succeeds { shows_the_same(root, sheet, library, mode, result.children) }

  style = features.of(root, sheet).look.style
  var pinned = ids.referenced(root)
  pinned.retain(id => not library.is_reused(id))
  var attempt = Element { ..root, children: [] }
  loop {
    pinned = library.with_dependencies(pinned)
    items = Loader { sheet, library, pinned, mode }.load_all(copy root.children, dom.max_nesting)
    var emitter = Emitter { sheet }
    dissolved = tree.reconsider_all(tree.dissolve_all(items, style), style)
    origins = names.origins_of(dissolved)
    attempt.children = emitter.emit_all(dissolved, style)
    needed = ids.needed(attempt, original_ids)
    if pinned.has_all(needed) {
      return Simplified {
        children: attempt.children,
        account: Account { kept: emitter.kept, origins },
      }
    }

    pinned.add_all(needed)
  }
}
