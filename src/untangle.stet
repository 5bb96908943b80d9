// The whole job, from the bytes of one drawing to the text of another.
import ./emit { Emitter }
import ./features
import ./ids
import ./load { Loader }
import ./report { Kept, Report }
import ./style/css { Stylesheet }
import ./survey
import ./svg
import ./tree
import ./xml/dom { Element }

pub data Outcome { drawing: Text, report: Report }

pub fn untangle(input: [u8]) -> Outcome {
  var document = svg.parse(input)
  groups_before = count(document.root, :group)
  repeated_ids = ids.make_unique(edit document.root)
  dangling_ids = ids.referenced(document.root).difference(Set.of(ids.defined(document.root).keys()))

  kept = match survey.survey(document) {
    :supported(sheet) => simplify(edit document.root, sheet)
    :unsupported(feature) => report.kept_inside(document.root, :whole_drawing(feature))
  }

  if not ids.are_sound(document.root, dangling_ids) {
    panic("a referenced id was lost or repeated")
  }

  groups_after = count(document.root, :group)
  Outcome {
    drawing: svg.write(document),
    report: Report { kept, repeated_ids, dangling_ids, groups_before, groups_after },
  }
}

fn simplify(edit root: Element, sheet: Stylesheet) -> List<Kept> {
  style = features.of(root, sheet).look.style
  loader = Loader { sheet, pinned: ids.referenced(root) }
  var emitter = Emitter { sheet }
  root.children = emitter.emit_all(tree.dissolve_all(loader.load_all(root.children), style), style)
  emitter.kept
}

fn count(root: Element, kind: svg.Kind) -> Int {
  var total = 0
  root.walk(element => {
    if svg.kind_of(element) == kind { total += 1 }
  })

  total
}
