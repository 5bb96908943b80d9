// What the user is told about a run.
import printf
import ./reason { Mention, Reason, mention }
import ./svg
import ./xml/dom { Element }

pub data Kept { element: Mention, reason: Reason }

// The entry for an element that's in the output, if it's of a kind that's reported.
pub fn kept(element: Element, reason: Reason) -> Kept? {
  if svg.kind_of(element) is :group | :use {
    Kept { element: mention(element), reason }
  } else {
    none
  }
}

pub fn kept_inside(parent: Element, reason: Reason) -> List<Kept> {
  var entries = List<Kept>()
  for child in parent.children {
    :element(top) = child else continue
    top.walk(element => {
      if kept(element, reason) is some(entry) { entries.push(entry) }
    })
  }

  entries
}

pub data Report {
  kept: List<Kept>,
  repeated_ids: Set<Text>,
  dangling_ids: Set<Text>,
  before: Census,
  after: Census,
}

pub data Census { groups: Int = 0, uses: Int = 0 }

pub fn Census.of(root: Element) -> Census {
  var census = Census {}
  root.walk(element => match svg.kind_of(element) {
    :group => census.groups += 1
    :use => census.uses += 1
    else => {}
  })

  census
}

pub fn Report.format(self) -> Text {
  var lines =
    @kept.map(each => "line {each.element.line}: kept {each.element.tag}: {each.reason.explain()}")
  for id in @repeated_ids {
    lines.push("warning: several elements had the id \"{id}\", and only the first keeps it")
  }

  for id in @dangling_ids {
    lines.push("warning: #{id} is referenced, but the original has no such id")
  }

  lines.push("groups: {@before.groups} -> {@after.groups}, uses: {@before.uses} -> {@after.uses}")

  // An id or a value from the file mustn't be able to add a line or steer the terminal.
  lines.map(line => printf.replace_control_chars(line)).join("\n")
}
