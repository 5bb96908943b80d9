// The tests in this folder put whole drawings through `untangle`, and each file has one subject.
// This is what they share.
import /src/untangle { Outcome, untangle }

// `body` is what goes between <svg> and </svg>.
pub fn outcome(body: Str, is_deep: Bool = false) -> Outcome {
  untangle("<svg>{body}</svg>", is_deep)
}

// The contents of the untangled drawing, on one line.
pub fn drawn(body: Str, is_deep: Bool = false) -> Text {
  on_one_line(outcome(body, is_deep).drawing).trim_prefix("<svg>").trim_suffix("</svg>")
}

// Why each group and use was kept, in the report's words.
pub fn reasons(body: Str, is_deep: Bool = false) -> List<Text> {
  outcome(body, is_deep).report.kept.map(each => each.reason.explain())
}

pub fn on_one_line(drawing: Str) -> Text { drawing.lines().map(line => line.trim()).join("") }

// A needless group, and what it's untangled to.
pub const nested = `<g transform="scale(2)"><path d="m1 1h1"/></g>`
pub const folded = `<path d="M2 2 L4 2"/>`

pub fn transformed(transform: Str, contents: Str) -> Text {
  "<g transform=\"{transform}\">{contents}</g>"
}

pub const stroked_line = `<line x2="5" stroke="red"/>`

// Definitions in which each level uses the one below several times. The top one is `#n0`, and each
// use has the `attributes`.
pub fn tower(levels: Int, uses_per_level: Int, attributes: Str = "") -> Text {
  var definitions = "<path id='n{levels}'/>"
  for level in reverse 0..levels {
    uses = "<use href='#n{level + 1}' {attributes}/>".repeat(uses_per_level)
    definitions.add("<g id='n{level}'>{uses}</g>")
  }

  "<defs>{definitions}</defs>"
}
