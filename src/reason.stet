// Why a group or a <use> was kept.
import ./style/properties { Effect }
import ./xml/dom { Element }

pub type Reason =
  | effects(List<Effect>)
  | bounding_box(List<Effect>, Hazard)
  | unsupported(feature: Text)
  | referenced
  | immovable(feature: Text)
  | uneven_scale(shape: Mention)
  | extreme_scale
  | holds_pinned(Mention)
  | holds_unsupported(Mention, feature: Text)
  | inside(Mention)
  | whole_drawing(Hindrance)
  | unresolved(Unresolved)

// Why a drawing's whole structure is kept.
pub type Hindrance =
  | external_stylesheet
  | script
  | included_file
  | complex_stylesheet
  | unsupported_root(feature: Text)
  | root_box(List<Effect>, Hazard)
  | far_from_origin

// Why untangling a group's contents could change its bounding box.
pub type Hazard = tilted(Mention) | unsupported(Mention)

// Why a copy can't stand in for the target of a <use>.
pub table Unresolved | explanation: Str {
  missing            | "its target isn't in this file"
  circular           | "its references go round in a circle"
  too_large          | "it stands for too many elements to copy"
  too_costly         | "copies of its target would make the drawing too large"
  no_size            | "its width or height may hide its target"
  viewport           | "its target is a symbol that may clip or resize its contents"
  unsupported        | "its target has an unsupported feature"
}

pub fn Reason.explain(self) -> Text {
  match self {
    :effects(effects) => "it has {nouns(effects)}"
    :bounding_box(effects, hazard) => "it has {box_at_risk(effects, hazard)}"
    :unsupported(feature) => "it has an unsupported feature ({feature})"
    :referenced => "its id is still referenced"
    :immovable(feature) => "its {feature} can't be moved to its contents"
    :uneven_scale(shape) =>
      "its uneven scaling can't be folded into the stroked {shape.with_line()}"
    :extreme_scale => "its transform is too large or small to combine with those inside it"
    :holds_pinned(child) =>
      "its transform and styles would also change {child.with_line()} where that's referenced"
    :holds_unsupported(child, feature) =>
      "it holds {child.with_line()}, which is unsupported ({feature})"
    :inside(parent) => "it's inside {parent.with_line()}, which stays intact"
    :whole_drawing(hindrance) => hindrance.explain()
    :unresolved(obstacle) => obstacle.explanation
  }
}

fn Hindrance.explain(self) -> Text {
  match self {
    :external_stylesheet => may_depend("an external stylesheet")
    :script => may_depend("a script")
    :included_file => may_depend("an included file")
    :complex_stylesheet => may_depend("a stylesheet with more than plain class rules")
    :unsupported_root(feature) => may_depend("an unsupported feature on its root ({feature})")
    :root_box(effects, hazard) => "the drawing's root has {box_at_risk(effects, hazard)}"
    :far_from_origin =>
      "the drawing is far from the origin, so viewers could round its shapes out of place"
  }
}

fn may_depend(feature: Str) -> Text {
  "the drawing has {feature}, which may depend on its structure"
}

fn nouns(effects: [Effect]) -> Text { effects.map(effect => effect.noun).join(" and ") }

fn box_at_risk(effects: [Effect], hazard: Hazard) -> Text {
  "{nouns(effects)}, and its bounding box could change, since {hazard.explain()}"
}

fn Hazard.explain(self) -> Text {
  match self {
    :tilted(element) => "{element.with_line()} has a transform that tilts"
    :unsupported(element) => "{element.with_line()} is unsupported"
  }
}

// What a person needs to find an element in the original file.
pub data Mention { tag: Text, line: Int }

pub fn mention(element: Element) -> Mention {
  tag = if element.get("id") is some(id) {
    "<{element.name} id=\"{id}\">"
  } else {
    "<{element.name}>"
  }

  Mention { tag, line: element.line }
}

fn Mention.with_line(self) -> Text { "{@tag} on line {@line}" }
