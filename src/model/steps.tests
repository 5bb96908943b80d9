// Drawings of triangles, with ids and references of every kind, even circular ones.

// Every number is a sum of powers of two, so that results can be compared exactly.
pub table Trait | attribute: Str {
  moved         | `transform="translate(3 -5)"`
  doubled       | `transform="scale(2 2)"`
  stretched     | `transform="scale(1 0.5)"`
  turned        | `transform="matrix(0 1 -1 0 1 0)"`
  skewed        | `transform="matrix(1 0 1 1 0 0)"`
  red           | `fill="red"`
  tan           | `fill="tan"`
  stroked       | `stroke="blue"`
  unstroked     | `stroke="none"`
  thick         | `stroke-width="4"`
  faded         | `opacity="0.5"`
  unknown       | `systemLanguage="en"`
}

// There are few names, so that they're often repeated, referenced and missing.
pub type Name = a | b | c
pub data Tag { id: Name?, traits: List<Trait> }
pub type Step = open(Tag) | open_defs | close | shape(Tag) | use(Name, Tag)

pub fn drawing(steps: [Step]) -> Text {
  var out = "<svg>", unclosed = List<Text>()
  for at, step in steps {
    match step {
      :open(tag) => {
        out.add("<g{tag.attributes()}>")
        unclosed.push("</g>")
      }
      :open_defs => {
        out.add("<defs>")
        unclosed.push("</defs>")
      }
      :close => if unclosed.pop() is some(end) { out.add(end) }
      :shape(tag) => out.add("<polygon data-step='{at}' points='0 0 1 0 0 1'{tag.attributes()}/>")
      :use(target, tag) => out.add("<use href='#{target.name}' x='2'{tag.attributes()}/>")
    }
  }

  "{out}{unclosed.reversed().join("")}</svg>"
}

fn Tag.attributes(self) -> Text {
  by_name = Map.of(@traits, each => ("{each.attribute.cut('=').0}", " {each.attribute}"))
  by_name.values().join("") + if @id is some(id) { " id='{id.name}'" } else { "" }
}
