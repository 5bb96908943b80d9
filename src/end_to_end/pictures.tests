// The model in src/model paints the same picture before and after, with and without `--deep`.
import /src/model/artist
import /src/model/outline
import /src/model/painter
import /src/model/pen { Pen }
import /src/model/steps as triangles { Name, Step, Tag, Trait }
import /src/report { Report }
import /src/svg
import /src/untangle { Outcome, untangle }
import ./helpers { stroked_line, transformed }

// Each group and use has an entry, in order, and those that blame uneven scaling are right.
fn check_reasons(drawing: Str, summary: Report) {
  var are_uneven = List<Bool>()
  svg.parse(drawing).root.walk(element => if element.name is "g" | "use" {
    are_uneven.push(Pen {}.inside(element, Map()).is_uneven())
  })

  expect summary.kept.size == are_uneven.size
  for at, entry in summary.kept {
    expect are_uneven[at] or entry.reason is not :uneven_scale(_)
  }
}

fn check_against_model(steps: [Step]) {
  source = triangles.drawing(steps)
  before = painter.painting(source)
  for is_deep in [false, true] {
    Outcome { drawing, report: summary } = untangle(source, is_deep)
    expect painter.painting(drawing) == before
    check_reasons(drawing, summary)
    for name in ["a", "b", "c"] {
      if drawing.contains("#{name}") {
        expect drawing.count("id=\"{name}\"") == min(source.count("id='{name}'"), 1)
      }
    }
  }
}

test "any drawing paints the same, keeps its ids and explains its groups" (steps: List<Step>) {
  // The model paints every way round a circle of references, which on rare inputs is slow.
  set_time_limit(120s)
  check_against_model(steps)
}

test "each mix of a group, a shape in it and a reference to either paints the same" {
  for outer in Trait.all {
    for inner in Trait.all {
      for reused in Trait.all {
        for target in [Name.a, Name.b] {
          check_against_model([
            :open(Tag { id: :a, traits: [outer] }),
            :shape(Tag { id: :b, traits: [inner] }),
            :close,
            :use(target, Tag { id: none, traits: [reused] }),
          ])
        }
      }
    }
  }
}

fn check_painting(source: Str) {
  before = painter.painting(source)
  for is_deep in [false, true] {
    Outcome { drawing, report: summary } = untangle(source, is_deep)
    expect painter.difference(before, painter.painting(drawing), outline.rounding) is none
    check_reasons(drawing, summary)
  }
}

test "a drawing with every kind of shape, style and definition paints the same" (seed: u32) {
  check_painting(artist.drawing(seed))
}

test "a thousand fixed drawings, with every kind of shape and style, paint the same" {
  check_painting(artist.drawing(each(0..1000)))
}

// Many pairs of these cancel, and so do some threes.
const stretches: List<Text> = [
  "scale(2 1)",
  "scale(0.5 1)",
  "scale(1 -2)",
  "matrix(0 1 -1 0 1 0)",
  "matrix(1 0 1 1 0 0)",
  "matrix(1 0 -1 1 0 0)",
]

test "in any three nested groups, each reason is true and a second run finds no more to do" {
  set_time_limit(120s)
  neighbor = each(
    "",
    `<line y2="1" stroke="tan"/>`,
    `<polygon points="0 0 1 0 0 1"/>`,
    `<text stroke="tan">a</text>`,
    `<line id="pinned" y2="1"/>`,
    `<image transform="scale(4e11 4e11)"/>`,
    "<title/>",
    "<switch/>",
  )

  (level, is_first) = (each(0..3), each(true, false))
  for choice in 0..stretches.size.pow(3) {
    var body: Text = stroked_line
    for at in 0..3 {
      if at == level {
        body = if is_first { neighbor + body } else { body + neighbor }
      }

      body = transformed(stretches[choice / stretches.size.pow(at) % stretches.size], body)
    }

    source = "<svg>{body}<a href='#pinned'/></svg>"
    check_painting(source)
    once = untangle(source)
    expect untangle(once.drawing).report.after == once.report.after
  }
}

const effects: List<Text> = [
  "",
  `opacity=".5"`,
  `style="mix-blend-mode:multiply"`,
  `clip-path="url(#clip)"`,
  `clip-path="url(#half)"`,
  `mask="url(#veil)"`,
]

const placings: List<Text> = ["translate(3 -5)", "scale(-2 1)", "rotate(37 5 9)"]

fn circle(radius: Int) -> Text { "<circle data-was='circle' r='{radius}'/>" }

test "each mix of effects on a group, a use and its target keeps its order, place and box" {
  (outer, reused, inner) = (each(0..effects.size), each(0..effects.size), each(0..effects.size))
  for choice in 0..placings.size.pow(3) {
    at = [1, 3, 9].map(step => "transform='{placings[choice / step % 3]}'")
    check_painting(
      `<svg><clipPath id="clip"/><clipPath id="half" clipPathUnits="objectBoundingBox"/><mask id="veil"/>`
        + "<defs><g id='a' transform='scale(1 -1)' {effects[inner]}>"
        + "<g {at[0]}>{stroked_line}{circle(4)}</g></g></defs>"
        + "<g fill='red' {at[1]}><g {effects[outer]}><g transform='scale(2 2)'>{circle(1)}"
        + "<use href='#a' x='7' y='-4' {at[2]} {effects[reused]}/></g></g>{circle(2)}</g></svg>"
    )
  }
}
