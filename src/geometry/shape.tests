import /src/model/figures { Figure }
import /src/model/outline
import /src/xml/reader
import /src/xml/writer

fn moved(source: Str, transform: Str) -> Text? {
  var document = reader.parse(source)
  shape = try (try parse(document.root)).transformed(try matrix.parse(transform))
  shape.write(edit document.root)
  writer.write(document, _ => false).trim()
}

test "a shape stays the same kind of shape where it can" {
  expect moved(`<rect x="1" width="4" height="2px"/>`, "scale(-2 1)")
    == `<rect x="-10" y="0" width="8" height="2"/>`
  expect moved(`<rect width="8" height="2" rx="3"/>`, "rotate(90)")
    == `<rect x="-2" y="0" width="2" height="8" rx="1" ry="3"/>`
  expect moved(`<circle r="1"/>`, "matrix(3 4 -4 3 1 2)") == `<circle cx="1" cy="2" r="5"/>`
  expect moved(`<circle r="1"/>`, "scale(2 3)") == `<ellipse cx="0" cy="0" rx="2" ry="3"/>`
  expect moved(`<line x2="1" y2="1"/>`, "skewX(45)") == `<line x1="0" y1="0" x2="2" y2="1"/>`
  expect moved(`<polygon points="0,0 1,0 1,1"/>`, "scale(2)") == `<polygon points="0 0 2 0 2 2"/>`
}

test "a shape becomes a path where it can't stay the same kind of shape" {
  expect moved(`<rect width="2" height="1"/>`, "skewX(45)") == `<path d="M0 0 L2 0 L3 1 L1 1 Z"/>`
  arc = "A10 5 53.1301023542 0 1"
  expect moved(`<ellipse rx="2" ry="1"/>`, "matrix(3 4 -4 3 0 0)")
    == "<path d=\"M6 8 {arc} -4 3 {arc} -6 -8 {arc} 4 -3 {arc} 6 8 Z\"/>"
}

test "a shape that's empty, malformed or in other units isn't read" {
  source = each(
    `<rect width="0" height="1"/>`,
    `<rect width="100%" height="1"/>`,
    `<rect width="1" height="1" rx="-1"/>`,
    `<circle r="1mm"/>`,
    `<ellipse rx="1"/>`,
    `<polyline points="1 2 3"/>`,
    `<path/>`,
  )

  expect moved(source, "scale(2)") is none
}

fn outline_of(source: Str) -> outline.Outline {
  viewport = outline.Spot { x: 100.0, y: 100.0 }
  outline.of(reader.parse(source).root, viewport) else panic("the test's element isn't a shape")
}

fn check_outline(figure: Figure, entries: [F64; 6]) {
  source = "<{figure.tag}/>"
  expected = outline_of(source).transformed(entries)
  rewritten = moved(source, "matrix({entries.map(entry => "{entry}").join(" ")})")
  actual = outline_of(rewritten else panic("each of these shapes can be rewritten"))
  expect actual.closed_parts == expected.closed_parts
  if figures.has_no_start(figure.tag) {
    expect outline.are_near(expected.moments(), actual.moments(), outline.rounding)
  } else {
    expect outline.are_near(expected.coordinates(), actual.coordinates(), outline.rounding)
  }
}

test "a rewritten shape runs where its transform put it" (figure: Figure, sixteenths: [i8; 6]) {
  [a, b, c, d, e, f] = sixteenths.map(each => F64(each) / 16.0) else panic("there are six")
  if a * d != b * c { check_outline(figure, [a, b, c, d, e, f]) }
}

test "each shape runs where it should when it's turned, mirrored, stretched or skewed" {
  entries = [-2.0, -1.0, 0.0, 1.0, 2.0]
  for figure in Figure.all {
    for at in 0..625 {
      (a, b, c, d) = (entries[at % 5], entries[at / 5 % 5], entries[at / 25 % 5], entries[at / 125])
      if a * d != b * c { check_outline(figure, [a, b, c, d, 3.0, -7.0]) }
    }
  }
}

test "half a circle stays half an ellipse when it's squashed almost flat" {
  check_outline(:odd_arcs, [1.8125, -1.75, 7.3125, -7.0625, 0.0, 0.0])
}

test "each shape runs where it should under a squash in any direction" {
  squash = Matrix { a: 3.0, d: each(1e-1, 1e-2, 1e-4) }
  for figure in Figure.all {
    for step in 0..60 {
      m = matrix.rotation(F64(step) * 7.0).times(squash).times(matrix.rotation(F64(step) * 31.0))
      check_outline(figure, [m.a, m.b, m.c, m.d, 0.0, 0.0])
    }
  }
}
