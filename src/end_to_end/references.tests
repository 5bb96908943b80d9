// Each form of reference keeps the id that it names.
import /src/model/links
import /src/untangle { Outcome }
import ./helpers { drawn, outcome, reasons }

test "what's referenced from elsewhere doesn't change" {
  clip = `<clipPath><use href="#a"/></clipPath>`
  shape = `<g transform="scale(2)"><path id="a" d="m1 1h1"/></g>` + clip
  expect drawn(shape) == shape
  expect reasons(shape) == [
    `its transform and styles would also change <path id="a"> on line 1 where that's referenced`,
    "it's inside <clipPath> on line 1, which stays intact",
  ]
  expect reasons(`<g id="a"/>` + clip)
    == ["its id is still referenced", "it's inside <clipPath> on line 1, which stays intact"]
}

// The reference comes in a group that's dissolved, and each target has a namesake.
fn check_reference(reference: Str, id: Str) {
  for target in links.targets(id) {
    expect not drawn(target).contains("id=\"{id}\"")
    Outcome { drawing, report: summary } = outcome("<g>{reference}</g>{target}<path id='{id}'/>")
    expect drawing.count("id=\"{id}\"") == 1
    expect summary.repeated_ids.keys() == ["{id}"] and summary.dangling_ids.is_empty()
  }
}

test "each form of reference keeps its target, exactly once" {
  check_reference(links.to_plain_id[each(0..links.to_plain_id.size)], "n1")
}

test "a reference that has to quote or escape its id keeps its target, exactly once" {
  check_reference(links.to_odd_id[each(0..links.to_odd_id.size)], "n1.(é")
}

test "a reference in a form that isn't known keeps its target" {
  reference = links.unknown_forms[each(0..links.unknown_forms.size)]
  for target in links.targets("n1") { expect drawn(reference + target).count(`id="n1"`) == 1 }
}

test "a link keeps an id that's spelled just like its %-escape" {
  for target in links.targets("n%31") {
    expect drawn(`<use href="#n%31"/>` + target).count(`id="n%31"`) == 1
  }
}

test "a color isn't taken for a reference" {
  expect drawn(`<g id="fade"><path fill="#fade"/></g>`) == `<path fill="#fade"/>`
}

test "an id that could be a color is kept if a file's name comes before it" {
  body = `<g id="face"/><a href="logo.svg#face"/>`
  expect drawn(body) == body
}

test "a link keeps its target, whatever the id looks like" {
  id = each("bed", "face", "100", "facade", "20270108")
  reference = links.to_plain_id[each(0..links.to_plain_id.size)].replace("n1", id)
  linked = reference.replace("#{id}", each("#{id}", "logo.svg#{id}"))
  for target in links.targets(id) { expect drawn(linked + target).count("id=\"{id}\"") == 1 }
}

test "an id with a space, a bracket or an escape is kept if a file's name comes before it" {
  leaves = `<g id="Leaf 1"><rect width="9" height="9"/></g>`
    + `<g id="Leaf(2)"><rect y="10" width="9" height="9"/></g>`
    + `<g id="café"><rect y="20" width="9" height="9"/></g>`
  stem = `<rect y="30" width="9" height="9"/>`
  uses = `<use href="logo.svg#Leaf 1" x="20"/><use href="logo.svg#Leaf(2)" x="20"/>`
    + `<use href="logo.svg#caf%C3%A9" x="20"/>`
  body = "{leaves}<g id='Stem 1'>{stem}</g>{uses}"
  expect drawn(body) == leaves + stem + uses
  expect outcome(body).report.format().ends_with("groups: 4 -> 3, uses: 3 -> 3")
}

fn check_through_files(id: Str) {
  for file in [""] + links.file_names {
    for reference in links.to_any_id(id, file) { check_reference(reference, id) }
  }
}

type IdPieces = List<links.IdPiece> where 1 <= it.size <= 4

test "any id is kept exactly once, whether or not its link has a file's name" (pieces: IdPieces) {
  check_through_files(pieces.map(piece => piece.text).join(""))
}

test "each awkward id is kept exactly once, whether or not its link has a file's name" {
  check_through_files(each(links.IdPiece.all).text)
}

test "each form of reference keeps its target when a file's name comes before the #" {
  file = links.file_names[each(0..links.file_names.size)]
  for reference in links.to_plain_id { check_reference(reference.replace("#", "{file}#"), "n1") }
  for reference in links.to_odd_id { check_reference(reference.replace("#", "{file}#"), "n1.(é") }
}

test "a link to an id that this file doesn't have gets no warning, if it names a file" {
  for reference in links.to_any_id("Leaf 1", "other.svg") {
    expect outcome(reference).report.dangling_ids.is_empty()
  }
}

test "an id can't add a line to the report" {
  expect outcome(`<g id="a&#10;b" opacity="0"/>`).report.format().lines().size == 2
}
