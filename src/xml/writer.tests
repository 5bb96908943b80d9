import ./reader

fn rewritten(source: Str) -> Text { write(reader.parse(source), element => element.name == "g") }

test "only the chosen elements are indented" {
  expect rewritten("<g><g><!--c--></g>  <text> a<g><b/></g></text></g><!--end-->")
    == "<g>\n  <g>\n    <!--c-->\n  </g>\n  <text> a<g><b/></g></text>\n</g>\n<!--end-->\n"
}

test "the declaration names the encoding that's written" {
  expect rewritten("<?xml version='1.0' encoding='UTF-16'?><a/>")
    == "<?xml version=\"1.0\" encoding=\"UTF-8\"?>\n<a/>\n"
}

test "text and values read back the same" (picks: List<u8>) {
  pieces = ["&", "<", "]]>", "\"", "'", "\n", "\r", "\t", " ", "é", "&amp;"]
  text = picks.map(pick => pieces[Int(pick) % pieces.size]).join("")
  var document = reader.parse("<a/>")
  document.root.set("value", text)
  document.root.children.push(:text(text))
  root = reader.parse(write(document, _ => false)).root
  expect root.get("value") == text and root.own_text() == text
}
