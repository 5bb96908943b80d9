import ./reader

fn rewritten(source: Str) -> Text { write(reader.parse(source), element => element.name == "g") }

test "only the chosen elements are indented" {
  expect rewritten("<g><g><!--c--></g>  <text> a<g><b/></g></text></g><!--end-->")
    == "<g>\n  <g>\n    <!--c-->\n  </g>\n  <text> a<g><b/></g></text>\n</g>\n<!--end-->\n"
}

test "the declaration names the encoding that's written" {
  expect rewritten("<?xml version='1.0' encoding='UTF-16'?><a/>")
    == "<?xml version=\"1.0\" encoding=\"UTF-8\"?>\n<a/>\n"
}

test "text and values read back the same" (picks: List<u8>) {
  pieces = ["&", "<", "]]>", "\"", "'", "\n", "\r", "\t", " ", "é", "&amp;"]
  text = picks.map(pick => pieces[Int(pick) % pieces.size]).join("")
  var document = reader.parse("<a/>")
  document.root.set("value", text)
  document.root.children.push(:text(text))
  root = reader.parse(write(document, _ => false)).root
  expect root.get("value") == text and root.own_text() == text
}

type Step = open_group | open_text | close | words | space | cdata | comment

table Step.source(self) -> Str {
  :open_group => `<g a="1" b="&lt;">`
  :open_text  => "<text>"
  :close      => ""
  :words      => "<tspan> a &amp; b </tspan>"
  :space      => "\n "
  :cdata      => "<![CDATA[ <g> ]]>"
  :comment    => "<!-- c -->"
}

// The tags and contents in order, without the spaces in a group that isn't inside anything else.
fn tokens(element: Element, is_exact_around: Bool) -> List<Text> {
  is_exact = is_exact_around or element.name != "g"
  inside = element.children.flat_map(child => match child {
    :element(inner) => tokens(inner, is_exact)
    :text(text) if text.is_blank() and not is_exact => []
    else => ["{child}"]
  })

  ["{element.name} {element.attributes}"] + inside + ["end"]
}

test "any tree reads back the same, but for the spaces where it's indented" (steps: List<Step>) {
  var source = "<g>", unclosed: List<Text> = ["</g>"]
  for step in steps {
    source.add(step.source())
    if step is :open_group { unclosed.push("</g>") }
    if step is :open_text { unclosed.push("</text>") }
    if step is :close and unclosed.size > 1 { source.add(unclosed.remove(unclosed.size - 1)) }
  }

  source.add(unclosed.reversed().join(""))
  expect tokens(reader.parse(rewritten(source)).root, false)
    == tokens(reader.parse(source).root, false)
}
