fn error_in(source: Str) -> Text {
  _ = parse(source) catch scan.ParseError(error) { return error.message }
  "no error"
}

test "elements keep their attributes, children and lines" {
  root = parse("<!-- hi -->\r\n<a x='1\n2' y = \"it's\">t<![CDATA[<]]><!--c-->\n<b/></a>").root
  expect root.line == 2 and root.get("x") == "1 2" and root.get("y") == "it's"
  expect root.children[..3] == [:text("t"), :cdata("<"), :markup("<!--c-->")]
  expect root.children[4] is :element(inner) and inner.name == "b" and inner.line == 4
}

test "entities are expanded" {
  root = parse(
    `<!DOCTYPE a PUBLIC "x>" "y" [ <!ENTITY st0 "fill:red;"> ]><a s="&st0;">&lt;&#233;&#x41;</a>`
  ).root
  expect root.get("s") == "fill:red;" and root.own_text() == "<éA"
}

test "a namespace holds inside the element that declares it" {
  root = parse(`<a xmlns="one"><b p:x="" xmlns="two" xmlns:p="three"/><c/></a>`).root
  var namespaces = List<Text>()
  root.walk(element => namespaces.push(element.namespace))
  expect namespaces == ["one", "two", "one"]
  expect root.children[0] is :element(b) and b.attributes[0].namespace == "three"
}

test "malformed XML is refused" {
  expect error_in("") == "expected an element"
  expect error_in("<a>") == "<a> on line 1 is never closed"
  expect error_in("<a></b>") == "expected the end of <a> on line 1"
  expect error_in("<a/><a/>") == "expected the end of the file"
  expect error_in("<a x='1' x='2'/>") == "the attribute x is repeated"
  expect error_in("<a x='1/>") == "expected a closing quote"
  expect error_in("<a><!-- </a>") == "expected -->"
  expect error_in("<a>&nbsp;</a>") == "unknown entity &nbsp;"
  expect error_in("<a>&#0;</a>") == "unknown entity &#0;"
  expect error_in("<p:a/>") == "the prefix of p:a isn't declared"
  expect parse("<a>".repeat(4097)) fails TooDeep {}
}

test "a DOCTYPE can't bring in files, elements or attributes" {
  expect error_in(`<!DOCTYPE a [<!ENTITY x SYSTEM "secret">]><a/>`) == "expected a value in quotes"
  expect error_in(`<!DOCTYPE a [<!ENTITY x "<b/>">]><a/>`) == "expected a closing quote"
  expect error_in(`<!DOCTYPE a [<!ATTLIST a x CDATA "1">]><a/>`)
    == "only entities are supported in a DOCTYPE"
}

test "a DOCTYPE can't spell an element with a character's code" {
  expect error_in(`<!DOCTYPE a [<!ENTITY x "&#60;b/>">]><a>&x;</a>`)
    == "only plain-text entities are supported"
}

test "an entity that's accepted means what its text would in its place" {
  // Each is how a declaration spells something, and the text that XML then puts in its place.
  pieces = [
    ("&#60;b/>", "<b/>"),
    ("&#x3c;!--c-->", "<!--c-->"),
    ("&#38;#233;", "&#233;"),
    ("&#x26;lt;", "&lt;"),
    ("&lt;", "&lt;"),
    ("&amp;", "&amp;"),
    ("&#233;", "é"),
  ]

  (first, second) = (pieces[each(0..pieces.size)], pieces[each(0..pieces.size)])
  source = "<!DOCTYPE a [<!ENTITY x '{first.0}{second.0}'>]><a>&x;</a>"
  expect error_in(source) == "only plain-text entities are supported"
    or parse(source).root == parse("<a>{first.1}{second.1}</a>").root
}

test "a plain-text entity may have escaped characters" {
  source = `<!DOCTYPE a [<!ENTITY lt "&#38;#60;"><!ENTITY x "&#233;&amp;&lt;">]><a>&x;</a>`
  expect parse(source).root.own_text() == "é&<"
}

test "entities can't multiply one another without end" {
  var source = `<!DOCTYPE a [<!ENTITY e0 "ha">`
  for level in 0..60 { source.add("<!ENTITY e{level + 1} '&e{level};&e{level};'>") }
  expect error_in("{source}]><a/>") == "entities make the file over 100 times as long"
}

test "one long entity can't be used without end" {
  source = "<!DOCTYPE a [<!ENTITY e '{"x".repeat(5000)}'>]><a>{"&e;".repeat(2000)}</a>"
  expect error_in(source) == "entities make the file over 100 times as long"
}

test "a file that's accepted is read as at most a hundred times its size" {
  entity = "x".repeat(each(10, 300, 3000))
  uses = "&e;".repeat(each(10, 300, 3000))
  (declared, used) = each(
    ("", "<a>{uses}</a>"),
    ("", "<a b='{uses}'/>"),
    ("", "<a>{"<b c='&e;'/>".repeat(uses.size)}</a>"),
    ("<!ENTITY f '&e;'>", "<a>{uses.replace("e", "f")}</a>"),
  )

  source = "<!DOCTYPE a [<!ENTITY e '{entity}'>{declared}]>{used}"
  if entity.size == 10 { expect error_in(source) == "no error" }
  root = parse(source).root catch _ { return }
  var size = 0
  root.walk(
    element => size += element.own_text().size + element.attributes.sum(each => each.value.size)
  )
  expect size <= 100 * source.size
}
