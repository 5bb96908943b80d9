import ./svg

fn drawing(body: Str) -> Element { svg.parse("<svg>{body}</svg>").root }

test "every kind of reference is found" {
  body = each(
    `<use href="#a"/>`,
    `<use xmlns:l="http://www.w3.org/1999/xlink" l:href=" #%61"/>`,
    `<rect fill="url(#a) #fff"/>`,
    `<rect style="stroke:rgb(0,0,0);fill:URL( '#a' )"/>`,
    `<style><![CDATA[.b{fill:url("#a")}]]></style>`,
    `<g aria-labelledby="a"/>`,
    `<set begin="0.5s; a.click+1.5s" attributeName="fill" to="#fff"/>`,
    `<set attributeName="href" to="#a"/>`,
  )

  expect referenced(drawing(body)).keys() == ["a"]
}

expect referenced(drawing(`<use href="other.svg#a" fill="#abc"/>`)).is_empty()

// A no-break space is a file's name too, since a link is only trimmed of ASCII spaces.
expect referenced(drawing(`<use href="&#160;#a"/>`)).is_empty()

test "the first element keeps an id that's repeated and referenced" {
  var root = drawing(`<g id="a"><path id="a"/></g><g id="b"/><g id="b"/><use href="#a"/>`)
  expect not are_sound(root, Set())
  expect make_unique(edit root, Set.of(repeats(root).keys())).keys() == ["a"]
  expect root == drawing(`<g id="a"><path/></g><g id="b"/><g id="b"/><use href="#a"/>`)
  expect are_sound(root, Set())
}

test "a reference may lead nowhere only if it always did" {
  root = drawing(`<use href="#a"/>`)
  expect not are_sound(root, Set()) and are_sound(root, referenced(root))
}

test "a mention may lead nowhere only if it always did" {
  original: Set<Text> = Set.of(["a"])
  expect not keeps_needed(drawing(`<path data-next="#a"/>`), original)
  expect keeps_needed(drawing(`<path id="a" data-next="#a #b"/>`), original)
}

test "each question about ids has its own answer" {
  root = drawing(
    `<path id="defined" fill="url(#local)" data-next="#blind"/><a href=" logo.svg#in%20file"/>`
      + `<style>#picked:hover{}</style>`
  )

  possible = Set.of(["local", "in file", "in%20file", "blind", "picked:hover"].map(id => "{id}"))
  expect referenced(root).keys() == ["local"]
  expect possibly_referenced(root) == possible
  expect needed(root, Set.of(["defined", "blind"])).keys() == ["blind"]
  expect taken(root).difference(possible).keys() == ["defined"] and taken(root).has_all(possible)
  expect must_be_unique(root).difference(possible).keys() == ["picked"]
  expect must_be_unique(root).has_all(possible)
}
