// The ways of referring to an id, taken from the standards and from editors' files. A test that
// writes one knows what's referenced, without asking the program.

// Each is an element that refers to `n1.(é`, or to `n1` if its grammar can't spell that.
pub const to_odd_id: List<Text> = [
  `<use opacity=".5" href="#n1.(é"/>`,
  `<use opacity=".5" xlink:href="#n1.%28%C3%A9"/>`,
  `<rect fill="url('#n1.(é')"/>`,
  `<rect fill="url(#n1.\(é)"/>`,
  `<rect style="mask:url( &quot;#n1\2e \28\0000e9&quot; )"/>`,
  `<style>.b{clip-path:url("#n1.(é")}</style>`,
  `<path aria-labelledby="n1.(é"/>`,
  `<path><set begin="n1\.(é.click"/></path>`,
]

pub const to_plain_id: List<Text> = [
  `<a href="#n1"/>`,
  `<a href="#svgView(viewTarget(n1))"/>`,
  `<use href="#xpointer(id('n1'))"/>`,
  `<text><textPath href="#n1"/></text>`,
  `<text><tref xlink:href="#n1"/></text>`,
  `<text style="shape-inside:url(#n1)"/>`,
  `<filter><feImage href="#n1"/></filter>`,
  `<pattern href="#n1"/>`,
  `<view viewTarget="n1"/>`,
  `<path style="marker:url(#n1)"/>`,
  `<path filter="blur(1px) URL(#n1)"/>`,
  `<path style="fill:url(#n1"/>`,
  `<style>/* url( */ .b{fill:url(#n1)}</style>`,
  `<path aria-activedescendant="n1"/>`,
  `<path aria-controls="n1"/>`,
  `<path aria-describedby=" n1 "/>`,
  `<path aria-details="n1"/>`,
  `<path aria-errormessage="n1"/>`,
  `<path aria-flowto="n1"/>`,
  `<path aria-owns="n1"/>`,
  `<set href="#n1"/>`,
  `<path><animateMotion><mpath href="#n1"/></animateMotion></path>`,
  `<path><set end="1s;n1.repeat(2)-1.5s"/></path>`,
  `<path><animate attributeName="fill" values="red;url(#n1)"/></path>`,
  `<a><animate attributeName="xlink:href" values="a.svg; #n1"/></a>`,
  `<path xmlns:i="i" i:path-effect="#n1"/>`,
  `<path xmlns:i="i" i:connection-start="#n1"/>`,
]

// Each has `#n1` in a form that the program doesn't know.
pub const unknown_forms: List<Text> = [
  `<path data-target="#n1"/>`,
  `<metadata><about xmlns="notes" resource="#n0;#n1"/></metadata>`,
  `<path style="fill:u\72l(#n1)"/>`,
  `<style>.b{fill:src("#n1")}</style>`,
  `<use href="this-file.svg#n1"/>`,
]

// What may come before the # of a link to the drawing's own file.
pub const file_names: List<Text> = ["logo.svg", "../art/logo%202", "https://a.test/logo.svg?v=2"]

// Some of these end a word, some need an escape, and some make an id look like a color.
pub table IdPiece | text: Str {
  letter          | "n"
  hex             | "fed"
  space           | " 1"
  brackets        | "(2)"
  comma           | ","
  semicolon       | ";"
  brace           | `{`
  hash            | "#"
  percent         | "%"
  accent          | "é"
}

// Each is an element that refers to the id, in a link or a url() that starts with `file`.
pub fn to_any_id(id: Str, file: Str) -> List<Text> {
  escaped = "{file}#{id.percent_encode()}"
  plain = "{file}#{id.replace("%", "%25")}"
  css_escaped = plain.chars.map(c => "\\{Int(c).hex(6)}").join("")
  [
    "<use opacity='.5' href='{plain}'/>",
    "<a xlink:href=' {escaped} '/>",
    "<path fill='url(&quot;{plain}&quot;) red'/>",
    "<path style='mask:URL( {escaped} )'/>",
    "<path fill='url({css_escaped})'/>",
    "<style>.b\{clip-path:url('{escaped}')\}</style>",
    "<a><animate attributeName='href' values='a.svg;{escaped}'/></a>",
    "<path xmlns:i='i' i:path-effect='{escaped}'/>",
  ]
}

// Each would lose its id if nothing referred to it, by being dissolved, resolved or dropped.
pub fn targets(id: Str) -> List<Text> {
  [
    "<g id='{id}'><path/></g>",
    "<path id='p'/><use id='{id}' href='#p'/>",
    "<defs><path id='{id}'/></defs><use href='#{id}'/>",
    "<defs><g id='p'><defs><path id='{id}'/></defs><use href='#{id}'/></g></defs><use href='#p'/>",
    "<symbol id='p' overflow='visible'><path id='{id}'/></symbol><use href='#p'/>",
  ]
}
