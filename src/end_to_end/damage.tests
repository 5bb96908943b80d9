// What a file with a slip in it leads to.
import /src/svg
import /src/untangle { untangle }

test "damaged input is refused, or gives a drawing that can be read again" (
  position: u16,
  new_byte: u8?,
) {
  var input = concat([
    `<?xml version="1.0"?><!DOCTYPE svg [<!ENTITY e "red">]><svg><style>.a{fill:url(#p)}</style>`,
    `<g id="g" transform="rotate(3 1 1) scale(2)" style="stroke:&e;;stroke-dasharray:1,2">`,
    `<path class="a" d="m1 1a3 4 5 016 7c1 2 3 4 5 6z"/><rect width="3" height="2" rx="1"/>`,
    `<text font-family="'A b'"><![CDATA[a]]>&#233;</text></g><!--c--><use href="#g" x="1"/></svg>`,
  ])

  at = Int(position) % input.size
  if new_byte is some(byte) { input[at] = byte } else { input.truncate(at) }
  drawing = untangle(input, is_deep: each(false, true)).drawing catch _ { return }
  _ = svg.parse(drawing)
}
