// Finds references blindly, as the words that follow a #. It must know none of their forms, and
// share no code with references.stet, so that the two searches don't miss the same ones.
import ./xml/dom { Element }

// Each word that follows a #, at or below `root`, unless it could be a color.
pub fn of(root: Element) -> Set<Text> {
  var found = Set<Text>()
  root.walk(element => {
    for attribute in element.attributes { add_mentions(edit found, attribute.value) }
    if dom.local_name(element.name) == "style" { add_mentions(edit found, element.own_text()) }
  })

  found
}

const ends_mention = ascii_set(" \t\r\n\"'(),;\{\}")

fn add_mentions(edit found: Set<Text>, text: Str) {
  var rest = text
  while rest.cut('#') is (before, some(after)) {
    piece = after.cut('#').0
    word = piece.first_bytes(piece.find_in(ends_mention) else piece.size)
    follows_file_name = before.bytes.last()?.is_letter() == true
    if follows_file_name or not could_be_color(word) { found.add(word) }
    rest = after
  }
}

pub fn could_be_color(word: Str) -> Bool {
  word.size is 3 | 4 | 6 | 8 and word.bytes.all(c => c.to_digit(16) is not none)
}
