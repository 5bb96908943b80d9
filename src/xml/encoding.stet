// Decodes the encodings that drawing programs export in: UTF-8, UTF-16 and Latin-1.

pub type UnreadableText {}

pub fn decode(bytes: [u8]) -> Text {
  if bytes is [0xff, 0xfe, ..] | [0xfe, 0xff, ..] { return decode_utf16(bytes) }

  name = declared_encoding(bytes)?.lower_ascii() else "utf-8"
  if name is "iso-8859-1" | "latin1" { return Text.from_latin1(bytes) }
  if name is not "utf-8" | "utf8" and not bytes.is_ascii() { fail UnreadableText {} }
  text = bytes.utf8() else fail UnreadableText {}
  text.trim_prefix("\u{feff}")
}

fn declared_encoding(bytes: [u8]) -> Str? {
  declaration = try (try bytes.strip_prefix("<?xml")).cut('>').0.utf8()
  rest = try declaration.cut_text("encoding").1
  rest.split_in(ascii_set("\"'")).get(1)
}

// The bytes begin with a byte-order mark.
fn decode_utf16(bytes: [u8]) -> Text {
  var units = List<u16>()
  for at in 2..bytes.size by 2 {
    unit = if bytes[0] == 0xff { bytes.le16(at) } else { bytes.be16(at) }
    units.push(unit else fail UnreadableText {})
  }

  text = Text.from_utf16(units)
  if text.to_utf16() != units { fail UnreadableText {} }
  text
}

expect decode("\u{feff}é") == "é"
expect decode([0xff, 0xfe, 0xe9, 0]) == "é" and decode([0xfe, 0xff, 0, 0xe9]) == "é"
expect decode(concat([`<?xml encoding="ISO-8859-1"?>`, [0xe9]])).ends_with("é")
expect decode(`<?xml encoding="Shift_JIS"?>é`) fails UnreadableText {}
expect decode([0xe9]) fails UnreadableText {}
expect decode([0xff, 0xfe, 0]) fails UnreadableText {}
expect decode([0xff, 0xfe, 0, 0xd8]) fails UnreadableText {}
