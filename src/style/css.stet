// The CSS that exporters write: style attributes, and stylesheets whose rules each name a class.
// Any other selector could match differently once the groups have gone.
import scan { Scanner }
import html/css_syntax

pub data Declaration { name: Text, value: Text }

// Returns none for `!important`, an escape, a nested rule or a mistake.
pub fn parse_declarations(source: Str) -> List<Declaration>? {
  text = try without_comments(source)
  if text.find_in(ascii_set(`!\{}`)) is not none { return none }
  var declarations = List<Declaration>()
  for part in css_syntax.split_outside(text, ";") {
    if part.is_empty() { continue }
    (name, value) = part.cut(':')
    declarations.push(Declaration { name: property_name(name.trim()), value: (try value).trim() })
  }

  declarations
}

// Case matters only in a variable's name, such as `--Ink`.
fn property_name(name: Str) -> Text {
  if name.starts_with("--") { name } else { name.lower_ascii() }
}

const not_in_strings = ascii_set("\{\}\n\r")

// Returns none unless the quotes and brackets pair up, and braces are only around a rule's body.
// A viewer skips whatever follows such a slip, even in other rules.
fn without_comments(source: Str) -> Text? {
  var input = scan.new(source), text = "", closers = List<Char>()
  while input.next() is some(c) {
    if c == '/' and input.eat("*") {
      // In a url(), it would be part of the link.
      if closers.has(')') { return none }
      _ = input.eat_until_text("*/")
      _ = input.eat("*/")
      text.push(' ')
      continue
    }

    text.push_char(c)
    match c {
      '"' | '\'' => {
        string = input.eat_until_text("{c}")
        if string.find_in(not_in_strings) is not none or string.ends_with(`\`) { return none }
        text.add(string)
        text.push_char(try input.next())
      }
      '(' => closers.push(')')
      '[' => closers.push(']')
      '{' if closers.is_empty() => closers.push('}')
      ')' | ']' | '}' => if closers.pop() != c { return none }
      '{' | '\\' => return none
      else => {}
    }
  }

  if closers.is_empty() { text } else { none }
}

pub fn format(declarations: [Declaration]) -> Text {
  declarations.map(each => "{each.name}:{each.value}").join(";")
}

const punctuation = ascii_set(`!\{}()[];"'/`)

// Whether a value would be read back unchanged from among other declarations.
pub fn can_hold(value: Str) -> Bool {
  value.find_in(punctuation) is none
    or (parse_declarations("a:{value};b:c") is some([first, _]) and first.value == value)
}

// `by_class` has a history for each property that a class's rules set.
pub type Stylesheet { declarations: List<Declaration>, by_class: Map<Text, Map<Text, History>> }

// The only declarations of a property that can matter, as indexes. The first fixes its place among
// the others, the last wins, and a viewer may fall back on the last that had another value.
data History { first: Int, fallback: Int, last: Int }

pub fn Stylesheet.new() -> Stylesheet { Stylesheet { declarations: [], by_class: Map() } }

// Adds the rules of a <style> element, and returns whether they were all understood.
pub fn Stylesheet.add(edit self, source: Str) -> Bool {
  text = without_comments(source) else return false
  for rule in text.split('}') {
    if rule.is_blank() { continue }
    (selectors, some(body)) = rule.cut('{') else return false
    if selectors.trim() == "@font-face" { continue }
    start = @declarations.size
    @declarations.append(parse_declarations(body) else return false)
    for selector in selectors.split(',') {
      class = selector.trim().strip_prefix(".") else return false
      if not is_identifier(class) { return false }
      for at in start..@declarations.size { @record(class, at) }
    }
  }

  true
}

fn Stylesheet.record(edit self, class: Str, at: Int) {
  declaration = @declarations[at]
  edit history = @by_class
    .get_or_insert(class, Map())
    .get_or_insert(declaration.name, History { first: at, fallback: at, last: at })
  if @declarations[history.last].value != declaration.value { history.fallback = history.last }
  history.last = at
}

// What the rules say about an element with this class attribute, without the declarations that
// can't matter. Later ones win.
pub fn Stylesheet.declarations_for(self, classes: Str) -> List<Declaration> {
  var matching = List<Int>()
  for class in classes.words() {
    for _, history in @by_class.get(class) else continue {
      matching.extend([history.first, history.fallback, history.last])
    }
  }

  matching.sort()
  matching.dedup()
  matching.map(at => @declarations[at])
}

pub fn is_identifier(text: Str) -> Bool {
  text.trim_prefix("-").get(0) is some(first)
    and not first.is_digit()
    and text.bytes.all(c => css_syntax.is_ident_byte(c))
}

// The link in each url(), without its quotes and escapes. It looks in comments and strings too.
pub fn urls(source: Str) -> List<Text> {
  var links = List<Text>(), rest = source
  while rest.cut('(') is (before, some(after)) {
    if before.last_bytes(3).equals_no_case_ascii("url") { links.push(leading_link(after)) }
    rest = after
  }

  links
}

fn leading_link(source: Str) -> Text {
  var input = scan.new(source.trim_start()), link = ""
  stops = if input.eat("\"") {
    ascii_set(`"\`)
  } else if input.eat("'") {
    ascii_set(`'\`)
  } else {
    ascii_set(`()\`)
  }

  loop {
    link.add(input.eat_until_one_of(stops))
    if not input.eat(`\`) { return link }
    link.push_char(escaped(edit input) else return link)
  }
}

// The name after each # that leads up to a rule's body, as in `#dot:hover{`, without its escapes.
pub fn ids_in_selectors(source: Str) -> List<Text> {
  var input = scan.new(source), found = List<Text>(), pending = List<Text>()
  while input.next() is some(c) {
    match c {
      '#' => pending.push(read_name(edit input))
      '{' => found.append(replace(edit pending, []))
      ';' | '}' => pending.clear()
      else => {}
    }
  }

  found
}

fn read_name(edit input: Scanner) -> Text {
  var name = ""
  while input.peek_byte() is some(c) and (c == '\\' or css_syntax.is_ident_byte(c)) {
    next = if input.eat(`\`) { escaped(edit input) } else { input.next() }
    name.push_char(next else break)
  }

  name
}

// A backslash is followed by the character itself, or by its code and an optional space.
fn escaped(edit input: Scanner) -> Char? {
  var code: u32 = 0, digits = 0
  while digits < 6 and input.peek_byte()?.to_digit(16) is some(digit) {
    code = code * 16 + u32(digit)
    digits += 1
    _ = input.next()
  }

  if digits == 0 { return input.next() }
  if input.peek_byte()?.is_space() == true { _ = input.next() }
  Char.of(code)
}

test "declarations are split outside strings and brackets" {
  expect format(try parse_declarations("FILL : url(#a;b) ;; /* x */ font-family:'c;d';"))
    == "fill:url(#a;b);font-family:'c;d'"
  expect parse_declarations(each("fill", "fill:red !important", `f\ill:red`)) is none
}

test "rules apply in the order of the stylesheet, and not of the classes" {
  var sheet = Stylesheet()
  expect sheet.add(`.a,.c{fill:red} @font-face{src:url(x)} .b{fill:blue} .d{fill:tan}`)
  expect format(sheet.declarations_for("b a")) == "fill:red;fill:blue"
}

test "comments and embedded fonts are no obstacle" {
  var sheet = Stylesheet()
  expect sheet.add(`/* Bob's { */ @font-face{font-family:"\5B8B (1";src:url(data:a/b;base64,/+)}`)
  expect sheet.add(`.a{font-family:'/*';/**/fill:red}/*`)
  expect format(sheet.declarations_for("a")) == "font-family:'/*';fill:red"
}

test "other selectors aren't understood" {
  var sheet = Stylesheet()
  selector = each(
    "g",
    "#a",
    ".a .b",
    ".a>.b",
    ".a:hover",
    ".a.b",
    ".1",
    "@import 'x'; .a",
    `@media print{.a`,
  )
  expect not sheet.add(selector + `{fill:red}`)
}
