// Reads XML into a tree. It expands the plain-text entities that Illustrator declares in its
// DOCTYPE, and never reads an external one.
import scan { Scanner }
import ./dom { Attribute, Document, Element, Node }

const space = ascii_set(" \t\n")

const ends_name =
  ascii_set_where(c => not (c.is_letter() or c.is_digit() or c is '_' | ':' | '.' | '-'))

const ends_text = ascii_set("<&")
const ends_value = ascii_set("<&\"'")
const ends_declaration = ascii_set("[>\"'")

// Entities that repeat one another can grow exponentially. Expat allows the same factor.
const max_growth = 100

// A prefix and its namespace. The empty prefix stands for the default namespace.
pub data Binding { prefix: Text, namespace: Text }

type Reader {
  input: Scanner,
  lines: scan.LineIndex,
  entities: Map<Text, Text>,
  added: Int = 0,  // How many bytes the entities have stood for so far.
  bindings: List<Binding>,
}

// `presumed` has the namespaces that the document may use without declaring them.
pub fn parse(source: Str, presumed: [Binding] = []) -> Document {
  text = source.replace("\r\n", "\n").replace("\r", "\n")
  var reader = Reader {
    input: scan.new(text),
    lines: scan.LineIndex.new(text),
    entities: Map.of_pairs([("lt", "<"), ("gt", ">"), ("amp", "&"), ("quot", "\""), ("apos", "'")]),
    bindings: presumed
      + [Binding { prefix: "xml", namespace: "http://www.w3.org/XML/1998/namespace" }],
  }

  before_root = reader.outside_root()
  if reader.input.peek_byte() != '<' { fail reader.input.error("expected an element") }
  root = reader.element()
  after_root = reader.outside_root()
  if not reader.input.is_at_end() { fail reader.input.error("expected the end of the file") }
  Document { before_root, root, after_root }
}

fn Reader.outside_root(edit self) -> List<Text> {
  var pieces = List<Text>()
  loop {
    @input.skip_while(space)
    start = @input.offset()
    if @input.eat("<!DOCTYPE") { @doctype() } else if not @skip_markup() { return pieces }
    pieces.push(@input.text_since(start))
  }
}

// Skips a comment or a processing instruction, and returns whether there was one.
fn Reader.skip_markup(edit self) -> Bool {
  end = if @input.eat("<!--") { "-->" } else if @input.eat("<?") { "?>" } else { return false }
  _ = @through(end)
  true
}

// Consumes everything up to and including `end`, and returns what came before it.
fn Reader.through(edit self, end: Str) -> Text {
  body: Text = @input.eat_until_text(end)
  if not @input.eat(end) { fail @input.error("expected {end}") }
  body
}

fn Reader.doctype(edit self) {
  @skip_declaration_body()
  if @input.eat("[") {
    while not @input.eat_token("]") {
      if not @skip_markup() { @entity_declaration() }
    }
  }

  @input.expect_token(">")
}

fn Reader.skip_declaration_body(edit self) {
  loop {
    _ = @input.eat_until_one_of(ends_declaration)
    quote = @opening_quote() else return
    _ = @through(quote)
  }
}

// Other declarations are refused, since they can give elements attributes that don't show.
fn Reader.entity_declaration(edit self) {
  if not @input.eat("<!ENTITY") {
    fail @input.error("only entities are supported in a DOCTYPE")
  }

  @input.skip_while(space)
  name = @name()
  start = @input.offset()
  value = @quoted_value()
  if not @entities.has(name) and spells_markup(@input.text_since(start)) {
    fail @input.error_at(start, "only plain-text entities are supported")
  }

  @input.expect_token(">")
  if not @entities.has(name) { @entities[name] = value }
}

// In an entity, the code of a < or an & counts as the real thing once the entity is used.
fn spells_markup(written: Str) -> Bool {
  written.split('&').any(piece => {
    code = piece.cut(';').0.strip_prefix("#") else return false
    text = if code.strip_prefix("x") is some(hex) {
      character(hex, 16)
    } else {
      character(code, 10)
    }

    text is some("<" | "&")
  })
}

fn Reader.opening_quote(edit self) -> Text? {
  if @input.eat_token("\"") { "\"" } else if @input.eat_token("'") { "'" } else { none }
}

fn Reader.name(edit self) -> Text {
  name: Text = @input.eat_until_one_of(ends_name)
  if name.is_empty() { fail @input.error("expected a name") }
  name
}

fn Reader.quoted_value(edit self) -> Text {
  quote = @opening_quote() else fail @input.error("expected a value in quotes")
  var value = ""
  loop {
    value.add(@input.eat_until_one_of(ends_value).replace("\n", " ").replace("\t", " "))
    if @input.eat(quote) { return value }
    if @input.eat("&") {
      value.add(@entity())
    } else {
      other_quote = @opening_quote() else fail @input.error("expected a closing quote")
      value.add(other_quote)
    }
  }
}

// Reads what follows an ampersand, and returns the text that it stands for.
fn Reader.entity(edit self) -> Text {
  start = @input.offset()
  radix: Int? = if @input.eat("#x") { 16 } else if @input.eat("#") { 10 } else { none }
  name = @name()
  if not @input.eat(";") { fail @input.error("expected a semicolon") }
  found: Text? = if radix is some(base) { character(name, base) } else { @entities.get(name) }
  text = found else fail @input.error_at(start, "unknown entity &{@input.text_since(start)}")
  @added += text.size
  if @input.text.size + @added > max_growth * @input.text.size {
    fail @input.error_at(start, "entities make the file over {max_growth} times as long")
  }

  text
}

fn character(digits: Str, radix: Int) -> Text? {
  code = try u32.of(try digits.parse_digits(radix))
  if code < 32 and code is not 9 | 10 | 13 { return none }
  "{try Char.of(code)}"
}

fn Reader.element(edit self) -> Element {
  max_depth dom.max_nesting

  line = @lines.line_at(@input.offset())
  outer_bindings = @bindings.size
  @input.expect_token("<")
  name = @name()
  attributes = @attributes()
  namespace = @namespace_of(name)

  var children = List<Node>()
  if not @input.eat("/>") {
    @input.expect_token(">")
    while not @input.eat("</") {
      if @input.is_at_end() { fail @input.error("<{name}> on line {line} is never closed") }
      children.push(@node())
    }

    if @name() != name {
      fail @input.error("expected the end of <{name}> on line {line}")
    }

    @input.expect_token(">")
  }

  @bindings.truncate(outer_bindings)
  Element { name, namespace, attributes, children, line }
}

// Reads a tag's attributes, and brings the namespaces that they declare into scope.
fn Reader.attributes(edit self) -> List<Attribute> {
  var attributes = List<Attribute>(), names = Set<Text>()
  while @input.skip_to_token() is some(next) and next is not '/' | '>' {
    name = @name()
    if names.has(name) { fail @input.error("the attribute {name} is repeated") }
    names.add(name)
    @input.expect_token("=")
    attribute = Attribute { name, value: @quoted_value() }
    if attribute.declares_namespace() {
      @bindings.push(Binding {
        prefix: attribute.name.cut(':').1 else "",
        namespace: attribute.value,
      })
    }

    attributes.push(attribute)
  }

  for edit attribute in attributes {
    if attribute.name.has(':') and not attribute.declares_namespace() {
      attribute.namespace = @namespace_of(attribute.name)
    }
  }

  attributes
}

fn Reader.namespace_of(self, name: Str) -> Text {
  prefix = if name.has(':') { name.cut(':').0 } else { "" }
  if @bindings.last_where(each => each.prefix == prefix) is some(binding) {
    return binding.namespace
  }

  if not prefix.is_empty() { fail @input.error("the prefix of {name} isn't declared") }
  ""
}

fn Reader.node(edit self) -> Node {
  start = @input.offset()
  if @skip_markup() { return :markup(@input.text_since(start)) }
  if @input.eat("<![CDATA[") { return :cdata(@through("]]>")) }
  if @input.peek_byte() == '<' { return :element(@element()) }

  var text = ""
  loop {
    text.add(@input.eat_until_one_of(ends_text))
    if not @input.eat("&") { return :text(text) }
    text.add(@entity())
  }
}
