// The kinds of SVG element, and reading and writing an SVG file.
import scan
import ./xml/dom { Attribute, Document, Element }
import ./xml/encoding
import ./xml/reader { Binding }
import ./xml/writer

pub const namespace = "http://www.w3.org/2000/svg"
pub const xlink_namespace = "http://www.w3.org/1999/xlink"
pub const xinclude_namespace = "http://www.w3.org/2001/XInclude"
const html_namespace = "http://www.w3.org/1999/xhtml"
const math_namespace = "http://www.w3.org/1998/Math/MathML"

pub data InvalidDrawing { message: Text }

pub type Kind =
  | svg  // This is the root. One that's nested is unsupported.
  | group
  | shape
  | text
  | text_part
  | image
  | use
  | symbol
  | defs
  | gradient
  | resource  // A clip path, mask, pattern, marker or filter. It inherits styles where it stands.
  | label     // It describes its parent.
  | metadata  // It's never drawn.
  | animation
  | unknown

pub fn kind_of(element: Element) -> Kind {
  // Some viewers take an element with no namespace for SVG's, and others don't.
  if element.namespace.is_empty() { return :unknown }
  if element.namespace != namespace { return :metadata }
  match dom.local_name(element.name) {
    "svg" => :svg
    "g" => :group
    "path" | "rect" | "circle" | "ellipse" | "line" | "polyline" | "polygon" => :shape
    "text" => :text
    "tspan" | "textPath" => :text_part
    "image" => :image
    "use" => :use
    "symbol" => :symbol
    "defs" => :defs
    "linearGradient" | "radialGradient" => :gradient
    "clipPath" | "mask" | "pattern" | "marker" | "filter" => :resource
    "title" | "desc" => :label
    "metadata" | "style" => :metadata
    "animate" | "animateColor" | "animateMotion" | "animateTransform" | "set" | "discard" =>
      :animation
    else => :unknown
  }
}

// Whether it's in none of the languages that viewers act on, so that its name means nothing.
pub fn is_editors_note(element: Element) -> Bool {
  not [namespace, xinclude_namespace, html_namespace, math_namespace, ""].has(element.namespace)
}

// Whether it may affect other elements, though none of them links to it.
pub fn acts_from_afar(element: Element) -> Bool {
  kind_of(element) is :animation
    or dom.local_name(element.name) is "style" | "font" | "font-face" | "color-profile"
}

pub fn is_link(attribute: Attribute) -> Bool {
  attribute.name == "href"
    or (attribute.namespace == xlink_namespace and dom.local_name(attribute.name) == "href")
}

// A plain href wins over XLink's.
pub fn link(element: Element) -> Str? {
  element.get("href") else (try element.attributes.first_where(is_link)).value[..]
}

pub fn is_for_xlink(attribute: Attribute) -> Bool {
  attribute.namespace == xlink_namespace
    or (attribute.declares_namespace() and attribute.value == xlink_namespace)
}

pub fn parse(bytes: [u8]) -> Document {
  // A drawing that was cut out of a web page often declares neither.
  presumed = [
    Binding { prefix: "", namespace },
    Binding { prefix: "xlink", namespace: xlink_namespace },
  ]
  document = reader.parse(encoding.decode(bytes), presumed) catch e {
    message: Text = match e {
      scan.ParseError(error) => "line {error.line}, column {error.column}: {error.message}"
      encoding.UnreadableText(_) => "the file isn't text in UTF-8, UTF-16 or Latin-1"
      TooDeep(_) => "elements are nested more than {dom.max_nesting} deep"
    }

    fail InvalidDrawing { message }
  }

  if document.root.namespace != namespace or dom.local_name(document.root.name) != "svg" {
    fail InvalidDrawing { message: "the root element isn't SVG's <svg>" }
  }

  document
}

pub fn write(document: Document) -> Text { writer.write(document, may_indent) }

fn may_indent(element: Element) -> Bool {
  kind_of(element) is :group | :symbol | :defs | :gradient | :resource
    or dom.local_name(element.name) == "svg"
}
