// Reads as much XML as the picture uses, strictly, so that tests can look at what a viewer would.

pub data Element { name: Text, attributes: Map<Text, Text>, text: Text, children: List<Element> }
pub data Malformed { near: Text }

pub fn Element.get(self, attribute: Str) -> Text { @attributes.get(attribute) else "" }

pub fn Element.number(self, attribute: Str) -> F64 { number(@get(attribute)) }

pub fn Element.all(self, name: Str) -> List<Element> {
  @children.filter(child => child.name == name)
}

pub fn Element.with_value(self, attribute: Str, value: Str) -> List<Element> {
  @children.filter(child => child.get(attribute) == value)
}

pub fn only(elements: [Element]) -> Element {
  [element] = elements else panic("expected one element, but found {elements.size}")
  element
}

pub fn number(text: Str) -> F64 { text.to_float() else panic("{text} isn't a number") }

const entities = [("&lt;", "<"), ("&gt;", ">"), ("&quot;", "\""), ("&#39;", "'"), ("&amp;", "&")]

fn unescape(text: Str) -> Text {
  if text.has('<') or text.count("&") != entities.sum(((entity, _)) => text.count(entity)) {
    fail Malformed { near: text }
  }

  var plain: Text = text
  for (entity, char) in entities { plain = plain.replace(entity, char) }
  plain
}

// Reads what's between the brackets of a tag such as <g id='on'>.
fn read_tag(tag: Str) -> Element {
  (name, rest) = tag.cut(' ')
  parts = (rest else "").split('\'').list()
  if parts.size % 2 == 0 or parts[parts.size - 1] != "" { fail Malformed { near: tag } }

  var attributes = Map<Text, Text>()
  for i in 0..parts.size / 2 {
    key = parts[2 * i].trim().strip_suffix("=") else fail Malformed { near: tag }
    if attributes.has(key) { fail Malformed { near: tag } }
    attributes[key] = unescape(parts[2 * i + 1])
  }

  Element { name, attributes, text: "", children: [] }
}

pub fn read_svg(source: Str) -> Element {
  var open: List<Element> = [read_tag("document")]
  for i, piece in source.split('<').list() {
    if i == 0 and piece == "" { continue }

    (tag, some(text)) = piece.cut('>') else fail Malformed { near: piece }
    if not tag.starts_with("/") { open.push(read_tag(tag.trim_suffix("/"))) }
    if tag.starts_with("/") or tag.ends_with("/") {
      closed = open.pop() else fail Malformed { near: piece }
      if open.is_empty() or (tag.starts_with("/") and tag != "/{closed.name}") {
        fail Malformed { near: piece }
      }

      open[open.size - 1].children.push(closed)
    }

    open[open.size - 1].text.add(unescape(text))
  }

  [document] = open else fail Malformed { near: "the end" }
  [svg] = document.children else fail Malformed { near: "the end" }
  if svg.name != "svg" or not document.text.is_blank() { fail Malformed { near: "the end" } }
  svg
}

test "reads attributes, text and children" {
  svg = read_svg("<svg a='1.5' b='x y'><t>&lt;&amp;lt;</t><p d='M0'/></svg>\n")
  expect svg.number("a") == 1.5 and svg.get("b") == "x y"
  expect svg.children.map(child => (child.name, child.text)) == [("t", "<&lt;"), ("p", "")]
}

test "refuses what isn't well formed" {
  inside = each("<g>", "</g>", "<g></t>", "a & b", "<g a='1' a='2'/>", "<g a='1/>", "</svg><svg>")
  expect read_svg("<svg>{inside}</svg>") fails Malformed { .. }
}
