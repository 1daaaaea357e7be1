// These tests call the real Go code.

fn refusal(document: [u8]) -> Text {
  _ = Xml.parse(document, 3) catch e { return "{e.line}: {e.message}" }
  "accepted"
}

test "elements come with their attributes, children and lines" {
  root = Xml.parse("<?xml version='1.0'?>\n<a>\n<!-- note -->\n<b id='R&amp;D'/></a>\n", 3)
  attributes: List<Attribute> = [Attribute { name: "id", value: "R&D" }]
  child = Element { name: "b", line: 4, attributes, children: [] }
  expect root == Element { name: "a", line: 2, attributes: [], children: [child] }
}

test "a byte-order mark, namespaces and schema hints are passed over" {
  schema = "xmlns:xsi='http://www.w3.org/2001/XMLSchema-instance' xsi:schemaLocation='a.xsd'"
  root = Xml.parse("\u{feff}<n:a xmlns='urn:x' xmlns:n='urn:n' {schema}/>", 3)
  expect root == Element { name: "a", line: 1, attributes: [], children: [] }
}

test "Latin-1 is converted" {
  document = concat(["<?xml version='1.0' encoding='iso-8859-1'?><a id='PI", [0xd1], "A'/>"])
  expect Xml.parse(document, 3).attributes[0].value == "PIÑA"
}

test "US-ASCII is read" {
  expect refusal("<?xml version='1.0' encoding='us-ascii'?><a/>") == "accepted"
}

test "a second declaration doesn't convert the text again" {
  declaration = "<?xml version='1.0' encoding='ISO-8859-1'?>\n"
  expect refusal(concat([declaration, declaration, "<a id='caf", [0xe9], "'/>"]))
    == "2: an XML declaration has to come first"
}

test "a byte-order mark overrides a declaration of Latin-1" {
  document = "\u{feff}<?xml version='1.0' encoding='ISO-8859-1'?><a id='café'/>"
  expect Xml.parse(document, 3).attributes[0].value == "café"
}

test "a declaration may have spaces around its equals signs" {
  document = concat(["<?xml version = '1.0' encoding = 'ISO-8859-1'?><a id='caf", [0xe9], "'/>"])
  expect Xml.parse(document, 3).attributes[0].value == "café"
}

// How a file was saved, and what its declaration says of that.
table Saving    | has_mark: Bool | declared: Str {
  utf8          | false          | "UTF-8"
  marked_utf8   | true           | "utf-8"
  latin1        | false          | "ISO-8859-1"
  former_latin1 | true           | "iso-8859-1"
  former_ascii  | true           | "US-ASCII"
}

type Latin1 = u8 where it >= 0xa0

fn Saving.declaration(self, equals: Str = "=", quote: Str = "'") -> Text {
  "<?xml version{equals}{quote}1.0{quote} encoding{equals}{quote}{@declared}{quote}?>"
}

fn Saving.bytes_of(self, text: Str) -> List<u8> {
  if self == :latin1 { return text.char_list().map(char => u8(Int(char))) }
  concat([if @has_mark { "\u{feff}" } else { "" }, text])
}

test "a value is read as it was written, however its file was saved" (
  saving: Saving,
  letters: List<Latin1>,
) {
  value = letters.map(letter => "{Char(letter)}").join("")
  declaration = saving.declaration(equals: each("=", " = ", "\n=\t"), quote: each("'", "\""))
  document = "{each("", "\n")}{declaration}<?app encoding='KOI8-R'?><a id='{value}'/>"
  expect Xml.parse(saving.bytes_of(document), 3).attributes[0].value == value
}

test "nothing later in a file can change its encoding" {
  saving = each(Saving.all)
  start = each(saving.declaration(), "<!-- c -->")
  at = each(1..=4)
  var parts: List<Text> = [start, "<a>", "<b id='é'/>", "</a>"]
  parts.insert(at, each(Saving.all).declaration())

  // If a Latin-1 é comes before any declaration, that's the first thing wrong.
  is_undeclared = saving == :latin1 and start != saving.declaration() and at > 2
  expect refusal(saving.bytes_of(parts.join("")))
    == if is_undeclared { "1: invalid UTF-8" } else { "1: an XML declaration has to come first" }
}

test "malformed XML is refused, with its line" {
  expect refusal("") == "1: there's no XML element"
  expect refusal("<a>\n<b></a>") == "2: element <b> closed by </a>"
  expect refusal("<a>\n<b/>") == "2: unexpected EOF"
  expect refusal(concat(["<a id='", [0xd1], "'/>"])) == "1: invalid UTF-8"
  expect refusal("<?xml version='1.0' encoding='KOI8-R'?><a/>")
    == "1: the encoding has to be UTF-8, US-ASCII or ISO-8859-1"
}

test "what Go's decoder would let pass unseen is refused" {
  expect refusal("<a/>\n<a/>") == "2: there's a second root element"
  expect refusal("<a id='1' id='2'/>") == "1: <a> has the attribute id twice"
  expect refusal("<a xmlns:x='xmlns' x:id='1'/>") == "1: a namespace can't be named xmlns"
  expect refusal("<a>\n\ncarton id='1'/></a>") == "3: there's text outside a tag"
  expect refusal("<!DOCTYPE a [<!ATTLIST a id CDATA '1'>]><a/>") == "1: a DOCTYPE isn't supported"
}

test "a reference to half of a UTF-16 pair is refused" {
  expect refusal("<a>\n<b sku='A&#xD840;&#xDC0B;'/></a>") == "2: &#xD840; isn't a character"
}

// The Char rule of XML 1.0, section 2.2.
fn is_xml_char(code: Int) -> Bool {
  code is 0x9 | 0xa | 0xd | 0x20..=0xd7ff | 0xe000..=0xfffd | 0x10000..=0x10ffff
}

test "a reference is read as its own character, or refused if there's none" (drawn: u16) {
  edges = [0x1, 0xa, 0x20, 0xd800, 0xdc00, 0xe000, 0xfffd, 0x10000, 0x110000]
  code = each(Int(drawn), each(edges) + each(-1..=1))
  reference =
    each("&#{code};", "&#00{code};", "&#x{code.hex(1)};", "&#x{code.hex(8).upper_ascii()};")
  root = Xml.parse("<a id='&amp;#xD800;{reference}'><!-- &#xD800; --></a>", 3) catch _ {
    expect not is_xml_char(code)
    return
  }

  expect is_xml_char(code)
  expect Char.of(u32(code)) is some(char) and root.attributes[0].value == "&#xD800;{char}"
}

// Something in an attribute's value, and what section 3.3.3 of XML 1.0 makes of it.
table Fragment | written: Str | meant: Str | breaks: Int {
  letter       | "é"          | "é"        | 0
  quote        | "\""         | "\""       | 0
  bracket      | ">"          | ">"        | 0
  space        | " "          | " "        | 0
  tab          | "\t"         | " "        | 0
  lf           | "\n"         | " "        | 1
  cr_lf        | "\r\n"       | " "        | 1
  cr           | "\rx"        | " x"       | 1  // The letter keeps it apart from an LF.
  cr_cr_lf     | "\r\r\n"     | "  "       | 2
  tab_code     | "&#9;"       | "\t"       | 0
  lf_code      | "&#10;"      | "\n"       | 0
  cr_code      | "&#xD;"      | "\r"       | 0
}

fn written(value: [Fragment]) -> Text { value.map(fragment => fragment.written).join("") }

fn meant(value: [Fragment]) -> Text { value.map(fragment => fragment.meant).join("") }

test "typed tabs and line breaks are spaces in a value, and lines are still counted" (
  first: List<Fragment>,
  second: List<Fragment>,
) {
  start = "<a><!-- it's\n--><b x='{written(first)}'\n y='{written(second)}'/>"
  line = 3 + (first + second).sum(fragment => fragment.breaks)
  [b, c] = Xml.parse("{start}<c/></a>", 3).children else panic("not two children")
  expect b.attributes.map(attribute => attribute.value) == [meant(first), meant(second)]
  expect (b.line, c.line) == (2, line)

  expect refusal("{start}<c x='1' x='\n'/></a>") == "{line}: <c> has the attribute x twice"
  expect refusal("{start}<c x='\n<\n'/></a>") == "{line + 1}: unescaped < inside quoted string"
  expect refusal("{start}\n\ntext\n</a>") == "{line + 2}: there's text outside a tag"
  expect refusal("{start}<![CDATA[\ntext]]></a>") == "{line + 1}: there's text outside a tag"
}

test "a namespace's name is read like any other value" (name: List<Fragment>) {
  expect refusal("<a xmlns:n='urn:{written(name)}' n:x='1'/>")
    == "1: <a> can't have the attribute \{urn:{meant(name)}}x"
}

test "the depth is limited" {
  expect refusal("<a><a><a/></a></a>") == "accepted"
  expect refusal("<a>".repeat(100_000)) == "1: elements are nested more than 3 deep"
}

test "a damaged document is read or refused, without a panic" (position: u8, new_byte: u8) {
  var document = copy "<?xml version='1.0' encoding='UTF-8'?><a x='&amp;'><b/><!-- c --></a>".bytes
  document[Int(position) % document.size] = new_byte
  _ = refusal(document)
}
