import ./xml { Xml }

// Returns what `read_root` makes of the document's root, or why it was refused.
fn outcome(document: Str, read_root: fn(Node) -> Text fails Refusal) -> Text {
  root = Xml.parse(document, 9)
  read_root(Node("a.xml", root)) catch e { "{e.source}: {e.message}" }
}

fn names_of_children(node: Node) -> Text {
  node.allow(["id"], children: ["b", "c"])
  node.children("b").map(child => child.text("id")).join(" ")
}

test "children are picked by name, and unknown names are refused" {
  expect outcome("<a><b id='1'/><c/><b id='2'/></a>", names_of_children) == "1 2"
  expect outcome("<a>\n<d/></a>", names_of_children) == "a.xml:2: <a> can't contain <d>"
  expect outcome("<a di='1'/>", names_of_children) == "a.xml:1: <a> can't have the attribute di"
}

test "a text is trimmed, and has to be one visible line" {
  expect outcome("<a id=' P 1\u{a0}'/>", node => node.text("id")) == "P 1"
  expect outcome("<a/>", node => node.text("id")) == "a.xml:1: <a> needs the attribute id"
  expect outcome("<a id=' '/>", node => node.text("id")) == "a.xml:1: id is blank"
  expect outcome("<a id='P&#10;1'/>", node => node.text("id"))
    == "a.xml:1: id has a control character"
}

test "a text may have 256 bytes, not counting the spaces around it" {
  longest = each("x".repeat(256), "ñ".repeat(128))
  expect outcome("<a id=' {longest} '/>", node => node.text("id")) == longest
  expect outcome("<a id='{longest}x'/>", node => node.text("id"))
    == "a.xml:1: id is longer than 256 bytes"
}

test "a number has to be whole and in range" {
  expect outcome("<a n='1'/>", node => "{node.number("n", least: 1)}") == "1"
  bad = each("0", "-3", "1.5", "1,000", "9223372036854775808")
  expect outcome("<a n='{bad}'/>", node => "{node.number("n", least: 1)}")
    == "a.xml:1: n has to be a whole number from 1 to 2^63 - 1, not \"{bad}\""
}

test "a country is two letters, in either case" {
  expect outcome("<a o='mx'/>", node => node.country("o")) == "MX"
  bad = each("MEX", "M", "M1", "Ñ")
  expect outcome("<a o='{bad}'/>", node => node.country("o"))
    == "a.xml:1: o has to be a two-letter country code, not \"{bad}\""
}

test "a time needs its offset from UTC" {
  expect outcome("<a at='2027-01-07T08:30:00-06:00'/>", node => "{node.moment("at")}")
    == "2027-01-07T14:30:00.000Z"
  expect outcome("<a at='2027-01-07T08:30:00'/>", node => "{node.moment("at")}")
    .starts_with("a.xml:1: at has to be a time")
}
