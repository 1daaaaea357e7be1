// An XML element that checks its attributes as they're read, and knows where to point a refusal.
import time
import unicode
import ./freight { Country }
import ./refusal { Refusal, Source }
import ./xml { Element }

// One value can be repeated on every row of a list, or set the width of them all.
const max_value_bytes = 256

pub type Node { file: Str, element: read Element }

pub fn Node.new(file: Str, element: Element) -> Node { Node { file, element } }

pub fn Node.name(self) -> Str { @element.name }

pub fn Node.source(self) -> Source { Source { file: @file, line: @element.line } }

pub fn Node.refusal(self, message: Str) -> Refusal { Refusal { source: @source(), message } }

// Refuses any other attribute or child, since one that's misspelled would go unread.
pub fn Node.allow(self, attributes: [Str], children: [Str] = []) {
  for attribute in @element.attributes {
    if not attributes.has(attribute.name) {
      fail @refusal("<{@name()}> can't have the attribute {attribute.name}")
    }
  }

  for child in @element.children {
    if not children.has(child.name) {
      fail Node(@file, child).refusal("<{@name()}> can't contain <{child.name}>")
    }
  }
}

pub fn Node.children(self, name: Str) -> List<Node> {
  var nodes = List<Node>()
  for child in @element.children {
    if child.name == name { nodes.push(Node(@file, child)) }
  }

  nodes
}

pub fn Node.has(self, name: Str) -> Bool {
  @element.attributes.any(attribute => attribute.name == name)
}

// Returns an attribute that has to be there, without the spaces around it.
pub fn Node.text(self, name: Str) -> Text {
  claim if succeeds { 1 <= result.size <= 256 }

  attribute = @element.attributes.first_where(each => each.name == name)
    else fail @refusal("<{@name()}> needs the attribute {name}")
  value = unicode.trim(attribute.value)
  if value.is_empty() { fail @refusal("{name} is blank") }
  if value.size > max_value_bytes {
    fail @refusal("{name} is longer than {max_value_bytes} bytes")
  }

  // A line break would let one document forge a line of a packing list.
  for char in value.chars {
    if char.is_unsafe_to_print() { fail @refusal("{name} has a control character") }
  }

  value
}

pub fn Node.number(self, name: Str, least: Size) -> Int {
  claim if succeeds { result >= least }

  value = @text(name)
  if value.to_int() is some(number) and number >= least { return number }
  fail @refusal("{name} has to be a whole number from {least} to 2^63 - 1, not \"{value}\"")
}

pub fn Node.country(self, name: Str) -> Country {
  value = @text(name)
  Country.of(value.upper_ascii())
    else fail @refusal("{name} has to be a two-letter country code, not \"{value}\"")
}

pub fn Node.moment(self, name: Str) -> Moment {
  value = @text(name)
  time.parse(value)
    else fail @refusal("{name} has to be a time like 2027-01-07T08:30:00-06:00, not \"{value}\"")
}
