// Reads XML with Go's encoding/xml. xml.go answers the port.

pub data Attribute { name: Text, value: Text }

pub data Element {
  name: Text,  // without any namespace prefix
  line: Int,
  attributes: List<Attribute>,
  children: List<Element>,
}

pub data Malformed { line: Int, message: Text }

pub port Xml {
  // Returns the root of a document that keeps all of its values in attributes. Text between tags is
  // refused, and so are attributes from another namespace than their element's, and elements that
  // nest deeper than `max_depth`. A tab or a line break that's typed in a value is read as a space.
  parse(document: [u8], max_depth: Int) readonly -> Element fails Malformed
}
