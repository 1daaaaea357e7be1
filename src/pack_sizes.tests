import ./xml { Xml }

const box = "<pack sku='BOLT' unit='box' contains='50' of='piece'/>"
const case = "<pack sku='BOLT' unit='case' contains='4' of='box'/>"

// Returns the number of pieces, or why it's refused.
fn converted(packs: Str, quantity: Int, unit: Str, sku: Str = "BOLT") -> Text {
  root = Xml.parse("<document>{packs}</document>", 9)
  node = Node("a.xml", root)
  ("{PackSizes.read(node).convert(node, sku, quantity, unit)}") catch e { e.message }
}

test "a pack holds pieces or smaller packs" {
  expect converted("", 3, "piece") == "3"
  expect converted(box + case, 3, "box") == "150"
  expect converted(box + case, 3, "case") == "600"
}

test "a pack size is for one SKU" {
  expect converted(box, 1, "box", sku: "NUT") == "no <pack> gives the size of a box of NUT"
}

test "the smaller pack comes first" {
  expect converted(case + box, 1, "case") == "no <pack> gives the size of a box of BOLT"
}

test "a unit has one size" {
  expect converted(box + box, 1, "box") == "the size of a box of BOLT is already known"
  expect converted("<pack sku='BOLT' unit='piece' contains='2' of='piece'/>", 1, "piece")
    == "the size of a piece of BOLT is already known"
}

test "a quantity that overflows is refused" {
  expect converted(box, Int.max_value() / 50, "box") == "9223372036854775800"
  expect converted(box, Int.max_value() / 50 + 1, "box") == "that's too many pieces to count"
}
