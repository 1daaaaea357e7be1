// Converts quantities in boxes, cases and the like to pieces. Each document has its own pack sizes,
// since two suppliers rarely mean the same by a "case".
import ./freight { PackSize, Pieces }
import ./node { Node }

const piece = "piece"

// The pieces in each unit of each SKU.
pub data PackSizes { by_sku_and_unit: Map<(Text, Text), PackSize> }

// Reads a document's <pack> elements. A pack is made of pieces or of an earlier pack, so there
// can't be a cycle.
pub fn PackSizes.read(document: Node) -> PackSizes {
  var sizes = PackSizes { by_sku_and_unit: Map() }
  for pack in document.children("pack") {
    pack.allow(["sku", "unit", "contains", "of"])
    sku = pack.text("sku")
    unit = pack.text("unit")
    if sizes.get(sku, unit) is not none {
      fail pack.refusal("the size of a {unit} of {sku} is already known")
    }

    size = sizes.convert(pack, sku, pack.number("contains", least: 1), pack.text("of"))
    sizes.by_sku_and_unit[(sku, unit)] = size
  }

  sizes
}

pub fn PackSizes.get(self, sku: Str, unit: Str) -> PackSize? {
  if unit == piece { 1 } else { @by_sku_and_unit.get((sku, unit)) }
}

// A refusal points to `node`.
pub fn PackSizes.convert(self, node: Node, sku: Str, quantity: Int, unit: Str) -> Pieces {
  require quantity >= 0
  claim if succeeds { @get(sku, unit) is some(size) and result == quantity * size }

  size = @get(sku, unit) else fail node.refusal("no <pack> gives the size of a {unit} of {sku}")
  quantity.checked_mul(size) else fail node.refusal("that's too many pieces to count")
}
