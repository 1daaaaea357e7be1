// Converts quantities in boxes, cases and the like to pieces. Each document has its own pack sizes,
// since two suppliers rarely mean the same by a "case". But a transfer has to mean the same by its
// unit as the notice of the carton that it takes from.
import ./freight { Carton, Pieces }
import ./node { Node }
import ./refusal { Refusal }
import ./settling { Transfer }

const piece = "piece"

pub type PackSize = Int where it >= 1

// The pieces in each unit of each SKU.
pub type PackSizes { by_sku_and_unit: Map<(Text, Text), PackSize> }

// Reads a document's <pack> elements. A pack is made of pieces or of an earlier pack, so there
// can't be a cycle.
pub fn PackSizes.read(document: Node) -> PackSizes {
  var sizes = PackSizes { by_sku_and_unit: Map() }
  for pack in document.children("pack") {
    pack.allow(["sku", "unit", "contains", "of"])
    sku = pack.text("sku")
    unit = pack.text("unit")
    if sizes.get(sku, unit) is not none {
      fail pack.refusal("the size of a {unit} of {sku} is already known")
    }

    size = sizes.convert(pack, sku, pack.number("contains", least: 1), pack.text("of"))
    sizes.by_sku_and_unit[(sku, unit)] = size
  }

  sizes
}

pub fn PackSizes.get(self, sku: Str, unit: Str) -> PackSize? {
  if unit == piece { 1 } else { @by_sku_and_unit.get((sku, unit)) }
}

// A refusal points to `node`.
pub fn PackSizes.convert(self, node: Node, sku: Str, quantity: Int, unit: Str) -> Pieces {
  require quantity >= 0
  claim if succeeds { @get(sku, unit) is some(size) and result == quantity * size }

  size = @get(sku, unit) else fail node.refusal("no <pack> gives the size of a {unit} of {sku}")
  quantity.checked_mul(size) else fail node.refusal("that's too many pieces to count")
}

// The size that a shipping notice gives to a unit of a SKU.
pub data NoticePack { notice: Text, sku: Text, unit: Text, size: PackSize }

pub fn PackSizes.as_packs_of(self, notice: Str) -> List<NoticePack> {
  @by_sku_and_unit.map(((sku, unit), size) => NoticePack { notice, sku, unit, size })
}

// Whether no transfer's unit has another size on the notice of the carton that it takes from.
pub spec fn units_agree(transfers: [Transfer], cartons: [Carton], packs: [NoticePack]) -> Bool {
  every transfer in transfers {
    every carton in cartons {
      every pack in packs {
        if carton.id == transfer.from
            and carton.provenance == :received(pack.notice)
            and pack.sku == transfer.sku
            and pack.unit == transfer.unit {
          pack.size == transfer.unit_size
        }
      }
    }
  }
}

pub fn check_units(transfers: [Transfer], cartons: Map<Text, Carton>, packs: [NoticePack]) {
  proved require every id, carton in cartons { carton.id == id }
  claim never panics
  claim succeeds == units_agree(transfers, cartons.values(), packs)

  by_name = packs.group_by(pack => (pack.notice, pack.sku, pack.unit))
  for transfer in transfers {
    carton = cartons.get(transfer.from) else continue  // Settling will refuse it.
    :received(notice) = carton.provenance else continue
    for pack in by_name.get((notice, transfer.sku, transfer.unit)) else [] {
      if pack.size != transfer.unit_size { fail contradiction(transfer, pack) }
    }
  }
}

fn contradiction(transfer: Transfer, pack: NoticePack) -> Refusal {
  message = "a {pack.unit} of {pack.sku} is {transfer.unit_size.with_noun("piece")} here, but "
    + "{pack.size.with_noun("piece")} on carton {transfer.from}'s shipping notice {pack.notice}"
  Refusal { source: transfer.source, message }
}
