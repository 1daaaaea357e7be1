// A transfer has to mean the same by its unit as the notice of the carton that it takes from.
import ./freight { Carton, PackSize }
import ./pack_sizes { PackSizes }
import ./refusal { Refusal }
import ./transfer { Transfer }

// Whether no transfer's unit has another size on the notice of the carton that it takes from.
// `sizes` is by notice id.
pub spec fn agree(transfers: [Transfer], cartons: [Carton], sizes: Map<Text, PackSizes>) -> Bool {
  every transfer in transfers {
    every carton in cartons {
      if carton.id == transfer.from
          and carton.provenance is :received(notice)
          and sizes.get(notice) is some(given)
          and given.by_sku_and_unit.get((transfer.sku, transfer.unit)) is some(size) {
        size == transfer.unit_size
      }
    }
  }
}

pub fn check(transfers: [Transfer], cartons: Map<Text, Carton>, sizes: Map<Text, PackSizes>) {
  proved require every id, carton in cartons { carton.id == id }
  claim never panics
  claim succeeds == agree(transfers, cartons.values(), sizes)

  for transfer in transfers {
    carton = cartons.get(transfer.from) else continue  // Settling will refuse it.
    :received(notice) = carton.provenance else continue
    given = sizes.get(notice) else continue
    size = given.by_sku_and_unit.get((transfer.sku, transfer.unit)) else continue
    if size != transfer.unit_size { fail contradiction(transfer, notice, size) }
  }
}

fn contradiction(transfer: Transfer, notice: Str, size: PackSize) -> Refusal {
  here = transfer.unit_size.with_noun("piece")
  message = "a {transfer.unit} of {transfer.sku} is {here} here, but {size.with_noun("piece")} "
    + "on carton {transfer.from}'s shipping notice {notice}"
  Refusal { source: transfer.source, message }
}
