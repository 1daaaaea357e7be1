// A transfer has to mean the same by its unit as the notice of the carton that it takes from.
import ./freight { Carton }
import ./pack_sizes { NoticePack }
import ./refusal { Refusal }
import ./transfer { Transfer }

// Whether no transfer's unit has another size on the notice of the carton that it takes from.
pub spec fn agree(transfers: [Transfer], cartons: [Carton], packs: [NoticePack]) -> Bool {
  every transfer in transfers {
    every carton in cartons {
      every pack in packs {
        if carton.id == transfer.from
            and carton.provenance == :received(pack.notice)
            and pack.sku == transfer.sku
            and pack.unit == transfer.unit {
          pack.size == transfer.unit_size
        }
      }
    }
  }
}

pub fn check(transfers: [Transfer], cartons: Map<Text, Carton>, packs: [NoticePack]) {
  proved require every id, carton in cartons { carton.id == id }
  claim never panics
  claim succeeds == agree(transfers, cartons.values(), packs)

  by_name = packs.group_by(pack => (pack.notice, pack.sku, pack.unit))
  for transfer in transfers {
    carton = cartons.get(transfer.from) else continue  // Settling will refuse it.
    :received(notice) = carton.provenance else continue
    for pack in by_name.get((notice, transfer.sku, transfer.unit)) else [] {
      if pack.size != transfer.unit_size { fail contradiction(transfer, pack) }
    }
  }
}

fn contradiction(transfer: Transfer, pack: NoticePack) -> Refusal {
  message = "a {pack.unit} of {pack.sku} is {transfer.unit_size.with_noun("piece")} here, but "
    + "{pack.size.with_noun("piece")} on carton {transfer.from}'s shipping notice {pack.notice}"
  Refusal { source: transfer.source, message }
}
