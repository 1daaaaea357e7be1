// Pallets that are kept at the dock on purpose.
import ./freight { Carton }
import ./loading { LoadedPallet, Trailer }
import ./packing { PackingLine, pieces_invoiced_from }
import ./refusal { Refusal, Source }

// A hold has no time. It covers whatever is on its pallet at the end.
pub data Hold { pallet: Text, reason: Text, source: Source }

// Whether no pallet is held twice, or is both held and listed by a trailer.
pub spec fn can_hold(holds: [Hold], trailers: [Trailer]) -> Bool {
  holds.all_distinct(hold => hold.pallet) and every trailer in trailers {
    every hold in holds { not trailer.pallets.has(hold.pallet) }
  }
}

pub fn check(holds: [Hold], trailers: [Trailer]) {
  claim succeeds == can_hold(holds, trailers)

  var held_at = Map<Text, Source>()
  for done, hold in holds {
    invariant holds[..done].all_distinct(each => each.pallet)
    invariant every pallet: Text {
      held_at.has(pallet) == holds[..done].any(each => each.pallet == pallet)
    }

    if held_at.get(hold.pallet) is some(first) {
      fail refusal.repeated("a hold on pallet {hold.pallet}", first, hold.source)
    }

    held_at[hold.pallet] = hold.source
  }

  for trailer in trailers {
    for pallet in trailer.pallets {
      source = held_at.get(pallet) else continue
      fail Refusal { source, message: "pallet {pallet} is held, but trailer {trailer.id} lists it" }
    }
  }
}

pub data HeldPallet { id: Text, reason: Text, cartons: List<Carton> }

// Whether there's one pallet for each hold and no other, with its reason, in the order of the ids.
pub spec fn are_for(pallets: [HeldPallet], holds: [Hold]) -> Bool {
  pallets.size == holds.size
    and holds.all(
      hold => pallets.any(each => each.id == hold.pallet and each.reason == hold.reason)
    )
    and pallets.all(each => holds.any(hold => hold.pallet == each.id))
    and every at in 1..pallets.size { pallets[at - 1].id <= pallets[at].id }
}

pub fn held_pallets(cartons: [Carton], holds: [Hold]) -> List<HeldPallet> {
  claim are_for(result, holds)
  claim every pallet in result {
    pallet.cartons == cartons.filter(carton => carton.pallet == pallet.id)
  }

  var on_pallet = Map.of(holds, hold => (hold.pallet, List<Carton>()))
  for done, carton in cartons {
    invariant every hold in holds {
      on_pallet.get(hold.pallet) is some(found)
        and found == cartons[..done].filter(each => each.pallet == hold.pallet)
    }

    if edit on_pallet.get(carton.pallet) is some(found) { found.push(carton) }
  }

  holds.sorted_by(hold => hold.pallet[..]).map(hold => {
    HeldPallet { id: hold.pallet, reason: hold.reason, cartons: on_pallet[hold.pallet] }
  })
}

// Returns how many of each pallet's pieces fill invoice lines, and so won't reach their customer.
pub fn invoiced_pieces(held: [HeldPallet], lines: [PackingLine]) -> List<Int> {
  claim result.size == held.size
  claim every at, pallet in held {
    result[at] == pallet.cartons.sum(carton => pieces_invoiced_from(lines, carton.id))
  }

  ids = held.flat_map(pallet => pallet.cartons.map(carton => carton.id))
  by_carton = packing.invoiced_by_carton(lines, ids)
  held.map(pallet => pallet.cartons.sum(carton => by_carton[carton.id]))
}

pub spec fn are_held(cartons: [Carton], held: [HeldPallet]) -> Bool {
  every carton in cartons { held.any(pallet => pallet.id == carton.pallet) }
}

// Sorts the cartons at the dock by pallet, and leaves out the pallets that are held.
pub fn forgotten_pallets(cartons: [Carton], held: [HeldPallet]) -> List<LoadedPallet> {
  // **No hold covers for another pallet,** and no held pallet is taken for a forgotten one.
  claim every carton in cartons {
    result.any(pallet => pallet.id == carton.pallet)
      != held.any(pallet => pallet.id == carton.pallet)
  }

  claim every pallet in result {
    pallet.cartons.size > 0
      and pallet.cartons == cartons.filter(carton => carton.pallet == pallet.id)
  }

  claim result.is_empty() == are_held(cartons, held)

  ids = Set.of(held.map(pallet => pallet.id))
  var pallets = loading.by_pallet(cartons)
  pallets.retain(pallet => not ids.has(pallet.id))
  pallets
}
