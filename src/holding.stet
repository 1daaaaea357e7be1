// Pallets that are kept at the dock on purpose.
import ./freight { Carton }
import ./loading { Trailer }
import ./refusal { Refusal, Source }

// A hold has no time. It covers whatever is on its pallet at the end.
pub data Hold { pallet: Text, reason: Text, source: Source }

// Whether no pallet is held twice, or is both held and listed by a trailer.
pub spec fn can_hold(holds: [Hold], trailers: [Trailer]) -> Bool {
  holds.all_distinct(hold => hold.pallet) and every trailer in trailers {
    every hold in holds { not trailer.pallets.has(hold.pallet) }
  }
}

pub fn check(holds: [Hold], trailers: [Trailer]) {
  claim succeeds == can_hold(holds, trailers)

  var held_at = Map<Text, Source>()
  for hold in holds {
    if held_at.get(hold.pallet) is some(first) {
      fail refusal.repeated("a hold on pallet {hold.pallet}", first, hold.source)
    }

    held_at[hold.pallet] = hold.source
  }

  for trailer in trailers {
    for pallet in trailer.pallets {
      source = held_at.get(pallet) else continue
      fail Refusal { source, message: "pallet {pallet} is held, but trailer {trailer.id} lists it" }
    }
  }
}

pub data HeldPallet { id: Text, reason: Text, cartons: List<Carton> }

// Returns each held pallet, in the order of the ids, even if none of the cartons is on it.
pub fn held_pallets(cartons: [Carton], holds: [Hold]) -> List<HeldPallet> {
  ids = Set.of(holds.map(hold => hold.pallet))
  on_pallet = cartons.filter(carton => ids.has(carton.pallet)).group_by(carton => carton.pallet)
  holds.sorted_by(hold => hold.pallet[..]).map(hold => {
    HeldPallet { id: hold.pallet, reason: hold.reason, cartons: on_pallet.get(hold.pallet) else [] }
  })
}
