// Pallets that are kept at the dock on purpose.
import ./loading { Trailer }
import ./refusal { Refusal, Source }

// A hold has no time. It covers whatever is on its pallet at the end.
pub data Hold { pallet: Text, reason: Text, source: Source }

// Whether no pallet is held twice, or is both held and listed by a trailer.
pub spec fn can_hold(holds: [Hold], trailers: [Trailer]) -> Bool {
  holds.all_distinct(hold => hold.pallet) and every trailer in trailers {
    every hold in holds { not trailer.pallets.has(hold.pallet) }
  }
}

pub fn check(holds: [Hold], trailers: [Trailer]) {
  claim succeeds == can_hold(holds, trailers)

  var held_at = Map<Text, Source>()
  for done, hold in holds {
    invariant holds[..done].all_distinct(each => each.pallet)
    invariant every pallet: Text {
      held_at.has(pallet) == holds[..done].any(each => each.pallet == pallet)
    }

    if held_at.get(hold.pallet) is some(first) {
      fail refusal.repeated("a hold on pallet {hold.pallet}", first, hold.source)
    }

    held_at[hold.pallet] = hold.source
  }

  for trailer in trailers {
    for pallet in trailer.pallets {
      source = held_at.get(pallet) else continue
      fail Refusal { source, message: "pallet {pallet} is held, but trailer {trailer.id} lists it" }
    }
  }
}
