// What stays at the dock, pallet by pallet, and whether it's meant to.
import ./freight { Carton, Pieces }
import ./holding { Hold }
import ./packing { PackingLine, Part, pieces_in_lines }
import ./paperwork { Paperwork }

// A pallet that has cartons at the dock, or is held, or both.
pub data DockPallet { id: Text, cartons: List<Carton>, standing: Standing }

pub type Standing = forgotten | held(Held)

pub data Held {
  reason: Text,
  invoiced: Pieces,  // those that fill invoice lines, and so won't reach their customer
  is_unknown: Bool,  // nothing else names the pallet, so its id is probably mistyped
}

// Whether each pallet that has one of the dock's `cartons` or a hold comes once, in the order of
// the ids, and there are no others.
pub spec fn are_for(
  pallets: [DockPallet],
  cartons: [Carton],
  paperwork: Paperwork,
  lines: [PackingLine],
) -> Bool {
  (every at in 1..pallets.size { pallets[at - 1].id < pallets[at].id })
    and cartons.all(carton => pallets.any(pallet => pallet.id == carton.pallet))
    and paperwork.holds.all(hold => pallets.any(pallet => pallet.id == hold.pallet))
    and every pallet in pallets {
      pallet.cartons == cartons.filter(carton => carton.pallet == pallet.id)
        and pallet.has_true_standing(cartons, paperwork, lines)
    }
}

// **No hold covers for another pallet,** and no held pallet is taken for a forgotten one.
spec fn DockPallet.has_true_standing(
  self,
  cartons: [Carton],
  paperwork: Paperwork,
  lines: [PackingLine],
) -> Bool {
  match @standing {
    :forgotten => @cartons.size > 0 and paperwork.holds.all(hold => hold.pallet != @id)
    :held(held) => paperwork.holds.any(hold => hold.pallet == @id and hold.reason == held.reason)
      and held.invoiced == pieces_invoiced_on(@id, cartons, lines)
      and held.is_unknown == not paperwork.names_pallet(@id)
  }
}

spec fn pieces_invoiced_on(pallet: Text, cartons: [Carton], lines: [PackingLine]) -> Int {
  lines.sum(line => {
    if line.heading.outcome is :invoiced(_) { pieces_on(pallet, cartons, line.parts) } else { 0 }
  })
}

spec fn pieces_on(pallet: Text, cartons: [Carton], parts: [Part]) -> Int {
  parts.sum(part => if is_on(pallet, cartons, part.lot.carton) { part.pieces } else { 0 })
}

spec fn is_on(pallet: Text, cartons: [Carton], id: Text) -> Bool {
  cartons.any(carton => carton.id == id and carton.pallet == pallet)
}

// Takes the cartons at the dock, and all of the run's packing lines.
pub fn find(cartons: [Carton], paperwork: Paperwork, lines: [PackingLine]) -> List<DockPallet> {
  proved require cartons.all_distinct(carton => carton.id)
  proved require pieces_in_lines(lines) <= Int.max_value()
  claim never panics
  claim are_for(result, cartons, paperwork, lines)
  claim result.all(pallet => pallet.cartons.is_empty()) == cartons.is_empty()

  reasons = Map.of(paperwork.holds, hold => (hold.pallet, hold.reason))
  invoiced = invoiced_by_pallet(paperwork.holds, cartons, lines)
  unknown = unknown_holds(paperwork)
  var pallets = by_pallet(cartons, paperwork.holds)
  spec grouped = pallets
  for edit pallet in pallets {
    invariant every at, each in pallets {
      each.id == grouped[at].id and each.cartons == grouped[at].cartons
    }

    id = pallet.id
    reason = reasons.get(id) else continue
    pallet.standing = :held(Held { reason, invoiced: invoiced[id], is_unknown: unknown.has(id) })
  }

  prove every carton in cartons { pallets.any(pallet => pallet.cartons.has(carton)) }
  pallets
}

// Every pallet starts out as forgotten. A held one is included even if it has no cartons.
fn by_pallet(cartons: [Carton], holds: [Hold]) -> List<DockPallet> {
  claim every at in 1..result.size { result[at - 1].id < result[at].id }
  claim every carton in cartons { result.any(pallet => pallet.id == carton.pallet) }
  claim every hold in holds { result.any(pallet => pallet.id == hold.pallet) }
  claim every pallet in result {
    pallet.standing == :forgotten
      and pallet.cartons == cartons.filter(carton => carton.pallet == pallet.id)
      and (pallet.cartons.size > 0 or holds.any(hold => hold.pallet == pallet.id))
  }

  var on_pallet = cartons.group_by(carton => carton.pallet)
  for hold in holds {
    if not on_pallet.has(hold.pallet) { on_pallet[hold.pallet] = [] }
  }

  var pallets = on_pallet.map((id, own) => DockPallet { id, cartons: own, standing: :forgotten })
  pallets.sort_by(pallet => pallet.id[..])
  pallets
}

// Returns how many of each held pallet's pieces fill invoice lines.
fn invoiced_by_pallet(holds: [Hold], cartons: [Carton], lines: [PackingLine]) -> Map<Text, Pieces> {
  proved require cartons.all_distinct(carton => carton.id)
  proved require pieces_in_lines(lines) <= Int.max_value()
  claim never panics
  claim every hold in holds { result.has(hold.pallet) }
  claim every pallet, count in result { count == pieces_invoiced_on(pallet, cartons, lines) }

  var counts: Map<Text, Pieces> = Map.of(holds, hold => (hold.pallet, 0))
  pallet_of = pallets_by_carton(cartons, counts)
  spec held = counts
  for done, line in lines {
    invariant every pallet: Text { counts.has(pallet) == held.has(pallet) }
    invariant every pallet, count in counts {
      count == pieces_invoiced_on(pallet, cartons, lines[..done])
        and count <= pieces_in_lines(lines[..done])
    }

    prove pieces_in_lines(lines[..done]) + line.parts.sum(part => part.pieces)
      == pieces_in_lines(lines[..done + 1])
    prove pieces_in_lines(lines[..done + 1]) <= pieces_in_lines(lines)
    if line.heading.outcome is not :invoiced(_) { continue }
    for at, part in line.parts {
      invariant every pallet: Text { counts.has(pallet) == held.has(pallet) }
      invariant every pallet, count in counts {
        count
            == pieces_invoiced_on(pallet, cartons, lines[..done])
              + pieces_on(pallet, cartons, line.parts[..at])
          and count <= pieces_in_lines(lines[..done]) + line.parts[..at].sum(each => each.pieces)
      }

      prove line.parts[..at].sum(each => each.pieces) + part.pieces
        <= line.parts.sum(each => each.pieces)
      pallet = pallet_of.get(part.lot.carton) else continue
      counts[pallet] += part.pieces
    }
  }

  counts
}

// Returns the pallet of each carton that's on one of the `chosen`.
fn pallets_by_carton(cartons: [Carton], chosen: Map<Text, Pieces>) -> Map<Text, Text> {
  proved require cartons.all_distinct(carton => carton.id)
  claim every id: Text {
    every pallet: Text {
      (result.get(id) == pallet) == (chosen.has(pallet) and is_on(pallet, cartons, id))
    }
  }

  var pallet_of = Map<Text, Text>()
  for done, carton in cartons {
    invariant every id: Text {
      every pallet: Text {
        (pallet_of.get(id) == pallet) == (chosen.has(pallet) and is_on(pallet, cartons[..done], id))
      }
    }

    if chosen.has(carton.pallet) { pallet_of[carton.id] = carton.pallet }
  }

  pallet_of
}

// Returns the ids of the held pallets that nothing else names.
fn unknown_holds(paperwork: Paperwork) -> Set<Text> {
  claim every id: Text {
    result.has(id)
      == (paperwork.holds.any(hold => hold.pallet == id) and not paperwork.names_pallet(id))
  }

  var unknown = Set.of(paperwork.holds.map(hold => hold.pallet))
  cross_off(edit unknown, paperwork.pallets, id => id)
  cross_off(edit unknown, paperwork.cartons, carton => carton.pallet)
  cross_off(edit unknown, paperwork.moves, move => move.from)
  cross_off(edit unknown, paperwork.moves, move => move.to)
  unknown
}

fn cross_off<T>(edit ids: Set<Text>, entries: [T], id_of: fn(T) -> Str) {
  claim every id: Text {
    ids.has(id) == ((old ids).has(id) and entries.all(entry => id_of(entry) != id))
  }

  for entry in entries { ids.swap_remove(id_of(entry)) }
}
