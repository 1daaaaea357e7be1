// Adds up the allocated goods into the lines of the packing lists.
import ./allocation { Outcome, Share }
import ./freight { Country, Goods, Pieces, pieces_in }
import ./loading { Load, Place }

// One item of one carton.
pub data Lot { place: Place, carton: Text, goods: Goods }

// Returns the lots in the order of the loads.
pub fn lots_of(loads: [Load]) -> List<Lot> {
  claim result.sum(lot => lot.goods.pieces) == loads.sum(load => pieces_in(load.cartons))

  loads.flat_map(load => load.cartons.flat_map(carton => {
    carton.items.map(goods => Lot { place: load.place, carton: carton.id, goods })
  }))
}

// What all the pieces on a packing line have in common.
pub data Heading { place: Place, invoice: Text, sku: Text, origin: Country, outcome: Outcome }

// Some or all of a lot's pieces, and what became of them.
pub data Part { lot: Lot, outcome: Outcome, pieces: Pieces }

pub fn parts_of(lots: [Lot], shares: [Share]) -> List<Part> {
  shares.map(share => Part { lot: lots[share.lot], outcome: share.outcome, pieces: share.pieces })
}

pub data PackingLine { heading: Heading, pieces: Pieces, parts: List<Part> }

pub fn packing_lines(parts: [Part]) -> List<PackingLine> {
  // **Goods with different origins are never combined on one line.**
  claim every line in result {
    every part in line.parts { part.lot.goods.origin == line.heading.origin }
  }

  // A line adds up just the parts that have its heading, and every piece is on a line.
  claim every line in result {
    line.parts == parts.filter(part => heading_of(part) == line.heading)
      and line.pieces == line.parts.sum(part => part.pieces)
  }

  claim every line in result {
    any part in parts { heading_of(part) == line.heading }
  }

  claim result.sum(line => line.pieces) == parts.sum(part => part.pieces)

  groups = parts.group_by(heading_of)
  proof sum_by_groups(parts, heading_of, groups, part => part.pieces)
  groups.entry_list().map(group => {
    PackingLine {
      heading: group.key,
      pieces: group.value.sum(part => part.pieces),
      parts: group.value,
    }
  })
}

fn heading_of(part: Part) -> Heading {
  Goods { invoice, sku, origin, .. } = part.lot.goods
  Heading { place: part.lot.place, invoice, sku, origin, outcome: part.outcome }
}
