// Adds up the allocated goods into the lines of the packing lists.
import ./allocation { Outcome, Share, pieces_from }
import ./freight { Article, Country, Goods, Pieces, pieces_held, pieces_in }
import ./loading { Load, Place }

part proofs/packing

// One item of one carton.
pub data Lot { place: Place, carton: Text, goods: Goods }

// Returns the lots in the order of the loads.
pub fn lots_of(loads: [Load]) -> List<Lot> {
  claim result.sum(lot => lot.goods.pieces) == loads.sum(load => pieces_in(load.cartons))

  // No piece changes its place, invoice, SKU or origin.
  claim every place: Place {
    every article: Article {
      pieces_in_lots(result, place, article) == pieces_loaded(loads, place, article)
    }
  }

  // A lot names a carton that's in its place, and that holds its goods.
  claim every lot in result {
    any load in loads { is_in_load(lot, load) }
  }

  loads.flat_map(lots_in)
}

fn lots_in(load: Load) -> List<Lot> {
  claim result.sum(lot => lot.goods.pieces) == pieces_in(load.cartons)
  claim every place: Place {
    every article: Article {
      pieces_in_lots(result, place, article)
        == if load.place == place { pieces_held(load.cartons, article) } else { 0 }
    }
  } by {
    cases load.place == place
  }

  claim every lot in result { is_in_load(lot, load) }

  load.cartons.flat_map(carton => {
    carton.items.map(goods => Lot { place: load.place, carton: carton.id, goods })
  })
}

pub spec fn is_in_load(lot: Lot, load: Load) -> Bool {
  load.place == lot.place
    and any carton in load.cartons { carton.id == lot.carton and carton.items.has(lot.goods) }
}

pub spec fn pieces_loaded(loads: [Load], place: Place, article: Article) -> Int {
  loads.sum(load => if load.place == place { pieces_held(load.cartons, article) } else { 0 })
}

pub spec fn pieces_in_lots(lots: [Lot], place: Place, article: Article) -> Int {
  lots.sum(lot => if lot.is_of(place, article) { lot.goods.pieces } else { 0 })
}

pub spec fn Lot.is_of(self, place: Place, article: Article) -> Bool {
  @place == place and @goods.is_of(article)
}

// What all the pieces on a packing line have in common.
pub data Heading { place: Place, invoice: Text, sku: Text, origin: Country, outcome: Outcome }

// Some or all of a lot's pieces, and what became of them.
pub data Part { lot: Lot, outcome: Outcome, pieces: Pieces }

pub fn parts_of(lots: [Lot], shares: [Share]) -> List<Part> {
  proved require every share in shares { share.lot < lots.size }
  proved require every at, lot in lots { lot.goods.pieces == pieces_from(shares, at) }
  claim every place: Place {
    every article: Article {
      pieces_in_parts(result, place, article) == pieces_in_lots(lots, place, article)
    }
  } by {
    shares_add_up(lots, shares, lots.size, place, article)
  }

  claim every part in result { lots.has(part.lot) }

  shares.map(share => Part { lot: lots[share.lot], outcome: share.outcome, pieces: share.pieces })
}

pub spec fn pieces_in_parts(parts: [Part], place: Place, article: Article) -> Int {
  parts.sum(part => if part.lot.is_of(place, article) { part.pieces } else { 0 })
}

pub data PackingLine { heading: Heading, pieces: Pieces, parts: List<Part> }

pub fn packing_lines(parts: [Part]) -> List<PackingLine> {
  // **Goods with different origins are never combined on one line.**
  claim every line in result {
    every part in line.parts { part.lot.goods.origin == line.heading.origin }
  }

  // A line adds up just the parts that have its heading, and every piece is on a line.
  claim every line in result {
    line.parts == parts.filter(part => heading_of(part) == line.heading)
      and line.pieces == line.parts.sum(part => part.pieces)
  }

  claim every line in result {
    any part in parts { heading_of(part) == line.heading }
  }

  claim result.sum(line => line.pieces) == parts.sum(part => part.pieces)

  claim every place: Place {
    every article: Article {
      pieces_listed(result, place, article) == pieces_in_parts(parts, place, article)
    }
  }

  claim every outcome: Outcome {
    pieces_marked(result, outcome)
      == parts.sum(part => if part.outcome == outcome { part.pieces } else { 0 })
  }

  // No line is split in two, or empty.
  claim result.all_distinct(line => line.heading)
  claim if parts.all(part => part.pieces > 0) {
    every line in result { line.pieces > 0 }
  }

  groups = parts.group_by(heading_of)
  proof sum_by_groups(parts, heading_of, groups, part => part.pieces)
  prove every place: Place {
    every article: Article {
      groups.entry_list().sum(group => if group.key.is_of(place, article) {
        group.value.sum(part => part.pieces)
      } else {
        0
      }) == pieces_in_parts(parts, place, article)
    }
  } by {
    groups_add_up(parts, groups, heading => heading.is_of(place, article))
  }

  prove every outcome: Outcome {
    groups.entry_list().sum(group => if group.key.outcome == outcome {
      group.value.sum(part => part.pieces)
    } else {
      0
    }) == parts.sum(part => if part.outcome == outcome { part.pieces } else { 0 })
  } by {
    groups_add_up(parts, groups, heading => heading.outcome == outcome)
  }

  groups.entry_list().map(group => {
    PackingLine {
      heading: group.key,
      pieces: group.value.sum(part => part.pieces),
      parts: group.value,
    }
  })
}

pub spec fn pieces_listed(lines: [PackingLine], place: Place, article: Article) -> Int {
  lines.sum(line => if line.heading.is_of(place, article) { line.pieces } else { 0 })
}

pub spec fn pieces_marked(lines: [PackingLine], outcome: Outcome) -> Int {
  lines.sum(line => if line.heading.outcome == outcome { line.pieces } else { 0 })
}

pub spec fn Heading.is_of(self, place: Place, article: Article) -> Bool {
  @place == place
    and @invoice == article.invoice
    and @sku == article.sku
    and @origin == article.origin
}

fn heading_of(part: Part) -> Heading {
  Goods { invoice, sku, origin, .. } = part.lot.goods
  Heading { place: part.lot.place, invoice, sku, origin, outcome: part.outcome }
}
