// Adds up the allocated goods into the lines of the packing lists.
import ./allocation { Outcome, Share, pieces_from }
import ./freight { Article, Country, Goods, Pieces, pieces_held, pieces_in }
import ./loading { Load, Place }

part proofs/packing

// One item of one carton.
pub data Lot { place: Place, carton: Text, goods: Goods }

// Returns the lots in the order of the loads.
pub fn lots_of(loads: [Load]) -> List<Lot> {
  claim result.sum(lot => lot.goods.pieces) == loads.sum(load => pieces_in(load.cartons))

  // No piece changes its place, invoice, SKU or origin.
  claim every area: Area {
    every article: Article {
      pieces_in_lots(result, area, article) == pieces_loaded(loads, area, article)
    }
  }

  // A lot names a carton that's in its place, and that holds its goods.
  claim every lot in result {
    any load in loads { is_in_load(lot, load) }
  }

  loads.flat_map(lots_in)
}

fn lots_in(load: Load) -> List<Lot> {
  claim result.sum(lot => lot.goods.pieces) == pieces_in(load.cartons)
  claim every area: Area {
    every article: Article {
      pieces_in_lots(result, area, article)
        == if area.covers(load.place) { pieces_held(load.cartons, article) } else { 0 }
    }
  }

  claim every lot in result { is_in_load(lot, load) }

  load.cartons.flat_map(carton => {
    carton.items.map(goods => Lot { place: load.place, carton: carton.id, goods })
  })
}

pub spec fn is_in_load(lot: Lot, load: Load) -> Bool {
  load.place == lot.place
    and any carton in load.cartons { carton.id == lot.carton and carton.items.has(lot.goods) }
}

// Where pieces are counted.
pub spec type Area = everywhere | only(Place)

pub spec fn Area.covers(self, place: Place) -> Bool {
  match self {
    :everywhere => true
    :only(chosen) => chosen == place
  }
}

pub spec fn pieces_loaded(loads: [Load], area: Area, article: Article) -> Int {
  loads.sum(load => if area.covers(load.place) { pieces_held(load.cartons, article) } else { 0 })
}

pub spec fn pieces_in_lots(lots: [Lot], area: Area, article: Article) -> Int {
  lots.sum(lot => if lot.is_of(area, article) { lot.goods.pieces } else { 0 })
}

pub spec fn Lot.is_of(self, area: Area, article: Article) -> Bool {
  area.covers(@place) and @goods.is_of(article)
}

// What all the pieces on a packing line have in common.
pub data Heading { place: Place, invoice: Text, sku: Text, origin: Country, outcome: Outcome }

// Some or all of a lot's pieces, and what became of them.
pub data Part { lot: Lot, outcome: Outcome, pieces: Pieces }

pub fn parts_of(lots: [Lot], shares: [Share]) -> List<Part> {
  proved require every share in shares { share.lot < lots.size }
  proved require every at, lot in lots { lot.goods.pieces == pieces_from(shares, at) }
  claim every area: Area {
    every article: Article {
      pieces_in_parts(result, area, article) == pieces_in_lots(lots, area, article)
    }
  } by {
    shares_add_up(lots, shares, lots.size, area, article)
  }

  claim every part in result { lots.has(part.lot) }

  shares.map(share => Part { lot: lots[share.lot], outcome: share.outcome, pieces: share.pieces })
}

pub spec fn pieces_in_parts(parts: [Part], area: Area, article: Article) -> Int {
  parts.sum(part => if part.lot.is_of(area, article) { part.pieces } else { 0 })
}

pub data PackingLine { heading: Heading, pieces: Pieces, parts: List<Part> }

pub fn packing_lines(parts: [Part]) -> List<PackingLine> {
  proved require parts.sum(part => part.pieces) <= Int.max_value()
  claim never panics

  // **Goods with different origins are never combined on one line.**
  claim every line in result {
    every part in line.parts { part.lot.goods.origin == line.heading.origin }
  }

  // A line adds up just the parts that have its heading, and every piece is on a line.
  claim every line in result {
    line.parts == parts.filter(part => heading_of(part) == line.heading)
      and line.pieces == line.parts.sum(part => part.pieces)
  }

  claim every line in result {
    any part in parts { heading_of(part) == line.heading }
  }

  claim result.sum(line => line.pieces) == parts.sum(part => part.pieces)

  claim every area: Area {
    every article: Article {
      pieces_listed(result, area, article) == pieces_in_parts(parts, area, article)
    }
  }

  claim every outcome: Outcome {
    pieces_marked(result, outcome)
      == parts.sum(part => if part.outcome == outcome { part.pieces } else { 0 })
  }

  // No line is split in two, or empty.
  claim result.all_distinct(line => line.heading)
  claim if parts.all(part => part.pieces > 0) {
    every line in result { line.pieces > 0 }
  }

  groups = parts.group_by(heading_of)
  proof sum_by_groups(parts, heading_of, groups, part => part.pieces)
  prove every area: Area {
    every article: Article {
      groups.entry_list().sum(group => if group.key.is_of(area, article) {
        group.value.sum(part => part.pieces)
      } else {
        0
      }) == pieces_in_parts(parts, area, article)
    }
  } by {
    groups_add_up(parts, groups, heading => heading.is_of(area, article))
  }

  prove every outcome: Outcome {
    groups.entry_list().sum(group => if group.key.outcome == outcome {
      group.value.sum(part => part.pieces)
    } else {
      0
    }) == parts.sum(part => if part.outcome == outcome { part.pieces } else { 0 })
  } by {
    groups_add_up(parts, groups, heading => heading.outcome == outcome)
  }

  groups.entry_list().map(group => {
    PackingLine {
      heading: group.key,
      pieces: group.value.sum(part => part.pieces),
      parts: group.value,
    }
  })
}

pub spec fn pieces_listed(lines: [PackingLine], area: Area, article: Article) -> Int {
  lines.sum(line => if line.heading.is_of(area, article) { line.pieces } else { 0 })
}

pub spec fn pieces_marked(lines: [PackingLine], outcome: Outcome) -> Int {
  lines.sum(line => if line.heading.outcome == outcome { line.pieces } else { 0 })
}

pub spec fn pieces_in_lines(lines: [PackingLine]) -> Int {
  lines.sum(line => line.parts.sum(part => part.pieces))
}

pub spec fn Heading.is_of(self, area: Area, article: Article) -> Bool {
  area.covers(@place)
    and @invoice == article.invoice
    and @sku == article.sku
    and @origin == article.origin
}

fn heading_of(part: Part) -> Heading {
  Goods { invoice, sku, origin, .. } = part.lot.goods
  Heading { place: part.lot.place, invoice, sku, origin, outcome: part.outcome }
}
