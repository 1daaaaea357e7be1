// The lemmas that claims about refilled cartons need.
part of dock

proof fn unnamed_stays_shut(ledger: Ledger, carton: Carton) {
  require ledger.cartons.all_distinct(each => each.id), ledger.cartons.has(carton)
  require not ledger.names(carton.id)
  claim ledger.leaves(carton, carton.items) and ledger.changes(carton.id, [])
}

proof fn part_is_within_total(cartons: [Carton], carton: Carton, article: Article) {
  require cartons.has(carton)
  claim pieces_of(carton.items, article) <= pieces_in(cartons)
}

pub spec fn are_refilled(cartons: [Carton], ledger: Ledger) -> Bool {
  cartons.size == ledger.cartons.size
    and every at, began in ledger.cartons { is_refilled(cartons[at], began, ledger) }
}

pub proof fn refilling_keeps_pieces(cartons: [Carton], ledger: Ledger) {
  require ledger.is_closed(), are_refilled(cartons, ledger)
  claim every article: Article {
    pieces_held(cartons, article) == pieces_held(ledger.cartons, article)
  }

  claim pieces_in(cartons) == pieces_in(ledger.cartons)

  prove every article: Article {
    pieces_held(cartons, article) == pieces_held(ledger.cartons, article)
  } by {
    ledgers.nothing_is_lost(ledger, article)
    prove cartons.map(carton => pieces_of(carton.items, article))
      == ledger.cartons.map(carton => ledger.ends_with(carton.id, article))
  }

  prove every article: Article {
    pieces_of(all_items(cartons), article) == pieces_of(all_items(ledger.cartons), article)
  } by {
    items_add_up(cartons, article)
    items_add_up(ledger.cartons, article)  // Each side is what its cartons hold.
  }

  totals_agree(all_items(cartons), all_items(ledger.cartons))
}

spec fn all_items(cartons: [Carton]) -> [Goods] {
  claim result.sum(goods => goods.pieces) == pieces_in(cartons)

  last = cartons.last() else return []
  all_items(cartons[..cartons.size - 1]) + last.items
}

proof fn items_add_up(cartons: [Carton], article: Article) {
  claim pieces_of(all_items(cartons), article) == pieces_held(cartons, article)
}

// Goods that agree on each article agree in all. This sets aside one article at a time.
proof fn totals_agree(first: [Goods], second: [Goods]) {
  decreases first.size + second.size
  require every article: Article { pieces_of(first, article) == pieces_of(second, article) }
  claim first.sum(goods => goods.pieces) == second.sum(goods => goods.pieces)

  if first.size + second.size > 0 {
    article = (if first.size > 0 { first[0] } else { second[0] }).article()
    set_aside(first, article)
    set_aside(second, article)
    totals_agree(others(first, article), others(second, article))
  }
}

spec fn others(items: [Goods], article: Article) -> [Goods] {
  items.filter(goods => not goods.is_of(article))
}

proof fn set_aside(items: [Goods], article: Article) {
  spec rest = others(items, article)
  claim items.sum(goods => goods.pieces)
    == pieces_of(items, article) + rest.sum(goods => goods.pieces)
  claim every each: Article {
    pieces_of(rest, each) == if each == article { 0 } else { pieces_of(items, each) }
  }
}

// Moves take no notice of what their cartons hold.
pub proof fn moves_ignore_items(cartons: [Carton], ledger: Ledger, moves: [Move]) {
  require are_refilled(cartons, ledger)
  claim can_follow(cartons, moves) == can_follow(ledger.cartons, moves)
  claim none_is_early(cartons, moves) == none_is_early(ledger.cartons, moves)
  claim every at, began in ledger.cartons {
    last_pallet(cartons[at], moves) == last_pallet(began, moves)
  }
}
