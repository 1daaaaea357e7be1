// The rules for transfers, as claims use them, and what follows from those rules. None of this
// runs.
import ./freight { Article, Carton, Goods, pieces_held, pieces_in, pieces_of }
import ./tally { Recount, is_ascending }
import ./transfer { Transfer }

part proofs/ledger

// The cartons as they began, and the transfers in any order. Times are in microseconds.
pub spec data Ledger { cartons: List<Carton>, transfers: List<Transfer> }

// What the carton began with, plus what was put in, less what was taken out.
pub spec fn Ledger.ends_with(self, id: Str, article: Article) -> Int {
  @began_with(id, article)
    + @transfers.sum(transfer => if @takes(transfer, article) { gain(transfer, id) } else { 0 })
}

pub spec fn Ledger.began_with(self, id: Str, article: Article) -> Int {
  carton = @cartons.first_where(each => each.id == id) else return 0
  pieces_of(carton.items, article)
}

pub spec fn gain(transfer: Transfer, id: Str) -> Int {
  (if transfer.to == id { transfer.pieces } else { 0 })
    - (if transfer.from == id { transfer.pieces } else { 0 })
}

pub spec fn Ledger.takes(self, transfer: Transfer, article: Article) -> Bool {
  is_meant(transfer, article, @held_before(transfer.at.micros(), transfer.from, article))
}

// A transfer without an invoice means the one that its carton `held` just before.
pub spec fn is_meant(transfer: Transfer, article: Article, held: Int) -> Bool {
  transfer.sku == article.sku
    and transfer.origin == article.origin
    and if transfer.invoice is some(invoice) { invoice == article.invoice } else { held > 0 }
}

pub spec fn Ledger.held_before(self, time: Int, id: Str, article: Article) -> Int {
  opaque
  @count_with(@transfers, time, id, article)
}

// The carton's count, once those of `listed` that are before `time` have been made.
spec fn Ledger.count_with(self, listed: [Transfer], time: Int, id: Str, article: Article) -> Int {
  opaque

  decreases (time - Int.min_value(), listed.size)

  last = listed.last() else return @began_with(id, article)
  count = @count_with(listed[..listed.size - 1], time, id, article)
  if last.at.micros() >= time { return count }
  held = @count_with(@transfers, last.at.micros(), last.from, article)
  if is_meant(last, article, held) { count + gain(last, id) } else { count }
}

// Whether the transfers are to be accepted.
pub spec fn Ledger.is_sound(self) -> Bool {
  every transfer in @transfers { @has_cartons_for(transfer) and @has_pieces_for(transfer) }
}

// Whether its article is known, and no carton is below 0 after all the transfers of its instant.
pub spec fn Ledger.has_pieces_for(self, transfer: Transfer) -> Bool {
  @has_invoice_for(transfer) and @owes_nothing_before(transfer.at.micros() + 1)
}

pub spec fn Ledger.has_cartons_for(self, transfer: Transfer) -> Bool {
  transfer.from != transfer.to
    and @cartons.any(carton => carton.id == transfer.from and carton.exists_at(transfer.at))
    and @cartons.any(carton => carton.id == transfer.to and carton.exists_at(transfer.at))
}

// Whether it names an invoice, or else its carton held its goods under exactly one.
pub spec fn Ledger.has_invoice_for(self, transfer: Transfer) -> Bool {
  opaque
  transfer.invoice is not none or any only: Text {
    every invoice: Text {
      article = Article { invoice, sku: transfer.sku, origin: transfer.origin }
      (@held_before(transfer.at.micros(), transfer.from, article) > 0) == (invoice == only)
    }
  }
}

pub spec fn Ledger.owes_nothing_before(self, time: Int) -> Bool {
  opaque
  every id: Text {
    every article: Article { @held_before(time, id, article) >= 0 }
  }
}

// Whether the carton should end with these items.
pub spec fn Ledger.leaves(self, carton: Carton, items: [Goods]) -> Bool {
  opaque
  is_in_rows = if @names(carton.id) {
    is_ascending(items.map(goods => goods.article())) and items.all(goods => goods.pieces > 0)
  } else {
    items == carton.items
  }

  is_in_rows
    and every article: Article { pieces_of(items, article) == @ends_with(carton.id, article) }
}

// Whether these are just the carton's counts that end other than they began, in order.
pub spec fn Ledger.changes(self, id: Str, recounts: [Recount]) -> Bool {
  opaque
  is_ascending(recounts.map(recount => recount.article)) and every recount: Recount {
    recounts.has(recount)
      == (recount.was != recount.now
        and recount.was == @began_with(id, recount.article)
        and recount.now == @ends_with(id, recount.article))
  }
}

pub spec fn Ledger.names(self, id: Str) -> Bool {
  @transfers.any(transfer => transfer.from == id or transfer.to == id)
}

// Whether each transfer is between two of the cartons, which can be told apart.
pub spec fn Ledger.is_closed(self) -> Bool {
  @cartons.all_distinct(carton => carton.id)
    and @transfers.all(transfer => @has_cartons_for(transfer))
}

// **Transfers never change the number of pieces of any article.**
pub proof fn nothing_is_lost(ledger: Ledger, article: Article) {
  require ledger.is_closed()
  claim ledger.cartons.sum(carton => ledger.ends_with(carton.id, article))
    == pieces_held(ledger.cartons, article)

  total_is_kept(ledger, end_of_time(), article)
  prove every carton in ledger.cartons {
    ledger.ends_with(carton.id, article) == ledger.held_before(end_of_time(), carton.id, article)
  } by {
    held_adds_up(ledger, end_of_time(), carton.id, article)
  }
}

// **Neither being accepted nor what any carton ends with depends on the order of the transfers or
// of the cartons.**
pub proof fn order_is_ignored(first: Ledger, second: Ledger) {
  require first.cartons.all_distinct(carton => carton.id)
  require is_permutation(first.cartons, second.cartons),
    is_permutation(first.transfers, second.transfers)
  claim first.is_sound() == second.is_sound()
  claim every id: Text {
    every article: Article {
      first.ends_with(id, article) == second.ends_with(id, article)
    }
  }

  prove every id: Text {
    every article: Article {
      first.began_with(id, article) == second.began_with(id, article)
    }
  }

  prove every transfer in first.transfers {
    agree_before(first, second, transfer.at.micros())
      and agree_before(first, second, transfer.at.micros() + 1)
  } by {
    always_agree(first, second, transfer.at.micros())
  }

  prove every transfer in first.transfers {
    every article: Article {
      first.takes(transfer, article) == second.takes(transfer, article)
    }
  }

  prove every transfer in first.transfers {
    first.has_invoice_for(transfer) == second.has_invoice_for(transfer)
  }

  prove every transfer in first.transfers {
    first.owes_nothing_before(transfer.at.micros() + 1)
      == second.owes_nothing_before(transfer.at.micros() + 1)
  }
}
