// The lemmas that claims about a Ledger need.
part of ledger

// At any time, a carton holds what it began with and what the earlier transfers gained it.
pub proof fn held_adds_up(ledger: Ledger, time: Int, id: Str, article: Article) {
  claim ledger.held_before(time, id, article)
    == ledger.began_with(id, article) + ledger.transfers.sum(transfer => {
      if transfer.at.micros() < time and ledger.takes(transfer, article) {
        gain(transfer, id)
      } else {
        0
      }
    })

  count_adds_up(ledger, ledger.transfers, time, id, article)
}

proof fn count_adds_up(ledger: Ledger, listed: [Transfer], time: Int, id: Str, article: Article) {
  claim ledger.count_with(listed, time, id, article)
    == ledger.began_with(id, article) + listed.sum(transfer => {
      if transfer.at.micros() < time and ledger.takes(transfer, article) {
        gain(transfer, id)
      } else {
        0
      }
    })

  if listed.size > 0 {
    count_adds_up(ledger, listed[..listed.size - 1], time, id, article)
  }
}

// A time after every transfer.
pub spec fn end_of_time() -> Int { Int.max_value() + 1 }

// While no carton owes any pieces, none has more than were received.
pub proof fn counts_are_bounded(ledger: Ledger, time: Int, article: Article) {
  require ledger.is_closed(), ledger.owes_nothing_before(time)
  claim every carton in ledger.cartons {
    ledger.held_before(time, carton.id, article) <= pieces_in(ledger.cartons)
  }

  total_is_kept(ledger, time, article)
}

pub proof fn began_with_own_items(ledger: Ledger) {
  require ledger.cartons.all_distinct(carton => carton.id)
  claim every carton in ledger.cartons {
    every article: Article {
      ledger.began_with(carton.id, article) == pieces_of(carton.items, article)
    }
  }
}

// The cartons' gains can be added up by transfer instead, and each transfer's come to nothing.
proof fn total_is_kept(ledger: Ledger, time: Int, article: Article) {
  require ledger.is_closed()
  claim ledger.cartons.sum(carton => ledger.held_before(time, carton.id, article))
    == pieces_held(ledger.cartons, article)

  prove every carton in ledger.cartons {
    ledger.held_before(time, carton.id, article) - pieces_of(carton.items, article)
      == ledger.transfers.sum(transfer => ledger.gain_before(time, article, carton, transfer))
  } by {
    held_adds_up(ledger, time, carton.id, article)
  }

  sum_by_rows_or_columns(
    ledger.cartons,
    ledger.transfers,
    (carton, transfer) => ledger.gain_before(time, article, carton, transfer),
    carton => ledger.held_before(time, carton.id, article) - pieces_of(carton.items, article),
    _ => 0,
  )
}

spec fn Ledger.gain_before(
  self,
  time: Int,
  article: Article,
  carton: Carton,
  transfer: Transfer,
) -> Int {
  if transfer.at.micros() < time and @takes(transfer, article) {
    gain(transfer, carton.id)
  } else {
    0
  }
}

spec fn agree_before(first: Ledger, second: Ledger, time: Int) -> Bool {
  every id: Text {
    every article: Article {
      first.held_before(time, id, article) == second.held_before(time, id, article)
    }
  }
}

proof fn always_agree(first: Ledger, second: Ledger, time: Int) {
  decreases time - Int.min_value()
  require is_permutation(first.transfers, second.transfers)
  require every id: Text {
    every article: Article {
      first.began_with(id, article) == second.began_with(id, article)
    }
  }

  claim agree_before(first, second, time)

  prove every transfer in first.transfers {
    if transfer.at.micros() < time {
      every article: Article {
        first.takes(transfer, article) == second.takes(transfer, article)
      }
    }
  } by {
    always_agree(first, second, transfer.at.micros())
  }

  prove every id: Text {
    every article: Article {
      first.held_before(time, id, article) == second.held_before(time, id, article)
    }
  } by {
    held_adds_up(first, time, id, article)
    held_adds_up(second, time, id, article)
  }
}

pub proof fn one_instant_later(ledger: Ledger, at: Moment, id: Str, article: Article) {
  spec tied = ledger.transfers.filter(transfer => transfer.at == at)
  claim ledger.held_before(at.micros() + 1, id, article)
    == ledger.held_before(at.micros(), id, article)
      + tied.sum(transfer => if ledger.takes(transfer, article) { gain(transfer, id) } else { 0 })

  held_adds_up(ledger, at.micros(), id, article)
  held_adds_up(ledger, at.micros() + 1, id, article)  // This sum also has the tied transfers.
}

pub proof fn unnamed_is_untouched(ledger: Ledger, time: Int, id: Str, article: Article) {
  claim ledger.names(id)
    or 0 <= ledger.held_before(time, id, article) == ledger.began_with(id, article)
}
