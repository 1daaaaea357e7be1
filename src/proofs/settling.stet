// The terms and lemmas that settling.stet's claims need.
part of settling

spec fn count_in(tallies: Map<Text, Tally>, id: Str, article: Article) -> Int {
  if tallies.get(id) is some(held) { held.count(article) } else { 0 }
}

spec fn are_of_items(tallies: Map<Text, Tally>, cartons: [Carton]) -> Bool {
  every carton in cartons {
    every article: Article {
      if tallies.has(carton.id) {
        count_in(tallies, carton.id, article) == pieces_of(carton.items, article)
      }
    }
  }
}

// Whether just the cartons that a transfer names have tallies, of what they held before `time`.
spec fn are_as_before(tallies: Map<Text, Tally>, ledger: Ledger, time: Int) -> Bool {
  every id: Text {
    tallies.has(id) == ledger.names(id) and every article: Article {
      if tallies.has(id) {
        count_in(tallies, id, article) == ledger.held_before(time, id, article)
      }
    }
  }
}

spec fn is_sound_before(ledger: Ledger, time: Int) -> Bool {
  ledger.owes_nothing_before(time) and every transfer in ledger.transfers {
    if transfer.at.micros() < time { ledger.has_pieces_for(transfer) }
  }
}

// These give the ledger's rules for one instant, in terms of the tallies from just before it.
spec fn takes(tallies: Map<Text, Tally>, transfer: Transfer, article: Article) -> Bool {
  opaque
  is_meant(transfer, article, count_in(tallies, transfer.from, article))
}

spec fn are_taken(articles: [Article], tallies: Map<Text, Tally>, transfers: [Transfer]) -> Bool {
  articles.size == transfers.size and every at, transfer in transfers {
    every article: Article {
      takes(tallies, transfer, article) == (article == articles[at])
    }
  }
}

spec fn has_invoice(tallies: Map<Text, Tally>, transfer: Transfer) -> Bool {
  opaque
  transfer.invoice is not none or any only: Text {
    every invoice: Text {
      article = Article { invoice, sku: transfer.sku, origin: transfer.origin }
      (count_in(tallies, transfer.from, article) > 0) == (invoice == only)
    }
  }
}

spec fn count_after(
  tallies: Map<Text, Tally>,
  transfers: [Transfer],
  id: Str,
  article: Article,
) -> Int {
  count_in(tallies, id, article) + transfers.sum(transfer => if takes(tallies, transfer, article) {
    gain(transfer, id)
  } else {
    0
  })
}

spec fn can_settle(tallies: Map<Text, Tally>, transfers: [Transfer]) -> Bool {
  transfers.all(transfer => has_invoice(tallies, transfer)) and every id: Text {
    every article: Article { count_after(tallies, transfers, id, article) >= 0 }
  }
}

// A count falls only if a transfer takes that article from that carton.
proof fn only_givers_lose(
  tallies: Map<Text, Tally>,
  transfers: [Transfer],
  id: Str,
  article: Article,
) {
  claim count_after(tallies, transfers, id, article) >= count_in(tallies, id, article)
    or transfers.any(transfer => transfer.from == id and takes(tallies, transfer, article))
}

proof fn first_counts(tallies: Map<Text, Tally>, ledger: Ledger) {
  require ledger.is_closed(), are_of_items(tallies, ledger.cartons)
  require every id: Text { tallies.has(id) == ledger.names(id) }
  claim are_as_before(tallies, ledger, Int.min_value()) and is_sound_before(ledger, Int.min_value())

  prove every id: Text {
    every article: Article {
      0 <= ledger.held_before(Int.min_value(), id, article) == ledger.began_with(id, article)
    }
  } by {
    ledgers.held_adds_up(ledger, Int.min_value(), id, article)
  }
}

// Nothing changes between one instant and the next.
proof fn nothing_happens(tallies: Map<Text, Tally>, ledger: Ledger, from: Int, to: Int) {
  require are_as_before(tallies, ledger, from), is_sound_before(ledger, from)
  require every transfer in ledger.transfers {
    (transfer.at.micros() < from) == (transfer.at.micros() < to)
  }

  claim are_as_before(tallies, ledger, to) and is_sound_before(ledger, to)

  prove every id: Text {
    every article: Article {
      ledger.held_before(from, id, article) == ledger.held_before(to, id, article)
    }
  }
}

proof fn all_fit_a_carton(tallies: Map<Text, Tally>, ledger: Ledger, time: Int) {
  require ledger.is_closed(), pieces_in(ledger.cartons) <= Int.max_value()
  require are_as_before(tallies, ledger, time), ledger.owes_nothing_before(time)
  claim every _, held in tallies { held.fits_a_carton() }

  prove every id, held in tallies {
    every article: Article { 0 <= held.count(article) <= Int.max_value() }
  } by {
    ledgers.counts_are_bounded(ledger, time, article)
    prove tallies.has(id) and ledger.cartons.any(carton => carton.id == id)
  }
}

// The tallies and the ledger agree on whether an instant is sound, and on the counts after it.
proof fn instant_agrees(tallies: Map<Text, Tally>, ledger: Ledger, at: Moment, tied: [Transfer]) {
  spec time = at.micros()

  require are_as_before(tallies, ledger, time), is_sound_before(ledger, time)
  require tied.size > 0, tied == ledger.transfers.filter(transfer => transfer.at == at)

  claim can_settle(tallies, tied) == is_sound_before(ledger, time + 1)
  claim can_settle(tallies, tied) or not ledger.is_sound()
  claim every id: Text {
    every article: Article {
      if tallies.has(id) {
        count_after(tallies, tied, id, article) == ledger.held_before(time + 1, id, article)
      }
    }
  }

  prove every transfer in tied {
    ledger.transfers.has(transfer)
      and transfer.at == at
      and tallies.has(transfer.from)
      and tallies.has(transfer.to)
  }

  prove every transfer in tied {
    has_invoice(tallies, transfer) == ledger.has_invoice_for(transfer)
  }

  prove every transfer in tied {
    every article: Article {
      takes(tallies, transfer, article) == ledger.takes(transfer, article)
    }
  }

  prove every id: Text {
    every article: Article {
      if tallies.has(id) {
        count_after(tallies, tied, id, article) == ledger.held_before(time + 1, id, article)
      } else {
        count_after(tallies, tied, id, article) == 0 <= ledger.held_before(time + 1, id, article)
      }
    }
  } by {
    ledgers.one_instant_later(ledger, at, id, article)
    ledgers.unnamed_is_untouched(ledger, time + 1, id, article)
  }
}
