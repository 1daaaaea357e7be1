// Works out what the cartons hold once pieces have been transferred between them.
import ./freight { Article, Carton, pieces_in, pieces_of }
import ./ledger as ledgers { Ledger, gain, is_meant }
import ./refusal
import ./tally { Tally }
import ./transfer { Transfer }

part proofs/settling

// Returns what each carton that a transfer names ends with. The transfers may be in any order.
pub fn settle(cartons: Map<Text, Carton>, transfers: [Transfer]) -> Map<Text, Tally> {
  proved require every id, carton in cartons { carton.id == id }
  proved require pieces_in(cartons.values()) <= Int.max_value()
  claim never panics

  spec ledger = Ledger { cartons: cartons.values(), transfers }
  claim succeeds == ledger.is_sound()
  claim if succeeds {
    every id: Text { result.has(id) == ledger.names(id) }
  }

  claim if succeeds {
    every id, held in result {
      every article: Article { held.count(article) == ledger.ends_with(id, article) }
    }
  } by {
    ledgers.held_adds_up(ledger, ledgers.end_of_time(), id, article)
    prove held.count(article) == count_in(result, id, article)
  }

  claim if succeeds {
    every _, held in result { held.fits_a_carton() }
  }

  var tallies = open_cartons(cartons, transfers)
  instants = by_instant(transfers)
  spec var now = Int.min_value()
  proof first_counts(tallies, ledger)
  for done, instant in instants {
    // The instants that are done are just those before `now`.
    invariant every at, each in instants { (each.time.micros() < now) == (at < done) }

    // The tallies keep step with the ledger, in which nothing has gone wrong so far.
    invariant are_as_before(tallies, ledger, now) and is_sound_before(ledger, now)

    spec time = instant.time.micros()
    proof nothing_happens(tallies, ledger, now, time)
    proof all_fit_a_carton(tallies, ledger, time)
    proof instant_agrees(tallies, ledger, instant.time, instant.transfers)
    settle_together(edit tallies, instant.transfers)
    spec now = time + 1
  }

  proof nothing_happens(tallies, ledger, now, ledgers.end_of_time())
  tallies
}

data Instant { time: Moment, transfers: List<Transfer> }

fn by_instant(transfers: [Transfer]) -> List<Instant> {
  claim every transfer in transfers { result.any(instant => instant.time == transfer.at) }
  claim every at, instant in result {
    every earlier in 0..at { result[earlier].time < instant.time }
  }

  claim every instant in result {
    instant.transfers.size > 0
      and instant.transfers == transfers.filter(transfer => transfer.at == instant.time)
  }

  var groups = transfers.group_by(transfer => transfer.at).entry_list()
  groups.sort_by(group => group.key)
  groups.map(group => Instant { time: group.key, transfers: group.value })
}

fn open_cartons(cartons: Map<Text, Carton>, transfers: [Transfer]) -> Map<Text, Tally> {
  proved require every id, carton in cartons { carton.id == id }
  claim never panics

  spec ledger = Ledger { cartons: cartons.values(), transfers }
  claim succeeds == transfers.all(transfer => ledger.has_cartons_for(transfer))
  claim if succeeds {
    every id: Text { result.has(id) == ledger.names(id) }
  }

  claim if succeeds { are_of_items(result, cartons.values()) }

  var tallies = Map<Text, Tally>()
  for transfer in transfers {
    if transfer.from == transfer.to { fail transfer.refusal("can't transfer pieces to itself") }
    open_carton(edit tallies, cartons, transfer.from, transfer)
    open_carton(edit tallies, cartons, transfer.to, transfer)
  }

  tallies
}

fn open_carton(
  edit tallies: Map<Text, Tally>,
  cartons: Map<Text, Carton>,
  id: Str,
  transfer: Transfer,
) {
  proved require every key, carton in cartons { carton.id == key }
  proved require are_of_items(tallies, cartons.values())
  claim are_of_items(tallies, cartons.values())
  claim succeeds == cartons.values().any(each => each.id == id and each.exists_at(transfer.at))
  claim if succeeds {
    every key: Text { tallies.has(key) == (key == id or (old tallies).has(key)) }
  }

  carton = cartons.get(id) else fail refusal.unknown_carton(id, transfer.source)
  carton.check_exists(transfer.at, transfer.source)
  if not tallies.has(id) { tallies[id] = Tally.of(carton.items) }
}

// Each pass is over before the next begins, so the order of an instant's transfers can't matter.
fn settle_together(edit tallies: Map<Text, Tally>, transfers: [Transfer]) {
  proved require every transfer in transfers {
    tallies.has(transfer.from) and tallies.has(transfer.to)
  }

  proved require every _, held in tallies { held.fits_a_carton() }
  claim never panics
  claim succeeds == can_settle(old tallies, transfers)
  claim every id: Text { tallies.has(id) == (old tallies).has(id) }
  claim if succeeds {
    every id: Text {
      every article: Article {
        count_in(tallies, id, article) == count_after(old tallies, transfers, id, article)
      }
    }
  }

  articles = articles_taken(tallies, transfers)
  spec before = tallies
  hand_over(edit tallies, transfers, articles)
  for at, transfer in transfers {
    invariant every earlier in 0..at {
      count_in(tallies, transfers[earlier].from, articles[earlier]) >= 0
    }

    count = tallies[transfer.from].count(articles[at])
    prove count == count_after(before, transfers, transfer.from, articles[at])
    if count < 0 { fail transfer.overdrawn(articles[at], -count) }
  }

  prove every id: Text {
    every article: Article { count_after(before, transfers, id, article) >= 0 }
  } by {
    only_givers_lose(before, transfers, id, article)
  }
}

fn articles_taken(tallies: Map<Text, Tally>, transfers: [Transfer]) -> List<Article> {
  proved require every transfer in transfers { tallies.has(transfer.from) }
  claim never panics
  claim succeeds == transfers.all(transfer => has_invoice(tallies, transfer))
  claim if succeeds { are_taken(result, tallies, transfers) }

  transfers.map(transfer => article_taken(tallies, transfer))
}

fn hand_over(edit tallies: Map<Text, Tally>, transfers: [Transfer], articles: [Article]) {
  proved require every transfer in transfers {
    tallies.has(transfer.from) and tallies.has(transfer.to)
  }

  proved require every _, held in tallies { held.fits_a_carton() }
  proved require are_taken(articles, tallies, transfers)
  claim never panics
  claim every id: Text { tallies.has(id) == (old tallies).has(id) }
  claim every id: Text {
    every article: Article {
      count_in(tallies, id, article) == count_after(old tallies, transfers, id, article)
    }
  }

  for at, transfer in transfers {
    invariant every id: Text { tallies.has(id) == (old tallies).has(id) }
    invariant every _, held in tallies { held.is_within(2 * at + 1) }
    invariant every id: Text {
      every article: Article {
        count_in(tallies, id, article) == count_after(old tallies, transfers[..at], id, article)
      }
    }

    prove tallies[transfer.from].is_within(2 * at + 1)
    tallies[transfer.from].add(articles[at], -transfer.pieces)
    prove tallies[transfer.to].is_within(2 * at + 2)
    tallies[transfer.to].add(articles[at], transfer.pieces)
  }
}

// The tallies are from just before the transfer's instant.
fn article_taken(tallies: Map<Text, Tally>, transfer: Transfer) -> Article {
  proved require tallies.has(transfer.from)
  claim succeeds == has_invoice(tallies, transfer)
  claim if succeeds {
    every article: Article { takes(tallies, transfer, article) == (article == result) }
  }

  Transfer { from, sku, origin, .. } = transfer
  invoice = transfer.invoice else match tallies[from].held_under(sku, origin) {
    :one_invoice(only) => only
    :no_invoice => fail transfer.refusal("held no {sku} from {origin} just before that time")
    :several_invoices => fail transfer.refusal(
      "held {sku} from {origin} under several invoices, so one has to be named"
    )
  }

  Article { invoice, sku, origin }
}
