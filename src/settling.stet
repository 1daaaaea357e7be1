// Works out what the cartons hold once pieces have been transferred between them.
import ./freight { Article, Carton, Country, Pieces }
import ./refusal { Refusal, Source }
import ./tally { Tally }

pub data Transfer {
  at: Moment,
  from: Text,
  to: Text,
  invoice: Text?,
  sku: Text,
  origin: Country,
  pieces: Pieces,
  source: Source,
}

// Returns what each carton that a transfer names ends with. The transfers may be in any order.
pub fn settle(cartons: Map<Text, Carton>, transfers: [Transfer]) -> Map<Text, Tally> {
  var tallies = open_cartons(cartons, transfers)
  var instants = transfers.group_by(transfer => transfer.at).entry_list()
  instants.sort_by(instant => instant.key)
  for instant in instants { settle_together(edit tallies, instant.value) }
  tallies
}

fn open_cartons(cartons: Map<Text, Carton>, transfers: [Transfer]) -> Map<Text, Tally> {
  var tallies = Map<Text, Tally>()
  for transfer in transfers {
    if transfer.from == transfer.to { fail transfer.refusal("can't transfer pieces to itself") }
    open_carton(edit tallies, cartons, transfer.from, transfer)
    open_carton(edit tallies, cartons, transfer.to, transfer)
  }

  tallies
}

fn open_carton(
  edit tallies: Map<Text, Tally>,
  cartons: Map<Text, Carton>,
  id: Str,
  transfer: Transfer,
) {
  carton = cartons.get(id) else fail refusal.unknown_carton(id, transfer.source)
  carton.check_exists(transfer.at, transfer.source)
  if not tallies.has(id) { tallies[id] = Tally.of(carton.items) }
}

// Each pass is over before the next begins, so the order of an instant's transfers can't matter.
fn settle_together(edit tallies: Map<Text, Tally>, transfers: [Transfer]) {
  articles = transfers.map(transfer => transfer.article(tallies[transfer.from]))
  for at, transfer in transfers {
    tallies[transfer.from].add(articles[at], -transfer.pieces)
    tallies[transfer.to].add(articles[at], transfer.pieces)
  }

  for at, transfer in transfers {
    count = tallies[transfer.from].count(articles[at])
    if count < 0 { fail transfer.overdrawn(articles[at], -count) }
  }
}

// `held` is what the `from` carton holds just before the transfer's instant.
fn Transfer.article(self, held: Tally) -> Article {
  invoice = @invoice else match held.held_under(@sku, @origin) {
    :one_invoice(only) => only
    :no_invoice => fail @refusal("held no {@sku} from {@origin} just before that time")
    :several_invoices =>
      fail @refusal("held {@sku} from {@origin} under several invoices, so one has to be named")
  }

  Article { invoice, sku: @sku, origin: @origin }
}

fn Transfer.overdrawn(self, article: Article, lacking: i128) -> Refusal {
  pieces = if lacking == 1 { "1 piece" } else { "{lacking.text().with_commas()} pieces" }
  @refusal("lacks {pieces} of {@sku} from {@origin} for invoice {article.invoice} at that time")
}

fn Transfer.refusal(self, fault: Str) -> Refusal {
  Refusal { source: @source, message: "carton {@from} {fault}" }
}
