// What an opened carton holds, by article.
import ./freight { Article, Country, Goods, Pieces }

// A count may be below 0, or beyond an Int, partway through the transfers of an instant.
pub type Tally {
  counts: Map<Article, i128> = Map(),
  invoices: Map<(Text, Country), Set<Text>> = Map(),  // those with any pieces, by SKU and origin
}

pub fn Tally.of(items: [Goods]) -> Tally {
  var tally = Tally {}
  for goods in items { tally.add(goods.article(), goods.pieces) }
  tally
}

pub fn Tally.count(self, article: Article) -> i128 { @counts.get(article) else 0 }

pub fn Tally.add(edit self, article: Article, change: Int) {
  count = @count(article) + change
  @counts[article] = count
  edit invoices = @invoices.get_or_insert((article.sku, article.origin), Set())
  if count > 0 { invoices.add(article.invoice) } else { invoices.swap_remove(article.invoice) }
}

pub type HeldUnder = no_invoice | one_invoice(Text) | several_invoices

pub fn Tally.held_under(self, sku: Str, origin: Country) -> HeldUnder {
  invoices = @invoices.get((sku, origin)) else return :no_invoice
  match invoices.size {
    0 => :no_invoice
    1 => :one_invoice(invoices.key_at(0))
    else => :several_invoices
  }
}

// Returns each article that was ever counted, in order.
fn Tally.articles(self) -> List<Article> { @counts.keys().sorted() }

// Returns an item for each article that has any pieces, in order.
pub fn Tally.items(self) -> List<Goods> {
  @articles().filter(article => @count(article) > 0).map(article => {
    Article { invoice, sku, origin } = article
    Goods { invoice, sku, origin, pieces: Int(@count(article)) }
  })
}

// An article whose count in a carton has changed.
pub data Recount { article: Article, was: Pieces, now: Pieces }

// Compares the tally with the items that it was made from. The articles are in order.
pub fn Tally.recounts(self, items: [Goods]) -> List<Recount> {
  before = Tally.of(items)
  @articles().filter(article => @count(article) != before.count(article)).map(article => {
    Recount { article, was: Int(before.count(article)), now: Int(@count(article)) }
  })
}
