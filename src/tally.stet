// What an opened carton holds, by article.
import ./freight { Article, Country, Goods, Pieces, pieces_of }

// A count may be below 0, or beyond an Int, partway through the transfers of an instant.
pub type Tally {
  counts: Map<Article, i128> = Map(),
  invoices: Map<(Text, Country), Set<Text>> = Map(),  // those with any pieces, by SKU and origin
}
  claim every article: Article {
    (@invoices.get((article.sku, article.origin)) is some(held) and held.has(article.invoice))
      == ((@counts.get(article) else 0) > 0)
  }

pub fn Tally.of(items: [Goods]) -> Tally {
  claim never panics
  claim every article: Article { result.count(article) == pieces_of(items, article) }

  var tally = Tally {}
  for done, goods in items {
    invariant tally.is_within(done)

    tally.add(goods.article(), goods.pieces)
  }

  tally
}

pub fn Tally.count(self, article: Article) -> i128 { @counts.get(article) else 0 }

// Whether no count is further from 0 than so many of the largest quantity.
pub spec fn Tally.is_within(self, quantities: Int) -> Bool {
  every article: Article {
    -quantities * Int.max_value() <= @count(article) <= quantities * Int.max_value()
  }
}

// Whether each count is one that a carton could hold.
pub spec fn Tally.fits_a_carton(self) -> Bool {
  every article: Article { 0 <= @count(article) <= Int.max_value() }
}

pub fn Tally.add(edit self, article: Article, change: Int) {
  proved require i128.min_value() <= @count(article) + change <= i128.max_value()
  claim never panics
  claim every limit: Int {
    not (old self).is_within(limit) or change == Int.min_value() or @is_within(limit + 1)
  }

  claim every other: Article {
    @count(other) == (old self).count(other) + if other == article { change } else { 0 }
  }

  count = @count(article) + change
  @counts[article] = count
  edit invoices = @invoices.get_or_insert((article.sku, article.origin), Set())
  if count > 0 { invoices.add(article.invoice) } else { invoices.swap_remove(article.invoice) }
}

pub type HeldUnder = no_invoice | one_invoice(Text) | several_invoices

pub fn Tally.held_under(self, sku: Str, origin: Country) -> HeldUnder {
  claim every only: Text {
    (result == :one_invoice(only)) == every invoice: Text {
      (@count(Article { invoice, sku, origin }) > 0) == (invoice == only)
    }
  }

  invoices = @invoices.get((sku, origin)) else return :no_invoice
  prove every invoice: Text {
    invoices.has(invoice) == (@count(Article { invoice, sku, origin }) > 0)
  }

  prove if invoices.size > 1 {
    invoices.has(invoices.key_at(0))
      and invoices.has(invoices.key_at(1))
      and invoices.key_at(0) != invoices.key_at(1)
  }

  match invoices.size {
    0 => :no_invoice
    1 => :one_invoice(invoices.key_at(0))
    else => :several_invoices
  }
}

// Whether the articles are in order of invoice, SKU and origin, with none repeated.
pub spec fn is_ascending(articles: [Article]) -> Bool {
  every at, article in articles {
    every earlier in 0..at { articles[earlier] < article }
  }
}

fn in_order(articles: [Article]) -> List<Article> {
  proved require articles.all_distinct(article => article)
  claim is_ascending(result) and result.all_distinct(article => article)
  claim every article: Article { result.has(article) == articles.has(article) }

  articles.sorted()
}

// Returns an item for each article that has any pieces, in order.
pub fn Tally.items(self) -> List<Goods> {
  proved require @fits_a_carton()
  claim never panics
  claim every article: Article { pieces_of(result, article) == @count(article) }
  claim is_ascending(result.map(goods => goods.article())) and result.all(goods => goods.pieces > 0)

  held = @counts.keys().filter(article => @count(article) > 0)
  in_order(held).map(article => {
    Article { invoice, sku, origin } = article
    Goods { invoice, sku, origin, pieces: Int(@count(article)) }
  })
}

// An article whose count in a carton has changed.
pub data Recount { article: Article, was: Pieces, now: Pieces }

// Compares the tally with the items that its carton began with. The articles are in order.
pub fn Tally.recounts(self, items: [Goods]) -> List<Recount> {
  proved require @fits_a_carton()
  proved require every article: Article { pieces_of(items, article) <= Int.max_value() }
  claim never panics
  claim is_ascending(result.map(recount => recount.article))
  claim every recount: Recount {
    result.has(recount)
      == (recount.was != recount.now
        and recount.was == pieces_of(items, recount.article)
        and recount.now == @count(recount.article))
  }

  before = Tally.of(items)
  articles = Set.of(before.counts.keys() + @counts.keys()).keys()
  changed = articles.filter(article => @count(article) != before.count(article))
  in_order(changed).map(article => {
    Recount { article, was: Int(before.count(article)), now: Int(@count(article)) }
  })
}
