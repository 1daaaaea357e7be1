// The things that pass through the dock. Every quantity here is in single pieces.
import ./refusal { Refusal, Source }

pub type Pieces = Int where it >= 0

// The pieces in one box, case or other unit.
pub type PackSize = Int where it >= 1

// A two-letter code, such as MX.
pub type Country = Text where it.size == 2 and it.bytes.all(letter => letter is 'A'..='Z')

// So many pieces of one article, as a shipping notice or an invoice declares them.
pub data Goods { invoice: Text, sku: Text, origin: Country, pieces: Pieces }

// A carton either arrives on a shipping notice, or is started empty at the dock.
pub type Provenance = received(notice: Text) | new(at: Moment)

pub data Carton {
  id: Text,
  provenance: Provenance,
  pallet: Text,
  items: List<Goods>,
  source: Source,
}

pub spec fn Carton.exists_at(self, time: Moment) -> Bool {
  if @provenance is :new(started) { started <= time } else { true }
}

// Refuses the element at `source`, if it uses a new carton too early.
pub fn Carton.check_exists(self, time: Moment, source: Source) {
  claim succeeds == @exists_at(time)

  if @provenance is :new(started) and time < started {
    fail Refusal { source, message: "carton {@id} wasn't started until later, at {@source}" }
  }
}

pub spec fn pieces_in(cartons: [Carton]) -> Int {
  cartons.sum(carton => carton.items.sum(goods => goods.pieces))
}

// What goods have to share to count as the same.
pub data Article { invoice: Text, sku: Text, origin: Country }

pub Article is Ordered

pub fn Goods.article(self) -> Article { Article { invoice: @invoice, sku: @sku, origin: @origin } }

pub spec fn Goods.is_of(self, article: Article) -> Bool {
  @invoice == article.invoice and @sku == article.sku and @origin == article.origin
}

pub spec fn pieces_of(items: [Goods], article: Article) -> Int {
  items.sum(goods => if goods.is_of(article) { goods.pieces } else { 0 })
}

pub spec fn pieces_held(cartons: [Carton], article: Article) -> Int {
  cartons.sum(carton => pieces_of(carton.items, article))
}
