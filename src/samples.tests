// Small values for the other tests.
import ./freight { Carton, Country, Goods, Pieces }
import ./refusal { Source }

pub fn on_line(line: Int) -> Source { Source { file: "test.xml", line } }

pub fn bolts(pieces: Pieces, origin: Country = "MX") -> Goods {
  Goods { invoice: "I1", sku: "BOLT", origin, pieces }
}

pub fn carton(id: Str, pallet: Str, items: [Goods] = []) -> Carton {
  Carton { id, provenance: :received("N1"), pallet, items, source: on_line(1) }
}

pub fn minute(count: Int) -> Moment { Moment.epoch() + 1m * count }

pub fn new_carton(id: Str, pallet: Str, at: Moment) -> Carton {
  Carton { ..carton(id, pallet), provenance: :new(at) }
}
