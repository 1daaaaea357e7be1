// Small values for the other tests.
import ./freight { Carton, Country, Goods, Pieces }
import ./refusal { Source }

pub fn on_line(line: Int) -> Source { Source { file: "test.xml", line } }

pub fn bolts(pieces: Pieces, origin: Country = "MX") -> Goods {
  Goods { invoice: "I1", sku: "BOLT", origin, pieces }
}

pub fn carton(id: Str, pallet: Str, items: [Goods] = []) -> Carton {
  Carton { id, notice: "N1", pallet, items, source: on_line(1) }
}
