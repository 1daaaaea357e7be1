// A transfer's unit, with drawn sizes on the notices and the record.
import ../markup
import ../model/printing { counted }
import ../model/worlds { Quantity, Sku, Unit }
import ./program { actual, why_refused }

const packings: List<(Sku, Unit)> = [(:bolt, :box), (:bolt, :case), (:nut, :box), (:nut, :case)]

// A document's size for each of the packings, if it has one.
type Sizes = [Quantity?; 4]

fn elements_for(sizes: Sizes) -> List<Text> {
  List.filled_by(packings.size, at => at).filter_map(at => {
    (sku, unit) = packings[at]
    markup.pack(unit.name, try sizes[at], sku: sku.name)
  })
}

// It brings one carton, which has its id, and 9 pieces of each SKU.
fn notice_with(id: Int, sizes: Sizes) -> Text {
  carton = markup.carton("{id}", Sku.all.map(sku => markup.goods(9, sku.name)))
  markup.notice("n{id}", elements_for(sizes) + [markup.pallet("p{id}", carton)])
}

test "a pack that leaves a carton is as large as its notice says, or the run is refused" (
  notices: [Sizes; 2],
  record: Sizes,
) {
  (from, at) = (each(0..2), each(0..4))
  (sku, unit) = packings[at]
  size = record[at] else return
  transfer = markup.transfer("{from}", "{1 - from}", markup.goods(2, sku.name, unit: unit.name))
  texts: List<Text> = [
    notice_with(0, notices[0]),
    notice_with(1, notices[1]),
    markup.record("r1", elements_for(record) + [transfer]),
  ]

  real_size = notices[from][at] else size
  if real_size != size {
    expect why_refused(texts)
      == "a {unit} of {sku} is {counted(size, "piece")} here, "
        + "but {counted(real_size, "piece")} on carton {from}'s shipping notice n{from}"
  } else {
    expect actual(texts).lists[0].lines.has("p{from} {from} n{from} INV-1 {sku} MX {9 - 2 * size}")
  }
}
