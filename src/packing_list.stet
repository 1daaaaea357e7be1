// Lays out the packing list of each trailer, and a like list of what remains at the dock.
import unicode
import ./allocation { Outcome }
import ./documents { InvoiceLine }
import ./freight { Carton }
import ./loading { Load, Place }
import ./packing { PackingLine }
import ./reconciliation { Reconciliation }

pub data OutputFile { name: Text, text: Text }

pub fn files(reconciled: Reconciliation) -> List<OutputFile> {
  lines_by_place = reconciled.packing_lines.group_by(line => line.heading.place)
  reconciled.loads.map(load => {
    goods = goods_table(lines_by_place.get(load.place) else [], reconciled.invoice_lines)
    text = "{title(load.place)}\n{totals(load)}\n\n{goods}\n{carton_table(load.cartons)}"
    OutputFile { name: file_name(load.place), text }
  })
}

// Encoding the id keeps a slash out of the name, and gives each id a name of its own.
fn file_name(place: Place) -> Text {
  match place {
    :trailer(id) => "trailer-{id.percent_encode()}.txt"
    :dock => "dock.txt"
  }
}

fn title(place: Place) -> Text {
  match place {
    :trailer(id) => "PACKING LIST FOR TRAILER {id}"
    :dock => "REMAINING AT THE DOCK"
  }
}

pub fn totals(load: Load) -> Text {
  pallets = Set.of(load.cartons.map(carton => carton.pallet)).size.with_noun("pallet")
  "{pallets}, {contents(load.cartons)}"
}

pub fn contents(cartons: [Carton]) -> Text {
  pieces = cartons.sum(carton => carton.items.sum(goods => goods.pieces))
  "{cartons.size.with_noun("carton")}, {pieces.with_noun("piece")}"
}

fn goods_table(lines: [PackingLine], invoice_lines: [InvoiceLine]) -> Text {
  var rows: List<List<Text>> = [["Invoice", "Line", "SKU", "Origin", "Pieces", "Flag"]]
  for line in lines.sorted_by(each => (each.heading.invoice[..], rank(each.heading.outcome))) {
    heading = line.heading
    (number, flag) = number_and_flag(heading.outcome, invoice_lines)
    rows.push([
      heading.invoice,
      number,
      heading.sku,
      heading.origin,
      line.pieces.with_commas(),
      flag,
    ])
  }

  unicode.format_table(rows, [:left, :left, :left, :left, :right])
}

// Within an invoice, its own lines come first and in their order, and then the flagged goods.
table rank(outcome: Outcome) -> (Int, Int) {
  :invoiced(at)        => (0, at)
  :origin_mismatch(at) => (1, at)
  :surplus             => (2, 0)
}

// Only allocated goods show a line's number, so that a mismatch can't be read as part of that line.
fn number_and_flag(outcome: Outcome, invoice_lines: [InvoiceLine]) -> (Text, Text) {
  match outcome {
    :invoiced(at) => (invoice_lines[at].number, "")
    :origin_mismatch(at) => {
      line = invoice_lines[at]
      ("-", "ORIGIN MISMATCH: line {line.number} declares {line.goods.origin}")
    }
    :surplus => ("-", "SURPLUS")
  }
}

fn carton_table(cartons: [Carton]) -> Text {
  var rows: List<List<Text>> = [
    ["Pallet", "Carton", "Notice", "Invoice", "SKU", "Origin", "Pieces"],
  ]
  for carton in cartons.sorted_by(each => (each.pallet[..], each.id[..])) {
    notice = if carton.provenance is :received(id) { id } else { "-" }
    label: List<Text> = [carton.pallet, carton.id, notice]
    if carton.items.is_empty() { rows.push(label + ["-", "-", "-", "0"]) }
    for goods in carton.items {
      rows.push(label + [goods.invoice, goods.sku, goods.origin, goods.pieces.with_commas()])
    }
  }

  unicode.format_table(rows, [:left, :left, :left, :left, :left, :left, :right])
}
