// Checks the whole path from XML to the printed lists against a model that follows each single
// piece. The model shares no code with the program.
import ./documents
import ./packing_list
import ./paperwork { Paperwork }
import ./reconciliation
import ./report { Report }

// There are few of each thing, so that generated goods often compete for the same lines.
type Invoice = i1 | i2
type Sku = bolt | nut
type Origin = mx | us | cn
type Pallet = p1 | p2 | p3 | p4
type Destination = t1 | t2 | dock
type Unit = piece | box | case
type Quantity = Int where 1 <= it <= 3

data Article { invoice: Invoice, sku: Sku, origin: Origin }
data Entry { article: Article, quantity: Quantity, unit: Unit }
data Parcel { pallet: Pallet, items: List<Entry> } where items.size <= 4
data Step { carton: u8, to: Pallet }

// A carton's id and a line's number are their positions, and a pallet's position picks its
// destination.
data World {
  cartons: List<Parcel>,
  lines: List<Entry>,
  steps: List<Step>,
  destinations: [Destination; 4],
} where cartons.size <= 8, lines.size <= 8, steps.size <= 12

// The notice and the invoices disagree about the size of a box.
const notice_box = 2
const invoice_box = 3

fn Entry.pieces(self, box: Int) -> Int {
  match @unit {
    :piece => @quantity
    :box => @quantity * box
    :case => @quantity * 2 * box
  }
}

fn packs(box: Int) -> Text {
  Sku.all
    .map(sku => {
      "<pack sku='{sku}' unit='box' contains='{box}' of='piece'/>"
        + "<pack sku='{sku}' unit='case' contains='2' of='box'/>"
    })
    .join("")
}

fn Entry.attributes(self) -> Text {
  "sku='{@article.sku}' origin='{@article.origin}' quantity='{@quantity}' unit='{@unit}'"
}

fn World.notice(self) -> Text {
  var text = "<shipping-notice id='N' invoice='i1'>{packs(notice_box)}"
  for pallet in Pallet.all {
    text.add("<pallet id='{pallet}'>")
    for id, carton in @cartons {
      if carton.pallet != pallet { continue }
      items = carton.items.map(item => {
        "<item {item.attributes()} {if item.article.invoice == :i2 { "invoice='i2'" } else { "" }}/>"
      })

      text.add("<carton id='{id}'>{items.join("")}</carton>")
    }

    text.add("</pallet>")
  }

  text + "</shipping-notice>"
}

fn World.invoice(self, id: Invoice) -> Text {
  var text = "<invoice id='{id}'>{packs(invoice_box)}"
  for number, line in @lines {
    if line.article.invoice == id { text.add("<line number='{number}' {line.attributes()}/>") }
  }

  text + "</invoice>"
}

fn World.trailer(self, id: Destination) -> Text {
  pallets = Pallet.all.filter(pallet => @destinations[Int(pallet)] == id)
  "<trailer id='{id}'>{pallets.map(pallet => "<pallet id='{pallet}'/>").join("")}</trailer>"
}

// Returns the repacking record, with its latest move first, and the pallet that each carton ends
// on.
fn World.repacking(self) -> (Text, List<Pallet>) {
  var pallets = @cartons.map(carton => carton.pallet), moves = ""
  for minute, step in @steps {
    if @cartons.is_empty() { break }
    id = Int(step.carton) % @cartons.size
    at = "2027-01-07T08:{minute.zero_pad(2)}:00Z"
    moves = "<move at='{at}' carton='{id}' from='{pallets[id]}' to='{step.to}'/>{moves}"
    pallets[id] = step.to
  }

  ("<repacking id='R'>{moves}</repacking>", pallets)
}

// One piece that arrived, with the line and the flag that its packing list should show.
data Piece { place: Destination, article: Article, line: Text = "-", flag: Text = " SURPLUS" }

// One piece that was invoiced.
data Slot { line: Int, article: Article }

// Rows of text, and the pieces that each should show.
type Tally = Map<Text, Int>

data Printed { cartons: Tally = Map(), goods: Tally = Map(), shortages: Tally = Map() }

fn Article.words(self) -> Text { "{@sku} {@origin.name.upper_ascii()}" }

fn World.expected(self) -> Printed {
  (_, pallets) = @repacking()
  var printed = Printed {}, pieces = List<Piece>(), slots = List<Slot>()
  for place in Destination.all {
    for arrived_on in Pallet.all {
      for id, carton in @cartons {
        if carton.pallet != arrived_on or @destinations[Int(pallets[id])] != place { continue }
        label = "{place} {pallets[id]} {id} N"
        if carton.items.is_empty() { printed.cartons["{label} - - -"] = 0 }
        for item in carton.items {
          for _ in 0..item.pieces(notice_box) {
            printed.cartons.increment("{label} {item.article.invoice} {item.article.words()}")
            pieces.push(Piece { place, article: item.article })
          }
        }
      }
    }
  }

  for line, entry in @lines {
    slots.grow_by(entry.pieces(invoice_box), Slot { line, article: entry.article })
  }

  fill(edit slots, edit pieces)
  for slot in slots {
    printed.shortages.increment("{slot.article.invoice} line {slot.line}")
  }

  for piece in pieces {
    article = piece.article
    printed.goods.increment(
      "{piece.place} {article.invoice} {piece.line} {article.words()}{piece.flag}"
    )
  }

  printed
}

// Each piece takes the first slot for its article. Then each that's left takes the first slot that
// differs only in origin.
fn fill(edit slots: List<Slot>, edit pieces: List<Piece>) {
  for edit piece in pieces {
    at = slots.find_where(slot => slot.article == piece.article) else continue
    piece.line = "{slots.remove(at).line}"
    piece.flag = ""
  }

  for edit piece in pieces {
    if piece.line != "-" { continue }
    at = slots.find_where(
      slot => Article { ..slot.article, origin: piece.article.origin } == piece.article
    ) else continue
    slot = slots.remove(at)
    piece.flag =
      " ORIGIN MISMATCH: line {slot.line} declares {slot.article.origin.name.upper_ascii()}"
  }
}

// Adds a table's rows, without its header. `column` is the one that has the pieces.
fn add_rows(edit tally: Tally, place: Destination, rows: Str, column: Int) {
  for row in rows.lines()[1..] {
    var words = row.words().list()
    pieces = words.remove(column).to_int() else panic("that isn't a number")
    tally.get_or_insert("{place} {words.join(" ")}", 0) += pieces
  }
}

fn World.actual(self) -> (Printed, Report) {
  (repacking, _) = @repacking()
  texts = [@trailer(:t2), @invoice(:i2), repacking, @notice(), @invoice(:i1), @trailer(:t1)]
  reconciled =
    reconciliation.reconcile(Paperwork.gather(texts.map(text => documents.read("x", text))))

  var printed = Printed {}
  for at, file in packing_list.files(reconciled) {
    place = Destination.all[at]
    expect file.name.ends_with("{place}.txt")
    sections = file.text.split_text("\n\n").list()
    add_rows(edit printed.goods, place, sections[1], 4)
    add_rows(edit printed.cartons, place, sections[2], 6)
  }

  summary = Report.of(reconciled)
  for line in summary.text.lines() {
    if line.words().list() is ["SHORTAGE:", pieces, .., invoice, "line", number] {
      printed.shortages["{invoice} line {number}"] =
        pieces.to_int() else panic("that isn't a number")
    }
  }

  (printed, summary)
}

test "the lists and the report agree with a model that follows each piece" (world: World) {
  expected = world.expected()
  (printed, summary) = world.actual()
  expect printed == expected

  (_, pallets) = world.repacking()
  lacks_pallet =
    Pallet.all.any(pallet => world.destinations[Int(pallet)] != :dock and not pallets.has(pallet))
  has_odd_goods = expected.goods.any((row, _) => row.contains(" - "))
  expect summary.has_flags == (lacks_pallet or has_odd_goods or not expected.shortages.is_empty())
}
