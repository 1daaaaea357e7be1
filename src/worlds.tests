// A generated day at the dock, and its paperwork as XML, for model.tests.

// There are few of each thing, so that generated goods often compete for the same lines, and moves
// often have the same time.
pub type Invoice = i1 | i2
pub type Sku = bolt | nut
pub type Origin = mx | us | cn
pub type Pallet = p1 | p2 | p3 | p4 | p5
pub type Destination = t1 | t2 | dock
pub type Unit = piece | box | case
pub type Quantity = Int where 1 <= it <= 3
pub type Minute = Int where 0 <= it <= last_minute

pub const last_minute = 11

// The documents disagree about the size of a box.
pub table Notice | box: Int | invoice: Invoice {
  n1             | 2        | :i1
  n2             | 4        | :i2
}

// Each record agrees with just one of the notices.
pub table Record | box: Int {
  r1             | 2
  r2             | 4
}

pub const invoice_box = 3

pub table Zone | hour: Str | offset: Str {
  utc          | "08"      | "Z"
  west         | "02"      | "-06:00"
  east         | "09"      | "+01:00"
}

pub data Article { invoice: Invoice, sku: Sku, origin: Origin }
pub data Entry { article: Article, quantity: Quantity, unit: Unit }

// p5 is on no notice, so only a move can start it.
pub data Parcel { pallet: Pallet, items: List<Entry> } where pallet != :p5, items.size <= 4
pub data Step { carton: u8, to: Pallet, minute: Minute, zone: Zone, record: Record }

// A carton's id and a line's number are their positions, and a pallet's position picks its notice
// and its destination.
pub data World {
  cartons: List<Parcel>,
  lines: List<Entry>,
  steps: List<Step>,
  notices: [Notice; 4],
  destinations: [Destination; 5],
} where cartons.size <= 8, lines.size <= 8, steps.size <= 12

pub fn Entry.pieces(self, box: Int) -> Int {
  match @unit {
    :piece => @quantity
    :box => @quantity * box
    :case => @quantity * 2 * box
  }
}

pub fn World.pallets_on(self, notice: Notice) -> List<Pallet> {
  Pallet.all.filter(pallet => @notices.get(Int(pallet)) == notice)
}

pub data Move { carton: Int, from: Pallet, step: Step }

// Returns the steps' positions by time, then by record, and then as written.
pub fn order_of(steps: [Step]) -> List<Int> {
  var order = List<Int>()
  for minute in 0..=last_minute {
    for record in Record.all {
      for at, step in steps {
        if step.minute == minute and step.record == record { order.push(at) }
      }
    }
  }

  order
}

// Returns the moves as they're written, which isn't the order that they were made in.
pub fn World.moves(self) -> List<Move> {
  if @cartons.is_empty() { return [] }
  var pallets = @cartons.map(carton => carton.pallet)
  var moves = @steps.map(step => Move { carton: Int(step.carton) % @cartons.size, from: :p1, step })
  for at in order_of(@steps) {
    edit move = moves[at]
    move.from = replace(edit pallets[move.carton], move.step.to)
  }

  moves
}

// When something was done, and which record says so.
pub data Stamp { minute: Minute, zone: Zone, record: Record }

pub data Transfer { from: Int, to: Int, entry: Entry, has_invoice: Bool, stamp: Stamp }

pub type Reason = customs | extras
pub data Hold { pallet: Pallet, reason: Reason, record: Record }

// What's done to a world's cartons besides moving them. One that's started is new, so it's left off
// its notice, and has none of its items.
pub data Rework {
  started: Map<Int, Stamp> = Map(),
  transfers: List<Transfer> = [],
  holds: List<Hold> = [],
}

pub fn World.documents(self, moves: [Move], rework: Rework = Rework {}) -> List<Text> {
  Notice.all.map(id => @notice(id, rework))
    + Invoice.all.map(id => @invoice(id))
    + Record.all.map(id => @repacking(id, moves, rework))
    + [@trailer(:t1), @trailer(:t2)]
}

fn packs(box: Int) -> Text {
  Sku.all
    .map(sku => {
      "<pack sku='{sku}' unit='box' contains='{box}' of='piece'/>"
        + "<pack sku='{sku}' unit='case' contains='2' of='box'/>"
    })
    .join("")
}

fn Entry.attributes(self) -> Text {
  "sku='{@article.sku}' origin='{@article.origin}' quantity='{@quantity}' unit='{@unit}'"
}

fn World.notice(self, id: Notice, rework: Rework) -> Text {
  var text = "<shipping-notice id='{id}' invoice='{id.invoice}'>{packs(id.box)}"
  for pallet in @pallets_on(id) {
    text.add("<pallet id='{pallet}'>")
    for number, carton in @cartons {
      if carton.pallet != pallet or rework.started.has(number) { continue }
      items = carton.items.map(item => {
        invoice = item.article.invoice
        "<item {item.attributes()} {if invoice == id.invoice { "" } else { "invoice='{invoice}'" }}/>"
      })

      text.add("<carton id='{number}'>{items.join("")}</carton>")
    }

    text.add("</pallet>")
  }

  text + "</shipping-notice>"
}

fn World.invoice(self, id: Invoice) -> Text {
  var text = "<invoice id='{id}'>{packs(invoice_box)}"
  for number, line in @lines {
    if line.article.invoice == id { text.add("<line number='{number}' {line.attributes()}/>") }
  }

  text + "</invoice>"
}

fn World.trailer(self, id: Destination) -> Text {
  pallets = Pallet.all.filter(pallet => @destinations[Int(pallet)] == id)
  "<trailer id='{id}'>{pallets.map(pallet => "<pallet id='{pallet}'/>").join("")}</trailer>"
}

fn time(minute: Minute, zone: Zone) -> Text {
  "2027-01-07T{zone.hour}:{minute.zero_pad(2)}:00{zone.offset}"
}

fn World.repacking(self, id: Record, moves: [Move], rework: Rework) -> Text {
  var text = "<repacking id='{id}'>"
  for move in moves {
    step = move.step
    if step.record != id { continue }
    at = time(step.minute, step.zone)
    text.add("<move at='{at}' carton='{move.carton}' from='{move.from}' to='{step.to}'/>")
  }

  if not rework.transfers.is_empty() { text.add(packs(id.box)) }
  for transfer in rework.transfers {
    if transfer.stamp.record == id { text.add(transfer.element()) }
  }

  for carton, stamp in rework.started {
    if stamp.record != id { continue }
    at = time(stamp.minute, stamp.zone)
    text.add("<new-carton at='{at}' id='{carton}' pallet='{@cartons[carton].pallet}'/>")
  }

  for hold in rework.holds {
    if hold.record == id {
      text.add("<hold pallet='{hold.pallet}' reason='{hold.reason}'/>")
    }
  }

  text + "</repacking>"
}

fn Transfer.element(self) -> Text {
  invoice = if @has_invoice { "invoice='{@entry.article.invoice}'" } else { "" }
  "<transfer at='{time(@stamp.minute, @stamp.zone)}' from='{@from}' to='{@to}' "
    + "{@entry.attributes()} {invoice}/>"
}
