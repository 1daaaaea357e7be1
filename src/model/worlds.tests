// A generated day at the dock, and its paperwork as XML, for the model.
import ../markup { pack }

// There are few of each thing, so that generated goods often compete for the same lines, and moves
// often have the same time.
pub type Invoice = i1 | i2
pub type Sku = bolt | nut
pub type Origin = mx | us | cn
pub type Pallet = p1 | p2 | p3 | p4 | p5
pub type Destination = t1 | t2 | dock
pub type Unit = piece | box | case
pub type Quantity = Int where 1 <= it <= 3
pub type Minute = Int where 0 <= it <= last_minute

pub const last_minute = 11

// The documents disagree about the size of a box.
pub table Notice | box: Int | invoice: Invoice {
  n1             | 2        | :i1
  n2             | 4        | :i2
}

// Each record agrees with just one of the notices.
pub table Record | box: Int {
  r1             | 2
  r2             | 4
}

pub const invoice_box = 3

pub table Zone | hour: Str | offset: Str {
  utc          | "08"      | "Z"
  west         | "02"      | "-06:00"
  east         | "09"      | "+01:00"
}

pub data Article { invoice: Invoice, sku: Sku, origin: Origin }
pub data Entry { article: Article, quantity: Quantity, unit: Unit }

// p5 is on no notice, so only a move can start it.
pub data Parcel { pallet: Pallet, items: List<Entry> } where pallet != :p5, items.size <= 4

// When something was done, and which record says so.
pub data Stamp { minute: Minute, zone: Zone, record: Record }

// A move as it's drawn. Any number picks a carton, and the pallet that it's from is worked out.
pub data Step { carton: u8, to: Pallet, stamp: Stamp }

// A carton's id and a line's number are their positions, and a pallet's position picks its notice
// and its destination.
pub data World {
  cartons: List<Parcel>,
  lines: List<Entry>,
  steps: List<Step>,
  notices: [Notice; 4],
  destinations: [Destination; 5],
} where cartons.size <= 8, lines.size <= 8, steps.size <= 12

pub fn Entry.pieces(self, box: Int) -> Int {
  match @unit {
    :piece => @quantity
    :box => @quantity * box
    :case => @quantity * 2 * box
  }
}

pub fn World.pallets_on(self, notice: Notice) -> List<Pallet> {
  Pallet.all.filter(pallet => @notices.get(Int(pallet)) == notice)
}

pub data Move { carton: Int, from: Pallet, to: Pallet, stamp: Stamp }
pub data Transfer { from: Int, to: Int, entry: Entry, has_invoice: Bool, stamp: Stamp }

pub type Reason = customs | extras
pub data Hold { pallet: Pallet, reason: Reason, record: Record }

// All that the repacking records say was done to a world's cartons, as it's written. A carton
// that's started is new, so it's left off its notice, and has none of its items.
pub data Rework {
  moves: List<Move> = [],
  started: Map<Int, Stamp> = Map(),
  transfers: List<Transfer> = [],
  holds: List<Hold> = [],
}

// Returns the stamps' positions by time, then by record, and then as written.
pub fn order_of(stamps: [Stamp]) -> List<Int> {
  var order = List<Int>()
  for minute in 0..=last_minute {
    for record in Record.all {
      for at, stamp in stamps {
        if stamp.minute == minute and stamp.record == record { order.push(at) }
      }
    }
  }

  order
}

// Returns just the world's steps, as moves. They aren't written in the order that they were made.
pub fn World.rework(self) -> Rework {
  if @cartons.is_empty() { return Rework {} }
  var pallets = @cartons.map(carton => carton.pallet)
  var moves = @steps.map(step => {
    Move { carton: Int(step.carton) % @cartons.size, from: :p1, to: step.to, stamp: step.stamp }
  })

  for at in order_of(@steps.map(step => step.stamp)) {
    edit move = moves[at]
    move.from = replace(edit pallets[move.carton], move.to)
  }

  Rework { moves }
}

pub fn World.documents(self, rework: Rework) -> List<Text> {
  Notice.all.map(id => @notice(id, rework))
    + Invoice.all.map(id => @invoice(id))
    + Record.all.map(id => @repacking(id, rework))
    + [@trailer(:t1), @trailer(:t2)]
}

fn packs(box: Int) -> Text {
  Sku.all.map(sku => pack("box", box, sku: sku.name) + pack("case", 2, "box", sku.name)).join("")
}

fn Entry.attributes(self) -> Text {
  "sku='{@article.sku}' origin='{@article.origin}' quantity='{@quantity}' unit='{@unit}'"
}

fn World.notice(self, id: Notice, rework: Rework) -> Text {
  var text = "<shipping-notice id='{id}' invoice='{id.invoice}'>{packs(id.box)}"
  for pallet in @pallets_on(id) {
    text.add("<pallet id='{pallet}'>")
    for number, carton in @cartons {
      if carton.pallet != pallet or rework.started.has(number) { continue }
      items = carton.items.map(item => {
        invoice = item.article.invoice
        "<item {item.attributes()} {if invoice == id.invoice { "" } else { "invoice='{invoice}'" }}/>"
      })

      text.add("<carton id='{number}'>{items.join("")}</carton>")
    }

    text.add("</pallet>")
  }

  text + "</shipping-notice>"
}

fn World.invoice(self, id: Invoice) -> Text {
  var text = "<invoice id='{id}'>{packs(invoice_box)}"
  for number, line in @lines {
    if line.article.invoice == id { text.add("<line number='{number}' {line.attributes()}/>") }
  }

  text + "</invoice>"
}

fn World.trailer(self, id: Destination) -> Text {
  pallets = Pallet.all.filter(pallet => @destinations[Int(pallet)] == id)
  "<trailer id='{id}'>{pallets.map(pallet => "<pallet id='{pallet}'/>").join("")}</trailer>"
}

fn Stamp.time(self) -> Text {
  "2027-01-07T{@zone.hour}:{@minute.zero_pad(2)}:00{@zone.offset}"
}

fn World.repacking(self, id: Record, rework: Rework) -> Text {
  var text = "<repacking id='{id}'>"
  for move in rework.moves {
    Move { carton, from, to, stamp } = move
    if stamp.record != id { continue }
    text.add("<move at='{stamp.time()}' carton='{carton}' from='{from}' to='{to}'/>")
  }

  if not rework.transfers.is_empty() { text.add(packs(id.box)) }
  for transfer in rework.transfers {
    if transfer.stamp.record == id { text.add(transfer.element()) }
  }

  for carton, stamp in rework.started {
    if stamp.record != id { continue }
    text.add("<new-carton at='{stamp.time()}' id='{carton}' pallet='{@cartons[carton].pallet}'/>")
  }

  for hold in rework.holds {
    if hold.record == id {
      text.add("<hold pallet='{hold.pallet}' reason='{hold.reason}'/>")
    }
  }

  text + "</repacking>"
}

fn Transfer.element(self) -> Text {
  invoice = if @has_invoice { "invoice='{@entry.article.invoice}'" } else { "" }
  "<transfer at='{@stamp.time()}' from='{@from}' to='{@to}' " + "{@entry.attributes()} {invoice}/>"
}
