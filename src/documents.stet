// Reads the four kinds of document, whose formats README.md gives.
import ./dock { Move }
import ./freight { Carton, Goods }
import ./holding { Hold }
import ./loading { Trailer }
import ./node { Node }
import ./pack_sizes { PackSizes }
import ./refusal { Refusal, Source }
import ./transfer { Transfer }
import ./xml { Xml }

// The formats go four deep. The slack lets a misplaced element be refused by its name.
const max_depth = 16

// A list is saved as trailer-ID.txt, with the id percent-encoded, and a name can have 255 bytes.
const max_encoded_trailer_id = 255 - "trailer-.txt".size

pub data Document { kind: Text, id: Text, source: Source, contents: Contents }

// Whether two notices with one id have the same name, and so do two lists for one trailer.
pub spec fn Document.is_well_named(self) -> Bool {
  match @contents {
    :notice(_) => @kind == "shipping-notice"
    :trailer(trailer) => @kind == "trailer" and @id == trailer.id
    :invoice(_) | :repacking(_) => true
  }
}

pub type Contents =
  | notice(Notice)
  | invoice(List<InvoiceLine>)
  | repacking(Repacking)
  | trailer(Trailer)

pub data Notice { pallets: List<Pallet>, sizes: PackSizes }
pub data Pallet { id: Text, cartons: List<Carton>, source: Source }
pub data InvoiceLine { number: Text, goods: Goods, source: Source }

pub data Repacking {
  new_cartons: List<Carton> = [],
  moves: List<Move> = [],
  transfers: List<Transfer> = [],
  holds: List<Hold> = [],
}

pub fn read(file: Str, bytes: [u8]) -> Document {
  claim if succeeds { result.is_well_named() }

  element = Xml.parse(bytes, max_depth) catch e {
    fail Refusal { source: Source { file, line: e.line }, message: e.message }
  }

  root = Node(file, element)
  contents: Contents = match root.name() {
    "shipping-notice" => :notice(read_notice(root))
    "invoice" => :invoice(read_invoice(root))
    "repacking" => :repacking(read_repacking(root))
    "trailer" => :trailer(read_trailer(root))
    else => fail root.refusal(
      "<{root.name()}> isn't <shipping-notice>, <invoice>, <repacking> or <trailer>"
    )
  }

  Document { kind: root.name(), id: root.text("id"), source: root.source(), contents }
}

// What a shipping notice says about all of its cartons.
data NoticeHeader { id: Text, invoice: Text, sizes: PackSizes }

fn read_notice(notice: Node) -> Notice {
  notice.allow(["id", "invoice"], children: ["pack", "pallet"])
  header = NoticeHeader {
    id: notice.text("id"),
    invoice: notice.text("invoice"),
    sizes: PackSizes.read(notice),
  }

  Notice {
    pallets: notice.children("pallet").map(pallet => read_pallet(pallet, header)),
    sizes: header.sizes,
  }
}

fn read_pallet(pallet: Node, header: NoticeHeader) -> Pallet {
  pallet.allow(["id"], children: ["carton"])
  id = pallet.text("id")
  cartons = pallet.children("carton").map(carton => read_carton(carton, id, header))
  Pallet { id, cartons, source: pallet.source() }
}

fn read_carton(carton: Node, pallet: Str, header: NoticeHeader) -> Carton {
  carton.allow(["id"], children: ["item"])
  id = carton.text("id")
  items = carton.children("item").map(item => {
    item.allow(["sku", "quantity", "unit", "origin", "invoice"])
    invoice = if item.has("invoice") { item.text("invoice") } else { header.invoice }
    read_goods(item, invoice, header.sizes, least: 1)
  })

  Carton { id, provenance: :received(header.id), pallet, items, source: carton.source() }
}

fn read_invoice(invoice: Node) -> List<InvoiceLine> {
  invoice.allow(["id"], children: ["pack", "line"])
  id = invoice.text("id")
  sizes = PackSizes.read(invoice)
  invoice.children("line").map(line => {
    line.allow(["number", "sku", "quantity", "unit", "origin"])

    // An invoice may show a back-ordered article with a quantity of 0.
    goods = read_goods(line, id, sizes, least: 0)
    InvoiceLine { number: line.text("number"), goods, source: line.source() }
  })
}

fn read_goods(node: Node, invoice: Str, sizes: PackSizes, least: Size) -> Goods {
  sku = node.text("sku")
  pieces = sizes.convert(node, sku, node.number("quantity", least), node.text("unit"))
  Goods { invoice, sku, origin: node.country("origin"), pieces }
}

fn read_repacking(repacking: Node) -> Repacking {
  repacking.allow(["id"], children: ["pack", "new-carton", "move", "transfer", "hold"])
  sizes = PackSizes.read(repacking)
  Repacking {
    new_cartons: repacking.children("new-carton").map(read_new_carton),
    moves: repacking.children("move").map(read_move),
    transfers: repacking.children("transfer").map(transfer => read_transfer(transfer, sizes)),
    holds: repacking.children("hold").map(read_hold),
  }
}

fn read_new_carton(carton: Node) -> Carton {
  carton.allow(["at", "id", "pallet"])
  Carton {
    id: carton.text("id"),
    provenance: :new(carton.moment("at")),
    pallet: carton.text("pallet"),
    items: [],
    source: carton.source(),
  }
}

fn read_move(move: Node) -> Move {
  move.allow(["at", "carton", "from", "to"])
  Move {
    at: move.moment("at"),
    carton: move.text("carton"),
    from: move.text("from"),
    to: move.text("to"),
    source: move.source(),
  }
}

fn read_transfer(transfer: Node, sizes: PackSizes) -> Transfer {
  transfer.allow(["at", "from", "to", "sku", "quantity", "unit", "origin", "invoice"])
  sku = transfer.text("sku")
  quantity = transfer.number("quantity", least: 1)
  unit = transfer.text("unit")
  Transfer {
    at: transfer.moment("at"),
    from: transfer.text("from"),
    to: transfer.text("to"),
    invoice: if transfer.has("invoice") { transfer.text("invoice") } else { none },
    sku,
    origin: transfer.country("origin"),
    pieces: sizes.convert(transfer, sku, quantity, unit),
    unit,
    unit_size: sizes.convert(transfer, sku, 1, unit),
    source: transfer.source(),
  }
}

fn read_hold(hold: Node) -> Hold {
  hold.allow(["pallet", "reason"])
  Hold { pallet: hold.text("pallet"), reason: hold.text("reason"), source: hold.source() }
}

fn read_trailer(trailer: Node) -> Trailer {
  trailer.allow(["id"], children: ["pallet"])
  pallets = trailer.children("pallet").map(pallet => {
    pallet.allow(["id"])
    pallet.text("id")
  })

  id = trailer.text("id")
  if id.percent_encode().size > max_encoded_trailer_id {
    fail trailer.refusal("id is too long for the name of the trailer's file")
  }

  Trailer { id, pallets, source: trailer.source() }
}
