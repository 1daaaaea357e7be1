// The lists and the report that the model expects.
import ./model { Fate, Model, Piece, Row }
import ./reworking
import ./worlds {
  Article, Destination, Invoice, Minute, Notice, Origin, Pallet, Rework, Transfer, World,
  invoice_box,
}

fn Origin.code(self) -> Text { @name.upper_ascii() }

pub fn counted(count: Int, noun: Str) -> Text {
  "{count} {noun}{if count == 1 { "" } else { "s" }}"
}

fn Article.amount(self, count: Int) -> Text {
  "{counted(count, "piece")} of {@sku} from {@origin.code()}"
}

table stage(fate: Fate) -> Int {
  :filled(_)        => 0
  :mismatched(_, _) => 1
  :spare            => 2
}

fn Row.position(self) -> (Int, Int, Int) {
  line = if @fate is :filled(number) | :mismatched(number, _) { number } else { 0 }
  (Int(@article.invoice), stage(@fate), line)
}

// Returns each row once, in the order of their first pieces.
fn Model.rows(self) -> List<Row> { Set.of(@pieces.map(piece => piece.row)).keys() }

fn Model.totals(self, place: Destination) -> Text {
  pallets =
    Pallet.all.count(pallet => @cartons.any(each => each.place == place and each.pallet == pallet))
  cartons = @cartons.count(carton => carton.place == place)
  pieces = @pieces.count(piece => piece.row.place == place)
  "{counted(pallets, "pallet")}, {counted(cartons, "carton")}, {counted(pieces, "piece")}"
}

fn Model.goods_rows(self, place: Destination) -> List<Text> {
  @rows().filter(row => row.place == place).sorted_by(row => row.position()).map(row => {
    article = row.article
    goods = "{article.sku} {article.origin.code()} {@pieces.count(piece => piece.row == row)}"
    match row.fate {
      :filled(line) => "{article.invoice} {line} {goods}"
      :mismatched(line, declared) =>
        "{article.invoice} - {goods} ORIGIN MISMATCH: line {line} declares {declared.code()}"
      :spare => "{article.invoice} - {goods} SURPLUS"
    }
  })
}

fn Model.carton_rows(self, place: Destination) -> List<Text> {
  var rows = List<Text>()
  for carton in @cartons.sorted_by(each => (Int(each.pallet), each.id)) {
    if carton.place != place { continue }
    label = "{carton.pallet} {carton.id} {carton.notice?.name else "-"}"
    if carton.items.is_empty() { rows.push("{label} - - - 0") }
    for (article, count) in carton.items {
      rows.push("{label} {article.invoice} {article.sku} {article.origin.code()} {count}")
    }
  }

  rows
}

// A file's lines, with one space between words.
pub data Page { name: Text, lines: List<Text> }

fn Model.list(self, place: Destination) -> Page {
  var page = if place == :dock {
    Page { name: "dock.txt", lines: ["REMAINING AT THE DOCK"] }
  } else {
    Page { name: "trailer-{place}.txt", lines: ["PACKING LIST FOR TRAILER {place}"] }
  }

  page.lines += [@totals(place), "", "Invoice Line SKU Origin Pieces Flag"]
  page.lines += @goods_rows(place)
  page.lines += ["", "Pallet Carton Notice Invoice SKU Origin Pieces"]
  page.lines += @carton_rows(place)
  page
}

fn Destination.label(self) -> Text {
  if self == :dock { "the dock" } else { "trailer {self}" }
}

fn count_in(items: [(Article, Int)], article: Article) -> Int {
  items.filter(item => item.0 == article).sum(item => item.1)
}

fn Model.repacked(self) -> List<Text> {
  var lines = List<Text>()
  for carton in @cartons.sorted_by(each => each.id) {
    for article in reworking.articles() {
      (was, now) = (count_in(carton.began_with, article), count_in(carton.items, article))
      if was == now { continue }
      lines.push(
        "Repacked: carton {carton.id} ({carton.place.label()}) now holds {article.amount(now)} "
          + "for invoice {article.invoice} (was {was})"
      )
    }
  }

  lines
}

fn Model.pieces_on(self, pallet: Pallet) -> List<Piece> {
  ids = @cartons.filter(carton => carton.pallet == pallet).map(carton => carton.id)
  @pieces.filter(piece => ids.has(piece.carton))
}

fn Model.contents(self, pallet: Pallet) -> Text {
  cartons = @cartons.count(carton => carton.pallet == pallet)
  "{counted(cartons, "carton")}, {counted(@pieces_on(pallet).size, "piece")}"
}

fn Model.held(self) -> List<Text> {
  Pallet.all.filter_map(pallet => {
    hold = try @rework.holds.first_where(each => each.pallet == pallet)
    invoiced = @pieces_on(pallet).count(piece => piece.row.fate is :filled(_))
    note = if invoiced == 0 { "" } else { ", including {counted(invoiced, "invoiced piece")}" }
    "Held: pallet {pallet} stays at the dock with {@contents(pallet)}{note} ({hold.reason})"
  })
}

fn Model.shortages(self) -> List<Text> {
  var flags = List<Text>()
  for invoice in Invoice.all {
    for number, line in @world.lines {
      missing = @unfilled.count(slot => slot.line == number)
      if line.article.invoice != invoice or missing == 0 { continue }
      flags.push(
        "SHORTAGE: {line.article.amount(missing)} didn't arrive, "
          + "of {line.pieces(invoice_box)} on invoice {invoice} line {number}"
      )
    }
  }

  flags
}

fn Model.flag(self, row: Row) -> Text? {
  pieces = @pieces.filter(piece => piece.row == row)
  ids = Set.of(pieces.map(piece => "{piece.carton}")).keys()
  found = "({row.place.label()}, carton{if ids.size == 1 { "" } else { "s" }} {ids.join(", ")})"
  goods = row.article.amount(pieces.size)
  invoice = row.article.invoice
  match row.fate {
    :filled(_) => none
    :mismatched(line, declared) => "ORIGIN MISMATCH: {goods}, where invoice {invoice} line {line} "
      + "declares {declared.code()} {found}"
    :spare if @world.lines.any(line => line.article.invoice == invoice) =>
      "SURPLUS: {goods}, beyond invoice {invoice} {found}"
    :spare => "SURPLUS: {goods}, for invoice {invoice}, of which no lines were given {found}"
  }
}

// A world's new cartons start on pallets that its notices have.
pub fn unknown_holds(world: World, rework: Rework) -> List<Pallet> {
  named = Notice.all.flat_map(notice => world.pallets_on(notice))
    + rework.moves.map(move => move.from)
    + rework.moves.map(move => move.to)
  Pallet.all.filter(
    pallet => rework.holds.any(hold => hold.pallet == pallet) and not named.has(pallet)
  )
}

// What a transfer says, whatever its record, time zone and unit.
fn Transfer.meaning(self) -> (Minute, Int, Int, Text, Invoice?) {
  goods = @entry.article.amount(@entry.pieces(@stamp.record.box))
  (@stamp.minute, @from, @to, goods, if @has_invoice { @entry.article.invoice } else { none })
}

fn repeated_transfers(transfers: [Transfer]) -> List<Text> {
  meanings = transfers.map(transfer => transfer.meaning())
  var flags = List<Text>()
  for at, meaning in meanings {
    times = meanings.count(each => each == meaning)
    if times == 1 or meanings[..at].has(meaning) { continue }
    (_, from, to, goods, _) = meaning
    flags.push("REPEATED TRANSFER: {goods}, from carton {from} to {to}, counted {times} times")
  }

  flags.sorted()
}

fn Model.flags(self) -> List<Text> {
  var flags = @shortages()
  flags += @rows().sorted_by(row => stage(row.fate)).filter_map(row => @flag(row))
  for trailer in [Destination.t1, :t2] {
    for pallet in Pallet.all {
      if @world.destinations[Int(pallet)] != trailer { continue }
      if @cartons.any(carton => carton.pallet == pallet) { continue }
      flags.push("EMPTY PALLET: trailer {trailer} lists pallet {pallet}, which holds no cartons")
    }
  }

  for pallet in unknown_holds(@world, @rework) {
    flags.push(
      "UNKNOWN HOLD: pallet {pallet} is held, but no shipping notice, move or new carton names it"
    )
  }

  flags += repeated_transfers(@rework.transfers)
  for pallet in Pallet.all {
    if not @cartons.any(carton => carton.pallet == pallet and carton.place == :dock) { continue }
    if @rework.holds.any(hold => hold.pallet == pallet) { continue }
    flags.push(
      "LEFT AT THE DOCK: pallet {pallet} is on no trailer list, and holds {@contents(pallet)}"
    )
  }

  if flags.is_empty() and @cartons.any(carton => carton.place == :dock) {
    flags.push("ON HOLD: only held cartons stay at the dock, and nothing else needs attention")
  }

  flags
}

pub data Printed { lists: List<Page>, report: List<Text>, has_flags: Bool }

pub fn expected(world: World, rework: Rework) -> Printed {
  model = Model.of(world, rework)
  flags = model.flags()
  var lines: List<Text> = [
    "Trailer t1: {model.totals(:t1)}",
    "Trailer t2: {model.totals(:t2)}",
    "At the dock: {model.totals(:dock)}",
  ]
  lines += model.repacked() + model.held() + [""]
  if flags.is_empty() { lines.push("Nothing is flagged.") }
  Printed {
    lists: Destination.all.map(place => model.list(place)),
    report: lines + flags,
    has_flags: not flags.is_empty(),
  }
}
