// Checks the whole path from XML to the printed lists against a model that follows each single
// piece. The model shares no code with the program.
import random
import ./documents
import ./markup
import ./packing_list
import ./paperwork { Paperwork }
import ./reconciliation
import ./report { Report }
import ./rework_model { Contradiction }
import ./worlds {
  Article, Destination, Hold, Invoice, Minute, Move, Notice, Origin, Pallet, Quantity, Record,
  Rework, Sku, Transfer, Unit, World, Zone, invoice_box,
}

// What became of a piece. A mismatched one has the origin that its line declares.
type Fate = filled(line: Int) | mismatched(line: Int, declared: Origin) | spare

// Pieces share a row of a packing list just when they have all this in common.
data Row { place: Destination, article: Article, fate: Fate = :spare }

// One piece that arrived.
data Piece { row: Row, carton: Int }

// One piece that was invoiced.
data Slot { line: Int, article: Article }

// A carton where it ends up, and the pieces in each of its items.
data Placed {
  place: Destination,
  pallet: Pallet,
  id: Int,
  notice: Notice?,
  items: List<(Article, Int)>,
  began_with: List<(Article, Int)>,
}

// How the day ends.
data Model {
  world: World,
  rework: Rework,
  cartons: List<Placed>,
  pieces: List<Piece>,
  unfilled: List<Slot>,
}

// Returns the pallet that each carton ends on.
fn follow_moves(world: World, rework: Rework) -> List<Pallet> {
  var pallets = world.cartons.map(carton => carton.pallet)
  moves = rework.moves
  by_time = worlds.order_of(moves.map(move => move.stamp)).map(at => moves[at])
  for (minute, id) in Set.of(by_time.map(move => (move.stamp.minute, move.carton))) {
    tied = moves.filter(move => move.stamp.minute == minute and move.carton == id)
    if rework_model.why_absent(world, rework, id, minute) is some(message) {
      fail Contradiction { messages: [message] }
    }

    start = pallets[id]
    pallets[id] = end_of_any_order(start, tied)
      else fail Contradiction { messages: objections(start, tied) }
  }

  pallets
}

// Tries each move that could come first, though not two that go to the same pallet.
fn end_of_any_order(start: Pallet, moves: [Move]) -> Pallet? {
  if moves.is_empty() { return start }
  for to in Pallet.all {
    first = moves.find_where(move => move.from == start and move.to == to) else continue
    if end_of_any_order(to, moves[..first] + moves[first + 1..]) is some(end) { return end }
  }

  none
}

// Any of the moves may be blamed, for not starting where the carton was or another one put it.
fn objections(start: Pallet, moves: [Move]) -> List<Text> {
  var messages = List<Text>()
  for at, move in moves {
    for was in [start] + (moves[..at] + moves[at + 1..]).map(other => other.to) {
      if was == move.from { continue }
      messages.push("carton {move.carton} was on pallet {was} at that time, not on {move.from}")
    }
  }

  messages
}

// Returns the cartons in the order that their goods are allocated.
fn placed_cartons(world: World, rework: Rework) -> List<Placed> {
  began = rework_model.first_items(world, rework)
  ended = rework_model.last_items(world, rework)
  pallets = follow_moves(world, rework)
  var order = List<(Int, Notice?)>()
  for notice in Notice.all {
    for arrived_on in world.pallets_on(notice) {
      for id, carton in world.cartons {
        if carton.pallet == arrived_on and not rework.started.has(id) { order.push((id, notice)) }
      }
    }
  }

  for id in rework.started.keys().sorted() { order.push((id, none)) }
  placed = order.map(((id, notice)) => {
    pallet = pallets[id]
    place = world.destinations[Int(pallet)]
    Placed { place, pallet, id, notice, items: ended[id], began_with: began[id] }
  })

  placed.sorted_by(carton => Int(carton.place))
}

fn check_holds(world: World, holds: [Hold]) {
  var messages = List<Text>()
  for pallet in Pallet.all {
    times = holds.count(hold => hold.pallet == pallet)
    place = world.destinations[Int(pallet)]
    if times > 1 {
      messages.push("a hold on pallet {pallet} already appears at x:1")
    }

    if times > 0 and place != :dock {
      messages.push("pallet {pallet} is held, but trailer {place} lists it")
    }
  }

  if not messages.is_empty() { fail Contradiction { messages } }
}

fn Model.of(world: World, rework: Rework) -> Model {
  cartons = placed_cartons(world, rework)
  check_holds(world, rework.holds)
  var pieces = List<Piece>(), slots = List<Slot>()
  for carton in cartons {
    for (article, count) in carton.items {
      pieces.grow_by(count, Piece { row: Row { place: carton.place, article }, carton: carton.id })
    }
  }

  for line, entry in world.lines {
    slots.grow_by(entry.pieces(invoice_box), Slot { line, article: entry.article })
  }

  fill(edit slots, edit pieces)
  Model { world, rework, cartons, pieces, unfilled: slots }
}

// Each piece takes the first slot for its article. Then each that's left takes the first slot that
// differs only in origin.
fn fill(edit slots: List<Slot>, edit pieces: List<Piece>) {
  for edit piece in pieces {
    at = slots.find_where(slot => slot.article == piece.row.article) else continue
    piece.row.fate = :filled(slots.remove(at).line)
  }

  for edit piece in pieces {
    if piece.row.fate != :spare { continue }
    article = piece.row.article
    at = slots.find_where(slot => Article { ..slot.article, origin: article.origin } == article)
      else continue
    slot = slots.remove(at)
    piece.row.fate = :mismatched(slot.line, slot.article.origin)
  }
}

fn Origin.code(self) -> Text { @name.upper_ascii() }

fn counted(count: Int, noun: Str) -> Text { "{count} {noun}{if count == 1 { "" } else { "s" }}" }

fn Article.amount(self, count: Int) -> Text {
  "{counted(count, "piece")} of {@sku} from {@origin.code()}"
}

table stage(fate: Fate) -> Int {
  :filled(_)        => 0
  :mismatched(_, _) => 1
  :spare            => 2
}

fn Row.position(self) -> (Int, Int, Int) {
  line = if @fate is :filled(number) | :mismatched(number, _) { number } else { 0 }
  (Int(@article.invoice), stage(@fate), line)
}

// Returns each row once, in the order of their first pieces.
fn Model.rows(self) -> List<Row> { Set.of(@pieces.map(piece => piece.row)).keys() }

fn Model.totals(self, place: Destination) -> Text {
  pallets =
    Pallet.all.count(pallet => @cartons.any(each => each.place == place and each.pallet == pallet))
  cartons = @cartons.count(carton => carton.place == place)
  pieces = @pieces.count(piece => piece.row.place == place)
  "{counted(pallets, "pallet")}, {counted(cartons, "carton")}, {counted(pieces, "piece")}"
}

fn Model.goods_rows(self, place: Destination) -> List<Text> {
  @rows().filter(row => row.place == place).sorted_by(row => row.position()).map(row => {
    article = row.article
    goods = "{article.sku} {article.origin.code()} {@pieces.count(piece => piece.row == row)}"
    match row.fate {
      :filled(line) => "{article.invoice} {line} {goods}"
      :mismatched(line, declared) =>
        "{article.invoice} - {goods} ORIGIN MISMATCH: line {line} declares {declared.code()}"
      :spare => "{article.invoice} - {goods} SURPLUS"
    }
  })
}

fn Model.carton_rows(self, place: Destination) -> List<Text> {
  var rows = List<Text>()
  for carton in @cartons.sorted_by(each => (Int(each.pallet), each.id)) {
    if carton.place != place { continue }
    label = "{carton.pallet} {carton.id} {carton.notice?.name else "-"}"
    if carton.items.is_empty() { rows.push("{label} - - - 0") }
    for (article, count) in carton.items {
      rows.push("{label} {article.invoice} {article.sku} {article.origin.code()} {count}")
    }
  }

  rows
}

// A file's lines, with one space between words.
data Page { name: Text, lines: List<Text> }

fn Model.list(self, place: Destination) -> Page {
  var page = if place == :dock {
    Page { name: "dock.txt", lines: ["REMAINING AT THE DOCK"] }
  } else {
    Page { name: "trailer-{place}.txt", lines: ["PACKING LIST FOR TRAILER {place}"] }
  }

  page.lines += [@totals(place), "", "Invoice Line SKU Origin Pieces Flag"]
  page.lines += @goods_rows(place)
  page.lines += ["", "Pallet Carton Notice Invoice SKU Origin Pieces"]
  page.lines += @carton_rows(place)
  page
}

fn Destination.label(self) -> Text {
  if self == :dock { "the dock" } else { "trailer {self}" }
}

fn count_in(items: [(Article, Int)], article: Article) -> Int {
  items.filter(item => item.0 == article).sum(item => item.1)
}

fn Model.repacked(self) -> List<Text> {
  var lines = List<Text>()
  for carton in @cartons.sorted_by(each => each.id) {
    for article in rework_model.articles() {
      (was, now) = (count_in(carton.began_with, article), count_in(carton.items, article))
      if was == now { continue }
      lines.push(
        "Repacked: carton {carton.id} ({carton.place.label()}) now holds {article.amount(now)} "
          + "for invoice {article.invoice} (was {was})"
      )
    }
  }

  lines
}

fn Model.pieces_on(self, pallet: Pallet) -> List<Piece> {
  ids = @cartons.filter(carton => carton.pallet == pallet).map(carton => carton.id)
  @pieces.filter(piece => ids.has(piece.carton))
}

fn Model.contents(self, pallet: Pallet) -> Text {
  cartons = @cartons.count(carton => carton.pallet == pallet)
  "{counted(cartons, "carton")}, {counted(@pieces_on(pallet).size, "piece")}"
}

fn Model.held(self) -> List<Text> {
  Pallet.all.filter_map(pallet => {
    hold = try @rework.holds.first_where(each => each.pallet == pallet)
    invoiced = @pieces_on(pallet).count(piece => piece.row.fate is :filled(_))
    note = if invoiced == 0 { "" } else { ", including {counted(invoiced, "invoiced piece")}" }
    "Held: pallet {pallet} stays at the dock with {@contents(pallet)}{note} ({hold.reason})"
  })
}

fn Model.shortages(self) -> List<Text> {
  var flags = List<Text>()
  for invoice in Invoice.all {
    for number, line in @world.lines {
      missing = @unfilled.count(slot => slot.line == number)
      if line.article.invoice != invoice or missing == 0 { continue }
      flags.push(
        "SHORTAGE: {line.article.amount(missing)} didn't arrive, "
          + "of {line.pieces(invoice_box)} on invoice {invoice} line {number}"
      )
    }
  }

  flags
}

fn Model.flag(self, row: Row) -> Text? {
  pieces = @pieces.filter(piece => piece.row == row)
  ids = Set.of(pieces.map(piece => "{piece.carton}")).keys()
  found = "({row.place.label()}, carton{if ids.size == 1 { "" } else { "s" }} {ids.join(", ")})"
  goods = row.article.amount(pieces.size)
  invoice = row.article.invoice
  match row.fate {
    :filled(_) => none
    :mismatched(line, declared) => "ORIGIN MISMATCH: {goods}, where invoice {invoice} line {line} "
      + "declares {declared.code()} {found}"
    :spare if @world.lines.any(line => line.article.invoice == invoice) =>
      "SURPLUS: {goods}, beyond invoice {invoice} {found}"
    :spare => "SURPLUS: {goods}, for invoice {invoice}, of which no lines were given {found}"
  }
}

// A world's new cartons start on pallets that its notices have.
fn unknown_holds(world: World, rework: Rework) -> List<Pallet> {
  named = Notice.all.flat_map(notice => world.pallets_on(notice))
    + rework.moves.map(move => move.from)
    + rework.moves.map(move => move.to)
  Pallet.all.filter(
    pallet => rework.holds.any(hold => hold.pallet == pallet) and not named.has(pallet)
  )
}

// What a transfer says, whatever its record, time zone and unit.
fn Transfer.meaning(self) -> (Minute, Int, Int, Text, Invoice?) {
  goods = @entry.article.amount(@entry.pieces(@stamp.record.box))
  (@stamp.minute, @from, @to, goods, if @has_invoice { @entry.article.invoice } else { none })
}

fn repeated_transfers(transfers: [Transfer]) -> List<Text> {
  meanings = transfers.map(transfer => transfer.meaning())
  var flags = List<Text>()
  for at, meaning in meanings {
    times = meanings.count(each => each == meaning)
    if times == 1 or meanings[..at].has(meaning) { continue }
    (_, from, to, goods, _) = meaning
    flags.push("REPEATED TRANSFER: {goods}, from carton {from} to {to}, counted {times} times")
  }

  flags.sorted()
}

fn Model.flags(self) -> List<Text> {
  var flags = @shortages()
  flags += @rows().sorted_by(row => stage(row.fate)).filter_map(row => @flag(row))
  for trailer in [Destination.t1, :t2] {
    for pallet in Pallet.all {
      if @world.destinations[Int(pallet)] != trailer { continue }
      if @cartons.any(carton => carton.pallet == pallet) { continue }
      flags.push("EMPTY PALLET: trailer {trailer} lists pallet {pallet}, which holds no cartons")
    }
  }

  for pallet in unknown_holds(@world, @rework) {
    flags.push(
      "UNKNOWN HOLD: pallet {pallet} is held, but no shipping notice, move or new carton names it"
    )
  }

  flags += repeated_transfers(@rework.transfers)
  for pallet in Pallet.all {
    if not @cartons.any(carton => carton.pallet == pallet and carton.place == :dock) { continue }
    if @rework.holds.any(hold => hold.pallet == pallet) { continue }
    flags.push(
      "LEFT AT THE DOCK: pallet {pallet} is on no trailer list, and holds {@contents(pallet)}"
    )
  }

  if flags.is_empty() and @cartons.any(carton => carton.place == :dock) {
    flags.push("ON HOLD: only held cartons stay at the dock, and nothing else needs attention")
  }

  flags
}

data Printed { lists: List<Page>, report: List<Text>, has_flags: Bool }

fn expected(world: World, rework: Rework) -> Printed {
  model = Model.of(world, rework)
  flags = model.flags()
  var lines: List<Text> = [
    "Trailer t1: {model.totals(:t1)}",
    "Trailer t2: {model.totals(:t2)}",
    "At the dock: {model.totals(:dock)}",
  ]
  lines += model.repacked() + model.held() + [""]
  if flags.is_empty() { lines.push("Nothing is flagged.") }
  Printed {
    lists: Destination.all.map(place => model.list(place)),
    report: lines + flags,
    has_flags: not flags.is_empty(),
  }
}

fn lines_of(text: Str) -> List<Text> { text.lines().map(line => line.words().list().join(" ")) }

fn actual(texts: [Text]) -> Printed {
  reconciled =
    reconciliation.reconcile(Paperwork.gather(texts.map(text => documents.read("x", text))))
  lists =
    packing_list.files(reconciled).map(file => Page { name: file.name, lines: lines_of(file.text) })
  summary = Report.of(reconciled)
  Printed { lists, report: lines_of(summary.text), has_flags: summary.has_flags }
}

test "the lists and the report agree with a model that follows each piece" (
  world: World,
  seed: u64,
) {
  rework = world.rework()
  var texts = world.documents(rework), rng = random.new(seed)
  rng.shuffle(edit texts)
  expect actual(texts) == expected(world, rework)
}

// A mistake in writing down one move. It may do no harm, or show only at a later move.
type Slip = left_out | written_twice | carton(Number) | from(Pallet) | to(Pallet) | time(Minute)

// A carton's id or a line's number, which the world may not have.
type Number = Int where 0 <= it <= 8

fn Slip.apply(self, edit moves: List<Move>, at: Size) {
  match self {
    :left_out => { _ = moves.remove(at) }
    :written_twice => moves.push(moves[at])
    :carton(id) => moves[at].carton = id
    :from(pallet) => moves[at].from = pallet
    :to(pallet) => moves[at].to = pallet
    :time(minute) => moves[at].stamp.minute = minute
  }
}

test "a slip in a move is refused just when the model can't follow it" (
  world: World,
  slip: Slip,
  pick: u8,
) {
  var rework = world.rework()
  count = rework.moves.size
  if count > 0 { slip.apply(edit rework.moves, Int(pick) % count) }
  expect_as_modeled(world, rework)
}

test "it makes no difference which record has a move, or where" (
  day: World,
  slip: Slip?,
  seed: u64,
) {
  // Two cartons make all the moves at two times, so that most of the moves are tied.
  var world = copy day, rng = random.new(seed)
  for edit step in world.steps {
    (step.carton, step.stamp.minute) = (step.carton % 2, step.stamp.minute % 2)
  }

  var rework = world.rework()
  count = rework.moves.size
  if slip is some(made) and count > 0 { made.apply(edit rework.moves, rng.below(count)) }
  rng.shuffle(edit rework.moves)
  for edit move in rework.moves {
    move.stamp.record = if rng.below(2) == 0 { :r1 } else { :r2 }
  }

  expect_as_modeled(world, rework)
}

test "new cartons and transfers give the model's lists and report" (world: World, seed: u64) {
  var rng = random.new(seed)
  rework = rework_model.sound_rework(world, edit rng)
  expect actual(world.documents(rework)) == expected(world, rework)
}

test "a slip in a transfer or a new carton is refused just when the model can't follow it" (
  world: World,
  seed: u64,
) {
  var rng = random.new(seed)
  var rework = rework_model.sound_rework(world, edit rng)
  rework_model.make_slip(world, edit rework, edit rng)
  expect_as_modeled(world, rework)
}

// How a second scan of a transfer differs from the first. It may not differ at all.
type Difference =
  | written(Record, Zone)
  | time(Minute)
  | from(Number)
  | to(Number)
  | invoice(Invoice?)
  | sku(Sku)
  | origin(Origin)
  | amount(Quantity, Unit)

fn Difference.apply(self, edit scan: Transfer) {
  match self {
    :written(record, zone) => (scan.stamp.record, scan.stamp.zone) = (record, zone)
    :time(minute) => scan.stamp.minute = minute
    :from(id) => scan.from = id
    :to(id) => scan.to = id
    :invoice(named) => {
      scan.has_invoice = named is not none
      if named is some(invoice) { scan.entry.article.invoice = invoice }
    }
    :sku(sku) => scan.entry.article.sku = sku
    :origin(origin) => scan.entry.article.origin = origin
    :amount(quantity, unit) => (scan.entry.quantity, scan.entry.unit) = (quantity, unit)
  }
}

test "a second scan of a transfer is flagged just when it says the same as another" (
  world: World,
  difference: Difference,
  seed: u64,
) {
  var rng = random.new(seed)
  var rework = rework_model.sound_rework(world, edit rng)
  var scan = rework.transfers.first() else return
  difference.apply(edit scan)

  // The same pieces go back at once, so that the second scan seldom overdraws its carton.
  back = Transfer { ..scan, from: scan.to, to: scan.from, has_invoice: true }
  rework.transfers += [scan, back]
  expect_as_modeled(world, rework)
}

const packings: List<(Sku, Unit)> = [(:bolt, :box), (:bolt, :case), (:nut, :box), (:nut, :case)]

// A document's size for each of the packings, if it has one.
type Sizes = [Quantity?; 4]

fn elements_for(sizes: Sizes) -> List<Text> {
  List.filled_by(packings.size, at => at).filter_map(at => {
    (sku, unit) = packings[at]
    markup.pack(unit.name, try sizes[at], sku: sku.name)
  })
}

// It brings one carton, which has its id, and 9 pieces of each SKU.
fn notice_with(id: Int, sizes: Sizes) -> Text {
  carton = markup.carton("{id}", Sku.all.map(sku => markup.goods(9, sku.name)))
  markup.notice("n{id}", elements_for(sizes) + [markup.pallet("p{id}", carton)])
}

test "a pack that leaves a carton is as large as its notice says, or the run is refused" (
  notices: [Sizes; 2],
  record: Sizes,
) {
  (from, at) = (each(0..2), each(0..4))
  (sku, unit) = packings[at]
  size = record[at] else return
  transfer = markup.transfer("{from}", "{1 - from}", markup.goods(2, sku.name, unit: unit.name))
  texts: List<Text> = [
    notice_with(0, notices[0]),
    notice_with(1, notices[1]),
    markup.record("r1", elements_for(record) + [transfer]),
  ]

  real_size = notices[from][at] else size
  if real_size != size {
    expect why_refused(texts)
      == "a {unit} of {sku} is {counted(size, "piece")} here, "
        + "but {counted(real_size, "piece")} on carton {from}'s shipping notice n{from}"
  } else {
    expect actual(texts).lists[0].lines.has("p{from} {from} n{from} INV-1 {sku} MX {9 - 2 * size}")
  }
}

// Keeps the first hold on each pallet that no trailer lists.
fn sound_holds(world: World, holds: [Hold]) -> List<Hold> {
  var kept = List<Hold>()
  for hold in holds {
    if kept.any(each => each.pallet == hold.pallet) { continue }
    if world.destinations[Int(hold.pallet)] == :dock { kept.push(hold) }
  }

  kept
}

test "holds give the model's report, and one more is refused just when the model refuses it" (
  world: World,
  holds: List<Hold>,
  extra: Hold?,
  seed: u64,
) {
  var rng = random.new(seed)
  var rework = rework_model.sound_rework(world, edit rng)
  rework.holds = sound_holds(world, holds)
  if extra is some(hold) { rework.holds.push(hold) }
  rng.shuffle(edit rework.holds)
  expect_as_modeled(world, rework)
}

// Returns the report without the lines that a hold may add or take away.
fn Printed.apart_from_holds(self) -> List<Text> {
  @report.filter(line => {
    starts = ["Held:", "UNKNOWN HOLD:", "LEFT AT THE DOCK:", "ON HOLD:", "Nothing is flagged."]
    not starts.any(start => line.starts_with(start))
  })
}

test "holds change no list and no flag on goods, and only an unknown one flags a clear run" (
  world: World,
  holds: List<Hold>,
) {
  rework = Rework { ..world.rework(), holds: sound_holds(world, holds) }
  plain = actual(world.documents(world.rework()))
  held = actual(world.documents(rework))
  expect held.lists == plain.lists
  expect held.apart_from_holds() == plain.apart_from_holds()
  expect held.has_flags == (plain.has_flags or unknown_holds(world, rework).size > 0)
}

// Adds up the numbers that come straight after `label`.
fn total_after(label: Str, lines: [Text]) -> Int {
  lines.sum(line => {
    rest = line.cut_text(label).1 else return 0
    rest.cut(' ').0.to_int() else panic("no number")
  })
}

// Adds up the rows that have an invoice line's number.
fn Page.pieces_invoiced(self) -> Int {
  @lines.sum(line => {
    [_, number, _, _, pieces] = line.words().list() else return 0
    if number.to_int() is none { 0 } else { pieces.to_int() else panic("no number") }
  })
}

test "the report tells of every invoiced piece that doesn't leave on a trailer" (
  day: World,
  seed: u64,
) {
  // Every carton has goods that are invoiced, and every pallet that stays is held.
  var world = copy day, rng = random.new(seed)
  world.lines = world.cartons.filter_map(carton => carton.items.first())
  var rework = rework_model.sound_rework(world, edit rng)
  holds = Pallet.all.map(pallet => Hold { pallet, reason: :extras, record: :r1 })
  rework.holds = sound_holds(world, holds)

  printed = actual(world.documents(rework))
  shipped =
    printed.lists.filter(list => list.name != "dock.txt").sum(list => list.pieces_invoiced())
  told = ["SHORTAGE: ", "ORIGIN MISMATCH: ", "including "].sum(
    label => total_after(label, printed.report)
  )
  expect shipped + told == world.lines.sum(line => line.pieces(invoice_box))
}

fn expect_as_modeled(world: World, rework: Rework) {
  texts = world.documents(rework)
  printed = expected(world, rework) catch contradiction {
    expect why_refused(texts) is some(message) and contradiction.messages.has(message)
    return
  }

  expect actual(texts) == printed
}

fn why_refused(texts: [Text]) -> Text? {
  _ = actual(texts) catch refused { return refused.message }
  none
}

// Returns the world's documents, with one more element at the end of the one that has this id.
fn with_element(world: World, id: Str, element: Str) -> List<Text> {
  var texts = world.documents(world.rework())
  edit text = texts.first_where(each => each.contains(" id='{id}'")) else panic("no such document")
  text.insert(text.find_last('<') else panic("no closing tag"), element)
  texts
}

fn refusal_if(is_repeated: Bool, name: Str) -> Text? {
  if is_repeated { "{name} already appears at x:1" } else { none }
}

test "one more carton is refused just when a notice has it" (
  world: World,
  notice: Notice,
  id: Number,
) {
  texts = with_element(world, notice.name, "<pallet id='p6'><carton id='{id}'/></pallet>")
  expect why_refused(texts) == refusal_if(id < world.cartons.size, "carton {id}")
}

test "one more pallet is refused just when a notice has it" (
  world: World,
  notice: Notice,
  pallet: Pallet,
) {
  texts = with_element(world, notice.name, "<pallet id='{pallet}'/>")
  expect why_refused(texts) == refusal_if(pallet != :p5, "pallet {pallet}")
}

test "one more line is refused just when its invoice has it" (
  world: World,
  invoice: Invoice,
  number: Number,
) {
  line = "<line number='{number}' sku='nut' quantity='1' unit='piece' origin='MX'/>"
  is_repeated = world.lines.get(number) is some(first) and first.article.invoice == invoice
  expect why_refused(with_element(world, invoice.name, line))
    == refusal_if(is_repeated, "line {number}")
}

test "a trailer can list one more pallet just when none lists it" (
  world: World,
  is_first: Bool,
  pallet: Pallet,
) {
  texts = with_element(world, if is_first { "t1" } else { "t2" }, "<pallet id='{pallet}'/>")
  listed = world.destinations[Int(pallet)]
  if listed == :dock {
    expect why_refused(texts) is none
  } else {
    first = if is_first { Destination.t1 } else { listed }
    expect why_refused(texts) == "pallet {pallet} is already listed for trailer {first}"
  }
}

test "no document can be given twice" (world: World, pick: u8) {
  texts = world.documents(world.rework())
  again = texts[Int(pick) % texts.size]
  (kind, some(rest)) = again[1..].cut_text(" id='") else panic("no id")
  expect why_refused(texts + [again]) == "{kind} {rest[..2]} already appears at x:1"
}
