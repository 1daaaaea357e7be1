// The part of the model that follows cartons from pallet to pallet, and each piece from carton to
// carton. It knows nothing of the order in which moves and transfers are written.
import ./worlds {
  Article, Entry, Hold, Invoice, Minute, Move, Origin, Pallet, Rework, Sku, Transfer, World,
  last_minute,
}

// The refusal may have any one of these messages.
pub data Contradiction { messages: List<Text> }

// Returns every article, in order as text.
pub fn articles() -> List<Article> {
  Invoice.all.flat_map(invoice => Sku.all.flat_map(sku => {
    [Origin.cn, :mx, :us].map(origin => Article { invoice, sku, origin })
  }))
}

// Returns the pieces in each item of each carton, before any transfer.
pub fn first_items(world: World, rework: Rework) -> List<List<(Article, Int)>> {
  List.filled_by(world.cartons.size, id => {
    carton = world.cartons[id]
    box = world.notices[Int(carton.pallet)].box
    if rework.started.has(id) { return [] }
    carton.items.map(item => (item.article, item.pieces(box)))
  })
}

// Returns the same, after all of them.
pub fn last_items(world: World, rework: Rework) -> List<List<(Article, Int)>> {
  check_units(world, rework)
  check_cartons(world, rework)
  var items = first_items(world, rework)
  var pieces = items.map(each => each.flat_map(((article, count)) => List.filled(count, article)))
  for minute in 0..=last_minute {
    settle(edit pieces, rework.transfers.filter(transfer => transfer.stamp.minute == minute))
  }

  for id, held in pieces {
    if not rework.transfers.any(transfer => transfer.from == id or transfer.to == id) { continue }
    left = articles().filter(article => held.has(article))
    items[id] = left.map(article => (article, Int(held.count(piece => piece == article))))
  }

  items
}

fn why_absent(world: World, rework: Rework, id: Int, minute: Minute) -> Text? {
  if id >= world.cartons.size { return "carton {id} is on no shipping notice" }
  started = try rework.started.get(id)
  if minute < started.minute { "carton {id} wasn't started until later, at x:1" } else { none }
}

fn check_units(world: World, rework: Rework) {
  var messages = List<Text>()
  for transfer in rework.transfers {
    carton = world.cartons.get(transfer.from) else continue
    if rework.started.has(transfer.from) { continue }
    notice = world.notices[Int(carton.pallet)]
    one = Entry { ..transfer.entry, quantity: 1 }
    (here, there) = (one.pieces(transfer.stamp.record.box), one.pieces(notice.box))
    if here == there { continue }
    messages.push(
      "a {one.unit} of {one.article.sku} is {here} pieces here, "
        + "but {there} pieces on carton {transfer.from}'s shipping notice {notice}"
    )
  }

  if not messages.is_empty() { fail Contradiction { messages } }
}

fn check_cartons(world: World, rework: Rework) {
  var messages = List<Text>()
  for transfer in rework.transfers {
    Transfer { from, to, stamp, .. } = transfer
    if from == to {
      messages.push("carton {from} can't transfer pieces to itself")
    }

    messages += [from, to].filter_map(id => why_absent(world, rework, id, stamp.minute))
  }

  if not messages.is_empty() { fail Contradiction { messages } }
}

// Each carton gets all that it's given in the minute, and then hands over all that it owes.
fn settle(edit pieces: List<List<Article>>, transfers: [Transfer]) {
  before = copy pieces
  var owed = List<(Int, Article)>(), lacking = Map<(Int, Article), Int>()
  for transfer in transfers {
    article = article_meant(transfer, before[transfer.from])
    count = transfer.entry.pieces(transfer.stamp.record.box)
    pieces[transfer.to].grow_by(count, article)
    owed.grow_by(count, (transfer.from, article))
  }

  for (id, article) in owed {
    if pieces[id].find(article) is some(at) {
      _ = pieces[id].remove(at)
    } else {
      lacking.increment((id, article))
    }
  }

  messages = lacking.map(((id, article), count) => {
    "carton {id} lacks {count} piece{if count == 1 { "" } else { "s" }} of {article.goods()} "
      + "for invoice {article.invoice} at that time"
  })

  if not messages.is_empty() { fail Contradiction { messages } }
}

fn Article.goods(self) -> Text { "{@sku} from {@origin.name.upper_ascii()}" }

fn article_meant(transfer: Transfer, held: [Article]) -> Article {
  written = transfer.entry.article
  if transfer.has_invoice { return written }
  fault = match Invoice.all.filter(invoice => held.has(Article { ..written, invoice })) {
    [invoice] => return Article { ..written, invoice }
    [] => "no {written.goods()} just before that time"
    else => "{written.goods()} under several invoices, so one has to be named"
  }

  fail Contradiction { messages: ["carton {transfer.from} held {fault}"] }
}

// Returns the pallet that each carton ends on.
pub fn follow_moves(world: World, rework: Rework) -> List<Pallet> {
  var pallets = world.cartons.map(carton => carton.pallet)
  moves = rework.moves
  by_time = worlds.order_of(moves.map(move => move.stamp)).map(at => moves[at])
  for (minute, id) in Set.of(by_time.map(move => (move.stamp.minute, move.carton))) {
    tied = moves.filter(move => move.stamp.minute == minute and move.carton == id)
    if why_absent(world, rework, id, minute) is some(message) {
      fail Contradiction { messages: [message] }
    }

    start = pallets[id]
    pallets[id] = end_of_any_order(start, tied)
      else fail Contradiction { messages: objections(start, tied) }
  }

  pallets
}

// Tries each move that could come first, though not two that go to the same pallet.
fn end_of_any_order(start: Pallet, moves: [Move]) -> Pallet? {
  if moves.is_empty() { return start }
  for to in Pallet.all {
    first = moves.find_where(move => move.from == start and move.to == to) else continue
    if end_of_any_order(to, moves[..first] + moves[first + 1..]) is some(end) { return end }
  }

  none
}

// Any of the moves may be blamed, for not starting where the carton was or another one put it.
fn objections(start: Pallet, moves: [Move]) -> List<Text> {
  var messages = List<Text>()
  for at, move in moves {
    for was in [start] + (moves[..at] + moves[at + 1..]).map(other => other.to) {
      if was == move.from { continue }
      messages.push("carton {move.carton} was on pallet {was} at that time, not on {move.from}")
    }
  }

  messages
}

pub fn check_holds(world: World, holds: [Hold]) {
  var messages = List<Text>()
  for pallet in Pallet.all {
    times = holds.count(hold => hold.pallet == pallet)
    place = world.destinations[Int(pallet)]
    if times > 1 {
      messages.push("a hold on pallet {pallet} already appears at x:1")
    }

    if times > 0 and place != :dock {
      messages.push("pallet {pallet} is held, but trailer {place} lists it")
    }
  }

  if not messages.is_empty() { fail Contradiction { messages } }
}
