// The part of model.tests's model that follows each piece from carton to carton, and random
// transfers for it to follow. It knows nothing of the order in which they're written.
import random { Rng }
import ./worlds {
  Article, Entry, Invoice, Minute, Origin, Record, Rework, Sku, Stamp, Transfer, Unit, World, Zone,
  last_minute,
}

// The refusal may have any one of these messages.
pub data Contradiction { messages: List<Text> }

// Returns every article, in order as text.
pub fn articles() -> List<Article> {
  Invoice.all.flat_map(invoice => Sku.all.flat_map(sku => {
    [Origin.cn, :mx, :us].map(origin => Article { invoice, sku, origin })
  }))
}

// Returns the pieces in each item of each carton, before any transfer.
pub fn first_items(world: World, rework: Rework) -> List<List<(Article, Int)>> {
  List.filled_by(world.cartons.size, id => {
    carton = world.cartons[id]
    box = world.notices[Int(carton.pallet)].box
    if rework.started.has(id) { return [] }
    carton.items.map(item => (item.article, item.pieces(box)))
  })
}

// Returns the same, after all of them.
pub fn last_items(world: World, rework: Rework) -> List<List<(Article, Int)>> {
  check_units(world, rework)
  check_cartons(world, rework)
  var items = first_items(world, rework)
  var pieces = items.map(each => each.flat_map(((article, count)) => List.filled(count, article)))
  for minute in 0..=last_minute {
    settle(edit pieces, rework.transfers.filter(transfer => transfer.stamp.minute == minute))
  }

  for id, held in pieces {
    if not rework.transfers.any(transfer => transfer.from == id or transfer.to == id) { continue }
    left = articles().filter(article => held.has(article))
    items[id] = left.map(article => (article, Int(held.count(piece => piece == article))))
  }

  items
}

pub fn why_absent(world: World, rework: Rework, id: Int, minute: Minute) -> Text? {
  if id >= world.cartons.size { return "carton {id} is on no shipping notice" }
  started = try rework.started.get(id)
  if minute < started.minute { "carton {id} wasn't started until later, at x:1" } else { none }
}

fn check_units(world: World, rework: Rework) {
  var messages = List<Text>()
  for transfer in rework.transfers {
    carton = world.cartons.get(transfer.from) else continue
    if rework.started.has(transfer.from) { continue }
    notice = world.notices[Int(carton.pallet)]
    one = Entry { ..transfer.entry, quantity: 1 }
    (here, there) = (one.pieces(transfer.stamp.record.box), one.pieces(notice.box))
    if here == there { continue }
    messages.push(
      "a {one.unit} of {one.article.sku} is {here} pieces here, "
        + "but {there} pieces on carton {transfer.from}'s shipping notice {notice}"
    )
  }

  if not messages.is_empty() { fail Contradiction { messages } }
}

fn check_cartons(world: World, rework: Rework) {
  var messages = List<Text>()
  for transfer in rework.transfers {
    Transfer { from, to, stamp, .. } = transfer
    if from == to {
      messages.push("carton {from} can't transfer pieces to itself")
    }

    messages += [from, to].filter_map(id => why_absent(world, rework, id, stamp.minute))
  }

  if not messages.is_empty() { fail Contradiction { messages } }
}

// Each carton gets all that it's given in the minute, and then hands over all that it owes.
fn settle(edit pieces: List<List<Article>>, transfers: [Transfer]) {
  before = copy pieces
  var owed = List<(Int, Article)>(), lacking = Map<(Int, Article), Int>()
  for transfer in transfers {
    article = article_meant(transfer, before[transfer.from])
    count = transfer.entry.pieces(transfer.stamp.record.box)
    pieces[transfer.to].grow_by(count, article)
    owed.grow_by(count, (transfer.from, article))
  }

  for (id, article) in owed {
    if pieces[id].find(article) is some(at) {
      _ = pieces[id].remove(at)
    } else {
      lacking.increment((id, article))
    }
  }

  messages = lacking.map(((id, article), count) => {
    "carton {id} lacks {count} piece{if count == 1 { "" } else { "s" }} of {article.goods()} "
      + "for invoice {article.invoice} at that time"
  })

  if not messages.is_empty() { fail Contradiction { messages } }
}

fn Article.goods(self) -> Text { "{@sku} from {@origin.name.upper_ascii()}" }

fn article_meant(transfer: Transfer, held: [Article]) -> Article {
  written = transfer.entry.article
  if transfer.has_invoice { return written }
  fault = match Invoice.all.filter(invoice => held.has(Article { ..written, invoice })) {
    [invoice] => return Article { ..written, invoice }
    [] => "no {written.goods()} just before that time"
    else => "{written.goods()} under several invoices, so one has to be named"
  }

  fail Contradiction { messages: ["carton {transfer.from} held {fault}"] }
}

// Adds to the world's moves, and makes some of the cartons new. Few random transfers can be made,
// so this tries many.
pub fn sound_rework(world: World, edit rng: Rng) -> Rework {
  var rework = world.rework(), ids = List.filled_by(world.cartons.size, id => id)
  rng.shuffle(edit ids)
  for id in ids {
    minutes = rework.moves.filter(move => move.carton == id).map(move => move.stamp.minute)
    if rng.below(3) == 0 {
      rework.started[id] = any_stamp(edit rng, minutes.min() else 2)
    }
  }

  for _ in 0..40 {
    var longer = copy rework
    longer.transfers += any_chain(world, edit rng)
    _ = last_items(world, longer) catch _ { continue }
    rework = longer
  }

  rng.shuffle(edit rework.transfers)
  rework
}

// The slip may do no harm, or show only at a later transfer or move.
pub fn make_slip(world: World, edit rework: Rework, edit rng: Rng) {
  match rng.below(5) {
    0 => rework.transfers += any_chain(world, edit rng)
    1 => { _ = rework.transfers.pop() }
    2 => if edit rework.transfers.get(0) is some(transfer) { transfer.has_invoice = false }
    3 => if edit rework.transfers.get(0) is some(transfer) { transfer.stamp = any_stamp(edit rng) }
    else => for _, edit stamp in rework.started { stamp = any_stamp(edit rng) }
  }
}

// Returns one to three transfers at one time, each of which passes on the goods of the one before.
// They may go round in a circle, or name a carton that the world doesn't have.
fn any_chain(world: World, edit rng: Rng) -> List<Transfer> {
  received = world.cartons.flat_map(carton => carton.items.map(item => item.article))
  entry = Entry {
    article: one_of(edit rng, received + [one_of(edit rng, articles())]),
    quantity: 1 + rng.below(3),
    unit: one_of(edit rng, Unit.all),
  }

  stamp = any_stamp(edit rng)
  stops = List.filled_by(2 + rng.below(3), _ => rng.below(world.cartons.size + 1))
  List.filled_by(stops.size - 1, at => {
    Transfer { from: stops[at], to: stops[at + 1], entry, has_invoice: rng.below(3) > 0, stamp }
  })
}

// By default there are few minutes to choose from, so that many transfers have the same time.
fn any_stamp(edit rng: Rng, latest: Minute = 3) -> Stamp {
  Stamp {
    minute: rng.below(latest + 1),
    zone: one_of(edit rng, Zone.all),
    record: one_of(edit rng, Record.all),
  }
}

fn one_of<T: Copy>(edit rng: Rng, choices: [T]) -> T { choices[rng.below(choices.size)] }
