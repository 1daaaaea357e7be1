// Draws sound rework for a world, and the slips that spoil it.
import random { Rng }
import ../model/reworking { articles, last_items }
import ../model/worlds {
  Entry, Hold, Invoice, Minute, Move, Origin, Pallet, Quantity, Record, Rework, Sku, Stamp,
  Transfer, Unit, World, Zone,
}

// Adds to the world's moves, and makes some of the cartons new. Few random transfers can be made,
// so this tries many.
pub fn sound_rework(world: World, edit rng: Rng) -> Rework {
  var rework = world.rework(), ids = List.filled_by(world.cartons.size, id => id)
  rng.shuffle(edit ids)
  for id in ids {
    minutes = rework.moves.filter(move => move.carton == id).map(move => move.stamp.minute)
    if rng.below(3) == 0 {
      rework.started[id] = any_stamp(edit rng, minutes.min() else 2)
    }
  }

  for _ in 0..40 {
    var longer = copy rework
    longer.transfers += any_chain(world, edit rng)
    _ = last_items(world, longer) catch _ { continue }
    rework = longer
  }

  rng.shuffle(edit rework.transfers)
  rework
}

// Keeps the first hold on each pallet that no trailer lists.
pub fn sound_holds(world: World, holds: [Hold]) -> List<Hold> {
  var kept = List<Hold>()
  for hold in holds {
    if kept.any(each => each.pallet == hold.pallet) { continue }
    if world.destinations[Int(hold.pallet)] == :dock { kept.push(hold) }
  }

  kept
}

// A mistake in writing down one move. It may do no harm, or show only at a later move.
pub type Slip = left_out | written_twice | carton(Number) | from(Pallet) | to(Pallet) | time(Minute)

// A carton's id or a line's number, which the world may not have.
pub type Number = Int where 0 <= it <= 8

pub fn Slip.apply(self, edit moves: List<Move>, at: Size) {
  match self {
    :left_out => { _ = moves.remove(at) }
    :written_twice => moves.push(moves[at])
    :carton(id) => moves[at].carton = id
    :from(pallet) => moves[at].from = pallet
    :to(pallet) => moves[at].to = pallet
    :time(minute) => moves[at].stamp.minute = minute
  }
}

// How a second scan of a transfer differs from the first. It may not differ at all.
pub type Difference =
  | written(Record, Zone)
  | time(Minute)
  | from(Number)
  | to(Number)
  | invoice(Invoice?)
  | sku(Sku)
  | origin(Origin)
  | amount(Quantity, Unit)

pub fn Difference.apply(self, edit scan: Transfer) {
  match self {
    :written(record, zone) => (scan.stamp.record, scan.stamp.zone) = (record, zone)
    :time(minute) => scan.stamp.minute = minute
    :from(id) => scan.from = id
    :to(id) => scan.to = id
    :invoice(named) => {
      scan.has_invoice = named is not none
      if named is some(invoice) { scan.entry.article.invoice = invoice }
    }
    :sku(sku) => scan.entry.article.sku = sku
    :origin(origin) => scan.entry.article.origin = origin
    :amount(quantity, unit) => (scan.entry.quantity, scan.entry.unit) = (quantity, unit)
  }
}

// The slip may do no harm, or show only at a later transfer or move.
pub fn make_slip(world: World, edit rework: Rework, edit rng: Rng) {
  match rng.below(5) {
    0 => rework.transfers += any_chain(world, edit rng)
    1 => { _ = rework.transfers.pop() }
    2 => if edit rework.transfers.get(0) is some(transfer) { transfer.has_invoice = false }
    3 => if edit rework.transfers.get(0) is some(transfer) { transfer.stamp = any_stamp(edit rng) }
    else => for _, edit stamp in rework.started { stamp = any_stamp(edit rng) }
  }
}

// Returns one to three transfers at one time, each of which passes on the goods of the one before.
// They may go round in a circle, or name a carton that the world doesn't have.
fn any_chain(world: World, edit rng: Rng) -> List<Transfer> {
  received = world.cartons.flat_map(carton => carton.items.map(item => item.article))
  entry = Entry {
    article: one_of(edit rng, received + [one_of(edit rng, articles())]),
    quantity: 1 + rng.below(3),
    unit: one_of(edit rng, Unit.all),
  }

  stamp = any_stamp(edit rng)
  stops = List.filled_by(2 + rng.below(3), _ => rng.below(world.cartons.size + 1))
  List.filled_by(stops.size - 1, at => {
    Transfer { from: stops[at], to: stops[at + 1], entry, has_invoice: rng.below(3) > 0, stamp }
  })
}

// By default there are few minutes to choose from, so that many transfers have the same time.
fn any_stamp(edit rng: Rng, latest: Minute = 3) -> Stamp {
  Stamp {
    minute: rng.below(latest + 1),
    zone: one_of(edit rng, Zone.all),
    record: one_of(edit rng, Record.all),
  }
}

fn one_of<T: Copy>(edit rng: Rng, choices: [T]) -> T { choices[rng.below(choices.size)] }
