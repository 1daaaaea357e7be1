// A slow model of a run, which follows each single piece. Nothing in this folder shares code with
// the program. The tests that compare the two are in ../generated/.
import ./reworking
import ./worlds { Article, Destination, Notice, Origin, Pallet, Rework, World, invoice_box }

// What became of a piece. A mismatched one has the origin that its line declares.
pub type Fate = filled(line: Int) | mismatched(line: Int, declared: Origin) | spare

// Pieces share a row of a packing list just when they have all this in common.
pub data Row { place: Destination, article: Article, fate: Fate = :spare }

// One piece that arrived.
pub data Piece { row: Row, carton: Int }

// One piece that was invoiced.
pub data Slot { line: Int, article: Article }

// A carton where it ends up, and the pieces in each of its items.
pub data Placed {
  place: Destination,
  pallet: Pallet,
  id: Int,
  notice: Notice?,
  items: List<(Article, Int)>,
  began_with: List<(Article, Int)>,
}

// How the day ends.
pub data Model {
  world: World,
  rework: Rework,
  cartons: List<Placed>,
  pieces: List<Piece>,
  unfilled: List<Slot>,
}

// Returns the cartons in the order that their goods are allocated.
fn placed_cartons(world: World, rework: Rework) -> List<Placed> {
  began = reworking.first_items(world, rework)
  ended = reworking.last_items(world, rework)
  pallets = reworking.follow_moves(world, rework)
  var order = List<(Int, Notice?)>()
  for notice in Notice.all {
    for arrived_on in world.pallets_on(notice) {
      for id, carton in world.cartons {
        if carton.pallet == arrived_on and not rework.started.has(id) { order.push((id, notice)) }
      }
    }
  }

  for id in rework.started.keys().sorted() { order.push((id, none)) }
  placed = order.map(((id, notice)) => {
    pallet = pallets[id]
    place = world.destinations[Int(pallet)]
    Placed { place, pallet, id, notice, items: ended[id], began_with: began[id] }
  })

  placed.sorted_by(carton => Int(carton.place))
}

pub fn Model.of(world: World, rework: Rework) -> Model {
  cartons = placed_cartons(world, rework)
  reworking.check_holds(world, rework.holds)
  var pieces = List<Piece>(), slots = List<Slot>()
  for carton in cartons {
    for (article, count) in carton.items {
      pieces.grow_by(count, Piece { row: Row { place: carton.place, article }, carton: carton.id })
    }
  }

  for line, entry in world.lines {
    slots.grow_by(entry.pieces(invoice_box), Slot { line, article: entry.article })
  }

  fill(edit slots, edit pieces)
  Model { world, rework, cartons, pieces, unfilled: slots }
}

// Each piece takes the first slot for its article. Then each that's left takes the first slot that
// differs only in origin.
fn fill(edit slots: List<Slot>, edit pieces: List<Piece>) {
  for edit piece in pieces {
    at = slots.find_where(slot => slot.article == piece.row.article) else continue
    piece.row.fate = :filled(slots.remove(at).line)
  }

  for edit piece in pieces {
    if piece.row.fate != :spare { continue }
    article = piece.row.article
    at = slots.find_where(slot => Article { ..slot.article, origin: article.origin } == article)
      else continue
    slot = slots.remove(at)
    piece.row.fate = :mismatched(slot.line, slot.article.origin)
  }
}
