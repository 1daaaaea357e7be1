// Fills invoice lines from received lots, first come, first served.
import ./freight { Goods, Pieces }

// So many pieces of a lot, set against a line. Both are given by their positions.
pub data Pair { lot: Size, line: Size, pieces: Pieces }

pub type Strictness = same_origin | any_origin

pub spec fn fits(lot: Goods, line: Goods, strictness: Strictness) -> Bool {
  lot.invoice == line.invoice
    and lot.sku == line.sku
    and (strictness == :any_origin or lot.origin == line.origin)
}

pub spec fn from_lot(pairs: [Pair], lot: Int) -> Int {
  pairs.sum(pair => if pair.lot == lot { pair.pieces } else { 0 })
}

pub spec fn to_line(pairs: [Pair], line: Int) -> Int {
  pairs.sum(pair => if pair.line == line { pair.pieces } else { 0 })
}

// Whether two lists are of the same goods, apart from how many pieces each has.
pub spec fn same_articles(now: [Goods], before: [Goods]) -> Bool {
  now.size == before.size and every at, goods in now { fits(goods, before[at], :same_origin) }
}

pub spec fn is_fair(pair: Pair, lots: [Goods], lines: [Goods], strictness: Strictness) -> Bool {
  pair.lot < lots.size
    and pair.line < lines.size
    and pair.pieces > 0
    and fits(lots[pair.lot], lines[pair.line], strictness)
}

// Whether there's nothing left in the lot that one of the lines could take.
pub spec fn has_no_taker(lot: Goods, lines: [Goods], strictness: Strictness) -> Bool {
  lot.pieces == 0 or every line in lines { line.pieces == 0 or not fits(lot, line, strictness) }
}

// Pairs off all that fits, and leaves in `lots` and `lines` the pieces that are left over.
pub fn pair_off(
  edit lots: List<Goods>,
  edit lines: List<Goods>,
  strictness: Strictness,
) -> List<Pair> {
  claim same_articles(lots, old lots) and same_articles(lines, old lines)
  claim every at, lot in old lots { lot.pieces == lots[at].pieces + from_lot(result, at) }
  claim every at, line in old lines { line.pieces == lines[at].pieces + to_line(result, at) }
  claim (old lots).sum(lot => lot.pieces)
    == lots.sum(lot => lot.pieces) + result.sum(pair => pair.pieces)
  claim every pair in result { is_fair(pair, old lots, old lines, strictness) }
  claim every lot in lots { has_no_taker(lot, lines, strictness) }

  var queues = open_lines(lines, strictness), pairs = List<Pair>()
  for lot in 0..lots.size {
    invariant same_articles(lots, old lots) and same_articles(lines, old lines)
    invariant are_queued(queues, lines, strictness)
    invariant every at, goods in old lots { goods.pieces == lots[at].pieces + from_lot(pairs, at) }
    invariant every at, goods in old lines { goods.pieces == lines[at].pieces + to_line(pairs, at) }
    invariant every pair in pairs { is_fair(pair, old lots, old lines, strictness) }
    invariant every done in 0..lot { has_no_taker(lots[done], lines, strictness) }

    edit queue = queues.get(key_of(lots[lot], strictness)) else continue
    pairs.append(fill_from(edit lots[lot].pieces, lot, edit lines, edit queue))
  }

  pairs
}

// Gives the pieces of one lot to the lines in a queue, and drops each line from it once it's full.
fn fill_from(
  edit left: Pieces,
  lot: Size,
  edit lines: List<Goods>,
  edit queue: List<Size>,
) -> List<Pair> {
  proved require every line in queue { line < lines.size }
  claim same_articles(lines, old lines)
  claim old left == left + result.sum(pair => pair.pieces)
  claim every at, line in old lines { line.pieces == lines[at].pieces + to_line(result, at) }
  claim every at, line in old lines { lines[at].pieces <= line.pieces }
  claim every pair in result {
    pair.lot == lot and pair.pieces > 0 and (old queue).has(pair.line)
  }

  claim every line in queue { (old queue).has(line) }
  claim every line in old queue { queue.has(line) or lines[line].pieces == 0 }
  claim left == 0 or queue.is_empty()

  var pairs = List<Pair>()
  while left > 0 and queue.last() is some(line) {
    decreases left + queue.size

    pieces = min(left, lines[line].pieces)
    if pieces > 0 { pairs.push(Pair { lot, line, pieces }) }
    left -= pieces
    lines[line].pieces -= pieces
    if lines[line].pieces == 0 { _ = queue.pop() }
  }

  pairs
}

// A lot fits a line if their keys are equal.
data MatchKey { invoice: Text, sku: Text, origin: Text? }

fn key_of(goods: Goods, strictness: Strictness) -> MatchKey {
  origin: Text? = if strictness == :same_origin { goods.origin } else { none }
  MatchKey { invoice: goods.invoice, sku: goods.sku, origin }
}

// Returns the positions of the lines that have each key, with the first to be filled at the end.
fn open_lines(lines: [Goods], strictness: Strictness) -> Map<MatchKey, List<Size>> {
  claim are_queued(result, lines, strictness)

  var queues = Map<MatchKey, List<Size>>()
  for at, line in reverse lines { queues.get_or_insert(key_of(line, strictness), []).push(at) }
  queues
}

// Whether each queue holds only lines with its key, and every unfilled line is in its queue.
spec fn are_queued(
  queues: Map<MatchKey, List<Size>>,
  lines: [Goods],
  strictness: Strictness,
) -> Bool {
  (every key, queue in queues {
    every at in queue { at < lines.size and key_of(lines[at], strictness) == key }
  })
    and every at, line in lines {
      line.pieces == 0 or (queues.get(key_of(line, strictness)) is some(queue) and queue.has(at))
    }
}
