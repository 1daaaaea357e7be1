// The terms and lemmas that ties.stet's claims need.
part of ties

// Whether the first move is from `start`, and each later one is from where the one before it ended.
spec fn is_chain(start: Str, moves: [Move]) -> Bool {
  every at, move in moves {
    move.from == if at == 0 { start } else { moves[at - 1].to }
  }
}

spec fn end_of(start: Str, moves: [Move]) -> Str {
  if moves.size == 0 { start } else { moves[moves.size - 1].to }
}

// The same two, for a chain that's listed from its end.
spec fn is_chain_back(end: Str, moves: [Move]) -> Bool {
  every at, move in moves {
    move.to == if at == 0 { end } else { moves[at - 1].from }
  }
}

spec fn start_of(end: Str, moves: [Move]) -> Str {
  if moves.size == 0 { end } else { moves[moves.size - 1].from }
}

spec fn can_end_on(start: Str, moves: [Move], end: Str) -> Bool {
  opaque
  any order: List<Move> {
    is_permutation(order, moves) and is_chain(start, order) and end_of(start, order) == end
  }
}

spec fn can_chain(start: Str, moves: [Move]) -> Bool {
  opaque
  any end: Text { can_end_on(start, moves, end) }
}

spec fn has_sound_order(cartons: [Carton], moves: [Move]) -> Bool {
  opaque
  cartons.all_distinct(carton => carton.id) and any order: List<Move> {
    is_permutation(order, moves) and is_in_time_order(order) and can_follow(cartons, order)
  }
}

spec fn exits_from(exits: Map<Text, List<Move>>, pallet: Str) -> [Move] {
  exits.get(pallet) else []
}

// How many more of the moves go to the pallet than leave it. Their order makes no difference.
spec fn gain(moves: [Move], pallet: Str) -> Int { moves.sum(move => gain_by(move, pallet)) }

spec fn gain_by(move: Move, pallet: Str) -> Int {
  Int(move.to == pallet) - Int(move.from == pallet)
}

// A chain leaves each pallet as often as it enters it, apart from its two ends.
proof fn chain_balances(start: Str, moves: [Move], pallet: Str) {
  require is_chain(start, moves)
  claim gain(moves, pallet) == Int(pallet == end_of(start, moves)) - Int(pallet == start)

  if moves.size > 0 { chain_balances(start, moves[..moves.size - 1], pallet) }
}

proof fn chain_back_balances(end: Str, moves: [Move], pallet: Str) {
  require is_chain_back(end, moves)
  claim gain(moves, pallet) == Int(pallet == end) - Int(pallet == start_of(end, moves))

  if moves.size > 0 { chain_back_balances(end, moves[..moves.size - 1], pallet) }
}

proof fn chains_end_alike(start: Str, first: [Move], second: [Move]) {
  require is_permutation(first, second), is_chain(start, first), is_chain(start, second)
  claim end_of(start, first) == end_of(start, second)

  end = end_of(start, first)
  chain_balances(start, first, end)
  chain_balances(start, second, end)
}

// Whether `used` is some of the moves, and has all of those that leave the pallet.
spec fn exhausts(used: [Move], moves: [Move], pallet: Str) -> Bool {
  every move: Move {
    used.count_of(move) <= moves.count_of(move)
      and (move.from != pallet or used.count_of(move) == moves.count_of(move))
  }
}

// The other moves can only enter that pallet.
proof fn rest_only_gains(used: [Move], moves: [Move], pallet: Str) {
  decreases moves.size
  require exhausts(used, moves, pallet)
  claim gain(used, pallet) <= gain(moves, pallet)

  if moves.last() is some(last) {
    earlier = moves[..moves.size - 1]
    if used.find(last) is some(at) {
      rest_only_gains(used.without(at), earlier, pallet)
    } else {
      rest_only_gains(used, earlier, pallet)
    }
  }
}

// Anywhere else, the trail would have entered its last pallet once too often.
proof fn stuck_where_ending_starts(
  start: Str,
  moves: [Move],
  end: Str,
  trail: [Move],
  ending: [Move],
) {
  require can_end_on(start, moves, end), is_chain(start, trail), is_chain_back(end, ending)
  require exhausts(trail + ending, moves, end_of(start, trail))
  claim end_of(start, trail) == start_of(end, ending)

  here = end_of(start, trail)
  prove every order: List<Move> {
    if is_permutation(order, moves) and is_chain(start, order) and end_of(start, order) == end {
      gain(moves, here) == Int(here == end) - Int(here == start)
    }
  } by {
    chain_balances(start, order, here)
  }

  chain_balances(start, trail, here)
  chain_back_balances(end, ending, here)
  rest_only_gains(trail + ending, moves, here)
}

// No move is left from the start, or from where one in the ending goes, so a chain meets none.
proof fn none_is_left(start: Str, order: [Move], ending: [Move], exits: Map<Text, List<Move>>) {
  require is_chain(start, order), exits_from(exits, start).is_empty()
  require every move in ending { exits_from(exits, move.to).is_empty() }
  require every move in order {
    ending.has(move) or not exits_from(exits, move.from).is_empty()
  }

  claim every move in order { exits_from(exits, move.from).is_empty() }

  if order.size > 0 { none_is_left(start, order[..order.size - 1], ending, exits) }
}

proof fn ending_is_whole(start: Str, moves: [Move], ending: [Move], exits: Map<Text, List<Move>>) {
  require can_chain(start, moves), exits_from(exits, start).is_empty()
  require every move in ending { exits_from(exits, move.to).is_empty() }
  require every move: Move {
    ending.count_of(move) + exits_from(exits, move.from).count_of(move) == moves.count_of(move)
  }

  require every end: Text {
    if can_end_on(start, moves, end) {
      is_chain_back(end, ending) and start_of(end, ending) == start
    }
  }

  claim is_permutation(ending, moves)
  claim is_chain(start, ending.reversed())

  prove every order: List<Move> {
    if is_permutation(order, moves) and is_chain(start, order) {
      every move in moves { exits_from(exits, move.from).is_empty() }
    }
  } by {
    none_is_left(start, order, ending, exits)
  }
}

spec fn moves_of(carton: Carton, moves: [Move]) -> [Move] {
  moves.filter(move => move.carton == carton.id)
}

// In moves that can be followed, each carton's own are a chain.
proof fn own_moves_chain(cartons: [Carton], moves: [Move], carton: Carton) {
  require cartons.all_distinct(each => each.id), cartons.has(carton), can_follow(cartons, moves)
  claim is_chain(carton.pallet, moves_of(carton, moves))
  claim end_of(carton.pallet, moves_of(carton, moves)) == last_pallet(carton, moves)

  if moves.last() is some(last) {
    earlier = moves[..moves.size - 1]
    own_moves_chain(cartons, earlier, carton)
  }
}

// A chain in time order is still one if it's cut off before an instant, and so is that instant's
// part.
proof fn chain_splits(start: Str, chain: [Move], time: Moment) {
  require is_chain(start, chain), is_in_time_order(chain)

  spec before = chain.filter(move => move.at < time)
  spec during = chain.filter(move => move.at == time)
  claim is_chain(start, before) and is_chain(end_of(start, before), during)
  claim if chain.all(move => move.at <= time) { chain == before + during }

  if chain.last() is some(last) {
    earlier = chain[..chain.size - 1]
    chain_splits(start, earlier, time)
    if last.at < time { filter_all(chain, move => move.at < time) }
  }
}

// The carton's earlier moves end where they do in the sound order, so that order's next moves fit.
proof fn next_tie_fits(cartons: [Carton], moves: [Move], ordered: [Move], next: Move) {
  require has_sound_order(cartons, moves), can_follow(cartons, ordered), moves.has(next)
  require every each: Move {
    if each.carton == next.carton {
      ordered.count_of(each) == if each.at < next.at { moves.count_of(each) } else { 0 }
    }
  }

  spec tied = moves.filter(each => tie_of(each) == tie_of(next))
  spec fits = any carton in cartons {
    carton.id == next.carton and can_chain(last_pallet(carton, ordered), tied)
  }

  claim fits

  prove every order: List<Move> {
    if is_permutation(order, moves) and is_in_time_order(order) and can_follow(cartons, order) {
      fits
    }
  } by {
    prove every carton in cartons {
      if carton.id == next.carton { can_chain(last_pallet(carton, ordered), tied) }
    } by {
      own = moves_of(carton, order)
      own_moves_chain(cartons, order, carton)
      own_moves_chain(cartons, ordered, carton)
      prove is_in_time_order(own)
      chain_splits(carton.pallet, own, next.at)
      before = own.filter(move => move.at < next.at)
      during = own.filter(move => move.at == next.at)
      chains_end_alike(carton.pallet, before, moves_of(carton, ordered))
      is_witness(last_pallet(carton, ordered), during, tied)
    }
  }
}

proof fn is_witness(start: Text, order: List<Move>, moves: [Move]) {
  require is_permutation(order, moves), is_chain(start, order)
  claim can_chain(start, moves)

  prove can_end_on(start, moves, end_of(start, order))
}

// More moves of one carton change only its pallet, and can be followed if they're a chain from it.
proof fn chain_follows(cartons: [Carton], earlier: [Move], chain: [Move], id: Str) {
  require chain.all(move => move.carton == id)
  claim every carton in cartons {
    last_pallet(carton, earlier + chain)
      == if carton.id == id {
        end_of(last_pallet(carton, earlier), chain)
      } else {
        last_pallet(carton, earlier)
      }
  }

  claim if can_follow(cartons, earlier)
      and cartons.any(carton => carton.id == id and is_chain(last_pallet(carton, earlier), chain)) {
    can_follow(cartons, earlier + chain)
  }

  if chain.size > 0 {
    shorter = chain[..chain.size - 1]
    chain_follows(cartons, earlier, shorter, id)
  }
}

proof fn one_order_stands_for_all(cartons: [Carton], moves: [Move], ordered: [Move]) {
  require is_permutation(ordered, moves)
  require not has_sound_order(cartons, moves) or can_follow(cartons, ordered)
  claim if cartons.all_distinct(carton => carton.id) {
    dock.stands_for_every_order(cartons, ordered)
  }

  prove every order: List<Move> {
    if cartons.all_distinct(carton => carton.id)
        and is_permutation(order, ordered)
        and is_in_time_order(order)
        and can_follow(cartons, order) {
      can_follow(cartons, ordered)
        and every carton in cartons { last_pallet(carton, ordered) == last_pallet(carton, order) }
    }
  } by {
    prove every carton in cartons {
      last_pallet(carton, ordered) == last_pallet(carton, order)
    } by {
      own_moves_chain(cartons, order, carton)
      own_moves_chain(cartons, ordered, carton)
      chains_end_alike(carton.pallet, moves_of(carton, order), moves_of(carton, ordered))
    }
  }
}
