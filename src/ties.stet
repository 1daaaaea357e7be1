// Finds an order for the moves that a carton made at one instant. Nothing is refused here. If no
// order can be followed, Dock.apply_moves comes to a move that doesn't fit.
import ./dock { Move, can_follow, is_in_time_order, last_pallet }
import ./freight { Carton }

part proofs/ties

// A carton's moves at one instant are put together, in the place of the first of them.
pub fn untangled(cartons: [Carton], moves: [Move]) -> List<Move> {
  proved require is_in_time_order(moves)
  claim never panics
  claim terminates
  claim is_permutation(result, moves) and is_in_time_order(result)
  claim if cartons.all_distinct(carton => carton.id) {
    dock.stands_for_every_order(cartons, result)
  }

  var pallets = Map.of(cartons, carton => (carton.id, carton.pallet))
  var waiting = moves.group_by(tie_of), ordered = List<Move>()
  spec is_sound = has_sound_order(cartons, moves)
  for done, move in moves {
    invariant every tie, group in waiting { group == moves.filter(each => tie_of(each) == tie) }
    invariant every each in moves[..done] { not waiting.has(tie_of(each)) }
    invariant every each: Move {
      ordered.count_of(each) == if waiting.has(tie_of(each)) { 0 } else { moves.count_of(each) }
    }

    invariant every each in ordered { done > 0 and each.at <= moves[done - 1].at }

    // If any order can be followed, this one can so far.
    invariant if is_sound { can_follow(cartons, ordered) }
    invariant if is_sound {
      every carton in cartons { pallets.get(carton.id) == last_pallet(carton, ordered) }
    }

    var tied = waiting.swap_remove(tie_of(move)) else continue
    prove if is_sound {
      any carton in cartons {
        carton.id == move.carton and can_chain(last_pallet(carton, ordered), tied)
      }
    } by {
      next_tie_fits(cartons, moves, ordered, move)
    }

    // A carton that never arrived has nowhere to start from, and will be refused.
    if edit pallets.get(move.carton) is some(pallet) {
      tied = chained(pallet, tied)
      if tied.last() is some(last) { pallet = last.to }
    }

    proof chain_follows(cartons, ordered, tied, move.carton)
    ordered.append(tied)
  }

  proof one_order_stands_for_all(cartons, moves, ordered)
  ordered
}

fn tie_of(move: Move) -> (Moment, Text) { (move.at, move.carton) }

// This is Hierholzer's algorithm. It follows unused moves until it's stuck, which can only be at
// the end of the chain. Then it backs up, building the chain from its end, and takes each round
// trip that it had passed by.
fn chained(start: Str, moves: [Move]) -> List<Move> {
  claim terminates
  claim is_permutation(result, moves)
  claim if can_chain(start, moves) { is_chain(start, result) }

  var exits = moves.group_by(move => move.from)
  var trail = List<Move>(), ending = List<Move>()
  loop {
    decreases 2 * exits.values().sum(unused => unused.size) + trail.size
    invariant every pallet, unused in exits { unused.all(move => move.from == pallet) }
    invariant every move: Move {
      trail.count_of(move) + ending.count_of(move) + exits_from(exits, move.from).count_of(move)
        == moves.count_of(move)
    }

    // The trail is a chain from the start, and the ending is one to the end.
    invariant is_chain(start, trail)
    invariant every end: Text {
      if can_end_on(start, moves, end) { is_chain_back(end, ending) }
    }

    // No move joins the ending until all those from the pallet that it goes to are used.
    invariant every move in ending { exits_from(exits, move.to).is_empty() }

    here = trail.last()?.to else start
    if edit exits.get(here) is some(unused) and unused.pop() is some(next) {
      trail.push(next)
    } else {
      prove every end: Text {
        if can_end_on(start, moves, end) { here == start_of(end, ending) }
      } by {
        stuck_where_ending_starts(start, moves, end, trail, ending)
      }

      ending.push(trail.pop() else break)
    }
  }

  prove if can_chain(start, moves) {
    is_permutation(ending, moves) and is_chain(start, ending.reversed())
  } by {
    ending_is_whole(start, moves, ending, exits)
  }

  ending.reverse()

  // Any moves that are left start from pallets that the carton can't reach.
  for _, unreached in exits {
    invariant every move: Move {
      ending.count_of(move)
          + (if _rest.has(move.from) { exits_from(exits, move.from).count_of(move) } else { 0 })
        == moves.count_of(move)
    }

    ending.extend(unreached)
  }

  ending
}
