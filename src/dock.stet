// The cartons, received and new, with what each holds and the pallet that it's on now.
import ./freight { Article, Carton, Goods, pieces_held, pieces_in, pieces_of }
import ./ledger as ledgers { Ledger }
import ./refusal { Refusal, Source }
import ./settling
import ./tally { Recount, Tally }
import ./transfer { Transfer }

part proofs/dock

pub data Move { at: Moment, carton: Text, from: Text, to: Text, source: Source }

pub type Dock { pub readonly cartons: Map<Text, Carton> }
  claim every id, carton in @cartons { carton.id == id }

pub fn Dock.receive(cartons: [Carton]) -> Dock {
  claim succeeds == cartons.all_distinct(carton => carton.id)
  claim if succeeds { result.cartons.values() == cartons }

  var by_id = Map<Text, Carton>()
  for carton in cartons {
    if by_id.get(carton.id) is some(first) {
      fail refusal.repeated("carton {carton.id}", first.source, carton.source)
    }

    by_id[carton.id] = carton
  }

  Dock { cartons: by_id }
}

pub fn Dock.carton_list(self) -> List<Carton> {
  claim result == @cartons.values()
  claim every _, carton in @cartons { result.count_of(carton) == 1 }

  @cartons.values()
}

// Moves pieces between the cartons. Returns the counts that changed, by carton, for the "Repacked"
// lines.
pub fn Dock.apply_transfers(edit self, transfers: [Transfer]) -> Map<Text, List<Recount>> {
  proved require pieces_in(@cartons.values()) <= Int.max_value()
  claim never panics

  spec ledger = Ledger { cartons: (old @cartons).values(), transfers }
  claim succeeds == ledger.is_sound()

  // No carton appears or disappears, and only its items change.
  claim @cartons.keys() == (old @cartons).keys()
  claim if succeeds {
    every id, carton in old @cartons {
      @cartons.get(id) is some(now)
        and is_refilled(now, carton, ledger)
        and ledger.changes(id, result.get(id) else [])
    }
  }

  tallies = settling.settle(@cartons, transfers)
  proof ledgers.began_with_own_items(ledger)
  prove every id, carton in @cartons {
    if not tallies.has(id) {
      is_refilled(carton, carton, ledger) and ledger.changes(id, [])
    }
  } by {
    unnamed_stays_shut(ledger, carton)
  }

  prove every _, carton in @cartons {
    every article: Article { pieces_of(carton.items, article) <= Int.max_value() }
  } by {
    part_is_within_total(ledger.cartons, carton, article)
  }

  prove every id, _ in tallies { @cartons.has(id) }

  var recounts = Map<Text, List<Recount>>()
  for id, held in tallies {
    invariant @cartons.keys() == (old @cartons).keys()
    invariant every key, carton in old @cartons {
      if tallies.has(key) and not _rest.has(key) {
        @cartons.get(key) is some(now)
          and is_refilled(now, carton, ledger)
          and ledger.changes(key, recounts.get(key) else [])
      } else {
        @cartons.get(key) == carton and not recounts.has(key)
      }
    }

    edit carton = @cartons[id]
    spec began = carton
    prove (old @cartons).get(id) == began and ledger.cartons.has(began) and began.id == id
    recounts[id] = held.recounts(carton.items)
    prove ledger.changes(id, recounts.get(id) else [])
    carton.items = held.items()
    prove ledger.leaves(began, carton.items)
  }

  recounts
}

pub spec fn is_refilled(now: Carton, began: Carton, ledger: Ledger) -> Bool {
  now == Carton { ..began, items: now.items } and ledger.leaves(began, now.items)
}

// Takes whole cartons from pallet to pallet, in the order given.
pub fn Dock.apply_moves(edit self, moves: [Move]) {
  // Moves don't change the number of pieces.
  claim pieces_in(@cartons.values()) == pieces_in((old @cartons).values())
  claim every article: Article {
    pieces_held(@cartons.values(), article) == pieces_held((old @cartons).values(), article)
  }

  // No carton appears or disappears, and only its pallet changes.
  claim @cartons.keys() == (old @cartons).keys()
  claim if succeeds {
    every id, carton in old @cartons {
      @cartons.get(id) == Carton { ..carton, pallet: last_pallet(carton, moves) }
    }
  }

  claim succeeds
    == (can_follow((old @cartons).values(), moves)
      and none_is_early((old @cartons).values(), moves))

  for done, move in moves {
    invariant every id, carton in old @cartons {
      @cartons.get(id) == Carton { ..carton, pallet: last_pallet(carton, moves[..done]) }
    }

    @apply_move(move)
  }
}

// Whether no move takes a new carton before it was started.
pub spec fn none_is_early(cartons: [Carton], moves: [Move]) -> Bool {
  every move in moves {
    every carton in cartons { carton.id != move.carton or carton.exists_at(move.at) }
  }
}

// Whether each move takes one of the cartons, from the pallet that it was then on.
pub spec fn can_follow(cartons: [Carton], moves: [Move]) -> Bool {
  every at, move in moves { is_possible(move, cartons, moves[..at]) }
}

spec fn is_possible(move: Move, cartons: [Carton], earlier: [Move]) -> Bool {
  any carton in cartons {
    carton.id == move.carton and last_pallet(carton, earlier) == move.from
  }
}

// Whether, if the moves can be followed in any order that keeps to their times, they can also be
// followed as they stand, and each carton ends up on the same pallet.
pub spec fn stands_for_every_order(cartons: [Carton], moves: [Move]) -> Bool {
  every order: List<Move> {
    if is_permutation(order, moves) and is_in_time_order(order) and can_follow(cartons, order) {
      can_follow(cartons, moves)
        and every carton in cartons { last_pallet(carton, moves) == last_pallet(carton, order) }
    }
  }
}

pub spec fn is_in_time_order(moves: [Move]) -> Bool {
  every at, move in moves {
    every earlier in 0..at { moves[earlier].at <= move.at }
  }
}

// The pallet that the carton's last move put it on, or else the one that it came on.
pub spec fn last_pallet(carton: Carton, moves: [Move]) -> Text {
  last = moves.last() else return carton.pallet
  if last.carton == carton.id { last.to } else { last_pallet(carton, moves[..moves.size - 1]) }
}

fn Dock.apply_move(edit self, move: Move) {
  claim succeeds
    == ((old @cartons).get(move.carton) is some(carton)
      and carton.exists_at(move.at)
      and carton.pallet == move.from)

  edit carton = @cartons.get(move.carton) else fail refusal.unknown_carton(move.carton, move.source)
  carton.check_exists(move.at, move.source)
  if carton.pallet != move.from {
    message = "carton {carton.id} was on pallet {carton.pallet} at that time, not on {move.from}"
    fail Refusal { source: move.source, message }
  }

  carton.pallet = move.to
}
