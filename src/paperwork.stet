// Gathers a run's documents, in an order that doesn't depend on how the files were named.
import ./dock { Move }
import ./documents { Document, InvoiceLine, Notice, Pallet }
import ./freight { Carton, pieces_in }
import ./holding { Hold }
import ./loading { Trailer }
import ./pack_sizes { PackSizes }
import ./refusal { Refusal, Source }
import ./ties
import ./transfer { Transfer }

part proofs/paperwork

// The moves are in the order that they were made, and new cartons follow the received ones, by id.
// All else is in the order of the documents' ids, and then as each document has it.
pub data Paperwork {
  pallets: List<Text> = [],             // those on the shipping notices, even with no cartons
  sizes: Map<Text, PackSizes> = Map(),  // by shipping notice
  cartons: List<Carton> = [],
  lines: List<InvoiceLine> = [],
  moves: List<Move> = [],
  transfers: List<Transfer> = [],
  holds: List<Hold> = [],
  trailers: List<Trailer> = [],
}

// Whether a shipping notice, a move or a new carton names the pallet.
pub spec fn Paperwork.names_pallet(self, id: Text) -> Bool {
  @pallets.has(id)
    or @moves.any(move => move.from == id or move.to == id)
    or @cartons.any(carton => carton.pallet == id)
}

pub fn Paperwork.gather(take documents: List<Document>) -> Paperwork {
  // Documents are refused just when a name is repeated, or there are too many pieces to count.
  claim succeeds
    == (has_unique_names(old documents)
      and pieces_in((old documents).flat_map(cartons_on)) <= Int.max_value())

  // Nothing on a document is dropped or repeated, and nothing is added.
  claim if succeeds {
    is_permutation(result.pallets, (old documents).flat_map(pallet_ids_on))
  }

  claim if succeeds {
    is_permutation(result.cartons, (old documents).flat_map(cartons_on))
  }

  claim if succeeds {
    is_permutation(result.lines, (old documents).flat_map(lines_on))
  }

  claim if succeeds {
    is_permutation(result.trailers, (old documents).flat_map(trailers_on))
  }

  claim if succeeds {
    is_permutation(result.moves, (old documents).flat_map(moves_on))
  }

  claim if succeeds {
    is_permutation(result.transfers, (old documents).flat_map(transfers_on))
  }

  claim if succeeds {
    is_permutation(result.holds, (old documents).flat_map(holds_on))
  }

  claim if succeeds and (old documents).all(document => document.is_well_named()) {
    are_sizes_on(result.sizes, old documents)
  }

  // No trailer has two lists.
  claim if succeeds and (old documents).all(document => document.is_well_named()) {
    result.trailers.all_distinct(trailer => trailer.id)
  }

  // No move comes before one that was made earlier.
  claim if succeeds {
    every at in 1..result.moves.size { result.moves[at - 1].at <= result.moves[at].at }
  }

  // **No other order of the moves that have the same time would give another answer.**
  claim if succeeds and result.cartons.all_distinct(carton => carton.id) {
    dock.stands_for_every_order(result.cartons, result.moves)
  }

  documents.sort_by(document => document.id[..])
  proof reordered(documents, old documents, pallet_ids_on)
  proof reordered(documents, old documents, cartons_on)
  proof reordered(documents, old documents, lines_on)
  proof reordered(documents, old documents, trailers_on)
  proof reordered(documents, old documents, moves_on)
  proof reordered(documents, old documents, transfers_on)
  proof reordered(documents, old documents, holds_on)
  proof judged_alike(documents, old documents)
  check_names(documents)
  proof trailers_differ(documents)

  var paperwork = Paperwork.joined(documents)
  paperwork.cartons.sort_by(allocation_rank)
  paperwork.moves.sort_by(move => move.at)
  paperwork.moves = ties.untangled(paperwork.cartons, paperwork.moves)
  check_total(paperwork.cartons)
  paperwork
}

// Received cartons tie, so they keep their order. They come first, since no id is blank.
fn allocation_rank(carton: Carton) -> Str {
  if carton.provenance is :new(_) { carton.id } else { "" }
}

fn Paperwork.joined(take documents: List<Document>) -> Paperwork {
  claim result.pallets == (old documents).flat_map(pallet_ids_on)
  claim result.cartons == (old documents).flat_map(cartons_on)
  claim result.lines == (old documents).flat_map(lines_on)
  claim result.trailers == (old documents).flat_map(trailers_on)
  claim result.moves == (old documents).flat_map(moves_on)
  claim result.transfers == (old documents).flat_map(transfers_on)
  claim result.holds == (old documents).flat_map(holds_on)
  claim if has_unique_notices(old documents) { are_sizes_on(result.sizes, old documents) }

  var paperwork = Paperwork {}
  for done, document in take documents {
    // The prover doesn't always find these two by itself.
    invariant paperwork.pallets == (old documents)[..done].flat_map(pallet_ids_on)
    invariant paperwork.cartons == (old documents)[..done].flat_map(cartons_on)
    invariant if has_unique_notices(old documents) {
      are_sizes_on(paperwork.sizes, (old documents)[..done])
    }

    match take document.contents {
      :notice(notice) => paperwork.add_notice(document.id, notice)
      :invoice(lines) => paperwork.lines.append(lines)
      :repacking(record) => {
        paperwork.cartons.append(record.new_cartons)
        paperwork.moves.append(record.moves)
        paperwork.transfers.append(record.transfers)
        paperwork.holds.append(record.holds)
      }
      :trailer(trailer) => paperwork.trailers.push(trailer)
    }
  }

  paperwork
}

fn Paperwork.add_notice(edit self, id: Str, take notice: Notice) {
  claim @pallets == old @pallets + (old notice).pallets.map(pallet => pallet.id)
  claim @cartons == old @cartons + (old notice).pallets.flat_map(pallet => pallet.cartons)

  @sizes[id] = notice.sizes
  for pallet in take notice.pallets {
    @pallets.push(pallet.id)
    @cartons.append(pallet.cartons)
  }
}

spec fn pallets_on(document: Document) -> [Pallet] {
  if document.contents is :notice(notice) { notice.pallets } else { [] }
}

spec fn pallet_ids_on(document: Document) -> [Text] {
  pallets_on(document).map(pallet => pallet.id)
}

// Whether each notice's sizes are under its id, and there are no others.
spec fn are_sizes_on(sizes: Map<Text, PackSizes>, documents: [Document]) -> Bool {
  (every document in documents {
    if document.contents is :notice(notice) {
      sizes.get(document.id) is some(kept) and identical(kept, notice.sizes)
    }
  })
    and every id, _ in sizes {
      documents.any(document => document.id == id and document.contents is :notice(_))
    }
}

spec fn has_unique_notices(documents: [Document]) -> Bool {
  documents.all(document => document.is_well_named())
    and documents.all_distinct(document => (document.kind, document.id))
}

spec fn cartons_on(document: Document) -> [Carton] {
  match document.contents {
    :notice(notice) => notice.pallets.flat_map(pallet => pallet.cartons)
    :repacking(record) => record.new_cartons
    :invoice(_) | :trailer(_) => []
  }
}

spec fn lines_on(document: Document) -> [InvoiceLine] {
  if document.contents is :invoice(lines) { lines } else { [] }
}

spec fn trailers_on(document: Document) -> [Trailer] {
  if document.contents is :trailer(trailer) { [trailer] } else { [] }
}

spec fn moves_on(document: Document) -> [Move] {
  if document.contents is :repacking(record) { record.moves } else { [] }
}

spec fn transfers_on(document: Document) -> [Transfer] {
  if document.contents is :repacking(record) { record.transfers } else { [] }
}

spec fn holds_on(document: Document) -> [Hold] {
  if document.contents is :repacking(record) { record.holds } else { [] }
}

spec fn has_unique_names(documents: [Document]) -> Bool {
  documents.all_distinct(document => (document.kind, document.id))
    and documents.flat_map(pallets_on).all_distinct(pallet => pallet.id)
    and every document in documents { lines_on(document).all_distinct(line => line.number) }
}

fn check_names(documents: [Document]) {
  claim succeeds == has_unique_names(documents)

  var document_names = Names {}, pallet_names = Names {}
  for done, document in documents {
    invariant document_names.seen.keys() == documents[..done].map(each => (each.kind, each.id))

    // A pallet that's repeated so far is repeated among all the documents.
    spec earlier = documents[..done].flat_map(pallets_on)
    prove documents[..done + 1].flat_map(pallets_on) == earlier + pallets_on(document)
    prove (earlier + pallets_on(document)).is_prefix_of(documents.flat_map(pallets_on))
    document_names.add(document.kind, document.id, document.source)
    match document.contents {
      :notice(notice) => for at, pallet in notice.pallets {
        invariant pallet_names.are_of(earlier + notice.pallets[..at])
        invariant (earlier + notice.pallets[..at]).all_distinct(each => each.id)

        pallet_names.add("pallet", pallet.id, pallet.source)
      }
      :invoice(lines) => check_numbers(lines)
      :repacking(_) | :trailer(_) => {}
    }
  }
}

fn check_numbers(lines: [InvoiceLine]) {
  claim succeeds == lines.all_distinct(line => line.number)

  var numbers = Names {}
  for done, line in lines {
    invariant every number: Text {
      numbers.seen.has(("line", number)) == lines[..done].any(each => each.number == number)
    }

    numbers.add("line", line.number, line.source)
  }
}

// Where each thing that may appear only once was seen, by its kind and id.
type Names { seen: Map<(Text, Text), Source> = Map() }

fn Names.add(edit self, kind: Str, id: Str, source: Source) {
  if @seen.get((kind, id)) is some(first) { fail refusal.repeated("{kind} {id}", first, source) }
  @seen[(kind, id)] = source
}

spec fn Names.are_of(self, pallets: [Pallet]) -> Bool {
  every id: Text {
    @seen.has(("pallet", id)) == pallets.any(pallet => pallet.id == id)
  }
}

// Every total that's printed later is a part of this one, so none of them can overflow.
fn check_total(cartons: [Carton]) {
  claim succeeds == (pieces_in(cartons) <= Int.max_value())

  var total = 0
  for carton in cartons {
    for goods in carton.items {
      total = total.checked_add(goods.pieces)
        else fail Refusal { source: carton.source, message: "that's too many pieces to count" }
    }
  }
}
