// The lemmas that paperwork.stet's claims need.
part of paperwork

// Reordering the documents only reorders what's on them.
proof fn reordered<T: Exact>(now: [Document], before: [Document], entries: fn(Document) -> [T]) {
  require is_permutation(now, before)
  claim is_permutation(now.flat_map(entries), before.flat_map(entries))

  on_now = now.flat_map(entries)
  on_before = before.flat_map(entries)
  prove every entry in on_now + on_before {
    on_now.count_of(entry) == on_before.count_of(entry)
  } by {
    counts_add_up(now, entries, entry)     // The count is a sum over the documents.
    counts_add_up(before, entries, entry)  // So was the count before.

    // A sum doesn't depend on their order.
    permutation_sum(now, before, document => entries(document).count_of(entry))
  }
}

proof fn counts_add_up<T: Exact>(documents: [Document], entries: fn(Document) -> [T], entry: T) {
  claim documents.flat_map(entries).count_of(entry)
    == documents.sum(document => entries(document).count_of(entry))
}

// Whether documents are accepted doesn't depend on their order.
proof fn judged_alike(now: [Document], before: [Document]) {
  require is_permutation(now, before)
  claim has_unique_names(now) == has_unique_names(before)

  reordered(now, before, pallets_on)
}

// Trailer lists with different names are for different trailers.
proof fn trailers_differ(documents: [Document]) {
  claim if documents.all(document => document.is_well_named())
      and documents.all_distinct(document => (document.kind, document.id)) {
    documents.flat_map(trailers_on).all_distinct(trailer => trailer.id)
  }

  if documents.size > 0 { trailers_differ(documents[..documents.size - 1]) }
}
