// The lemmas that matching.stet's claims need.
part of matching

// If no two loads share a place, what's in a load's place is just what's in that load.
proof fn loads_are_apart(loads: [Load]) {
  require loads.all_distinct(load => load.place)
  claim every load in loads {
    every article: Article {
      pieces_loaded(loads, :only(load.place), article) == pieces_held(load.cartons, article)
    }
  }
}

// Unless some of an article is flagged, all that arrived is allocated. If some is, its lines are
// full.
proof fn all_is_matched(lines: [PackingLine], billed: [InvoiceLine], article: Article) {
  require billed.size <= Size.largest()
  require every line in lines { is_truthful(line.heading, billed) }
  require every at, each in billed { pieces_marked(lines, :invoiced(at)) <= each.goods.pieces }
  require every line in lines { is_flagged_only_if_full(line.heading, lines, billed) }
  claim pieces_allocated(lines, article)
    == min(pieces_listed(lines, :everywhere, article), pieces_billed(billed, article))

  fills_add_up(lines, billed, billed.size, article)
  if lines.first_where(
    line => line.heading.is_of(:everywhere, article) and line.heading.outcome is not :invoiced(_)
  ) is some(flagged) {
    prove is_flagged_only_if_full(flagged.heading, lines, billed)  // Its invoice lines are full,
    prove pieces_allocated(lines, article) == pieces_billed(billed, article)  // so none is short.
  } else {
    // None is flagged, so all that arrived is allocated.
    prove pieces_allocated(lines, article) == pieces_listed(lines, :everywhere, article)
  }
}

// An article's lines take no more between them than they're for, and just that if each is full.
proof fn fills_add_up(lines: [PackingLine], billed: [InvoiceLine], count: Size, article: Article) {
  require count <= billed.size
  require every at in 0..count {
    pieces_marked(lines, :invoiced(at)) <= billed[at].goods.pieces
  }

  spec filled =
    lines.sum(line => if fills(line.heading, billed, count, article) { line.pieces } else { 0 })
  claim filled <= pieces_billed(billed[..count], article)
  claim if every at in 0..count {
    if billed[at].goods.is_of(article) {
      pieces_marked(lines, :invoiced(at)) == billed[at].goods.pieces
    }
  } {
    filled == pieces_billed(billed[..count], article)
  }

  if count > 0 {
    last = count - 1
    fills_add_up(lines, billed, last, article)
  }
}

// Whether goods are allocated to one of the first `count` invoice lines, and it's for the article.
spec fn fills(heading: Heading, billed: [InvoiceLine], count: Int, article: Article) -> Bool {
  heading.outcome is :invoiced(at)
    and at < count
    and billed.get(at) is some(line)
    and line.goods.is_of(article)
}
