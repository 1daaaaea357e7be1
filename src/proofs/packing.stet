// The lemmas that packing.stet's claims need.
part of packing

// If each lot's shares add up to it, so do those of any choice among the first `count` lots.
proof fn shares_add_up(lots: [Lot], shares: [Share], count: Int, area: Area, article: Article) {
  require 0 <= count <= lots.size
  require every at, lot in lots { lot.goods.pieces == pieces_from(shares, at) }
  claim pieces_in_lots(lots[..count], area, article) == shares.sum(share => {
    if share.lot < count and lots[share.lot].is_of(area, article) { share.pieces } else { 0 }
  })

  if count > 0 { shares_add_up(lots, shares, count - 1, area, article) }
}

// Whichever headings are chosen, their groups hold as many pieces as the parts that have them.
proof fn groups_add_up(
  parts: [Part],
  groups: Map<Heading, List<Part>>,
  is_chosen: fn(Heading) -> Bool,
) {
  require every part in parts { groups.has(heading_of(part)) }
  require every heading, group in groups {
    identical(group, parts.filter(part => heading_of(part) == heading))
  }

  claim groups.entry_list()
      .sum(group => if is_chosen(group.key) { group.value.sum(part => part.pieces) } else { 0 })
    == parts.sum(part => if is_chosen(heading_of(part)) { part.pieces } else { 0 })

  sum_by_groups(parts, heading_of, groups, part => if is_chosen(heading_of(part)) {
    part.pieces
  } else {
    0
  })

  prove every group in groups.entry_list() {
    group.value.sum(part => if is_chosen(heading_of(part)) { part.pieces } else { 0 })
      == if is_chosen(group.key) { group.value.sum(part => part.pieces) } else { 0 }
  }
}
