// The lemma that tally.stet's claims need.
part of tally

// If no two items share an article, each has all of its article's pieces.
proof fn one_item_each(items: [Goods], article: Article) {
  require items.all_distinct(goods => goods.article())
  claim every goods in items {
    not goods.is_of(article) or pieces_of(items, article) == goods.pieces
  }

  claim items.any(goods => goods.is_of(article)) or pieces_of(items, article) == 0

  if items.size > 0 { one_item_each(items[..items.size - 1], article) }
}
