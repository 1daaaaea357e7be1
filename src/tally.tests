import ./samples { bolts }

test "items are merged, and sorted by invoice, SKU and origin" {
  axles = Goods { ..bolts(1, "US"), sku: "AXLE" }
  later = Goods { ..axles, invoice: "I2" }
  expect Tally.of([later, bolts(2), bolts(4, "CN"), axles, bolts(3)]).items()
    == [axles, bolts(4, "CN"), bolts(5), later]
}

test "an article that has run out has no item" {
  var tally = Tally.of([bolts(2)])
  tally.add(bolts(2).article(), -2)
  expect tally.items().is_empty()
}

test "just the articles whose counts end other than they began are recounted" {
  items = [bolts(1), bolts(5, "US"), bolts(2)]
  var tally = Tally.of(items)
  tally.add(bolts(0).article(), -3)
  tally.add(bolts(0, "CN").article(), 4)
  for change in [-5, 5] { tally.add(bolts(0, "US").article(), change) }
  expect tally.recounts(items) == [
    Recount { article: bolts(0, "CN").article(), was: 0, now: 4 },
    Recount { article: bolts(0).article(), was: 3, now: 0 },
  ]
}

test "goods are held under just the invoices that have pieces left" {
  var tally = Tally.of([bolts(2), Goods { ..bolts(3), invoice: "I2" }, bolts(1, "CN")])
  expect tally.held_under("BOLT", "MX") == :several_invoices
  expect tally.held_under("BOLT", "CN") == :one_invoice("I1")
  expect tally.held_under("BOLT", "US") == :no_invoice

  tally.add(bolts(2).article(), -2)
  tally.add(bolts(1, "CN").article(), -1)
  expect tally.held_under("BOLT", "MX") == :one_invoice("I2")
  expect tally.held_under("BOLT", "CN") == :no_invoice
}

test "a count can leave an Int's range and come back" {
  most = each(Int.max_value(), -Int.max_value())
  var tally = Tally.of([bolts(5)])
  for change in [most, most, -most, -most] { tally.add(bolts(5).article(), change) }
  expect tally.items() == [bolts(5)]
}
