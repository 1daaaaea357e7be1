import ./samples { bolts }

fn pair(lot: Size, line: Size, pieces: Pieces) -> Pair { Pair { lot, line, pieces } }

test "lots fill lines in order, and either may be split" {
  var lots: List<Goods> = [bolts(4), bolts(9)], lines: List<Goods> = [bolts(6), bolts(0), bolts(5)]
  expect pair_off(edit lots, edit lines, :same_origin)
    == [pair(0, 0, 4), pair(1, 0, 2), pair(1, 2, 5)]
  expect lots == [bolts(0), bolts(2)] and lines == [bolts(0), bolts(0), bolts(0)]
}

test "another origin is paired only on request" {
  var lots: List<Goods> = [bolts(4, "CN")], lines: List<Goods> = [bolts(6, "MX")]
  expect pair_off(edit lots, edit lines, :same_origin).is_empty()
  expect pair_off(edit lots, edit lines, :any_origin) == [pair(0, 0, 4)]
}

test "another invoice or SKU is never paired" {
  var lots: List<Goods> = [Goods { ..bolts(4), invoice: "I2" }, Goods { ..bolts(4), sku: "NUT" }]
  var lines: List<Goods> = [bolts(6)]
  expect pair_off(edit lots, edit lines, each(Strictness.all)).is_empty()
}
