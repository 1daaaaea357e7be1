#!/bin/sh
# Runs the built program, $PROGRAM, on 100,000 transfers in several shapes. In each of them, some
# step would take minutes if it were quadratic.
set -eu
. "$(dirname "$0")/helpers.sh"
n=${TRANSFERS:-100000}  # even

echo '<trailer id="T"><pallet id="P"/></trailer>' > trailer.xml

# Takes awk code to run for each i below n. That code puts items in the carton C, gives the size of a
# box on the notice and on the record, starts cartons, and transfers pieces at so many microseconds
# past the hour.
write_transfers() {
  shape=$1
  awk -v n="$n" '
    function goods(sku, quantity, invoice, unit) {
      return "sku=\"" sku "\" quantity=\"" quantity "\" unit=\"" (unit == "" ? "piece" : unit) \
        "\" origin=\"MX\"" (invoice == "" ? "" : " invoice=\"" invoice "\"")
    }
    function pack(sku, size) {
      return "<pack sku=\"" sku "\" unit=\"box\" contains=\"" size "\" of=\"piece\"/>"
    }
    function box(sku, on_notice, on_record) { boxes[sku] = on_notice; print pack(sku, on_record) }
    function at(time) { return sprintf("at=\"2027-01-07T14:00:00.%06dZ\"", time) }
    function item(held) { print "<item " held "/>" > "notice.xml" }
    function start(id) { print "<new-carton " at(0) " id=\"" id "\" pallet=\"P\"/>" }
    function transfer(time, from, to, taken) {
      print "<transfer " at(time) " from=\"" from "\" to=\"" to "\" " taken "/>"
    }
    BEGIN {
      print "<shipping-notice id=\"N\" invoice=\"I\">" > "notice.xml"
      print "<pallet id=\"P\"><carton id=\"D\"/><carton id=\"C\">" > "notice.xml"
      print "<repacking id=\"R\">"
      for (i = 0; i < n; i++) { '"$shape"' }
      print "</repacking>"
      print "</carton></pallet>" > "notice.xml"
      for (sku in boxes) print pack(sku, boxes[sku]) > "notice.xml"
      print "</shipping-notice>" > "notice.xml"
    }' > repacking.xml
}

# Each SKU goes to a new carton of its own, at one instant.
write_transfers 'item(goods("S" i, 3)); start("X" i); transfer(0, "C", "X" i, goods("S" i, 1))'
run_on_all 1
expect_lines "$n" '^Repacked: carton C .* holds 2 pieces .*(was 3)'
expect_lines "$n" '^Repacked: carton X.* holds 1 piece .*(was 0)'

# Like items leave one at a time, and are written last first.
write_transfers 'item(goods("S", 1)); transfer(n - 1 - i, "C", "D", goods("S", 1))'
run_on_all 1
expect_lines 2 '^Repacked'
expect_lines 1 '^Repacked: carton C .* holds 0 pieces'

# One SKU passes through D under one invoice after another, which D's transfers leave out.
write_transfers 'item(goods("S", 1, "I" i))
  if (i % 2) transfer(i, "D", "C", goods("S", 1)); else transfer(i, "C", "D", goods("S", 1, "I" i))'
run_on_all 1
expect_lines 0 '^Repacked'
expect_lines "$n" '^SURPLUS: 1 piece .*carton C)'

# One piece passes through every carton at one instant.
write_transfers 'if (i == 0) item(goods("S", 1))
  start("X" i); transfer(0, i + 1 < n ? "X" (i + 1) : "C", "X" i, goods("S", 1, "I"))'
run_on_all 1
expect_lines 2 '^Repacked'
expect_lines 1 '^Repacked: carton X0 .* holds 1 piece'

# Every transfer is the same.
write_transfers 'item(goods("S", 1)); transfer(0, "C", "D", goods("S", 1))'
run_on_all 1
expect_lines 1 '^REPEATED TRANSFER'
tr -d , < printed | grep -q "^REPEATED TRANSFER: 1 piece .* counted $n times$"

# Every transfer is given twice, far apart.
write_transfers 'item(goods("S" i % (n / 2), 1)); transfer(0, "C", "D", goods("S" i % (n / 2), 1))'
run_on_all 1
expect_lines $((n / 2)) '^REPEATED TRANSFER: 1 piece .* counted 2 times$'
grep '^REPEATED TRANSFER' printed | LC_ALL=C sort -cu

# Each SKU leaves in a box of its own, and the last one has another size on the record.
write_transfers 'box("S" i, 3, i + 1 < n ? 3 : 2)
  item(goods("S" i, 3)); transfer(0, "C", "D", goods("S" i, 1, "I", "box"))'
run_on_all 2
expect_lines 1 \
  "repacking.xml:$((2 * n + 1)): a box of S$((n - 1)) is 2 pieces here, but 3 pieces " errors

# The largest quantity goes out many times, and all but one piece comes back.
write_transfers 'if (i < n / 2) transfer(0, "C", "D", goods("S", "9223372036854775807", "I"))
  else transfer(0, "D", "C", goods("S", "922337203685477580" (i + 1 < n ? 7 : 6), "I"))'
run_on_all 2
expect_lines 1 'repacking.xml:2: carton C lacks 1 piece of S ' errors
