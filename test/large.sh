#!/bin/sh
# Runs the built program, $PROGRAM, on far more than a day's freight. Every carton is moved, and all
# of them compete for the lines of one invoice and SKU, so any quadratic step would take minutes.
set -eu
. "$(dirname "$0")/helpers.sh"
cartons=${CARTONS:-100000}  # a multiple of 1,000

# Each pallet has 50 cartons of 10 bolts, and every tenth carton is from another country.
awk -v n="$cartons" 'BEGIN {
  print "<shipping-notice id=\"N\" invoice=\"I\">"
  print "<pack sku=\"BOLT\" unit=\"box\" contains=\"10\" of=\"piece\"/>"
  for (c = 0; c < n; c++) {
    if (c % 50 == 0) printf "<pallet id=\"IN%d\">\n", c / 50
    printf "<carton id=\"C%d\"><item sku=\"BOLT\" quantity=\"1\" unit=\"box\"", c
    printf " origin=\"%s\"/></carton>\n", c % 10 ? "MX" : "CN"
    if (c % 50 == 49) print "</pallet>"
  }
  print "</shipping-notice>"
}' > notice.xml

awk -v n="$cartons" 'BEGIN {
  print "<invoice id=\"I\">"
  for (l = 0; l < n; l++)
    printf "<line number=\"%d\" sku=\"BOLT\" quantity=\"10\" unit=\"piece\" origin=\"MX\"/>\n", l
  print "</invoice>"
}' > invoice.xml

# The cartons are dealt onto 1,000 new pallets, and 40 trailers take 20 of those each.
awk -v n="$cartons" 'BEGIN {
  print "<repacking id=\"R\">"
  for (c = 0; c < n; c++) {
    printf "<move at=\"2027-01-07T08:%02d:00Z\" carton=\"C%d\"", c % 60, c
    printf " from=\"IN%d\" to=\"OUT%d\"/>\n", c / 50, c % 1000
  }
  print "</repacking>"
  for (t = 0; t < 40; t++) {
    file = "trailer" t ".xml"
    printf "<trailer id=\"T%d\">\n", t > file
    for (p = 0; p < 20; p++) printf "<pallet id=\"OUT%d\"/>\n", t * 20 + p > file
    print "</trailer>" > file
    close(file)
  }
}' > repacking.xml

run_on_all 1
cat lists/trailer-*.txt lists/dock.txt > all
expect_lines "$cartons" '^OUT' all
expect_count 'different cartons' "$cartons" "$(awk '/^OUT/ { print $2 }' all | sort -u | wc -l)"
expect_lines $((cartons / 5)) '^OUT' lists/dock.txt
expect_count pieces $((cartons * 10)) "$(awk '/^I / { total += $5 } END { printf "%d", total }' all)"
expect_lines $((cartons / 10)) '^ORIGIN MISMATCH'
expect_lines 200 '^LEFT AT THE DOCK'
for flag in SHORTAGE SURPLUS EMPTY; do expect_lines 0 "^$flag"; done
