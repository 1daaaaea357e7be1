#!/bin/sh
# Runs the built program, $PROGRAM, on 100,000 holds, and twice as many pallets. Any step that
# compared each hold with every other hold, carton or listed pallet would take minutes.
set -eu
. "$(dirname "$0")/helpers.sh"
n=${HOLDS:-100000}  # a multiple of 10, but not of 7,919

# The pallets H0, H1 and so on are held, in a scattered order, but every tenth hold is mistyped. The
# trailer takes S0, S1 and so on.
awk -v n="$n" '
  function pallet(id) {
    printf "<pallet id=\"%s\"><carton id=\"%s\">", id, id > "notice.xml"
    print "<item sku=\"S\" quantity=\"1\" unit=\"piece\" origin=\"MX\"/></carton></pallet>" \
      > "notice.xml"
  }
  BEGIN {
    print "<shipping-notice id=\"N\" invoice=\"I\">" > "notice.xml"
    print "<trailer id=\"T\">" > "trailer.xml"
    print "<repacking id=\"R\">"
    for (i = 0; i < n; i++) {
      pallet("H" i)
      pallet("S" i)
      printf "<pallet id=\"S%d\"/>\n", i > "trailer.xml"
      printf "<hold pallet=\"%s%d\" reason=\"exam\"/>\n", i % 10 ? "H" : "h", i * 7919 % n
    }
    print "</repacking>"
    print "</trailer>" > "trailer.xml"
    print "</shipping-notice>" > "notice.xml"
  }' > holds.xml

line="<line number='1' sku='S' quantity='$((n * 2))' unit='piece' origin='MX'/>"
echo "<invoice id='I'>$line</invoice>" > invoice.xml

# Takes what a second record has.
write_more() { echo "<repacking id='S'>$1</repacking>" > more.xml; }

write_more ''
run_on_all 1
expect_lines $((n - n / 10)) '^Held: pallet H.* 1 carton, 1 piece, including 1 invoiced piece (exam)$'
expect_lines $((n / 10)) '^Held: pallet h.* 0 cartons, 0 pieces (exam)$'
expect_lines $((n / 10)) '^LEFT AT THE DOCK: pallet H[0-9]*0 '
expect_lines $((n / 10)) '^LEFT AT THE DOCK'
expect_lines $((n / 10)) '^UNKNOWN HOLD: pallet h'
expect_lines $((n / 10)) '^UNKNOWN HOLD'
awk '/^Held/ { print $3 }' printed | LC_ALL=C sort -cu

write_more "<hold pallet='h0' reason='exam'/>"
run_on_all 2
expect_lines 1 'more.xml:1: a hold on pallet h0 already appears at .*holds.xml:2$' errors

write_more "<hold pallet='S$((n - 1))' reason='exam'/>"
run_on_all 2
expect_lines 1 "more.xml:1: pallet S$((n - 1)) is held, but trailer T lists it" errors

# Every hold is mistyped.
sed 's/pallet="H/pallet="h/' holds.xml > mistyped
mv mistyped holds.xml
write_more ''
run_on_all 1
expect_lines "$n" '^UNKNOWN HOLD: pallet h'
awk '/^UNKNOWN HOLD/ { print $4 }' printed | LC_ALL=C sort -cu
