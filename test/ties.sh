#!/bin/sh
# Runs the built program, $PROGRAM, on 100,000 moves of one carton at one instant. A search of their
# orders would never end, and a quadratic step would take minutes.
set -eu
. "$(dirname "$0")/helpers.sh"

cat > notice.xml <<'XML'
<shipping-notice id="N" invoice="I"><pallet id="P0"><carton id="C"/></pallet></shipping-notice>
XML
echo '<trailer id="T"><pallet id="OUT"/></trailer>' > trailer.xml

# Takes awk code that writes the moves.
write_moves() {
  shape=$1
  awk -v n=100000 '
    function move(from, to) {
      printf "<move at=\"2027-01-07T14:00:00Z\" carton=\"C\" from=\"%s\" to=\"%s\"/>\n", from, to
    }
    BEGIN { print "<repacking id=\"R\">"; '"$shape"'; print "</repacking>" }' > moves.xml
}

expect_accepted() {
  write_moves "$1"
  run_on_all 0
  expect_lines 1 '^Trailer T: 1 pallet, 1 carton, 0 pieces$'
}

expect_refused() {
  write_moves "$1"
  run_on_all 2
  expect_lines 1 'moves.xml:[0-9]*: carton C was on pallet .* at that time, not on ' errors
}

scattered='for (i = 0; i < n; i++) {
  p = i * 7919 % n
  move("P" p, p + 1 < n ? "P" (p + 1) : "OUT")
}'
round_trips='for (i = 1; i <= n / 2; i++) { move("P" i, "P0"); move("P0", "P" i) }'
leave='move("P0", "OUT")'

expect_accepted "$scattered"
expect_accepted "$leave; $round_trips"
expect_accepted "$round_trips; $leave"
expect_refused "$scattered; move(\"P500\", \"P501\")"
expect_refused "$round_trips; $leave; move(\"X\", \"Y\"); move(\"Y\", \"X\")"
expect_refused "for (i = 0; i < n; i++) $leave"
