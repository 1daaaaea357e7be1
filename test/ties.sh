#!/bin/sh
# Runs the built program, $PROGRAM, on 100,000 moves of one carton at one instant. A search of their
# orders would never end, and a quadratic step would take minutes.
set -eu

cat > notice.xml <<'XML'
<shipping-notice id="N" invoice="I"><pallet id="P0"><carton id="C"/></pallet></shipping-notice>
XML
echo '<trailer id="T"><pallet id="OUT"/></trailer>' > trailer.xml

# Takes the exit code to expect, and awk code that writes the moves.
try() {
  awk -v n=100000 '
    function move(from, to) {
      printf "<move at=\"2027-01-07T14:00:00Z\" carton=\"C\" from=\"%s\" to=\"%s\"/>\n", from, to
    }
    BEGIN { print "<repacking id=\"R\">"; '"$2"'; print "</repacking>" }' > moves.xml

  rm -rf lists
  code=0
  timeout 60 "$PROGRAM" --out lists ./*.xml > printed 2> errors || code=$?
  [ "$code" = "$1" ] || { echo "$2: exit code $code, not $1: $(cat errors)"; exit 1; }
  if [ "$1" = 0 ]; then
    grep -qx 'Trailer T: 1 pallet, 1 carton, 0 pieces' printed
  else
    grep -q 'moves.xml:[0-9]*: carton C was on pallet .* at that time, not on ' errors
    [ ! -e lists ]
  fi
}

scattered='for (i = 0; i < n; i++) {
  p = i * 7919 % n
  move("P" p, p + 1 < n ? "P" (p + 1) : "OUT")
}'
round_trips='for (i = 1; i <= n / 2; i++) { move("P" i, "P0"); move("P0", "P" i) }'
leave='move("P0", "OUT")'

try 0 "$scattered"
try 0 "$leave; $round_trips"
try 0 "$round_trips; $leave"
try 2 "$scattered; move(\"P500\", \"P501\")"
try 2 "$round_trips; $leave; move(\"X\", \"Y\"); move(\"Y\", \"X\")"
try 2 "for (i = 0; i < n; i++) $leave"
