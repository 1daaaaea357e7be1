# Notes

## Open questions
SPEC.md is a brief, so these were decided without the owner.

- **Which XML do the partners send?** SPEC.md names no schema, so the program has its own four
  formats, which README.md gives. An unknown element or attribute is refused, since skipping one
  could lose a carton.
- **Does repacking ever open a carton?** It's taken to mean moving whole cartons between pallets.
  Every carton is on a pallet, and trailer lists name pallets.
- **Is a carton that stays at the dock a shortage?** It's taken not to be, since it did arrive. It's
  allocated to its invoice line, and shown as being at the dock.
- **Should contradictory records stop the run?** They do, as when a move takes a carton from a
  pallet that it wasn't on. A packing list that's built on a guess is worse at a border than none.

## Rules that must always hold
1. Every received carton ends up on exactly one trailer, or remains at the dock.
2. Repacking never changes the number of pieces.
3. Goods with different declared countries of origin are never combined on one line, whether of an
   invoice or of a packing list.
4. No piece is lost or counted twice. Each one received is allocated or flagged, and each one
   invoiced is filled or flagged.
5. Nothing is flagged that could have been matched.
6. A run leaves a whole set of packing lists or none, and never mixes its lists with another run's.
