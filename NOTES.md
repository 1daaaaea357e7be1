# Notes

## Open questions
None.

## Rules that must always hold
1. Every carton, received or new, ends up on exactly one trailer, or remains at the dock.
2. Repacking never changes the number of pieces of any article. Each carton ends with what it began
   with, plus what was put in, less what was taken out.
3. Goods with different declared countries of origin are never combined on one line, whether of an
   invoice or of a packing list.
4. No piece is lost or counted twice. Each one received is allocated or flagged, and each one
   invoiced is filled or flagged.
5. Nothing is flagged that could have been matched.
6. A run leaves a whole set of packing lists or none, and never mixes its lists with another run's.
7. "Nothing is flagged." and exit code 0 mean that every carton and every received piece is on a
   trailer, that no hold is on an unknown pallet, and that no transfer is repeated.
8. Neither a run's acceptance nor any list depends on what the repacking records are called, so long
   as their ids differ, or on the order in which their moves, transfers, new cartons and holds are
   written.
9. A held pallet is never on a trailer's packing list. An accepted hold changes no packing list, and
   never hides a shortage, a surplus or an origin mismatch.
10. No list is saved from records that contradict each other, as when a transfer's unit contradicts
    its `from` carton's notice. At a border, a list that's built on a guess is worse than none.

## Other rules
### XML and values
- XML may be in UTF-8, US-ASCII or ISO-8859-1. A UTF-8 byte-order mark overrides a declaration of
  either of the others. A file is read as UTF-8 if its declaration is too damaged to name an encoding.
- An element's namespace is ignored, and so are the schema hints xsi:schemaLocation,
  xsi:noNamespaceSchemaLocation, xsi:type and xsi:nil. Any other attribute from a namespace that
  isn't its element's is refused.
- A DOCTYPE, text between tags, and an XML declaration that doesn't come first are refused.
- As in XML's standard, a CR by itself is a line break, both in a value and when lines are counted.
- Ids, SKUs and units are compared and sorted as exact text, without the spaces around them. They
  can't be blank or have control characters. Those that only look alike are different, as when they
  differ in case, in how an accent is encoded, or by a zero-width space. An id of only invisible
  characters prints as a blank.
- An origin is any two letters, in either case. It isn't checked against a list of countries.
- Times are read to the microsecond. Any further digits are ignored, so they can't order two moves
  or transfers.
- A carton may be empty, and is still listed. An invoice line may be for 0, but an item may not.
- A quantity in pieces, and the total of all that's received, can be at most 2^63 - 1. The transfers
  at an instant may add up to more.
- These are refused if they appear twice: a document's id within its kind, a carton or a pallet among
  all the notices, a pallet among all the trailer lists, a line's number within its invoice, and a
  pack's SKU and unit within its document.

### Repacking
- A move that's scanned twice is refused, unless both scans fit an order. They do if another move
  takes the carton back in between, or if the move is from a pallet to that same pallet.
- A transfer without an invoice goes by the invoices under which its carton has at least one piece
  left. Pieces that arrive at the same instant don't count, so passing those on takes an `invoice`.
- A transfer's unit is compared with the notice that its `from` carton arrived on, even if that carton
  had none of the SKU, or got those pieces from another.
- Transfers that cancel out give no "Repacked" line, but their cartons' rows are merged and sorted,
  and any repeats among them are flagged.
- Sets of repeated transfers that differ only in their instant or invoice each get a flag, though the
  flags read the same.

### Allocation
- Goods are allocated trailer by trailer, in the order of the trailers' ids, and then at the dock.
  Within each, received cartons go by notice id and then as written, and new ones follow by id. So a
  surplus or a mismatch falls on the last goods. An invoice's lines are filled as written.
- Goods whose invoice wasn't given are a surplus. An invoice with no goods is all shortages.

### Which fault a refusal reports
Only the first reason for refusing a run is reported, with its file and line. Below, "first" and
"later" go by record id and then as written, unless the line says otherwise.
- Units are checked before any other rule for transfers or moves, and the first that's wrong is
  reported.
- A move or a transfer that names a carton that's neither received nor new is refused, with the
  message that the carton is on no shipping notice.
- A new carton with a received carton's id is refused at the `<new-carton>`.
- If a carton would go below 0, the refusal gives all that it lacks of that article at that instant,
  at the first transfer that takes any.
- If one carton's moves at an instant fit no order, the refusal names one of them, which may not be
  the one that's mistaken. If that's so of several cartons, it's about the one with the earliest
  move, and of those, the first.
- A pallet that's listed twice is refused at the line where the trailer list starts.
- Holds are checked after all else. A pallet that's held twice is refused at the later hold. That
  comes before any held pallet that a trailer lists, of which the first is reported, by trailer id
  and then as listed.

### The output folder
- In a list's file name, the trailer's id is percent-encoded. If the name would then have more than
  255 bytes, the trailer list is refused.
- The output folder is put in place whole, so it can't be `.` or a link. Its parent has to exist. An
  empty folder has to be the user's own, and is replaced: it loses its group and any ACL, and the
  umask applies to its permissions. To share lists, name a new folder inside a shared one.
- A run that's killed may leave .partial-tree-of-FOLDER beside the folder. The next save removes it.
