# Reviews

## 2027-01-08, at 95ef10f (after holds)
**No bug was found.**

### What was tried, on the built program
- The 24 given cases, and 5,000 random sets of paperwork against a separate model. They had holds,
  tied moves, new cartons, transfers, packs, time zones and slips, and about 1,000 were refused. The
  exit codes, the reports and every list agreed.
- Odd reasons, ids, quantities, times, encodings and namespaces. Holds that were repeated, nested,
  commented out, or on a listed pallet. Files that were empty, cut short, joined or given twice.
- Input through links and pipes, a used output folder, three runs at once into one folder, and a kill
  during the save. The folder was always whole or absent.
- 100,000 holds, alone and with as many cartons, moves, transfers or records, or 10,000 trailers.
  These took at most 7 s, or 13 s when every reason was 128 character references. A million holds
  alone took 7 s.

### For the owner to decide
None of these breaks a written rule, but each could hurt. The worst come first.

1. **A mistyped hold lets its pallet leave with an all-clear.** A trailer lists pallet H, and the
   record has `<hold pallet="h" reason="customs exam"/>`. H is put on the packing list, and the run
   ends with "Nothing is flagged." and exit code 0. The only sign is the line "Held: pallet h stays at
   the dock with 0 cartons, 0 pieces". It's the same if the hold gives a carton's id, or H with a
   zero-width space, which prints just like H. Should a hold be flagged if its pallet is on no notice
   and in no move or new carton?
2. **Goods can leave a held pallet, or stray onto one, with no flag of their own.** Hold H for a
   customs exam, and move its only carton to a listed pallet: the carton ships, with exit code 0. The
   ticket asks for that. The other way, a move whose `to` is H by mistake only raises the counts in
   the Held line, and the report ends with "nothing else needs attention". Is that enough?
3. **A run that's fine but for its held cartons exits with 1,** and has an ON HOLD flag that the ticket
   doesn't mention. So a script can't tell it from a run with a forgotten pallet. This is the open
   question in NOTES.md.
4. **A transfer that's scanned twice gives wrong lists with exit code 0.** C1 has 5 pieces, and two
   records each have the same transfer of 2 to C2. C1 is listed with 1 piece, where it holds 3. The
   "Repacked" lines show the wrong counts too. Should identical transfers at one instant be flagged?
5. **A reason that's wrapped over two lines, or has a tab, stops the whole run,** with "reason has a
   control character". XML's standard reads a typed line break or tab in an attribute as a space, so
   other tools see nothing wrong with the file. Reasons are the first free text in these formats.
   Should these be read as spaces?
6. **A time without seconds stops the run,** as `at="2027-01-07T08:10Z"` does, though README.md says
   that an instant "is a whole minute if the scanner gives no seconds". Such a scanner has to write
   `:00`. Do yours?
7. **A shared, empty output folder stops being shared.** One with mode 2770 and a group of its own
   came back as 750, in the user's group, with no warning. NOTES.md gives a way around that.

The other gaps that README.md and NOTES.md name behave as they say, and seem harmless: a circle of
transfers of goods that never arrived, an origin such as ZZ, an element from another namespace, and
digits beyond the microsecond.
