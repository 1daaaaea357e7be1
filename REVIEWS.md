# Reviews

## 2027-01-08, at 95ef10f (after holds)
**No bug was found.**

### What was tried, on the built program
- The 24 given cases, and 5,000 random sets of paperwork against a separate model. They had holds,
  tied moves, new cartons, transfers, packs, time zones and slips, and about 1,000 were refused. The
  exit codes, the reports and every list agreed.
- Odd reasons, ids, quantities, times, encodings and namespaces. Holds that were repeated, nested,
  commented out, or on a listed pallet. Files that were empty, cut short, joined or given twice.
- Input through links and pipes, a used output folder, three runs at once into one folder, and a kill
  during the save. The folder was always whole or absent.
- 100,000 holds, alone and with as many cartons, moves, transfers or records, or 10,000 trailers.
  These took at most 7 s, or 13 s when every reason was 128 character references. A million holds
  alone took 7 s.

### For the owner to decide
None of these breaks a written rule, but each could hurt. The worst come first.

1. **A mistyped hold lets its pallet leave with an all-clear.** A trailer lists pallet H, and the
   record has `<hold pallet="h" reason="customs exam"/>`. H is put on the packing list, and the run
   ends with "Nothing is flagged." and exit code 0. The only sign is the line "Held: pallet h stays at
   the dock with 0 cartons, 0 pieces". It's the same if the hold gives a carton's id, or H with a
   zero-width space, which prints just like H. Should a hold be flagged if its pallet is on no notice
   and in no move or new carton?
2. **Goods can leave a held pallet, or stray onto one, with no flag of their own.** Hold H for a
   customs exam, and move its only carton to a listed pallet: the carton ships, with exit code 0. The
   ticket asks for that. The other way, a move whose `to` is H by mistake only raises the counts in
   the Held line, and the report ends with "nothing else needs attention". Is that enough?
3. **A run that's fine but for its held cartons exits with 1,** and has an ON HOLD flag that the ticket
   doesn't mention. So a script can't tell it from a run with a forgotten pallet. This is the open
   question in NOTES.md.
4. **A transfer that's scanned twice gives wrong lists with exit code 0.** C1 has 5 pieces, and two
   records each have the same transfer of 2 to C2. C1 is listed with 1 piece, where it holds 3. The
   "Repacked" lines show the wrong counts too. Should identical transfers at one instant be flagged?
5. **A reason that's wrapped over two lines, or has a tab, stops the whole run,** with "reason has a
   control character". XML's standard reads a typed line break or tab in an attribute as a space, so
   other tools see nothing wrong with the file. Reasons are the first free text in these formats.
   Should these be read as spaces?
6. **A time without seconds stops the run,** as `at="2027-01-07T08:10Z"` does, though README.md says
   that an instant "is a whole minute if the scanner gives no seconds". Such a scanner has to write
   `:00`. Do yours?
7. **A shared, empty output folder stops being shared.** One with mode 2770 and a group of its own
   came back as 750, in the user's group, with no warning. NOTES.md gives a way around that.

The other gaps that README.md and NOTES.md name behave as they say, and seem harmless: a circle of
transfers of goods that never arrived, an origin such as ZZ, an element from another namespace, and
digits beyond the microsecond.

## 2027-01-08, at fd92a5d (a second look, where the first didn't)
**No bug was found.**

### What was tried, on the released program
- 24,000 randomly edited XML files, compared with another parser, expat. None caused a crash. Some
  harmless damage is accepted, such as no space between attributes. Of the files that expat accepts,
  only those with another XML version, an unknown encoding or a tab in a value got another answer.
- Every Unicode character inside a carton's id. Each was refused or listed unchanged. Also trailer
  ids such as `..`, `a/b` and the longest allowed, and quantities of 2^63 - 1.
- 500 known chains of moves, new cartons and transfers, shuffled among records, with times spelled
  in many ways and zones, in years from 1000 to 9999. All ended as they should.
- Running it through a link or the PATH, with no environment, with closed output, and with its Go
  part missing, cut short or killed. No failure gave exit code 0 or 1. Also odd names for files and
  folders, and NOTES.md's way to share lists, which works.
- 100,000 packs, chained packs, lines for one item, empty pallets, namespaces or 250-byte ids took at
  most 11 s. 90,000 files took 15 s, and a million cartons took 28 s and 2.5 GB.
- Draft builds from before and after holds, on 100,000 pallets with no hold. They gave the same
  lists, in about the same time.

### For the owner to decide
As above, none of these breaks a written rule. The numbers go on from the first review's.

8. **Returning too much leaves the customer short, with no flag for it.** 10 pieces are invoiced and
   12 arrive. Transfer 5, where 2 were meant, to a pallet that's held for "return to supplier". The
   trailer leaves with 7, and the only flag is a SURPLUS of 2. If 10 arrive and 3 are held, the report
   says "nothing else needs attention". The ticket has held goods fill their lines, but only dock.txt
   shows that they do. Should the Held line say how many of its pieces are invoiced?
9. **A repacking record may contradict a notice's pack size.** The notice says that a box of S is 50,
   and carton C has 2 boxes. A record says that a box of S is 5, and transfers 1 box to D, on another
   trailer. The lists show 95 and 5, where a real box would leave 50 and 50, with exit code 0. Each
   document has its own packs, by design. Should a transfer be flagged if its unit has another size
   on its carton's notice?
10. **Nothing shows that a repacking record was left out.** SHIFT-2 moves a carton off a listed pallet
    that has others, and holds it for a customs exam. Omit that file, and the carton is on the
    trailer's list, with exit code 0. The program can't know, but no saved file names the records that
    were read, so a reader can't tell either. Should the report name them?
11. **Goods of the wrong origin can leave as a mere surplus.** The invoice has 10 from MX. The trailer
    has 10 from CN, and a held pallet has 10 from MX. The held goods fill the line, so the trailer's
    are flagged SURPLUS, and there's no ORIGIN MISMATCH. Should a surplus say when its origin isn't
    one that the invoice declares?
12. **A wrong encoding declaration can undo a hold that's typed rightly.** A record is saved as UTF-8
    with no byte-order mark, but declares ISO-8859-1. Its hold on `Peña` is read as one on `PeÃ±a`, so
    a trailer that lists Peña takes it, with exit code 0. The flag in point 1 would catch this too.

Smaller things: XML 1.1 is refused, which NOTES.md doesn't say. A UTF-16 file is refused without
naming its encoding. In a file whose lines end in a bare CR, a refusal points to line 1. And if the Go
part fails, the exit code is 101, which README.md's table lacks. It took killing that process, a 4 GB
file of zeros or a low `ulimit -f` to see that, so it isn't counted as a bug.
