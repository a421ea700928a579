# Reviews

## 2027-01-08, at e739782

Two small bugs. I found no way to lose a file, and no good row that reaches the wrong panel.

### What I tried
All of it was with the built program, on a real disk.
- 600 random sheets against a separate model in exact fractions, with every pose, random formats, up
  to three levels of cuts and broken panels. Every table and file list matched, and a dry run printed
  the same lines.
- A kill, and then a disk error, at each open, listing, lock, write, link, rename, removal and sync
  of a cut with a broken panel, 1,160 runs in all. The same command finished each one.
- Four runs at once, and a station that appends a row, adds a file or replaces one during a cut.
- Odd tables, JSON, scales and names, including names that aren't UTF-8. One file under two names,
  folders reached through links, another file system, and missing permissions.
- A million rows on 3,000 panels (32 s for a dry run), 100,000 folders of one picture each (25 s),
  3,000 inspections (3 s) and 500 sheets in one run (3 s).

### Bugs
Each starts in a fresh copy of example/.

**1. A sheet that was never cut is called "already cut", if its folder in `--from` has no files and
`--into` has any folder of its name.**

```sh
mkdir -p sheets/G2/aoi panels/G2    # no station has written yet, and panels/G2 is empty
cutsheet --layout layout.json --from sheets --into panels G2
```
- Right answer: exit with 1 and leave the folder, as it does without `panels/G2`. README.md gives 0
  only "if every sheet is cut", and NOTES.md has a sheet "already cut" if `--into` still has one of
  its panels or its offcuts. Here nothing was ever cut.
- What it did: printed `G2: already cut`, exited with 0, and removed `sheets/G2` and its subfolder.

It also happens to a whole, uncut sheet if the two options are swapped. After `mkdir -p panels/G1`,
`--from panels --into sheets G1` prints `G1: already cut`, exits with 0 and removes `panels/G1`.

**2. If a sheet's name isn't UTF-8, `--broken` refuses a panel that's written as the output names it.**

```sh
S=$(printf '\261\342\306\307')      # 기판 in CP949
mv sheets/G1 "sheets/$S"
N=$(cutsheet -n --layout layout.json --from sheets --into panels "$S" | head -1 | cut -d: -f1)
cutsheet --broken "$N" --layout layout.json --from sheets --into panels "$S"
```
- Right answer: the sheet is cut with panel A broken, since the ticket and README.md say that PANEL
  is written exactly as the output names it. Refusing such a sheet's name outright would do too.
- What it did: exited with 2, saying "it isn't a finished panel of any of this run's sheets". The
  output has a private-use character for each of the name's bytes, so it names no folder on the disk,
  and `cut_from` in each panel's `glass.json` has the same. `--broken "$S/$S-A"` is accepted.

### For the owner to decide
Most of these are gaps that README.md or NOTES.md names. I saw each one, and each run exited with 0.
1. **Should a table have to end with a line break?** One that's cut short inside its last number is
   taken as whole. With `width` as the last column and the example's scratch as the last row, `15000`
   cut to `150` takes the scratch off G1-A. No picture is left unnamed, so nothing notices.
2. **Should a station's unknown members be refused?** With `"table_fromat": {"origin": "bottom-left",
   "y_axis": "up"}`, the example's chip goes to the offcuts, though the station meant G1-A. A wrong
   pose or scale can't be noticed either: `"flipped": false` leaves G1-A with no defects.
3. **Are the ten picture endings enough?** If the row for `chip.webp` is lost, the picture becomes a
   shared record of every panel, and the defect is in no table. The same goes for `.raw`.
4. **Should a table that's still under a temporary name stop the cut?** An inspection with only
   `station.json.tmp` and `defects.csv.tmp` is shared as records, and its defects reach no table.
5. **Should shared records be protected?** A later station that rewrites G1-A's log in place changes
   it for every panel, and no other copy is left.
6. **Should a dry run foresee more refusals?** It passes a sheet that has a read-only subfolder or a
   file that's open for writing, and the real cut then refuses it.
7. **Should a late `--broken` warn?** If the sheet is already cut, the run just says so. The broken
   panel keeps its folder, so the next line still waits for it.
8. **Do sheets use access lists?** A `defects.csv` whose list lets one named user read it, and not its
   group, gives new tables that the group can read.
9. **Do the offcuts suit defects that are only on broken panels?** That's NOTES.md's open question.
   Nothing is lost, but the offcuts' table doesn't tell them from defects in real scrap.
