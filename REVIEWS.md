# Reviews

## 2027-01-08, at e739782

Two small bugs. I found no way to lose a file, and no good row that reaches the wrong panel.

### What I tried
All of it was with the built program, on a real disk.
- 600 random sheets against a separate model in exact fractions, with every pose, random formats, up
  to three levels of cuts and broken panels. Every table and file list matched, and a dry run printed
  the same lines.
- A kill, and then a disk error, at each open, listing, lock, write, link, rename, removal and sync
  of a cut with a broken panel, 1,160 runs in all. The same command finished each one.
- Four runs at once, and a station that appends a row, adds a file or replaces one during a cut.
- Odd tables, JSON, scales and names, including names that aren't UTF-8. One file under two names,
  folders reached through links, another file system, and missing permissions.
- A million rows on 3,000 panels (32 s for a dry run), 100,000 folders of one picture each (25 s),
  3,000 inspections (3 s) and 500 sheets in one run (3 s).

### Bugs
Each starts in a fresh copy of example/.

**1. A sheet that was never cut is called "already cut", if its folder in `--from` has no files and
`--into` has any folder of its name.**

```sh
mkdir -p sheets/G2/aoi panels/G2    # no station has written yet, and panels/G2 is empty
cutsheet --layout layout.json --from sheets --into panels G2
```
- Right answer: exit with 1 and leave the folder, as it does without `panels/G2`. README.md gives 0
  only "if every sheet is cut", and NOTES.md has a sheet "already cut" if `--into` still has one of
  its panels or its offcuts. Here nothing was ever cut.
- What it did: printed `G2: already cut`, exited with 0, and removed `sheets/G2` and its subfolder.

It also happens to a whole, uncut sheet if the two options are swapped. After `mkdir -p panels/G1`,
`--from panels --into sheets G1` prints `G1: already cut`, exits with 0 and removes `panels/G1`.

**2. If a sheet's name isn't UTF-8, `--broken` refuses a panel that's written as the output names it.**

```sh
S=$(printf '\261\342\306\307')      # 기판 in CP949
mv sheets/G1 "sheets/$S"
N=$(cutsheet -n --layout layout.json --from sheets --into panels "$S" | head -1 | cut -d: -f1)
cutsheet --broken "$N" --layout layout.json --from sheets --into panels "$S"
```
- Right answer: the sheet is cut with panel A broken, since the ticket and README.md say that PANEL
  is written exactly as the output names it. Refusing such a sheet's name outright would do too.
- What it did: exited with 2, saying "it isn't a finished panel of any of this run's sheets". The
  output has a private-use character for each of the name's bytes, so it names no folder on the disk,
  and `cut_from` in each panel's `glass.json` has the same. `--broken "$S/$S-A"` is accepted.

### For the owner to decide
Most of these are gaps that README.md or NOTES.md names. I saw each one, and each run exited with 0.
1. **Should a table have to end with a line break?** One that's cut short inside its last number is
   taken as whole. With `width` as the last column and the example's scratch as the last row, `15000`
   cut to `150` takes the scratch off G1-A. No picture is left unnamed, so nothing notices.
2. **Should a station's unknown members be refused?** With `"table_fromat": {"origin": "bottom-left",
   "y_axis": "up"}`, the example's chip goes to the offcuts, though the station meant G1-A. A wrong
   pose or scale can't be noticed either: `"flipped": false` leaves G1-A with no defects.
3. **Are the ten picture endings enough?** If the row for `chip.webp` is lost, the picture becomes a
   shared record of every panel, and the defect is in no table. The same goes for `.raw`.
4. **Should a table that's still under a temporary name stop the cut?** An inspection with only
   `station.json.tmp` and `defects.csv.tmp` is shared as records, and its defects reach no table.
5. **Should shared records be protected?** A later station that rewrites G1-A's log in place changes
   it for every panel, and no other copy is left.
6. **Should a dry run foresee more refusals?** It passes a sheet that has a read-only subfolder or a
   file that's open for writing, and the real cut then refuses it.
7. **Should a late `--broken` warn?** If the sheet is already cut, the run just says so. The broken
   panel keeps its folder, so the next line still waits for it.
8. **Do sheets use access lists?** A `defects.csv` whose list lets one named user read it, and not its
   group, gives new tables that the group can read.
9. **Do the offcuts suit defects that are only on broken panels?** That's NOTES.md's open question.
   Nothing is lost, but the offcuts' table doesn't tell them from defects in real scrap.

## 2027-01-08, at 71bbc04

No new bug. The code hasn't changed since the review above, so its two bugs and nine questions stand.
I looked where it didn't, and have six more questions. Questions 1, 2 and 4 can leave a defect off its
panel without warning.

### What I tried
All of it was with the built program.
- 400 later cuts of a panel, with nested inspections, `--share` and `--broken`. Each was run up to six
  times in a row under a signal or a disk error, and 904 of those runs failed. One more run always gave
  the same files, modes and link counts as a clean cut. I traced the order of a cut's syncs, but tried
  no real power failure or network disk.
- A next line that takes or cuts a panel as soon as it appears, a station that keeps reopening a log,
  and files that have another owner.
- Quotes, NULs, byte-order marks and near-standard headings in a table, and reading each new table
  back in a later cut. Repeated, escaped, null and deeply nested JSON members.
- Repeated and misplaced options, odd names of panels and sheets, paths with `..`, closed standard
  streams, and file times far in the past and the future.
- 10,000 panels (4 s), 5,000 records on 100 panels (12 s), 5,000 columns, a 100 MB cell, a 5 TB sparse
  record, and 50 sheets beside a busy writer (each under 2 s). A record at the disk's limit of links
  has its sheet refused whole.
- Subfolders nested 450 deep take 1 s, but at 600 deep, where the path is over 5,000 bytes, a cut was
  still going after several minutes. No station would make that, so I don't count it.

### For the owner to decide
I saw each one, starting from a fresh copy of example/.

**1. Should a second `--layout`, `--from` or `--into` be refused?** The last one silently applies to
every sheet. Many commands do that, but here it can cut a sheet by the wrong layout and retire it.

```sh
cp -r sheets/G1 sheets/G2
echo '{"width": 1850000, "height": 1500000, "panels":
  [{"name": "A", "x": 925000, "y": 0, "width": 925000, "height": 1500000}]}' > other.json
cutsheet --from sheets --into panels --layout layout.json G1 --layout other.json G2
```
This exits with 0, having cut both sheets by other.json. G1-A's dust goes to the offcuts, and G1-B-1
and G1-B-2 get no folders. The check on the sheet's size is no help, since both layouts fit it.

**2. Do stations write as another user than the one who cuts?** NOTES.md says that an open file is
only noticed by its owner or root. I gave `defects.csv` another owner and mode 666, held it open for
appending, and ran the cut without root's capabilities. It exited with 0. The row that I then wrote,
`,300000,1000000,50,50,late`, reached only the originals under `cut-from`, and no panel's own table.
With the same owner, the sheet is refused. Should it also be refused when the program can't tell?

**3. May the next line take a panel as soon as its folder appears?** README.md and NOTES.md only warn
against that after an interruption, but it also fails a cut that's still running. With 20,000 pictures
on the sheet, I began a later cut of G1-A, into another `--into`, when `panels/G1/G1-A` appeared. The
sheet's cut exited with 1, saying that `dust.pbm` "has no new home", and the next run said that
`panels/G1` "doesn't match this sheet and layout". Moving the folder away does the same, and then
moving it back lets the cut finish. No file is lost, but nothing in `--into` says when a panel may go.

**4. Should a cell be allowed to span lines?** It's valid CSV, but two stray quotes, such as ditto
marks, then swallow rows. With the pictures removed, this table exits with 0, and the scratch is on
neither G1-A nor G1-B-1. A swallowed row is only noticed if it leaves a picture unnamed.

```text
picture,x,y,width,height,kind
,1500000,1490000,800,600,"
,920000,300000,15000,40,"
```

**5. Should new folders keep the sticky bit, and the sheet's owner?** README.md mentions neither.
Under umask 002, a sheet with mode 3775 gives panels with 775, where anyone in their group may remove
or replace another's files. And if root cuts a user's private sheet, its panels and new tables are
root's, with modes 700 and 600, so that user can't reach their own pictures.

**6. Should a dry run look in `--into`?** NOTES.md says that it doesn't. So for a sheet that's already
cut, it exits with 1 and "no such file or folder", where a real run exits with 0. And it passes a new
sheet that has the name of one that's already cut, which a real run refuses.
