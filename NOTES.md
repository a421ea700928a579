# Notes

## Open questions
None.

## Rules that must always hold
1. No file is ever lost. A sheet's folder goes only after every file has a new home, even if the
   program is killed, the power fails or a station adds a file meanwhile.
2. A defect appears under every panel that it touches, and under no other.
3. A defect that touches no panel is kept with the offcuts. A broken panel counts as scrap and not as
   a panel, here and in rules 2, 5 and 6.
4. A defect's new coordinates name exactly the same glass as its old ones, however the station held
   the sheet and however many cuts there are. With a `table_format`, the defect is its box of whole
   units, here and in every other rule.
5. Every panel has every shared record, as a hard link to the same file.
6. Nobody sees half of a sheet's panels, and nothing that's already there is overwritten.
7. A picture that no row names never reaches a panel, unless the user asked to share it, or it's in
   the sheet's own `cut-from`.
8. A sheet that's refused for such a picture, for a name's letter case or for another sheet inside
   it is left exactly as it was.
9. Nothing that a cut makes gives group or others a permission that its original lacks, even for a
   moment.
10. A defect's box holds all the glass that its row names, and is never widened more than README.md's
    rule for whole units says.
11. The same defect gives the same rows on the same panels, whichever format describes it.
12. No table is converted twice, however often the glass is cut.
13. A cut never makes a folder for a panel that it's told is broken.
14. Every other panel has the same files and the same rows, with or without `--broken`.
15. Every line of an accepted table, other than its headings and blank lines, is one defect, and ends
    in a line break.
16. No sheet is called "already cut" unless something that was cut from it is in `--into`.
17. Every panel's name in the output is its folder's name, byte for byte.

## Other rules
- The file formats are the ones in README.md. Retiring a sheet removes its folder, and keeps no
  archive.
- A defect touches a panel if it covers at least one square unit of it, so meeting its edge isn't
  enough. One that's partly on a panel and partly on scrap goes only to its panels.
- An interrupted cut has to be finished before its panels are moved or cut. Otherwise it may have to
  be finished by hand, though no file is lost.
- For finishing an interrupted cut whose panels have appeared, other `--broken` panels count as
  another layout. So it's refused, unless the sheet is half retired and no table would differ.
- Nothing on the disk says that a panel broke. It just has no folder.
- A layout that's kept in its sheet's folder is a record. It moves to the panels, so a second run has
  to be given its new path.
- A defect isn't clipped at a cut, so its `x` or `y` on a panel may be negative. Pictures aren't
  cropped or turned.
- A sheet is refused, and left as it is, if a defect misses the glass altogether, if an inspection
  has only one of `station.json` and `defects.csv`, or if it holds a symbolic link or a special file.
- The refusals of rule 8 apply even if an interrupted run has made the sheet's panels, unless it's
  half retired, which means that its `glass.json` is gone. They go by the names of files, not folders.
- A sheet that breaks rule 15 is refused and left as it was, in a dry run too, unless it's half retired.
  An empty table counts as cut short, and a quoted cell may hold a CR that has no LF after it.
- A panel that an earlier version gave a cell with an LF can't be cut again until that's corrected.
- A `glass.json` in a subfolder marks another sheet, in any letter case. A `GLASS.JSON` beside the
  sheet's own is just a record.
- A scale's limits on digits go by its value, so `1e3`, `1e-06` and `1.0000000` are accepted, and
  `1e-7` isn't.
- A misspelled `table_format` is refused whatever its value, and even beside a real one. Only
  `station.json`'s own members count, not those inside them. A half-retired sheet is still finished.
- In a `table_format`, `null`, a repeated member and a scale in quotes are bad values, and so is a
  `table_format` that's `null` itself.
- `columns` may name an empty heading, if the table has just one. A decimal can't have spaces around
  it, and a size of `-0` is 0.
- A box only has to touch the glass after it's widened, so a point on the glass's edge is accepted.
- An empty `--share` exits with 2.
- A sheet is refused while another program has an flock on its folder, or has one of its files open
  for writing. Linux only reveals the latter to the file's owner or root, and on a local disk.
- If a file arrives or is renamed after the panels appear, or a `defects.csv` or a `station.json` is
  edited, the run fails and leaves it in the sheet, and so do later runs. A station can rule that
  out by holding the flock.
- An interrupted cut of a sheet that's still whole isn't finished if its offcuts have a file that the
  sheet lacks. A file that's removed from a sheet once retiring has begun just stays in the panels.
- While a half-retired sheet still has such a file, only its own layout can finish it, and the new
  folders' tables have to be as they were written.
- A sheet is refused whole if the user can't change `--from`, or any of its folders that isn't empty.
  If a file can't be removed for another reason, as in someone else's sticky folder, the panels still
  appear and retiring fails partway. Another run finishes once that's put right.
- Runs with the same `--into` take turns, a sheet at a time. On a network disk that may only hold
  for runs on one machine.
- One sheet's trouble doesn't stop the sheets after it. But a run doesn't start if any sheet's folder
  overlaps its own panels' folder or their draft.
- A sheet that's gone from `--from`, or has no files there, is "already cut", which is a success, if
  its folder in `--into` still has one of its panels or its offcuts. Its empty folders are then removed.
  A half-retired sheet is finished on the same terms. Otherwise it's refused, and nothing is removed.
- `--into` is created if it's missing. A dry run doesn't look at what's in it.
- Each cut has one `offcuts` folder, even with second cuts or no defects in the scrap. It has the
  shared records and the sheet's upright coordinates, but no `glass.json`, so it can't be cut again.
- Every new folder has a table for each inspection, even if that has no rows.
- A subfolder goes wherever a file in it does, and an empty one goes to every new folder. One that's
  made once retiring has begun, and is still empty, is just removed.
- A panel's `glass.json` also says which sheet it was cut from, and where it lay.
- Linked files keep their owner, mode and modification time, and editing one in place changes it for
  every panel. `--into` itself, and the owner's permissions on what's new, just follow the umask.
- An original's mode is read as each new folder or file is made. A later `chmod` of the sheet doesn't
  reach those, and finishing an interrupted cut leaves the modes of panels that have appeared alone.
- If a sheet already has a `cut-from/SHEET` of its own name, a folder there has two originals, and is
  as private as both.
- A layout can't have unknown members. `glass.json` can, and so can `station.json`, other than a
  misspelled `table_format`.
- If an earlier version cut a sheet whose name isn't UTF-8, its panels have to be renamed before they're
  cut again. If that cut was interrupted after they appeared, it has to be finished by hand.
- A sheet's name can't start with a dot. `.SHEET.draft` in `--into`, and `cut-from` and
  `.cutsheet-removing` in a sheet, are the program's own names.
