# Notes

## Open questions
None.

## Rules that must always hold
1. No file is ever lost. A sheet's folder goes only after every file has a new home, even if the
   program is killed, the power fails or a station adds a file meanwhile.
2. A defect appears under every panel that it touches, and under no other. One that touches none is
   kept with the offcuts.
3. A defect's new coordinates name exactly the same glass as its old ones, however the station held
   the sheet and however many cuts there are. No table is converted twice.
4. With a `table_format`, a defect is its box of whole units. That holds all the glass that its row
   names, is never widened more than README.md says, and is the same whichever format describes it.
5. Every line of an accepted table, other than its headings and blank lines, is one defect, and ends
   in a line break.
6. Every panel has every shared record, as a hard link to the same file.
7. A picture that no row names never reaches a panel, unless the user asked to share it, or it's in
   the sheet's own `cut-from`.
8. A panel that's said to be broken is scrap in all these rules, and a cut never makes a folder for it.
   Every other panel has the same files and the same rows, with or without `--broken`.
9. Nobody sees half of a sheet's panels, and nothing that's already there is overwritten.
10. A whole sheet that's refused for what it holds is left exactly as it was.
11. Nothing that a cut makes has a mode that gives group or others more than its original's does, even
    for a moment.
12. No sheet is called "already cut" unless something that was cut from it is in `--into`.
13. Every panel's name in the output is its folder's name, byte for byte.

## Other rules

### What's read
- A layout can't have unknown members, but a `glass.json` can.
- A layout that's kept in its sheet's folder is a record. It moves to the panels, so a second run has
  to be given its new path.
- The rules for names go by files and not folders. A `GLASS.JSON` beside the sheet's own is a record.
- `cut-from` and `.cutsheet-removing` in a sheet are the program's own names.
- An empty table counts as cut short. A quoted cell may hold a CR that has no LF after it.
- A misspelled `table_format` is refused whatever its value, and even beside a real one. Only
  `station.json`'s own members count, not those inside them.
- In a `table_format`, `null`, a repeated member and a scale in quotes are bad values, and so is a
  `table_format` that's `null` itself.
- A scale's limits on digits go by its value, so `1e3`, `1e-06` and `1.0000000` are accepted, and
  `1e-7` isn't.
- `columns` may name an empty heading, if the table has just one. A decimal can't have spaces around
  it, and a size of `-0` is 0.
- A box only has to touch the glass after it's widened, so a point on the glass's edge is accepted.

### What's made
- A defect touches a panel if it covers at least one square unit of it, so meeting its edge isn't
  enough. One that's partly on a panel and partly on scrap goes only to its panels.
- A defect isn't clipped at a cut, so its `x` or `y` on a panel may be negative. Pictures aren't
  cropped or turned.
- Each cut has one `offcuts` folder, even with second cuts or no defects in the scrap. It has the
  sheet's upright coordinates, but no `glass.json`, so it can't be cut again.
- Every new folder has a table for each inspection, even if that has no rows.
- A subfolder goes wherever a file in it does, and an empty one goes to every new folder. One that's
  made once retiring has begun, and is still empty, is just removed.
- Nothing on the disk says that a panel broke, and a retired sheet leaves no archive.
- `--into` is created if it's missing. A dry run doesn't look at what's in it.
- Linked files keep their owner, mode and modification time, and editing one in place changes it for
  every panel. `--into` itself, and the owner's permissions on what's new, just follow the umask.
- An original's mode is read as each new folder or file is made. A later `chmod` of the sheet doesn't
  reach those, and finishing an interrupted cut leaves the modes of panels that have appeared alone.
- If a sheet already has a `cut-from/SHEET` of its own name, a folder there has two originals, and is
  as private as both.

### Interrupted cuts, and other programs
- A sheet that's still whole has to pass every check again, even if its panels have appeared. Those
  have to match its layout and its `--broken` panels, and its offcuts can't have a file that it lacks.
- A half-retired sheet is spared the checks on names, pictures, a table's lines and the spelling of
  `table_format`, and a file that's removed from it just stays in the panels. But while it has an
  inspection's file or a `.cutsheet-removing`, the layout and `--broken` have to give the descriptions
  that are in the new folders.
- A sheet that's half retired, empty or gone is "already cut", which is a success, if its folder in
  `--into` still has one of its panels or its offcuts. What's left of it is then retired. Otherwise it's
  refused, and nothing is removed.
- If a file arrives or is renamed after the panels appear, or a `defects.csv` or a `station.json` is
  edited, the run fails and leaves it in the sheet, and so do later runs. A station can rule that
  out by holding an flock on the sheet's folder.
- If a file can't be removed though its folder is writable, as in someone else's sticky folder, the
  panels still appear and retiring fails partway. Another run finishes once that's put right.
- Runs with the same `--into` take turns, a sheet at a time. On a network disk that may only hold
  for runs on one machine.

### What earlier versions made
- A panel that has a cell with an LF, or a name that isn't UTF-8, has to be corrected before it's cut
  again. If a sheet has such a name, and its cut was interrupted after its panels appeared, that has to
  be finished by hand.
