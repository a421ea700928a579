# cutsheet

In a display factory, one large glass sheet is inspected many times before it's cut into panels. Its
folder fills with pictures of defects, with tables that say where those lie, and with other records.

cutsheet divides that folder the way that the glass is cut. It reads a cutting layout and makes a folder
for each panel. Each defect goes with its picture to every panel that it touches, or else to a folder
for the offcuts. The records that all share are hard linked into every folder. Once every file has a new
home, the sheet's folder is removed, which is called *retiring* it. The program runs on Linux.

## Try it

Run these commands from the top of the project. A cut uses up its sheet, so they start from a fresh
copy of the example each time.

```sh
stet build -o tmp/cutsheet
rm -rf tmp/example && cp -r example tmp/example
tmp/cutsheet --layout tmp/example/layout.json --from tmp/example/sheets --into tmp/example/panels G1
```
```text
G1/G1-A: 2 defects, 2 pictures, 4 shared records
G1/G1-B-1: 1 defect, 1 picture, 4 shared records
G1/G1-B-2: 0 defects, 0 pictures, 4 shared records
G1/offcuts: 1 defect, 1 picture, 4 shared records
```

Each line names a new folder in `tmp/example/panels`, and counts what it got. The layout cuts the sheet
G1 into A and B, and then cuts B into 1 and 2. The sheet has three defects: some dust on A, a scratch
across the cut, which counts on both A and B-1, and a chip in the scrap. The four shared records are the
sheet's log and its three original descriptions. So `G1/G1-A` now holds these files:

| File | What it is |
|-|-|
| `glass.json` | It gives the panel's size, the sheet that it was cut from and its place there. |
| `aoi/defects.csv`, `aoi/station.json` | They list the panel's defects, in its own upright coordinates. |
| `aoi/dust.pbm`, `aoi/scratch.pbm` | They're the pictures of those defects. |
| `route.log` | It's a shared record. |
| `cut-from/G1/` | It keeps the sheet's original `glass.json`, `station.json` and `defects.csv`. |

`tmp/example/sheets/G1` is gone. If you repeat just the last command, it prints `G1: already cut`.

## Running it

    cutsheet [--dry-run] [--share ENDING]... [--broken PANEL]...
             --layout FILE --from FOLDER --into FOLDER SHEET...

Each SHEET is the name of a folder in `--from`, and its new folders go under that name in `--into`.
The sheet and `--into` have to be on one mounted file system, and you have to be allowed to link and
remove the sheet's files. `--dry-run`, or `-n`, prints what each folder would get, and changes nothing.

**Take a panel away, or cut it, only after its sheet's run has ended.** Panels appear before the sheet
is retired, and retiring fails if one has gone. No file is lost, but you may have to finish by hand.

| Exit code | What it means |
|-|-|
| 0 | Every sheet is cut. |
| 1 | Some sheet [was refused](#why-a-sheet-is-refused) or couldn't be finished. The others were still tried. |
| 2 | The program couldn't start. |
| 101 | The output couldn't be written, though the sheets may have been cut. |
| 141 | The same happened because the output's pipe was closed. |

A mistake in the layout or the command line gives 2, before anything is changed. In particular:
- `--layout`, `--from` and `--into` apply to all of a run's sheets, so none may be given twice, even
  with the same value.
- A sheet's name has to be UTF-8, and can't start with a dot. Other files and folders may have any
  names.
- A sheet's folder has to be apart from its panels' folder and from their draft, `.SHEET.draft`.
- A `--share` can't be empty, and a `--broken` has to name a finished panel of one of the run's sheets.

## The files that it reads

Coordinates are whole numbers of up to 18 digits, all in one unit, such as micrometers. They're
measured rightward and downward from the top left corner. Glass that isn't upright was first
`flipped` left to right, and then turned clockwise by a `rotation` of 0, 90, 180 or 270.

A layout, such as [example/layout.json](example/layout.json), has the sheet's `width` and `height`
and its `panels`. Each has a `name`, and the `x`, `y`, `width` and `height` of its place on the
sheet. It has `rotation` or `flipped` too, if it doesn't lie upright there. Panels have to be on the
sheet, and can't overlap or share a name.

A sheet's folder holds these files. The first three are its *descriptions*.

| File | What it holds |
|-|-|
| `glass.json` | It gives the sheet's `width` and `height` when it's upright. |
| `station.json`, in each inspection's folder | It gives the `rotation` and `flipped` with which that station held the sheet, and any [`table_format`](#a-stations-own-table). |
| `defects.csv`, beside that | This table has a row for each defect as the station saw it, in UTF-8. Its columns are `picture,x,y,width,height` and any others. `picture` is a path below that folder, or is empty. |
| A file that a row names | It's that defect's picture, whatever kind of file it is. |
| Any other file | It's a shared record, unless it looks like a picture. |

A file looks like a picture if its name ends in `.png`, `.jpg`, `.jpeg`, `.bmp`, `.gif`, `.tif`,
`.tiff`, `.pbm`, `.pgm` or `.ppm`, in any letter case. If no row names it, its row may have been
lost, so the sheet is refused.

## Other jobs

### Sharing an overview picture

If a station saves an overview, pass `--share ENDING`, such as `--share _map.bmp`, once for each
ending. An unnamed picture whose path within the sheet ends with exactly that text is then a shared
record. One that a row names still goes with its defect. Keep the ending narrow, since `--share .png`
also lets a lost row's picture through. A later cut of a panel needs the option again. Join an ending
that starts with a dash to the option, as in `--share=-map.bmp`.

### Second cuts

To make both cuts at once, give a piece `panels` of its own, in its own coordinates, as the example
does. If the piece is inspected in between, cut it later with another layout. A panel's folder has the
same form as a sheet's, so you can pass `--from panels/G1` and the piece's name, such as `G1-A`.

### A panel that broke

Pass `--broken PANEL` once for each panel that was thrown away, written exactly as the output names
it. It gets no folder, and its line keeps its place. For the example, `--broken G1/G1-A` gives:

```text
G1/G1-A: broken
G1/G1-B-1: 1 defect, 1 picture, 4 shared records
G1/G1-B-2: 0 defects, 0 pictures, 4 shared records
G1/offcuts: 2 defects, 2 pictures, 4 shared records
```

The other panels get just what they would have. A broken panel's glass is scrap, so a defect that
touches only broken panels goes to the offcuts, with its picture. Every panel of a sheet may be broken,
but you can't name the offcuts, or a piece that has `panels` of its own. A sheet that's already cut is
left alone, even if a panel that's named has a folder.

### Finishing an interrupted cut

Run the same command again, before you move the panels or cut them. Retiring removes the sheet's
`glass.json` first, so a sheet that has lost that file is called *half retired*.

If a station has changed the sheet since its panels appeared, the run is refused.
- If the sheet's `glass.json` is still the same file (`test -ef`) as the one in the panels'
  `cut-from/SHEET/`, the sheet is whole. Move `panels/SHEET` out of the way and cut it again.
- Otherwise some of its files are only in the panels, so keep those, and move each late file to
  where it belongs. A `.cutsheet-removing` may be the only copy of one. If a `defects.csv` or a
  `station.json` was edited, correct the panels by hand, and then move all of those files out of the
  sheet.

### A station's own table

Give `station.json` a `table_format`, and the `defects.csv` beside it is read as the station wrote it.

| Member | What it says | Default |
|-|-|-|
| `columns` | The table's exact heading for any of `picture`, `x`, `y`, `width` and `height`. Only width and height may share a column. | Their own names |
| `scale` | How many of the sheet's units make one of the table's. It's a JSON number above 0, with at most 12 digits before the point and 6 after it. | 1 |
| `size_scale` | The same, for widths and heights. | `scale` |
| `origin` | `top-left`, `top-right`, `bottom-left`, `bottom-right` or `center`. | `top-left` |
| `x_axis` | Whether x grows to the `right` or the `left`, whatever the origin. | `right` |
| `y_axis` | Whether y grows `down` or `up`, whatever the origin. | `down` |
| `anchor` | `corner` if the defect runs from x and y along those axes, or `center` if they give its middle. | `corner` |

The origin and the axes refer to the glass as the station holds it. With a `table_format`, even an
empty one, a row's four numbers are decimals: an optional sign, 1 to 12 digits, and optionally a point
and 1 to 6 more. Sizes can't be negative.

**Whole units.** A defect's edges are worked out exactly, and it's then widened to the smallest box of
whole sheet units that holds it. So 1004.9 to 1005.1 becomes 1004 to 1006, and an edge at exactly 1005
stays there. A size of 0 covers the unit that it lies in, or both if it's on the line between two, so
a point on a cut goes to both sides.

The example's sheet is 1850000 x 1500000 micrometers. Its station might give each defect's middle in
millimeters from the center of the glass, and its size in micrometers:

```json
{"rotation": 0, "flipped": true, "table_format": {
  "columns": {"picture": "Image", "x": "PosX", "y": "PosY", "width": "SizeX", "height": "SizeY"},
  "scale": 1000, "size_scale": 1, "origin": "center", "y_axis": "up", "anchor": "center"}}
```
```text
PosX,PosY,SizeX,SizeY,kind,Image
775.015,549.990,30,20,이물,dust.pbm
```

1. As the station sees it, the middle is 925000 + 775015 = 1700015 from the left, and
   750000 - 549990 = 200010 from the top.
2. So the defect runs from 1700000 to 1700030 across, and from 200000 to 200020 down. Those are whole
   units already.
3. The station held the sheet flipped, so upright it starts at 1850000 - 1700030 = 149970. That's on
   G1-A, whose table gets:

```text
picture,x,y,width,height,kind
dust.pbm,149970,200000,30,20,이물
```

Every new table has that form, and its `station.json` has no `table_format`. A panel's later
inspection may have its own, measured on that panel.

## Why a sheet is refused

The program names the file and the reason on standard error, and goes on to the next sheet. A refused
sheet keeps all of its files. Both a real cut and a dry run refuse a sheet for any of these reasons:

- **It doesn't fit.** Its `glass.json` is missing or invalid, or isn't of the layout's size.
- **An inspection is incomplete.** It has only one of `station.json` and `defects.csv`, or one of them
  is invalid. Or a row names a picture that isn't there.
- **A row is wrong.** It has a bad number, or its box misses the glass or needs more than 18 digits.
- **A table may be cut short.** It has to end in a line break, LF or CRLF, even if it only has headings.
- **A row isn't one line.** Two stray quotes, such as ditto marks, would swallow the rows between them,
  so no cell or heading may hold an LF. Quoted commas, doubled quotes and blank lines are fine.
- **A table's headings don't fit.** A column is missing or repeated, or one that `table_format` doesn't
  use has one of the five standard headings.
- **A `table_format` is wrong.** It has an unknown member or a bad value. Or another member of
  `station.json` reads `tableformat` once letter case, underscores, hyphens and spaces are ignored, as
  `tableFormat` does.
- **No row names a picture,** and no `--share` matches it.
- **A file is misnamed or misplaced.** A `station.json` or a `defects.csv` is in some other letter case,
  or a subfolder has a `glass.json`, in any letter case. `--share` lifts neither.
- **It holds a symbolic link or a special file.**

Only the last of those applies inside the sheet's own `cut-from`, where every file is just a record.

A real cut also refuses a sheet for these reasons, so a dry run may pass one that a real cut doesn't:

- **It's in use.** Another program has an flock on its folder, or has one of its files open for writing.
  Or the sheet changed after it was read.
- **It can't be removed.** You can't change `--from`, or one of the sheet's folders that isn't empty.
- **Its folder in `--into` doesn't match.** That came from another layout, from another sheet of the
  same name, or from this one before a change.

## Limits

The program can't notice these mistakes:
- A row is lost, as when a table is cut short between two rows, and it leaves no unnamed picture.
- A wrong pose or format leaves every defect on the glass. So check a new station against a defect whose
  place you know.
- `table_format` is misspelled in some other way. Unknown members are ignored, so the table is then read
  as a plain one.
- An inspection's two files both still have temporary names. They're taken for shared records, and its
  defects reach no panel's table.
- Another user's file is open for writing. Linux only reveals that to the file's owner or root, and only
  on a local disk.

### Permissions

A new folder or file gets what the umask allows, less each group or other permission that its original
lacks. So under umask 022, 750 gives 750, 777 gives 755 and 600 gives 600.

| What's new | Its original |
|-|-|
| `--into`/SHEET, its draft, each panel's folder, the offcuts, `cut-from` and `cut-from/SHEET` | The sheet's folder |
| A subfolder, also under `cut-from/SHEET`, or a `cut-from` that the sheet already had | The same subfolder of the sheet |
| A `glass.json`, `station.json` or `defects.csv` | The one that it replaces |

Nothing else is copied from the original:
- New folders keep neither the sticky bit nor the owner. So if root cuts someone's private sheet, only
  root can reach its panels.
- Groups aren't copied, so the group that gets those permissions may be a different one.
- Access lists aren't copied, and a table's list can become a permission for its group. If the list lets
  one named user read the table, the whole group may be able to read the new ones.

## What's proved, and what's tested

`stet prove --thorough` checks the proofs, and `stet test --thorough --scripts` runs the tests.

A cut has three steps. It *plans* what each new folder will hold. It *publishes* that plan, by
building the folders in a hidden draft and then renaming it. Last, it *retires* the sheet's folder.

Each rule below is proved for all inputs, apart from what the line under it leaves out. Three gaps
apply to them all:
- **Accepting good input** is only tested. The proofs say what holds if a layout, a table, a sheet or
  a `--broken` is accepted, and not that a cut will finish.
- **Names and text** are only tested. That covers listing a sheet, telling by a file's path whether
  it's a table, a picture or in `cut-from`, and naming the new folders. It also covers the output,
  and reading and writing JSON, CSV and decimals.
- **The disk** isn't covered. The proofs say which calls the program makes, and in what order, but not
  what the disk or another program does in between.

These rules are proved:
- **Layouts.** The panels are just the layout's finished pieces, and each lies where the layout says,
  however deeply it's nested. They're all on the sheet, and no two share any glass or a name.
- **Whole lines.** A sheet is only cut if each of its inspections' tables ends in a line break, and no
  cell or heading holds an LF. A half-retired sheet is finished without those checks.
  - That the defects then match the table's lines one for one is only tested. So are the line that a
    refusal names, and that a refused sheet is left as it was.
- **Defects.** Every row of a station's table becomes a defect, read with that station's own flip,
  rotation and format. A panel's table has every defect that covers any of its glass, and no other.
  The offcuts' table has just those that are on no panel. A defect keeps its picture, and covers
  exactly the same glass as the station's row, or as its box if there's a format.
  - Reading a row's other columns is only tested, and so is the size in each `glass.json`. A later
    cut of a panel relies on that size, and on reading the new tables back.
- **Formats.** A row's box comes from the numbers under its format's headings. It holds all the glass
  that they name, and is widened just as the rule for whole units says. With the glass held the same
  way, a defect gets the same box in any format. Every new `station.json` is upright and has no
  `table_format`, so a later cut doesn't convert a new table again.
  - Which headings and misspellings are refused is only tested. So is that stations agree when they
    hold the glass differently.
- **The plan.** Every file that was found in the sheet is planned for at least one new folder. Each
  folder is to get every shared record, the sheet's original `glass.json`, `station.json` and
  `defects.csv` files, and just the pictures of its own defects.
  - Which subfolders it gets is only tested.
- **Broken panels.** Nothing changes unless each `--broken` names a finished panel of one of the run's
  sheets. The plan has no folder for a broken panel, whose glass counts as scrap in all these rules.
  Every other panel is planned with the same pictures, tables and shared records as if none had broken.
  - That no folder for it appears on the disk is only tested, such as one from an interrupted run's
    draft. So is a dry run's use of the option.
- **Stray files.** A picture that no row names is only shared if a `--share` matches it. A sheet isn't
  cut if it has a `glass.json` in a subfolder, and no `station.json` or `defects.csv` passes for a
  shared record, in any letter case. None of this applies inside the sheet's own `cut-from`.
  - That a refused sheet is left as it was is only tested.
- **Publishing.** A sheet's panels appear by one rename, after every planned link and file has been
  made and synced to the disk. Publishing overwrites nothing, and removes only its own draft.
  - That each link and file lands in the right place is only tested, and so is that the new folders
    hold nothing else.
- **Privacy.** Each new folder and file is created with no group or other permission that its original
  was found to lack, and its mode is never changed afterward.
  - Which original goes with each folder is only tested. So are that a folder is made before those
    inside it, that the umask applies, and that no permission is taken away needlessly.
- **Retiring.** It starts only once the plan has been published, or found already on the disk, unless
  the sheet has lost its `glass.json`, as it does in an interrupted retiring. The new folders are listed
  and synced first. A file is then removed only if that list has a hard link to it under the same path,
  and it still has a second name. A file that a crash left as `.cutsheet-removing` needs such a link,
  under any path. Otherwise a `glass.json`, `station.json` or `defects.csv` that the panels were planned
  from is removed only if its text hasn't changed.
  - Comparing panels that are already on the disk with the plan is only tested. So are noticing that a
    sheet has changed, and how a resumed run finds the texts that the panels were planned from.
- **Already cut.** A sheet is only called that, and one without its `glass.json` is only retired, once
  a search of its folder in `--into` has reported one of its panels or its offcuts.
  - The search itself is only tested. It looks for a folder that has `cut-from/SHEET/glass.json`.
- **A dry run** changes no file.

Each cut checks that the layout is for glass of the sheet's size, that every listed picture exists, and
that the sheet is apart from its panels and their draft. A real cut also checks that the sheet's folders
can be changed, and that the sheet hasn't changed since it was read.

The following are only tested:
- Whole cuts are compared with a model that turns a grid of cells, on random sheets and layouts with
  up to three levels of cuts, and then on a later cut of one panel. Their modes, the umask,
  their stations' formats and which panels break are random too.
- A private sheet's draft is looked at before each file operation.
- Kills, power failures and disk errors are simulated during a first cut, a later one, one of a
  sheet that has a format, and one with broken panels.
- Another run, or a late station, is simulated at each file operation. The station adds or replaces
  a log, adds a picture or an inspection, appends a row, or rewrites a table or its pose at the same
  size and time.
- An interrupted cut is run again after the sheet's files are removed, renamed or linked, and with
  other panels broken.
- Tables are cut short at every byte, and given stray quotes at random.
- A second `--layout`, `--from` or `--into` is refused, in either form.
- A sheet's name that isn't UTF-8 is refused, and any other name in the output or in `cut_from` has
  the same bytes as on the disk.
- Scripts on a real disk try a large sheet with kills, and missing permissions. Network disks
  haven't been tried.

By hand, a sheet with a million pictures and 300 panels took one to two minutes and 550 MB.
