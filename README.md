# cutsheet

Divides a glass sheet's inspection folder into folders for the panels that are cut from it. Each
defect's picture goes to every panel that it touches, or else to the offcuts. The records that all
share are hard linked, and then the sheet's folder is removed. It runs on Linux.

    cutsheet [--dry-run] --layout FILE --from FOLDER --into FOLDER SHEET...

Each SHEET is the name of a folder in `--from`. It and `--into` have to be on one mounted file
system, and the user has to be allowed to link and remove the sheet's files. The exit code is 0 if
every sheet is cut, 1 if any isn't, and 2 if the program couldn't start.

## Try it

```sh
stet build -o tmp/cutsheet
cp -r example tmp/ && cd tmp/example
../cutsheet --layout layout.json --from sheets --into panels G1
```
```text
G1/G1-A: 2 defects, 2 pictures, 4 shared records
G1/G1-B-1: 1 defect, 1 picture, 4 shared records
G1/G1-B-2: 0 defects, 0 pictures, 4 shared records
G1/offcuts: 1 defect, 1 picture, 4 shared records
```

## The files

Coordinates are whole numbers of up to 18 digits, all in one unit, such as micrometers. They're
measured rightward and downward from the top left corner. Glass that isn't upright was first
`flipped` left to right, and then turned clockwise by a `rotation` of 0, 90, 180 or 270.

| In a sheet's folder | What it holds |
|-|-|
| `glass.json` | The sheet's `width` and `height` when it's upright. |
| `station.json`, in each inspection's folder | The `rotation` and `flipped` with which that station held it. |
| `defects.csv`, beside that | A row for each defect as the station saw it, in UTF-8: `picture,x,y,width,height` and any other columns. `picture` is a path below that folder, or is empty. |
| Any file that no row names | A shared record. |

A layout, such as [example/layout.json](example/layout.json), has the sheet's `width` and `height`
and its `panels`. Each has a `name`, and the `x`, `y`, `width` and `height` of its place on the
sheet. It has `rotation` or `flipped` too, if it doesn't lie upright there.

A panel's folder has the same form as a sheet's, with its defects in the panel's own upright
coordinates. The sheet's original `glass.json`, `station.json` and `defects.csv` files are under
`cut-from/SHEET/`.

**Second cuts.** Give a piece `panels` of its own, in its own coordinates, to make both cuts at once.
Or, if it's inspected in between, cut it later with another layout, using `--from panels/G1` and the
piece's name, such as `G1-A`.

**If a run is interrupted,** run the same command again. If a station has changed the sheet since
its panels appeared, that's refused. While the sheet still has its `glass.json` it's whole, so move
`panels/SHEET` out of the way and cut it again. Otherwise move the late file to where it belongs.
If it edited a `defects.csv` or a `station.json`, correct the panels by hand, and then remove all of
those files from the sheet, along with any `.cutsheet-removing`.

## What's proved, and what's tested

Proved for all inputs:
- A panel's list has every defect that covers any of its glass, and no other. The offcuts' list has
  just the defects that are on no panel.
- Converted coordinates cover exactly the same glass as the originals, for every flip and rotation.
  Combining a first and a second cut puts each point where the two would in turn.
- Retiring a sheet removes a file only after the new folders were synced, and only if the latest
  check of it found a home. That check, of its inode and link count, is itself only tested.
- A dry run changes no file.

Checked on every run: the layout fits the sheet and has no overlaps, every listed picture exists,
the sheet hasn't changed since it was read, and each file has a hard link in the new folders before
its old name goes.

Only tested: reading and writing the files, applying the conversions and turning the lists into
folders (whole cuts are compared with a model), that every panel gets every record, and that panels
appear all at once and overwrite nothing. So is surviving kills, power failures, disk errors, other
runs and late stations, which are simulated at each file operation.

By hand, a sheet with a million pictures and 300 panels took 56 seconds and 480 MB.
