# Notes

## Open questions
- SPEC.md names no file formats, so the ones in README.md are this program's own. Do the stations
  write something else?
- Does a defect that lies partly on a panel and partly on scrap belong in the offcuts too? For now
  it doesn't: the offcuts get just the defects that touch no panel.
- Does a defect that ends exactly at a panel's edge touch it? For now it has to cover at least one
  square unit of the panel.
- Does retiring a sheet's folder mean archiving it? For now it's removed, since all of its files
  live on in the new folders.

## Rules that must always hold
1. No file is ever lost. A sheet's folder goes only after every file has a new home, even if the
   program is killed, the power fails or a station adds a file meanwhile.
2. A defect appears under every panel that it touches, and under no other.
3. A defect that touches no panel is kept with the offcuts.
4. A defect's new coordinates name exactly the same glass as its old ones, however the station held
   the sheet and however many cuts there are.
5. Every panel has every shared record, as a hard link to the same file.
6. Nobody sees half of a sheet's panels, and nothing that's already there is overwritten.
