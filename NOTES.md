# Notes

## Open questions about the spec
None.

## Rules that must always hold
1. **A cell shows its newest survey,** with that survey's date, whatever has been joined. Withdrawn
   surveys count as never submitted, and so do those after the day in a read as of a day. A cell that
   has no other survey is never reported as zero, or as any value. Where a join from before surveys
   were kept may have dropped the right value, the read is refused.
2. **A read changes nothing, and never opens a buried tile.** Without `--as-of`, it uses just the listed
   patches.
3. **A join never changes the map,** now or after a late report of an old survey. It isn't made if it
   would lie over a newer value of a patch outside the group, or be padded beyond the chosen limit.
4. **An accepted survey is never lost or altered,** whether by a crash, a join, a withdrawal, a catalog
   that's older than the patches, or a command that began on another map. A withdrawn survey can be
   reinstated exactly, unless its file is damaged. No command silently removes a survey's last good
   copy.
5. **A survey is taken whole or refused.** No row is silently dropped, and one that's accepted with `--to`
   fills exactly that rectangle. A refused survey changes no cell and uses up no patch number.
6. **A fault never gives a wrong map.** A crash leaves all of a change or none of it. A damaged file gives
   an error and never a wrong value, and an older catalog's map is never shown as current.
7. **A command works wholly on one map,** or exits with 3. If the map's folder is replaced meanwhile, or a
   link to it is repointed, the other folder is left untouched.

## Other rules

### Submitting
- A survey or a read that goes outside the map is refused.
- A survey is refused for a bad cover, a ragged row, a cell given twice, lines that end in CR alone, or
  no values at all. Blank lines and a scattered survey's heading of `x,y,cover` are skipped.
- A dense survey's values are placed by counting, so it's refused if tabs mark off an empty cell before a
  value, or a whole row of them. Between its rows, a line of spaces counts as blank, and the message
  gives the first blank line.
- `--to` is compared last, so a survey with another mistake is refused for that one.
- A date is in the future if it's later than today in the time zone that's furthest ahead.
- Patches that an earlier version stored with a date before 1900 can be read and joined.
- A survey that's sent twice is a new patch, so it also goes over any correction of the same date that
  came in between.
- A dot in a dense survey leaves the older value of that cell showing, and so does a join's padding.

### Reading
- A read that meets a damaged file may have printed some rows before it fails. Damage to a buried tile
  isn't noticed, since that tile is never opened.
- A listed patch whose index is damaged stops every join, and every read that reaches that index, even if
  all its tiles are buried. A file that isn't listed doesn't stop a plain read.
- `read --as-of` uses a joined patch as it is if none of its surveys is later than the day. Otherwise
  `--stats` counts the tiles of the surveys inside.
- `read --as-of` doesn't open a file that holds only later surveys, so damage to it doesn't stop the
  read. The exception is a join from before surveys were kept, whose index is read if its rectangle meets
  the area. Those are checked lowest first, and the first that's damaged or has a later value there stops
  the read.
- `surveys --at` reads each survey's own file, and prints nothing if one that it needs is damaged.

### Joining
- A joined patch takes the place in the pile of its newest member, and each cell keeps its own date. So a
  report that comes in later can land between the surveys of a joined patch.
- A join is refused for a newer value outside the group even if that value is itself buried, or already
  lies under one of the members. Withdrawn surveys are ignored.
- Scattered patches join into a scattered one, which has no padding. A group with any dense member joins
  into one rectangle. All of that rectangle's empty cells count as padding, even in tiles that are wholly
  empty and so aren't written.
- A joined patch leaves out the values that are buried within its group. Its file goes once it's joined
  again or taken apart, so only one copy of each survey is kept beside the listed patches.
- If several surveys inside a join's members are damaged or missing, it names the lowest, unless it's
  refused for another reason. A consolidation then makes none of its other joins either.
- Consolidation is a greedy search, and may miss a group that `join` accepts. Running it again with the
  same options joins nothing more.

### Withdrawing and reinstating
- Neither uses up a patch number. Both refuse the lowest number that `surveys` doesn't list, 0 included,
  or that's already as asked.
- Withdrawing a survey takes apart the listed patch that holds it, even if it's wholly buried there. All
  the joins inside that patch are undone.
- If several patches that would come back are damaged or missing, the lowest is named.
- A withdrawal reads each of its surveys in full, joined or not. It warns of damage before it saves, and
  not at all if it's refused.

### Crashes, backups and several commands at once
- A change is accepted once its result is printed. One that's killed, meets a disk error or can't print
  may still have been saved. Reads then show it and the next change keeps it, but an older catalog that's
  put back first may clear it.
- Changes to a map take turns. A read doesn't wait for a change, except while joined files are being
  removed, and sees the map as it was when the read began. Joined files that a read may still need are
  removed by a later change.
- A change that fails removes the files that it wrote. Each change begins by removing what earlier ones
  left, so that files which the map doesn't use can't keep a survey off a nearly full disk. But joined
  files are kept, with a warning, while a listed patch is missing or doesn't match the catalog.
- A catalog from before a withdrawal or a reinstatement counts as older than the patches, even if a later
  command undid that one. A change that's under way, has failed or has crashed never makes it count so.
- `init` refuses a folder whose catalog is older or lost, as it does any other map's.
- A patch's file can't be read without its entry in the catalog.
- A catalog from another history of the map needn't be recognized. Files are only compared by number, so
  a change under such a catalog may remove a survey.
- A submission opens the map's folder before it reads its input, and keeps to that one.
