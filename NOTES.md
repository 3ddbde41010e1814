# Notes

## Open questions about the spec
None.

## Rules that must always hold
1. Every cell shows its newest standing survey's value, with the date of that survey. A survey is
   standing unless it's withdrawn. A read as of a day only counts the surveys dated on or before it,
   here and in rule 3.
2. A cell that nobody surveyed is never reported as zero, or as any other value.
3. A read never opens a tile that's buried under newer surveys.
4. Joining patches never changes the map, now or after a late report of an old survey.
5. Patches aren't joined if the result would lie over a newer value of a patch outside the group.
6. Patches aren't joined if the result would be padded beyond the chosen limit.
7. A survey that was accepted is never lost or altered. A crash leaves all of a change or none of
   it, and a damaged file gives an error and never a wrong value.
8. No command destroys a survey that was accepted, or shows an old map as current, because the
   catalog is older than the patches beside it.
9. A refused survey changes no cell and uses up no patch number.
10. A dense survey accepted with `--to` fills exactly the rectangle that was stated.
11. Every cell shows just what it would if the withdrawn surveys had never been submitted, whatever
    was joined before or since. A cell that only they surveyed is unsurveyed again.
12. Withdrawing destroys nothing: any withdrawn survey can be reinstated exactly, unless its file is
    damaged.
13. A read as of a day never shows a value that was surveyed after that day, and changes nothing in
    the map's folder.
14. A read without `--as-of` uses just the listed patches, and does no work for the past.
15. A command works wholly on one map, or exits with 3. If the map's folder is replaced meanwhile, or
    a link to it is repointed, the other folder is left untouched.
16. A read as of a day that succeeds shows each cell's newest standing survey up to that day. Where a
    join from before surveys were kept may have dropped that value, the read is refused.
17. No row of a survey is silently dropped.
18. No command silently destroys an accepted survey, in its own map or one that takes its place. So a
    joined patch isn't joined again while the file of a survey inside is missing or damaged.

## Other rules
- A value is percent cover, from 0 to 100, with up to two decimal places.
- Newest goes by survey date, and then by submission. So a late report of an old survey goes under
  the newer ones.
- The padding limit is the share of the joined patch's rectangle that holds no surveyed cell.
- A survey that's sent twice is a new patch, so it also goes over any correction of the same date
  that came in between.
- A survey is accepted once its number is printed. If a submission stops before that, reads may show
  the survey and the next change keeps it, but an older catalog that's put back first may clear it.
  The same goes for a withdrawal or a reinstatement that hasn't printed its lines.
- A catalog from another history of the map needn't be recognized. Files are only compared by number,
  so a change under such a catalog may remove a survey. README.md's warning is enough.
- A catalog from before a withdrawal or a reinstatement counts as older than the patches, even if a
  later command undid that one.
- A lost catalog isn't rebuilt, and a patch's file can't be read without its entry there.
- A listed patch whose index is damaged stops every join, and every read that reaches that index,
  even if all its tiles are buried. A file that isn't listed only stops a read as of a day that uses
  it, and a join of the patch that holds it. That join names the lowest such file, unless it's refused
  for another reason, and a consolidation then makes none of its other joins either.
- `read --as-of` uses a joined patch as it is if none of its surveys is later than the day. Otherwise
  it uses the files of the surveys inside, and `--stats` counts their tiles. A file that holds only
  later surveys isn't opened, so damage to it doesn't stop the read. The exception is a join from
  before surveys were kept, whose index is read if its rectangle meets the area. Those are checked
  lowest first, and the first that's damaged or has a later value there stops the read.
- `withdraw` and `reinstate` change all the named surveys or none, and use up no patch number. They
  refuse the lowest number that `surveys` doesn't list, 0 included, or that's already as asked.
- Withdrawing a survey takes apart the listed patch that holds it, even if it's wholly buried there,
  and even if either file is damaged or missing. All the joins inside that patch are undone.
- Each patch that would come back is read in full first. If any is damaged or missing, the lowest is
  named and nothing changes. So a damaged survey has to be restored, or withdrawn too, before another
  in its joined patch can be withdrawn.
- A withdrawal reads each of its surveys in full, joined or not, and warns of each that it can't read.
  It warns before it saves, and not at all if it's refused.
- A patch that was joined before surveys were kept stands in for its surveys. They can't be
  withdrawn, only `surveys --at` lists them, and the patch is never taken apart.
- `surveys --at` reads each survey's own file, and prints nothing if one that it needs is damaged.
- Joins may hold every patch's index in memory. What that takes, as README.md gives it, is acceptable.
- A map's size is fixed by `init`, at up to 1,000,000,000 cells on a side. A survey or a read that
  goes outside it is refused.
- A survey with any mistake is refused whole: a bad cover, a ragged row, a cell given twice, lines
  that end in CR alone, a line that begins with `#` and isn't a comment, or no values at all.
  Comments, blank lines and a heading of `x,y,cover` are skipped, except as the next rule says.
- A dense survey's values are placed by counting. So it's also refused if tabs mark off an empty cell
  before a value, or a whole row of them. And it's refused for a line that's blank or has only spaces,
  anywhere between its first and last rows. The message gives the first such line.
- `--to` is compared last, so a survey with another mistake is refused for that one.
- A survey can't be dated later than today in the time zone that's furthest ahead. A mistyped year
  would bury every real survey until someone noticed it.
- A survey can't be dated before 1900-01-01. Patches that were stored with such a date still read and
  join.
- A dot in a dense survey leaves the older value of that cell showing, and so does a join's padding.
- A joined patch takes the place in the pile of its newest member, and each cell keeps its own date.
  So a report that comes in later can land between the surveys of a joined patch.
- Rule 5 is kept to the letter. A join is refused even if the newer value outside the group is itself
  buried, or already lies under one of the members.
- A joined patch leaves out the values that are buried within its group. One copy of every survey is
  kept beside the listed patches, and nothing more: a joined patch's file goes once it's joined again
  or taken apart. Joins ignore withdrawn surveys.
- Scattered patches join into a scattered one, which has no padding. A group with any dense member
  joins into one rectangle. All of that rectangle's empty cells count as padding, even in tiles that
  are wholly empty and so aren't written.
- Consolidation is a greedy search, and may miss a group that `join` accepts. Running it again with
  the same options joins nothing more.
- A command keeps to the folder that it opened first, wherever that's moved. A submission opens it
  before it reads its input. The map may be named by a link, but a link inside its folder isn't
  followed, and gives exit 3.
- A change exits with 3 if another catalog was copied over the map's while it worked. One that lands
  just as the change saves its own isn't noticed, so move a folder into place rather than copy it.
- Changes to a map take turns. A read doesn't wait for a change, except while joined files are being
  removed, and sees the map as it was when the read began. Joined files that a read may still need
  are removed by a later change.
- A change that's under way, has failed or has crashed never makes the catalog count as older than
  the patches. `init` doesn't use the map, so it refuses such a folder as it does any other map's.
- A change that fails removes the files that it wrote. Each change begins by removing what earlier
  ones left, so that files which the map doesn't use can't keep a survey off a nearly full disk.
  But joined files are kept, with a warning, while a listed patch is missing or doesn't match the
  catalog.
- A submission, withdrawal or reinstatement that's killed, meets a disk error or can't print its
  result, may still have been saved.
- A read that meets a damaged file may have printed some rows before it fails. Damage to a buried
  tile isn't noticed, since that tile is never opened.
