# Patchwork Fuel Map

`fuelmap` keeps a map of how much dry brush covers each cell of a district, as a percentage. Each
survey is sealed in a file of 32 x 32 tiles, a *patch*, and laid over the older ones. A read shows
each cell's newest value and the date of its survey. Consolidation joins patches, so that the same
map takes fewer reads. The map can be read as of a past day, and a mistaken survey can be withdrawn,
even after it was joined.

## Running it

Build it with `stet release -o out/fuelmap`, and put out/ on your PATH.

    $ fuelmap init ridge --width 500 --height 400
    $ printf '40 55\n0 .\n' | fuelmap submit-dense ridge - --at 10,20 --to 11,21 --date 2026-04-02
    patch 1: 3 cells in 10,20 to 11,21, surveyed 2026-04-02
    $ printf '11,20,12.5\n12,20,70\n12,21,65\n' | fuelmap submit-scattered ridge - --date 2026-06-15
    patch 2: 3 cells in 11,20 to 12,21, surveyed 2026-06-15
    $ fuelmap read ridge --from 10,20 --to 12,21
        40@2026-04-02  12.5@2026-06-15    70@2026-06-15
         0@2026-04-02                .    65@2026-06-15
    $ fuelmap consolidate ridge
    joined 1, 2 into patch 3: 5 cells in 10,20 to 12,21, 1 empty
    $ fuelmap patches ridge
    500 x 400 cells, 1 patch
    patch  kind   area            cells  tiles  surveyed
        3  dense  10,20 to 12,21      5      1  2026-04-02 to 2026-06-15

A cell is `X,Y`, counted from 0,0 at the top left. A dot is a cell that wasn't surveyed. In place of
`-`, a submission can name a file. Its date can't be before 1900-01-01, or in the future.

- `submit-dense` refuses a blank line between rows, so write dots for a row that wasn't surveyed. If
  you give `--to`, the bottom right cell, it also refuses rows that end at any other cell. Without
  `--to`, a missing first or last row isn't noticed, nor one that left no blank line. A cut inside the
  very last number is never noticed.
- `submit-scattered` accepts a survey that's cut short, since nothing shows the cut. Its later lines are
  lost, and `2,2,80` cut to `2,2,8` is a cover of 8. So check the count of cells and the file's last line.
- In both, a comment is a line with `#` alone, or `#` and a space or a tab. Any other line that begins
  with `#`, such as a spreadsheet's `#N/A,3,50`, refuses the whole survey.
- `read` takes `--format csv`, which lists just the surveyed cells, and `--stats`, which counts the
  tiles that were opened and those that were buried.
- `consolidate` joins a group if the reads that it saves are worth the empty cells that it adds. Each
  file or tile that goes away is worth `--read-cost` cells (1024). At most `--max-padding` percent of
  a joined patch may be empty (25). `--dry-run` only says what would be joined.
- `join MAP 4 7 9` joins the patches that you name, or says which rule forbids it.
- Before either replaces a joined patch, it reads the file of every survey inside, since that patch may
  have the last good copy. If one is missing or damaged, it names that file, joins nothing and exits
  with 3. Restore the file, or withdraw that survey. A dry run doesn't check this.

It exits with 1 if it refuses a request, 2 for a wrong command line, and 3 if a file is damaged or
can't be read or written, or the catalog is older than the patches.

If a map's folder is moved or replaced while a command runs, or a link to it is repointed, the command
finishes on the map that it began with, or exits with 3. It leaves the other folder untouched. So a
survey that was being submitted meanwhile is in the old folder.

On one core, it submits or prints about 30 million dense cells a second, and reads a small area of a
100-million-cell map in 10 ms. Consolidation holds the index of every tile in memory: it took 2 s and
100 MB for that map, but 12 s and 1.7 GB for two million cells that each had a tile to themselves.
`join` loads all the indexes too, however few patches it names. Choosing groups compares each pair of
patches, which takes about 2 s for 8,000 of them. Ten years of daily surveys of a plot, or 4,000 plots
under a district's survey, take 1 to 3 s. But it took 2 minutes where 3,000 reports lay under a joined
patch that another late report kept them from joining. Changes wait for that, and `--dry-run` holds up
none.

## Reading the map as of a past day

`read --as-of DATE` shows each cell's newest survey that's dated on or before that day. Going on from
above, this is the brush before June's survey:

    $ fuelmap read ridge --from 10,20 --to 12,21 --as-of 2026-06-14
        40@2026-04-02    55@2026-04-02                .
         0@2026-04-02                .                .

It goes by the day of the survey, so a late report counts. Withdrawn surveys stay out, whenever they
were withdrawn. Any date will do, even in the future or before 1900. It works with `read`'s other
options, and `--stats` doesn't count tiles that hold only later surveys.

Joins don't change the past, since a patch that holds a later survey is read from its surveys' own
files. But a version from before `withdraw` kept no such files, so the values that its joins buried
are gone. So a read is refused if a patch that such a version joined has a value from after the day in
any cell that you ask for, even if it has since been joined again. It exits with 1, and prints only an
error that names the lowest such patch:

    fuelmap: patch 4 was joined by an earlier version, and may have lost values from that day

Other cells, and later days, can still be read.

## Withdrawing a survey

A survey's number is the patch number that its submission printed. Going on from above:

    $ fuelmap surveys ridge --at 11,20
    survey,date,cover,patch
    2,2026-06-15,12.5,3
    1,2026-04-02,55,3
    $ fuelmap withdraw ridge 2
    withdrew survey 2
    took apart patch 3
    $ fuelmap surveys ridge
    survey,date,left,top,right,bottom,cells,patch
    2,2026-06-15,11,20,12,21,3,withdrawn
    1,2026-04-02,10,20,11,21,3,1
    $ fuelmap reinstate ridge 2
    reinstated survey 2

- `surveys` lists every survey, newest first, with the patch that holds it now. With `--at`, it lists
  those that have a value in that cell, buried or not, and aren't withdrawn.
- `withdraw MAP N…` leaves the map as if those surveys had never been submitted. A joined patch that
  holds one is taken apart, and its other surveys are listed again, to be joined afresh.
- `reinstate MAP N…` brings each back as its own patch, with its old number, date and place.

Both change all the named surveys or none. A survey can be withdrawn even if its file or its joined
patch is damaged or missing. If it's the survey's own file, a warning on standard error names it, since
the survey can't be reinstated until that's restored. But each patch that would come back is read in
full first, and if one is damaged or missing, they name it and exit with 3. Restore that file from a
backup, or withdraw that survey too.

So that this works, every survey's file stays in `MAP/patches`, beside the joined patches. Each adds a
little to every command, joined or not: with 4,000 surveys, a small read takes about 6 ms, and a small
submission 20 ms.

Surveys that an earlier version joined can't be withdrawn, and only `--at` lists them, with the values
that their patch kept. If that patch is joined again and taken apart, it comes back whole. Once this
version has joined or withdrawn anything, an earlier one reports the catalog as damaged.

## If the catalog is older than the patches

A map's folder holds the file `catalog` and the folder `patches`. Back up both together. If an older
catalog is put back, or an older backup is copied over the folder, every command that uses the map
exits with 3 and touches nothing:

    fuelmap: the catalog is older than the patches, starting with 000002.patch

If the catalog is from before a withdrawal or a reinstatement, it may name a file such as
`000001.revision`. Each of those commands leaves one, which is empty. They're numbered from 1, apart
from the patches.

There are two ways to go on:
- **To keep the later changes,** copy the catalog that matches them, the newest one, to `MAP/catalog`.
  It can't be rebuilt from the patches.
- **To go back to the older map,** move the file that's named out of `MAP/patches`, and every file
  with the same ending and a higher number. After the `.patch` files, a `.revision` may be named, so do
  the same for that. If a read then misses a patch, that one had since been joined or taken apart, so
  copy it from the older backup. The numbers will be given out again, so once you've changed this map,
  never put the moved files or their catalog back in its folder: that could destroy a survey. Submit,
  withdraw or reinstate those surveys again.

A `.draft` is a change's unfinished file. Leave it for the next change, which finishes or removes it.
But a crash of an earlier version may have left a `.patch` that can't be told from a later survey.
That's kept and reported as above, so move it out.

## What's proved, checked and tested

The proofs are about the program's steps, when they don't panic. They take the command's options and
what comes back from the files as given. So for every rule below, reading the command line, writing
and reading files, printing, locks and crashes are only tested.

"Newer" means a later survey date, or on the same date a later submission. A *square* is the 32 x 32
cells that a tile covers, and a patch's *index* says which cells and dates each of its tiles has. The
catalog *lists* the patches that a plain read uses, and also *keeps* the surveys that were joined or
withdrawn.

**Proved of a read:**
- No tile that may have a cell of the area is overlooked.
- In each square, a cell gets the value and date of its newest survey, and no value if it has none.
- A tile is only opened if it has the newest survey of a cell that was asked for.

That the read goes through each square once, in order, is only tested. So are the counts of `--stats`.

**Proved of a read as of a day:**
- The rules above hold of the surveys dated on or before that day, and no later value is passed on to
  be printed.
- Going by the catalog's dates, every survey up to that day is read, unless it's withdrawn. It's read
  from its own file if its joined patch has anything later. A join from before `withdraw` stands in
  for its surveys.
- Nothing is read until those old joins have been checked, for that day and area. That the check finds
  just the ones with a later value there is only tested.
- Without `--as-of`, just the listed patches are read.

That this adds up to the map of that day, and leaves the folder as it was, is only tested.

**Proved of the plan for a join,** given the patches' indexes:
- It takes in just the chosen patches, and leaves the others as they were.
- It doesn't lie over a newer value in a patch outside the group.
- Its rectangle is the smallest around its members, and has no more empty cells than the limit allows.
  If all the members are scattered, there's no padding to limit.
- It's only refused if it would break one of those two rules, or names an unknown patch or fewer than
  two.
- It keeps each cell's newest survey, and adds no cell. So no join or consolidation changes which
  survey a cell shows, whatever is submitted later.

The plan is proved to take account of every listed patch. That all of each index is loaded for it is
only tested, and so is which groups consolidation picks.

**Checked on every join:** the new file is read back before it replaces its members. It has to match
the plan, down to each cell's survey, and have each member's values unchanged unless a newer survey
buries them. It's proved that this check can't be skipped, and only passes if that's so. That a good
file passes is only tested.

**Proved of changes to the catalog:**
- No survey that's dated before 1900 is submitted to it, nor one whose rectangle goes outside the map.
- A submission only succeeds after saving a catalog with the new patch and all the old ones.
- No submission, join, withdrawal or reinstatement drops a survey from the catalog, or a patch that an
  earlier version joined.
- A join only takes a patch off the list if it lists a joined one in its place, which has passed the
  check above and is within `--max-padding`. A dry run lists none.
- A joined patch is only joined again once each survey that the catalog has inside it has been read in
  full, from its own file.
- A new patch never takes the number of one that's kept.

That the catalog's file holds what was saved is only tested. So is that a patch's dates there are its
surveys', that `init` never overwrites a map, and that a command keeps to one map if its folder is
replaced.

**Proved of a map's files:**
- A `.patch` is only removed after saving a catalog that gave out its number and no longer keeps it, and
  finding each patch that it lists. None is removed between writing a new patch and saving the catalog.
- A catalog is refused if a later `.patch` or `.revision` was found, and the change then saves and
  removes nothing. Finding those files is only tested.
- A `.draft` only becomes a `.patch`, and a `.revision` is only written, after its catalog is saved.
- A `.draft` isn't removed if it's the only file of a patch in the catalog that was last read.

That a change's own new file survives is only tested, also when the change fails just after saving the
catalog. So is that its `.patch` or `.revision` is there before the result is printed.

**Proved of withdrawals,** about the catalog's record of which patch holds each survey:
- A joined patch holds just what its members held, so no join brings back a withdrawn survey.
- `withdraw` only succeeds after saving a catalog with the named surveys off the map, and `reinstate`
  after saving one with them back on it.
- The step that withdraws surveys leaves all the others on the map, and only takes apart the patches
  that held one of them. The step that reinstates them brings back just those, as they were.
- Those steps use no patch number. They refuse just if a number isn't a survey's or is already as
  asked, and then they change nothing.
- No patch is listed again until all of its tiles have been read.

That those steps are given no survey but the ones you named is only tested. So is that the cells then
show what they would without the withdrawn surveys, what `surveys` lists, which number a refusal
names, and the warning of a damaged file.

**Proved of a dense survey:** if it's accepted, its rectangle starts at `--at` and ends at any `--to`,
and it has a cover or a dot for each cell of that. That the covers are the file's, and that a good file
is accepted, are only tested, as is all reading of scattered surveys.

**Proved of one tile:** it has its survey's date, and each value in its own cell. A dot or padding never
becomes a value, and the tile's values and cells decode to what was encoded. That all of a survey's
tiles reach its file is only tested.

**Checked on every run:** each block that's read has to match its checksum. Before joins are planned,
each patch's cells have to lie in its rectangle.

**How it's tested:** the whole command is compared with a plain model, on generated surveys, joins of
any size, consolidations, withdrawals and reinstatements, in three regions of the largest map. That
compares both read formats and the tiles opened, now and as of each day, the lists of patches and
surveys, the files that are kept, and each join's report or refusal. Simulations try kills, power cuts
and disk failures during a submission, a consolidation, a withdrawal and a reinstatement, a disk that
fills up, and two commands at once. Backups are restored from after generated histories, from after
such faults and from each moment of a change, and another map is moved in at each moment of every
command. Past reads after old joins are compared with a model that dropped nothing. The planner's groups
have to be worth joining, match a plain planner's, and be found quickly on large maps. A map which the
first version wrote has to read still. slow/consolidate.sh times three large maps, and is run by hand.

## Where things are

All of it is in src/. `layers` and `tile` decide what a square shows, and `scan` walks an area.
`footprint` and `pile` have the rules for joins, `planner` tries them out in a `sketch` and proposes
them, `joining` writes them, and `join_check` reads them back. `catalog` knows which patch holds each
survey, withdraws them, and picks the patches for a past day. `old_joins` refuses a day that may be
lost, and `cell_history` finds a cell's surveys. `patch` describes the file format, and `store` the
folder and its locks. NOTES.md has the rules, and the choices made where SPEC.md is silent.
