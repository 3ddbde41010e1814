# Patchwork Fuel Map

`fuelmap` keeps a map of how much dry brush covers each cell of a district, as a percentage. Each
survey is sealed in a file of 32 x 32 tiles, a *patch*, and laid over the older ones. A read shows
each cell's newest value and the date of its survey. Consolidation joins patches, so that the same
map takes fewer reads. The map can be read as of a past day, and a mistaken survey can be withdrawn,
even after it was joined.

## Running it

Build it with `stet release -o out/fuelmap`, and put out/ on your PATH.

    $ fuelmap init ridge --width 500 --height 400
    $ printf '40 55\n0 .\n' | fuelmap submit-dense ridge - --at 10,20 --to 11,21 --date 2026-04-02
    patch 1: 3 cells in 10,20 to 11,21, surveyed 2026-04-02
    $ printf '11,20,12.5\n12,20,70\n12,21,65\n' | fuelmap submit-scattered ridge - --date 2026-06-15
    patch 2: 3 cells in 11,20 to 12,21, surveyed 2026-06-15
    $ fuelmap read ridge --from 10,20 --to 12,21
        40@2026-04-02  12.5@2026-06-15    70@2026-06-15
         0@2026-04-02                .    65@2026-06-15
    $ fuelmap consolidate ridge
    joined 1, 2 into patch 3: 5 cells in 10,20 to 12,21, 1 empty
    $ fuelmap patches ridge
    500 x 400 cells, 1 patch
    patch  kind   area            cells  tiles  surveyed
        3  dense  10,20 to 12,21      5      1  2026-04-02 to 2026-06-15

A cell is `X,Y`, counted from 0,0 at the top left. A dot is a cell that wasn't surveyed. In place of
`-`, a submission can name a file. Its date can't be before 1900-01-01, or in the future.

- `submit-dense` refuses a blank line between rows, so write dots for a row that wasn't surveyed. If
  you give `--to`, the bottom right cell, it also refuses rows that end at any other cell. Without
  `--to`, a missing first or last row isn't noticed, nor one that left no blank line. A cut inside the
  very last number is never noticed.
- `read` takes `--format csv`, which lists just the surveyed cells, and `--stats`, which counts the
  tiles that were opened and those that were buried.
- `consolidate` joins a group if the reads that it saves are worth the empty cells that it adds. Each
  file or tile that goes away is worth `--read-cost` cells (1024). At most `--max-padding` percent of
  a joined patch may be empty (25). `--dry-run` only says what would be joined.
- `join MAP 4 7 9` joins the patches that you name, or says which rule forbids it.

It exits with 1 if it refuses a request, 2 for a wrong command line, and 3 if a file is damaged or
can't be read or written, or the catalog is older than the patches.

On one core, it submits or prints about 30 million dense cells a second, and reads a small area of a
100-million-cell map in 10 ms. Consolidation holds the index of every tile in memory: it took 2 s and
100 MB for that map, but 12 s and 1.7 GB for two million cells that each had a tile to themselves.
`join` loads all the indexes too, however few patches it names. Choosing groups compares each pair of
patches, which takes about 2 s for 8,000 of them.

## Reading the map as of a past day

`read --as-of DATE` shows each cell's newest survey that's dated on or before that day. Going on from
above, this is the brush before June's survey:

    $ fuelmap read ridge --from 10,20 --to 12,21 --as-of 2026-06-14
        40@2026-04-02    55@2026-04-02                .
         0@2026-04-02                .                .

It goes by the day of the survey, so a late report counts. Withdrawn surveys stay out, whenever they
were withdrawn. Any date will do, even in the future or before 1900. It works with `read`'s other
options, and `--stats` doesn't count tiles that hold only later surveys.

Joins don't change the past, since a patch that holds a later survey is read from its surveys' own
files. But a version from before `withdraw` kept no such files, so the values that its joins buried
are gone. As of a day when one of those showed, its cell has an older survey, or a dot.

## Withdrawing a survey

A survey's number is the patch number that its submission printed. Going on from above:

    $ fuelmap surveys ridge --at 11,20
    survey,date,cover,patch
    2,2026-06-15,12.5,3
    1,2026-04-02,55,3
    $ fuelmap withdraw ridge 2
    withdrew survey 2
    took apart patch 3
    $ fuelmap surveys ridge
    survey,date,left,top,right,bottom,cells,patch
    2,2026-06-15,11,20,12,21,3,withdrawn
    1,2026-04-02,10,20,11,21,3,1
    $ fuelmap reinstate ridge 2
    reinstated survey 2

- `surveys` lists every survey, newest first, with the patch that holds it now. With `--at`, it lists
  those that have a value in that cell, buried or not, and aren't withdrawn.
- `withdraw MAP N…` leaves the map as if those surveys had never been submitted. A joined patch that
  holds one is taken apart, and its other surveys are listed again, to be joined afresh.
- `reinstate MAP N…` brings each back as its own patch, with its old number, date and place.

Both change all the named surveys or none. A survey can be withdrawn even if its file or its joined
patch is damaged or missing. But each patch that would come back is read in full first, and if one is
damaged or missing, they name it and exit with 3. Restore that file from a backup, or withdraw that
survey too.

So that this works, every survey's file stays in `MAP/patches`, beside the joined patches. Each adds a
little to every command, joined or not: with 4,000 surveys, a small read takes about 6 ms, and a small
submission 20 ms.

Surveys that an earlier version joined can't be withdrawn, and only `--at` lists them, with the values
that their patch kept. If that patch is joined again and taken apart, it comes back whole. Once this
version has joined or withdrawn anything, an earlier one reports the catalog as damaged.

## If the catalog is older than the patches

A map's folder holds the file `catalog` and the folder `patches`. Back up both together. If an older
catalog is put back, or an older backup is copied over the folder, every command that uses the map
exits with 3 and touches nothing:

    fuelmap: the catalog is older than the patches, starting with 000002.patch

If the catalog is from before a withdrawal or a reinstatement, it may name a file such as
`000001.revision`. Each of those commands leaves one, which is empty. They're numbered from 1, apart
from the patches.

There are two ways to go on:
- **To keep the later changes,** copy the catalog that matches them, the newest one, to `MAP/catalog`.
  It can't be rebuilt from the patches.
- **To go back to the older map,** move the file that's named out of `MAP/patches`, and every file
  with the same ending and a higher number. After the `.patch` files, a `.revision` may be named, so do
  the same for that. If a read then misses a patch, that one had since been joined or taken apart, so
  copy it from the older backup. The numbers will be given out again, so once you've changed this map,
  never put the moved files or their catalog back in its folder: that could destroy a survey. Submit,
  withdraw or reinstate those surveys again.

A `.draft` is a change's unfinished file. Leave it for the next change, which finishes or removes it.
But a crash of an earlier version may have left a `.patch` that can't be told from a later survey.
That's kept and reported as above, so move it out.

## What's proved, checked and tested

The proofs are about calls that don't panic. "Newer" means a later survey date, or on the same date
a later submission.

**Proved of a read,** given the indexes and tiles that come back from the files:
- Each page and tile that may have a cell of the area is queued, and all of a square's queued tiles
  are taken together.
- Of those tiles, a cell gets the date and the value of its newest survey, and no value if it has no
  survey.
- A tile is only opened if its patch has the newest survey of a cell that was asked for in that
  square. A read has no other way to open one.

These are claims about each step of the walk over an area. That the steps add up to each square
once, in order, is only tested, and so is printing. With `--as-of`, they hold of the surveys that are
dated on or before that day.

**Proved of a read as of a day:**
- No square that's handed to the printer has a value from a survey after that day.
- Going by the catalog's dates, it reads each standing survey of that day or before: in its listed
  patch if that has nothing later, and otherwise from its own file. It reads no withdrawn survey's.
- Without `--as-of`, it reads just the listed patches.

That those patches add up to the map of that day is only tested, by the model below. So are the counts
of `--stats`, and that the folder is left as it was.

**Proved of a planned join,** given the patches' indexes:
- It holds just the chosen patches, and leaves every other as it was. It's only refused if it names
  an unknown patch or fewer than two, or would break one of the next two rules.
- It doesn't lie over a newer value in a patch outside the group.
- Its rectangle, the smallest around its members, has no more empty cells than the limit allows. The
  count of surveyed cells is exact, and all of them are inside the rectangle.
- It keeps the newest survey of each of the group's cells, and adds no cell. So neither a join nor a
  whole consolidation changes any cell's newest survey, whatever other patches there are or will be.

**Checked on every join:** the new file is read back before it replaces its members, and not by the
walk that filled it. Its kind, rectangle, count, place in the pile and each cell's survey have to be
the plan's. Each of a member's values has to be in it unchanged, or lie under a newer survey. It's
proved that the check can't be skipped, and only passes if all of that holds of what it read. It
reads with the same code as any read, and that a good file passes is only tested.

**Proved of the catalog:**
- No survey that's dated before 1900 is submitted to it.
- A submission saves a catalog with the new patch and all the old ones before it succeeds.
- Joins are planned on a pile that has every listed patch, with its kind, rectangle and place. That
  each patch's whole index is loaded into it is only tested.
- A join only drops a patch that's a member of a file which has passed that check, and which the
  saved catalog lists.
- A joined patch is only listed if it's within the `--max-padding` that was given, and never in a
  dry run.
- A new patch never takes the number of one that's kept: listed, inside a join or withdrawn.
- A patch's file is only removed after a catalog has been saved that gave out its number and no
  longer keeps it, and the directory of each patch that it lists has been read. None is removed
  between writing a new one and saving the catalog.
- A catalog is only loaded if no `.patch` or `.revision` that was found in the folder is later, and a
  change saves and clears nothing until one has been. Finding those files is only tested.
- A draft only becomes a `.patch` after a catalog that keeps it has been saved, and a kept one is
  only removed if its `.patch` is there. A `.revision` is only written after its catalog. That each new
  patch is written as a draft, and that its `.patch` or a withdrawal's `.revision` is there before the
  result is printed, is only tested.

**Proved of withdrawals,** about the catalog's record of which patch holds each survey:
- No submission, join, withdrawal or reinstatement saves a catalog that has lost a survey, or a patch
  that an earlier version joined. The catalog keeps the files of all those.
- A joined patch is recorded as holding just what its members held, so no join brings back a withdrawn
  survey.
- After a withdrawal, no listed patch holds a named survey, and every other survey that stood still
  does. A patch that held none of them is still listed. It's refused just if a number isn't a standing
  survey's, and then the record is unchanged.
- A reinstatement lists just the named surveys, each with the entry that it was withdrawn with. It's
  refused just if one of them isn't withdrawn, and then the record is unchanged.
- Neither succeeds until it has saved a catalog in which the named surveys are as asked.
- Neither uses a patch number, or lists a patch again before all of its tiles have been read.

That the cells then show what they would without the withdrawn surveys is only tested, by the model
below. So are `surveys`, which number a refusal names, and what the commands print.

**Proved of a dense survey:** once it's been read, its rectangle starts at `--at` and ends at any
`--to`, and it has a cover or a dot for each cell of that. That the options reach that check, that
the covers are the file's, and that a good file is accepted, are only tested.

**Proved of one tile:** cut from a survey's rows or cells, it has the survey's date, and each value
in its own cell. A dot or padding never becomes a value. A tile's values, and its set of cells,
decode to what was encoded. Going through a survey's tiles, and placing them in a file, is only
tested.

**Checked on every run:** each block that's read has to match its checksum. Before joins are planned,
each patch's cells have to lie in its rectangle.

**Only tested,** besides the above: reading surveys and command lines, a stored patch's place in the
pile, which groups consolidation picks, and all that concerns locks and crashes. The whole command is
compared with a plain model, on generated surveys, joins of any size, consolidations, withdrawals and
reinstatements, in three regions of the largest map. That compares both read formats and the tiles
opened, now and as of each day, the lists of patches and surveys, the files that are kept, and each
join's report or refusal. Simulations try kills, power cuts and disk failures during a submission, a
consolidation, a withdrawal and a reinstatement, a disk that fills up, and two commands at once.
Backups are restored from after generated histories, from after such faults and from each moment of a
change. Other tests see that the planner's groups are worth joining, and that a map which the first
version wrote still reads.

## Where things are

All of it is in src/. `layers` and `tile` decide what a square shows, and `scan` walks an area.
`footprint` and `pile` have the rules for joins, `planner` proposes them, `joining` writes them, and
`join_check` reads them back. `catalog` knows which patch holds each survey, withdraws them, and picks
the patches for a past day, and `cell_history` finds a cell's surveys. `patch` describes the file
format, and `store` the folder and its locks. NOTES.md has the rules, and the choices made where
SPEC.md is silent.
