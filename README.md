# Patchwork Fuel Map

`fuelmap` keeps a map of how much dry brush covers each cell of a wildfire prevention district. Crews
submit surveys, and a read shows each cell's newest value with the date of its survey.

Each survey is sealed in a file of 32 x 32 tiles, called a *patch*, and laid over the older ones.
Consolidation joins patches, so that the same map takes fewer reads. You can also read the map as it was
on a past day, and withdraw a mistaken survey, even after it was joined.

## Getting started

Build the program with `stet release -o out/fuelmap`, and put out/ on your PATH. Then start a map, submit
two surveys and read them back:

    $ fuelmap init ridge --width 500 --height 400
    $ printf '40 55\n0 .\n' | fuelmap submit-dense ridge - --at 10,20 --to 11,21 --date 2026-04-02
    patch 1: 3 cells in 10,20 to 11,21, surveyed 2026-04-02
    $ printf '11,20,12.5\n12,20,70\n12,21,65\n' | fuelmap submit-scattered ridge - --date 2026-06-15
    patch 2: 3 cells in 11,20 to 12,21, surveyed 2026-06-15
    $ fuelmap read ridge --from 10,20 --to 12,21
        40@2026-04-02  12.5@2026-06-15    70@2026-06-15
         0@2026-04-02                .    65@2026-06-15

A cell is `X,Y`, counted from 0,0 at the top left. A dot is a cell that wasn't surveyed. The newest survey
is the one with the latest date, or on the same date the one that was submitted last.

Now and then, consolidate the map. It shows the same values afterwards:

    $ fuelmap consolidate ridge
    joined 1, 2 into patch 3: 5 cells in 10,20 to 12,21, 1 empty
    $ fuelmap patches ridge
    500 x 400 cells, 1 patch
    patch  kind   area            cells  tiles  surveyed
        3  dense  10,20 to 12,21      5      1  2026-04-02 to 2026-06-15

The rest of this page is for looking things up: [the commands](#the-commands),
[backups](#backups-and-older-catalogs), [limits](#limits),
[what's proved and tested](#whats-proved-and-whats-tested) and [the code](#where-things-are).

## The commands

The examples go on from the map above. A command exits with 1 if it refuses a request, and with 2 for a
wrong command line. It exits with 3 if a file is damaged or can't be read or written, or if the catalog
is older than the patches.

### Submitting a survey

`submit-dense` takes a rectangle as rows of covers, and `submit-scattered` takes lines of `x,y,cover`.
Both read a file, or standard input if you give `-`.

- A cover is a percentage from 0 to 100, with up to two decimal places.
- The date can't be before 1900-01-01, or in the future.
- `submit-dense` refuses a blank line between rows, so write dots for a row that wasn't surveyed. If you
  give `--to`, the bottom right cell, it also refuses rows that end at any other cell.
- A comment is a line with `#` alone, or `#` and a space or a tab. Any other line that begins with `#`,
  such as a spreadsheet's `#N/A,3,50`, refuses the whole survey.

A file that's cut short may be accepted, as [Limits](#surveys-that-are-cut-short) explains.

### Reading the map

`read` prints the whole map, or the area from `--from` to `--to`. With `--format csv` it lists just the
surveyed cells, and `--stats` counts the tiles that were opened and those that were buried.

`--as-of DATE` shows each cell's newest survey that's dated on or before that day. This is the brush
before June's survey:

    $ fuelmap read ridge --from 10,20 --to 12,21 --as-of 2026-06-14
        40@2026-04-02    55@2026-04-02                .
         0@2026-04-02                .                .

It goes by the day of the survey, so a late report counts. Withdrawn surveys stay out, whenever they were
withdrawn. Any date will do, even one in the future or before 1900, and `--stats` doesn't count tiles
that hold only later surveys. Joins don't change the past, since a patch that holds a later survey is
read from its surveys' own files.

### Joining patches

`consolidate` joins a group if the reads that it saves are worth the empty cells that it adds. Each file
or tile that goes away is worth `--read-cost` cells, which is 1024 by default. `join MAP 4 7 9` joins the
patches that you name, or says which rule forbids it.

- Neither makes a join that would cover a newer value in another patch.
- At most `--max-padding` percent of a joined patch's rectangle may be empty. The default is 25.
- `--dry-run` only says what would be joined.
- Before either replaces a joined patch, it reads the file of every survey inside, since that patch may
  have the last good copy. If one is missing or damaged, it names that file, joins nothing and exits
  with 3. Restore the file, or withdraw that survey. A dry run doesn't check this.

### Withdrawing a survey

A survey's number is the patch number that its submission printed.

    $ fuelmap surveys ridge --at 11,20
    survey,date,cover,patch
    2,2026-06-15,12.5,3
    1,2026-04-02,55,3
    $ fuelmap withdraw ridge 2
    withdrew survey 2
    took apart patch 3
    $ fuelmap surveys ridge
    survey,date,left,top,right,bottom,cells,patch
    2,2026-06-15,11,20,12,21,3,withdrawn
    1,2026-04-02,10,20,11,21,3,1
    $ fuelmap reinstate ridge 2
    reinstated survey 2

- `surveys` lists every survey, newest first, with the patch that holds it now. With `--at`, it lists
  those that have a value in that cell, buried or not, and aren't withdrawn.
- `withdraw MAP N…` leaves the map as if those surveys had never been submitted. A joined patch that
  holds one is taken apart, and its other surveys are listed again, to be joined afresh.
- `reinstate MAP N…` brings each back as its own patch, with its old number, date and place.

Both change all the named surveys or none. Each patch that would come back is read in full first, and if
one is damaged or missing, they name it and exit with 3. Restore that file from a backup, or withdraw
that survey too.

A survey can be withdrawn even if its file or its joined patch is damaged or missing. If it's the
survey's own file, a warning on standard error names it, since the survey can't be reinstated until
that's restored.

## Backups and older catalogs

A map's folder holds the file `catalog` and the folder `patches`. Back up both together. If an older
catalog is put back, or an older backup is copied over the folder, every command that uses the map exits
with 3 and touches nothing:

    fuelmap: the catalog is older than the patches, starting with 000002.patch

If the catalog is from before a withdrawal or a reinstatement, it may name a file such as
`000001.revision`. Each of those commands leaves one, which is empty. They're numbered from 1, apart from
the patches.

There are two ways to go on:
- **To keep the later changes,** copy the catalog that matches them, the newest one, to `MAP/catalog`.
  It can't be rebuilt from the patches.
- **To go back to the older map,** move the file that's named out of `MAP/patches`, and every file with
  the same ending and a higher number. After the `.patch` files, a `.revision` may be named, so do the
  same for that. If a read then misses a patch, that one had since been joined or taken apart, so copy it
  from the older backup. The numbers will be given out again, so once you've changed this map, never put
  the moved files or their catalog back in its folder: that could destroy a survey. Submit, withdraw or
  reinstate those surveys again.

A `.draft` is a change's unfinished file. Leave it for the next change, which finishes or removes it. But
a crash of an earlier version may have left a `.patch` that can't be told from a later survey. That's
kept and reported as above, so move it out.

## Limits

### Surveys that are cut short

- Without `--to`, `submit-dense` doesn't notice a missing first or last row, nor one that left no blank
  line. It never notices a cut inside the very last number.
- `submit-scattered` accepts a survey that's cut short, since nothing shows the cut. Its later lines are
  lost, and `2,2,80` cut to `2,2,8` is a cover of 8. So check the count of cells and the file's last line.

### Moving and copying a map

- If a map's folder is moved or replaced while a command runs, or a link to it is repointed, the command
  finishes on the map that it began with, or exits with 3. It leaves the other folder untouched, so a
  survey that was being submitted meanwhile is in the old folder.
- A change exits with 3 if another catalog was copied over the map's while it worked. One that lands just
  as the change saves its own is overwritten, so move a folder into place rather than copy it.
- A map may be named by a link, but a link inside its folder isn't followed, and the command exits with 3.

### Size, speed and memory

A map's size is fixed by `init`, at up to 1,000,000,000 cells on a side. These times are for one core.

- It submits or prints about 30 million dense cells a second, and reads a small area of a
  100-million-cell map in 10 ms. But a small read took 1 s and 1 GB across a row of two million tiles.
- Every survey's file stays in `MAP/patches`, joined or not, and adds a little to every command. With
  4,000 surveys, a small read takes about 6 ms, and a small submission 20 ms.
- `consolidate` holds the index of every tile in memory, and so does `join`, however few patches it
  names. Consolidation took 2 s and 100 MB for 100 million dense cells, but 12 s and 1.7 GB for two
  million cells that each had a tile to themselves.
- Choosing groups compares each pair of patches, which takes about 2 s for 8,000 of them. Ten years of
  daily surveys of a plot, or 4,000 plots under a district's survey, take 1 to 3 s.
- One kind of map is slow to consolidate. It took 2 minutes where 3,000 reports lay under a joined patch
  that another late report kept them from joining. Changes wait for that, but not for a `--dry-run`.

### Maps from before `withdraw`

A version from before `withdraw` kept no files of the surveys that it joined.

- Those surveys can't be withdrawn, and only `surveys --at` lists them, with the values that their patch
  kept. If that patch is joined again and taken apart, it comes back whole.
- The values that such a join buried are gone. So `read --as-of` is refused if that patch has a value
  from after the day in any cell that you ask for, even if it has since been joined again. It exits with
  1, and prints only an error that names the lowest such patch. Other cells and later days can be read.
- Once this version has joined or withdrawn anything, an earlier one reports the catalog as damaged.

## What's proved and what's tested

The proofs are about the program's steps, when they don't panic. They take the command's options and what
comes back from the files as given. So reading the command line, writing and reading files, printing,
locks and crashes are only tested.

**Reads.** It's proved that no tile of the area is overlooked, and that a cell gets the value and date of
its newest survey, or no value if it has none. A tile is only opened if it has the newest survey of a cell
that was asked for. That a read goes through the area once, in order, is only tested, as is `--stats`.

**Past reads.** The same is proved of the surveys up to the day. Going by the catalog's dates, each of
those is read unless it's withdrawn, and no later value is passed on to be printed. Nothing is read until
the joins from before `withdraw` have been checked. What that check finds is only tested, and so is that
all this adds up to the map of that day.

**Joins.** Given the patches' indexes, it's proved that a join's plan changes no cell's newest survey,
whatever is submitted later. The plan covers no newer value outside its group and keeps to the padding
limit, and only those two rules can refuse a plan for two or more listed patches. The new file is
checked against the plan and its members on every join, and it's proved that no member is replaced until
that check has passed. Loading the indexes, that a good file passes, and which groups consolidation
picks are only tested.

**Submissions.** It's proved that no survey is stored if it's dated before 1900 or its rectangle goes
outside the map, and that a submission only succeeds after saving a catalog with the new patch and all
the old ones. An accepted dense survey fills just the rectangle from `--at` to any `--to`. Each of its
tiles has its date and each value in its own cell, and a dot or padding never becomes a value. That the
covers are the file's, that a good file is accepted and that every tile is written are only tested, as
is reading a scattered survey.

**Withdrawals.** These proofs are about the catalog's record of which patch holds each survey.
`withdraw` and `reinstate` only succeed after saving a catalog with the named surveys off the map, or
back on it. The catalog's step for each leaves every other survey on or off the map as it was, and
changes nothing if it refuses. No join brings a withdrawn survey back. That those steps are given just
the surveys you named is only tested, as are what the cells then show, the messages and what `surveys`
lists.

**Keeping surveys.** It's proved that no change drops a survey from the catalog or reuses a kept patch's
number. A patch is read in full before it's listed again, and so are the surveys inside a joined patch
before it's joined again. A `.patch` is only removed after saving a catalog that no longer needs it, and
a `.draft` only becomes one after its catalog is saved. A catalog is refused if a later `.patch` or
`.revision` was found. Finding those files is only tested, and so is that the catalog's file holds what
was saved, that a patch's dates there are its surveys', that a change's own new file survives, that
`init` never overwrites a map, and that a command keeps to one map. Each block that's read is checked
against its checksum.

**The tests** compare the whole program with a plain model, on generated histories of surveys, joins and
withdrawals, and the planner with a plain one. Simulations try kills, power cuts, failing and full disks,
two commands at once, restored backups and replaced folders. Maps that earlier versions wrote have to read
still. `stet prove --thorough` checks the proofs, and `stet test --thorough --scripts` runs the tests.
slow/consolidate.sh times three large maps, and is run by hand.

## Where things are

The code is in src/, where `main` reads the command line. NOTES.md has the rules that must always hold,
and the smaller choices that this page leaves out.

| Subject | Modules |
|-|-|
| Changing a map safely | `store` has the steps, and its two parts have the folder's locks and the removal of leftovers. `catalog` knows which patch holds each survey. |
| Files | `patch` describes the format, which `patch_writer` and `patch_reader` use. `file_names` names them. |
| Submitting | `survey` reads the text, and `submitting` stores it. |
| Reading | `scan` walks an area, `layers` and `tile` decide what shows, and `map_text` prints it. `past` chooses the patches for a past day. |
| Joining | `footprint` and `pile` have the rules, and `planner` tries groups in a `sketch`. `joining` carries them out, and `join_check` reads them back. |
| Withdrawing | `withdrawing` has both commands, and `cell_history` finds a cell's surveys. |

The tests of the whole program are in src/scenes/, with a file for each subject, and their model is
src/model.tests. A module's own tests are in it or beside it, and the scripts in test/ try the built
program.
