# Patchwork Fuel Map

`fuelmap` keeps a map of how much dry brush covers each cell of a district, as a percentage. Each
survey is sealed in a file of 32 x 32 tiles, a *patch*, and laid over the older ones. A read shows
each cell's newest value and the date of its survey. Consolidation joins patches, so that the same
map takes fewer reads.

## Running it

Build it with `stet release -o out/fuelmap`, and put out/ on your PATH.

    $ fuelmap init ridge --width 500 --height 400
    $ printf '40 55\n0 .\n' | fuelmap submit-dense ridge - --at 10,20 --date 2026-04-02
    patch 1: 3 cells in 10,20 to 11,21, surveyed 2026-04-02
    $ printf '11,20,12.5\n12,20,70\n12,21,65\n' | fuelmap submit-scattered ridge - --date 2026-06-15
    patch 2: 3 cells in 11,20 to 12,21, surveyed 2026-06-15
    $ fuelmap read ridge --from 10,20 --to 12,21
        40@2026-04-02  12.5@2026-06-15    70@2026-06-15
         0@2026-04-02                .    65@2026-06-15
    $ fuelmap consolidate ridge
    joined 1, 2 into patch 3: 5 cells in 10,20 to 12,21, 1 empty
    $ fuelmap patches ridge
    500 x 400 cells, 1 patch
    patch  kind   area            cells  tiles  surveyed
        3  dense  10,20 to 12,21      5      1  2026-04-02 to 2026-06-15

A cell is `X,Y`, counted from 0,0 at the top left. A dot is a cell that wasn't surveyed. In place of
`-`, a submission can name a file.

- `read` takes `--format csv`, which lists just the surveyed cells, and `--stats`, which counts the
  tiles that were opened and those that were buried.
- `consolidate` joins a group if the reads that it saves are worth the empty cells that it adds. Each
  file or tile that goes away is worth `--read-cost` cells (1024). At most `--max-padding` percent of
  a joined patch may be empty (25). `--dry-run` only says what would be joined.
- `join MAP 4 7 9` joins the patches that you name, or says which rule forbids it.

It exits with 1 if it refuses a request, 2 for a wrong command line, and 3 if a file is damaged or
can't be read or written.

On one core, it submits or prints about 30 million dense cells a second, and reads a small area of a
100-million-cell map in 10 ms. Consolidation holds the index of every tile in memory: it took 2 s and
85 MB for that map, but 11 s and 1.2 GB for two million cells that each had a tile to themselves.

## What's proved, checked and tested

Proved, for the code that decides what one square of the map shows, given that square's tiles:
- A cell gets the value and the date of its newest survey, and gets no value if it has no survey.
- A tile is only chosen for opening if it has the newest survey of a cell that was asked for.

Proved, for every join that's planned, given the patches' indexes:
- It keeps the newest survey of each of the group's cells, and adds no cell. So it changes no cell's
  newest survey, whatever other patches there are or will be.
- It doesn't lie over a newer value in a patch outside the group.
- Its rectangle has no more empty cells than the limit allows, going by its count of surveyed cells.
  That count is only tested.

It's also proved that the step which removes unused patches only removes one after a catalog that
doesn't list it has been saved.

Checked on every run: each block that's read has to match its checksum, and a joined file is read
back and compared with its members, values and dates, before it replaces them.

Only tested: reading surveys, the file format, finding a square's tiles, printing, and which groups
consolidation picks. The whole command is compared with a plain model on generated surveys and joins.
Simulations try kills, power cuts and disk failures during a submission or a consolidation, and two
commands at once.

## Where things are

All of it is in src/. `layers` and `tile` decide what a square shows, and `scan` walks an area.
`footprint` and `pile` have the rules for joins, `planner` proposes them, and `joining` writes them.
`patch` describes the file format, and `store` the folder and its locks. NOTES.md has the rules, and
the choices made where SPEC.md is silent.
