# Reviews

Each describes the program at the commit that it names. The bugs and gaps below have since been fixed,
or else README.md gives them as limits.

## 2027-01-07, at a1f2171

One bug, of speed. I saw no wrong cell, panic or lost survey, apart from the known gaps below.

### Bug: consolidating a plot that's often resurveyed takes minutes, and holds up submissions

A 300 x 300 plot is surveyed in full. Then a scattered survey has one cell in it and one far away.
Then the plot is surveyed daily for eight years, with a dot in that one cell.

    plot() { awk -v hole="$1" 'BEGIN { for (y = 0; y < 300; y++) {
      for (x = 0; x < 300; x++) printf "%s ", (x + y == 0 ? hole : 40); print "" } }'; }
    fuelmap init m --width 5000 --height 5000
    plot 40 | fuelmap submit-dense m - --at 0,0 --date 2016-01-01
    printf '0,0,10\n4000,4000,10\n' | fuelmap submit-scattered m - --date 2016-01-02
    plot . > plot.txt
    for i in $(seq 3000); do
      fuelmap submit-dense m plot.txt --at 0,0 --date "$(date -d "2016-01-02 + $i days" +%F)"
    done
    time fuelmap consolidate m

**Right answer:** patches 3 to 3002 are joined in a few seconds at most. README.md says that choosing
groups takes about 2 s for 8,000 patches. With survey 2 withdrawn, this map consolidates in 0.6 s, and
naming patches 3 to 3001 to `join` takes 0.6 s too.

**What it did:** it made the right join, after 126 s. A one-cell submission that was started meanwhile
waited for 124 s. With 1,500 daily surveys it took 34 s, so twice the surveys take about four times as
long.

A plot that isn't a rectangle is slow too, with no scattered survey. Take 3,650 daily surveys of one
320 x 320 rectangle, each with dots wherever x > y. `consolidate` takes 42 s to say "no patches are
worth joining", and as long again on each run. Without the dots, `--dry-run` takes 0.4 s.

### Known gaps that could hurt, for the owner to decide

README.md or NOTES.md allows each of these, so they aren't counted as bugs. I saw each happen.

1. **`read --as-of` can understate the brush, with no warning.** This is NOTES.md's open question. With
   the program from before `withdraw` (95188ef), give a cell 10 on 2026-01-01, 90 on 03-01 and 5 on
   06-01, and join the last two. Today's `read --as-of 2026-04-01` shows `10,2026-01-01` and exits with
   0, though the cell was 90 then. Should it warn when it reads such a patch?
2. **`withdraw` can remove the last good copy of a survey.** Join surveys 1 and 2, and cut
   `000002.patch` short. A plain read still shows both. `withdraw m 2` succeeds with no warning and
   removes the joined file, and then `reinstate m 2` exits with 3. Should it warn that it can't be undone?
3. **A scattered survey drops a spreadsheet's error row without a word.** `#N/A,3,50` is skipped as a
   comment, so that reading is lost and only the count of cells shows it. A dense survey refuses such a
   line. Should a scattered one?
4. **A scattered survey that's cut short is accepted.** `1,1,75` and `2,2,8`, cut from `2,2,80` and
   whatever followed, stores a cover of 8. README.md only warns of cuts under `submit-dense`.

I also saw three that you've already accepted: a cut in a dense survey's last number, a resent survey
going over a correction of the same date, and a change under another history's catalog removing a survey.

### What else I tried

- 400 random histories of 50 submissions, joins, consolidations, withdrawals and reinstatements, against
  a model of my own. They had tied dates, tile edges and the largest map's far corner. Both formats,
  `--as-of` and `surveys --at` agreed. Dry runs matched, and a second consolidation joined nothing.
- Every file of a small map, cut at each length and with a bit flipped in each byte. Each read was right
  or exited with 3.
- Two submitters, a consolidator that also withdraws, and two readers at once, with about 2,700 kills.
  No read failed or missed an accepted survey.
- Odd numbers, dates, line endings and folder names, a byte order mark, a row of 20 million cells, a map
  inside another, and full or closed output. A link to a map works, and a link out of one exits with 3.
- Four mixes of 2,000 plots, scattered surveys and district-wide ones. Each was planned in about 3 s or less.

### What's called proved

In a scratch copy, I made four slips in src/store.stet, and its claims still passed: saving an empty
catalog in place of the given one, `init` overwriting a map, `withdraw` also taking an unnamed survey,
and a failed change removing a draft that the catalog it had just saved needs. The program does none of
these, and README.md now says that they're only tested.

## 2027-01-07, at 7aab92a

A second review of the same code, which looks where the first didn't. It found two more bugs. The first
review's bug is still open.

### Bug 1: surveys are lost if the map's folder is replaced during a change

A newer copy of the map, with one more survey, is moved into place while a consolidation is running.
That takes 0.6 s here, and minutes on the maps of bug 2.

    fuelmap init m --width 32000 --height 32000
    awk 'BEGIN { for (i = 0; i < 1e6; i++) print i % 1000 * 32 "," int(i / 1000) * 32 ",40" }' |
      fuelmap submit-scattered m - --date 2026-01-01
    cp -R m laptop
    echo 1,1,90 | fuelmap submit-scattered laptop - --date 2026-01-02
    fuelmap consolidate m &
    sleep 0.3; mv m m.old; mv laptop m; wait
    fuelmap read m --to 1,1

**Right answer:** the read shows `90@2026-01-02` at 1,1. The consolidation may finish on the map that it
began with, or fail. NOTES.md's rule 7 says that an accepted survey is never lost. Its exception for a
catalog from another history doesn't apply, since each folder was whole and matched its own catalog.

**What it did,** three times out of three: `consolidate` said "no patches are worth joining", with no
warning, and left the old map's catalog in the new folder. The read exited with 3, for "the catalog is
older than the patches, starting with 000002.patch". The only catalog that listed survey 2 was gone, and
README.md says that it can't be rebuilt. The same happens if the map is named by a link, and `ln -sfn`
points that at the newer copy.

A submission goes wrong too. In each case, it should be refused or be whole in one of the two folders.

- **A backup is restored while a survey is being written.** Give a 10,000 x 10,000 map one survey, and
  `cp -R m backup`. Submit a dense survey of the whole map, and run `mv m m.old; mv backup m` once a
  `.saving~` file shows in `m/patches`. It printed `patch 2: 100,000,000 cells` and exited with 0, but
  neither map had the survey. A read of `m` exited with 3 for the missing `000002.patch`. `m.old` read
  without it, and the next change there removed its only file.
- **A smaller map is put in place while the survey's input is awaited.** On a 1000 x 1000 map, start
  `(sleep 1; echo 900,900,50) | fuelmap submit-scattered m - --date 2026-01-01`. Move `m` away, and
  `init` a 100 x 100 one. That map accepted and listed the survey, though the cell is outside it.

### Bug 2: consolidating many plots under one district-wide survey takes minutes

4,000 small plots are surveyed, and then the whole district. Then a scattered survey has a cell inside
the district and one outside, and one more cell is surveyed. Unlike in the first review's bug, no plot is
surveyed daily and there are no dots, so try a fix on both.

    sq() { yes "$(yes 40 | head -n "$1" | tr '\n' ' ')" | head -n "$1"; }
    fuelmap init m --width 10100 --height 10100
    sq 10 > plot.txt
    for i in $(seq 4000); do
      fuelmap submit-dense m plot.txt --at $((i % 64 * 150)),$((i / 64 * 150)) --date 2025-05-01
    done
    sq 10000 | fuelmap submit-dense m - --at 0,0 --date 2026-01-01
    printf '500,500,10\n10050,10050,10\n' | fuelmap submit-scattered m - --date 2026-02-01
    sq 1 | fuelmap submit-dense m - --at 20,20 --date 2026-03-01
    time fuelmap consolidate m

**Right answer:** patches 1 to 4001 are joined in a few seconds. README.md gives 2 s for a map of 100
million cells, and 2 s for 8,000 patches. Naming those patches to `join` takes 2.0 s, and with survey
4002 withdrawn, `consolidate` takes 2.6 s.

**What it did:** it made that join after 175 s. A one-cell submission that was started meanwhile waited
for 173 s. On a like map with 1,000 plots, `--dry-run` took 43 s.

### A known gap that could hurt, for the owner to decide

**`consolidate` can remove the last good copy of a survey,** as the first review saw `withdraw` do. Join
survey 1 of cell 0,0 with survey 2 of cell 1,0, and remove `000001.patch`. Survey 0,0 again, a month later.
`read --as-of` still shows the earlier value, from the joined file. Then `consolidate` joins the two
patches and removes that file, with no warning. Now that read exits with 3, and so does withdrawing the
later survey. NOTES.md allows it, since a joined file goes once it's joined again. Should that file be
kept while one of its surveys' own files is missing or damaged?

### What else I tried

- 200 random histories of 40 steps, begun by the program from before `withdraw` (95188ef) and carried on
  by today's, with 437 old joins in all. Reads, `--as-of`, `surveys --at` and which withdrawals are
  refused all agreed with a model of my own, which allows for the values that old joins dropped.
- 2,896 runs under strace, with a disk error, a full disk, an interruption or a kill at each file call of
  a submission, a consolidation, a withdrawal, a reinstatement and two kinds of read. Each change was
  whole or absent, each success was right, and the next change left no draft or temporary file. The only
  panics were in Stet's start-up, when every `fcntl` was made to fail, which no real disk does.
- Surveys from a named pipe, a link, `/dev/stdin`, `<(…)`, a folder and a closed input. Signals while the
  input is awaited. The map named as `.`, `..` or an empty word. Numbers such as `1e1`, `1,000` and `0x10`.
- 3,650 daily scattered surveys of one 320 x 320 area. Reads took at most 1 s, consolidation 3 s, and
  withdrawing or reinstating half of them 0.2 s. The map was the same afterwards.
- A dense survey of 20 million rows, and scattered ones of two million tiles in one row and in one
  column. All worked, though a 10 x 10 read across that row took 1 s and 1 GB.
