# Reviews

## 2027-01-07, at a1f2171

One bug, of speed. I saw no wrong cell, panic or lost survey, apart from the known gaps below.

### Bug: consolidating a plot that's often resurveyed takes minutes, and holds up submissions

A 300 x 300 plot is surveyed in full. Then a scattered survey has one cell in it and one far away.
Then the plot is surveyed daily for eight years, with a dot in that one cell.

    plot() { awk -v hole="$1" 'BEGIN { for (y = 0; y < 300; y++) {
      for (x = 0; x < 300; x++) printf "%s ", (x + y == 0 ? hole : 40); print "" } }'; }
    fuelmap init m --width 5000 --height 5000
    plot 40 | fuelmap submit-dense m - --at 0,0 --date 2016-01-01
    printf '0,0,10\n4000,4000,10\n' | fuelmap submit-scattered m - --date 2016-01-02
    plot . > plot.txt
    for i in $(seq 3000); do
      fuelmap submit-dense m plot.txt --at 0,0 --date "$(date -d "2016-01-02 + $i days" +%F)"
    done
    time fuelmap consolidate m

**Right answer:** patches 3 to 3002 are joined in a few seconds at most. README.md says that choosing
groups takes about 2 s for 8,000 patches. With survey 2 withdrawn, this map consolidates in 0.6 s, and
naming patches 3 to 3001 to `join` takes 0.6 s too.

**What it did:** it made the right join, after 126 s. A one-cell submission that was started meanwhile
waited for 124 s. With 1,500 daily surveys it took 34 s, so twice the surveys take about four times as
long.

A plot that isn't a rectangle is slow too, with no scattered survey. Take 3,650 daily surveys of one
320 x 320 rectangle, each with dots wherever x > y. `consolidate` takes 42 s to say "no patches are
worth joining", and as long again on each run. Without the dots, `--dry-run` takes 0.4 s.

### Known gaps that could hurt, for the owner to decide

README.md or NOTES.md allows each of these, so they aren't counted as bugs. I saw each happen.

1. **`read --as-of` can understate the brush, with no warning.** This is NOTES.md's open question. With
   the program from before `withdraw` (95188ef), give a cell 10 on 2026-01-01, 90 on 03-01 and 5 on
   06-01, and join the last two. Today's `read --as-of 2026-04-01` shows `10,2026-01-01` and exits with
   0, though the cell was 90 then. Should it warn when it reads such a patch?
2. **`withdraw` can remove the last good copy of a survey.** Join surveys 1 and 2, and cut
   `000002.patch` short. A plain read still shows both. `withdraw m 2` succeeds with no warning and
   removes the joined file, and then `reinstate m 2` exits with 3. Should it warn that it can't be undone?
3. **A scattered survey drops a spreadsheet's error row without a word.** `#N/A,3,50` is skipped as a
   comment, so that reading is lost and only the count of cells shows it. A dense survey refuses such a
   line. Should a scattered one?
4. **A scattered survey that's cut short is accepted.** `1,1,75` and `2,2,8`, cut from `2,2,80` and
   whatever followed, stores a cover of 8. README.md only warns of cuts under `submit-dense`.

I also saw three that you've already accepted: a cut in a dense survey's last number, a resent survey
going over a correction of the same date, and a change under another history's catalog removing a survey.

### What else I tried

- 400 random histories of 50 submissions, joins, consolidations, withdrawals and reinstatements, against
  a model of my own. They had tied dates, tile edges and the largest map's far corner. Both formats,
  `--as-of` and `surveys --at` agreed. Dry runs matched, and a second consolidation joined nothing.
- Every file of a small map, cut at each length and with a bit flipped in each byte. Each read was right
  or exited with 3.
- Two submitters, a consolidator that also withdraws, and two readers at once, with about 2,700 kills.
  No read failed or missed an accepted survey.
- Odd numbers, dates, line endings and folder names, a byte order mark, a row of 20 million cells, a map
  inside another, and full or closed output. A link to a map works, and a link out of one exits with 3.
- Four mixes of 2,000 plots, scattered surveys and district-wide ones. Each was planned in about 3 s or less.

### What's called proved

In a scratch copy, I made four slips in src/store.stet, and its claims still passed: saving an empty
catalog in place of the given one, `init` overwriting a map, `withdraw` also taking an unnamed survey,
and a failed change removing a draft that the catalog it had just saved needs. The program does none of
these, and README.md now says that they're only tested.
