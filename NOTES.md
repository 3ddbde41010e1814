# Notes

## Open questions about the spec
- **What is a value?** SPEC.md says "how much dry brush covers each cell", so it's a percentage from
  0 to 100, with up to two decimal places. A load in tonnes would need a wider tile slot.
- **Does "newest" mean surveyed last, or handed in last?** Here it's the survey date, so a late
  report of an old survey goes under the newer ones. On one date, the later submission wins.
- **What is "the chosen limit" on padding?** Here it's the share of the joined patch's rectangle that
  holds no surveyed cell.

## Rules that must always hold
1. Every cell shows its newest surveyed value, with the date of that survey.
2. A cell that nobody surveyed is never reported as zero, or as any other value.
3. A read never opens a tile that's buried under newer surveys.
4. Joining patches never changes the map, now or after a late report of an old survey.
5. Patches aren't joined if the result would lie over a newer value of a patch outside the group.
6. Patches aren't joined if the result would be padded beyond the chosen limit.
7. A survey that was accepted is never lost or altered. A crash leaves all of a change or none of
   it, and a damaged file gives an error and never a wrong value.
