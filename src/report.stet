// The text that the commands print.
import unicode
import ./catalog { Catalog }
import ./patch { Patch }
import ./scan { Scan }

pub fn patch_list(current: Catalog) -> Text {
  heading = "{current.width} x {current.height} cells, {current.patches.size.with_noun("patch", "patches")}\n"
  if current.patches.is_empty() { return heading }

  var rows: List<List<Text>> = [["patch", "kind", "area", "cells", "tiles", "surveyed"]]
  for listed in current.newest_first() {
    rows.push([
      "{listed.id}",
      listed.kind.name,
      "{listed.bounds}",
      "{listed.cell_count}",
      "{listed.tile_count}",
      dates(listed),
    ])
  }

  heading + unicode.format_table(rows, [:right, :left, :left, :right, :right])
}

pub fn sealed(added: Patch) -> Text {
  "patch {added.id}: {added.cell_count.with_noun("cell", "cells")} in {added.bounds}, surveyed {dates(added)}\n"
}

pub fn read_stats(finished: Scan) -> Text {
  "tiles opened: {finished.opened_count}, buried and skipped: {finished.buried_count}"
}

fn dates(listed: Patch) -> Text {
  (first, last) = (listed.oldest.date, listed.newest.date)
  if first == last { "{first}" } else { "{first} to {last}" }
}
