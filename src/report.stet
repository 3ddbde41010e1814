// The text that the commands print.
import unicode
import ./catalog { Catalog }
import ./cell_history { Entry }
import ./cover
import ./joining { Join }
import ./layers { PatchId }
import ./patch { Patch }
import ./scan { Scan }

pub fn patch_list(current: Catalog) -> Text {
  heading = "{current.width} x {current.height} cells, {current.patches.size.with_noun("patch", "patches")}\n"
  if current.patches.is_empty() { return heading }

  var rows: List<List<Text>> = [["patch", "kind", "area", "cells", "tiles", "surveyed"]]
  for listed in current.newest_first() {
    rows.push([
      "{listed.id}",
      listed.kind.name,
      "{listed.bounds}",
      "{listed.cell_count}",
      "{listed.tile_count}",
      dates(listed),
    ])
  }

  heading + unicode.format_table(rows, [:right, :left, :left, :right, :right])
}

pub fn survey_list(current: Catalog) -> Text {
  standing = current.standing().filter(kept => kept.patch.is_survey())
  surveys = standing.map(kept => (kept.patch, "{kept.holder}"))
    + current.withdrawn.map(survey => (survey, "withdrawn"))
  var lines = "survey,date,left,top,right,bottom,cells,patch\n"
  for (survey, place) in reverse surveys.sorted_by(((each, _)) => each.newest) {
    area = survey.bounds
    corners = "{area.left},{area.top},{area.right},{area.bottom}"
    lines.add("{survey.id},{dates(survey)},{corners},{survey.cell_count},{place}\n")
  }

  lines
}

pub fn history(entries: [Entry]) -> Text {
  var lines = "survey,date,cover,patch\n"
  for entry in entries {
    stamp = entry.reading.stamp
    lines.add("{stamp.survey},{stamp.date},{cover.text(entry.reading.cover)},{entry.holder}\n")
  }

  lines
}

pub fn sealed(added: Patch) -> Text {
  "patch {added.id}: {added.cell_count.with_noun("cell", "cells")} in {added.bounds}, surveyed {dates(added)}\n"
}

pub fn joins(made: [Join]) -> Text {
  if made.is_empty() { return "no patches are worth joining\n" }
  made.map(join => join_line(join)).join("")
}

fn join_line(join: Join) -> Text {
  joined = join.footprint
  members = joined.patches.sorted().map(id => "{id}").join(", ")
  action = if join.id is some(id) {
    "joined {members} into patch {id}"
  } else {
    "would join {members}"
  }

  cells = joined.cell_count.with_noun("cell", "cells")
  "{action}: {cells} in {joined.bounds}, {joined.empty_count().with_commas()} empty\n"
}

pub fn withdrawal(surveys: Set<Int>, taken_apart: [PatchId]) -> Text {
  numbered_lines("withdrew survey", surveys.keys())
    + numbered_lines("took apart patch", taken_apart)
}

pub fn reinstatement(surveys: Set<Int>) -> Text {
  numbered_lines("reinstated survey", surveys.keys())
}

fn numbered_lines(words: Str, numbers: [Int]) -> Text {
  numbers.sorted().map(number => "{words} {number}\n").join("")
}

pub fn read_stats(finished: Scan) -> Text {
  "tiles opened: {finished.opened_count}, buried and skipped: {finished.buried_count}"
}

fn dates(listed: Patch) -> Text {
  (first, last) = (listed.oldest.date, listed.newest.date)
  if first == last { "{first}" } else { "{first} to {last}" }
}
