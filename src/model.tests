// A slow and plain map, written from the spec's words. It shares no code with the real one.

// With few places, surveys often overlap. Most are at the edge of a tile.
pub table Place | at: Int {
  first         | 0
  second        | 30
  third         | 31
  fourth        | 32
  fifth         | 35
  sixth         | 64
  seventh       | 69
}

// What's added to a place, on a map of the largest size. Inland, the places are on both sides of
// 2^16 and 2^24. In the far corner they reach the map's last cell, and tiles cut them differently.
pub table Region | x: Int      | y: Int {
  near           | 0           | 0
  inland         | 65_504      | 16_777_184
  far            | 999_999_930 | 999_999_930
}

pub type Day = Int where 1 <= it <= 4

pub data Sample { x: Int, y: Int, hundredths: Int, day: Int, order: Int }

pub fn Sample.cover(self) -> Text {
  (whole, part) = (@hundredths / 100, @hundredths % 100)
  if part == 0 { return "{whole}" }
  if part % 10 == 0 { "{whole}.{part / 10}" } else { "{whole}.{part.zero_pad(2)}" }
}

fn Sample.date(self) -> Text { "2020-06-0{@day}" }

pub data Rectangle { left: Int, top: Int, right: Int, bottom: Int }

pub fn Rectangle.around(cells: [(Int, Int)]) -> Rectangle {
  xs = cells.map(((x, _)) => x).sorted()
  ys = cells.map(((_, y)) => y).sorted()
  Rectangle { left: xs[0], top: ys[0], right: xs[xs.size - 1], bottom: ys[ys.size - 1] }
}

pub fn Rectangle.has(self, sample: Sample) -> Bool {
  @left <= sample.x <= @right and @top <= sample.y <= @bottom
}

fn Rectangle.words(self) -> Text { "{@left},{@top} to {@right},{@bottom}" }

// A dense survey's bounds take in its dots. A joined patch keeps even the samples that it buries.
pub data Patch { is_dense: Bool, bounds: Rectangle, samples: List<Sample> }

fn Patch.cell_count(self) -> Int { newest_by_cell(@samples).size }

fn Patch.slot_count(self) -> Int {
  if not @is_dense { return @cell_count() }
  (@bounds.right - @bounds.left + 1) * (@bounds.bottom - @bounds.top + 1)
}

fn Patch.empty_count(self) -> Int { @slot_count() - @cell_count() }

// Every survey as it was submitted, and the patch that each of its samples is in now.
pub data Model {
  surveys: Map<Int, Patch> = Map(),
  patches: Map<Int, Patch> = Map(),
  withdrawn: Set<Int> = Set(),
  next_id: Int = 1,
}

fn is_newer(a: Sample, b: Sample) -> Bool {
  a.day > b.day or (a.day == b.day and a.order > b.order)
}

fn newest_by_cell(samples: [Sample]) -> Map<(Int, Int), Sample> {
  var newest = Map<(Int, Int), Sample>()
  for sample in samples {
    edit kept = newest.get_or_insert((sample.x, sample.y), sample)
    if is_newer(sample, kept) { kept = sample }
  }

  newest
}

// The map is as if the withdrawn surveys had never been submitted, whatever the patches are.
fn Model.samples(self) -> List<Sample> { @standing().flat_map(id => @surveys[id].samples) }

pub fn Model.standing(self) -> List<Int> { @surveys.keys().filter(id => not @withdrawn.has(id)) }

pub fn Model.submit(edit self, survey: Patch) {
  @surveys[@next_id] = survey
  @add(survey)
}

fn Model.add(edit self, take patch: Patch) {
  @patches[@next_id] = patch
  @next_id += 1
}

// Returns the map as if no survey were dated after this day. A join that holds such a survey gives
// way to its others, which only matters to the count of tiles.
pub fn Model.as_of(self, day: Day) -> Model {
  var past = Model { ..self, surveys: @surveys.filter((_, survey) => survey.samples[0].day <= day) }
  past.patches.retain((_, patch) => patch.samples.all(sample => sample.day <= day))
  for id in past.standing() {
    if past.holder(id) is none { past.patches[id] = @surveys[id] }
  }

  past
}

// Returns the words of each row, as a read of this area should print them.
pub fn Model.grid(self, area: Rectangle) -> List<List<Text>> {
  newest = newest_by_cell(@samples())
  List.filled_by(area.bottom - area.top + 1, row => {
    List.filled_by(area.right - area.left + 1, column => {
      sample = newest.get((area.left + column, area.top + row)) else return "."
      "{sample.cover()}@{sample.date()}"
    })
  })
}

// Returns what a read of this area should print as CSV.
pub fn Model.csv(self, area: Rectangle) -> Text {
  shown = newest_by_cell(@samples()).values().filter(sample => area.has(sample))
  in_order = shown.sorted_by(sample => (sample.y, sample.x))
  lines = in_order.map(sample => "{sample.x},{sample.y},{sample.cover()},{sample.date()}\n")
  "x,y,cover,date\n" + lines.join("")
}

// Returns the rows that `patches` should print, with one space between their words.
pub fn Model.listing(self) -> List<Text> {
  rows = @patches.map((id, patch) => {
    kept = newest_by_cell(patch.samples).values().sorted_by(sample => (sample.day, sample.order))
    (oldest, newest) = (kept[0], kept[kept.size - 1])
    kind = if patch.is_dense { "dense" } else { "scattered" }
    tiles = Set.of(kept.map(sample => (sample.x / 32, sample.y / 32)))
    dates = Set.of([oldest.date(), newest.date()]).keys().join(" to ")
    (
      (newest.day, newest.order),
      "{id} {kind} {patch.bounds.words()} {kept.size} {tiles.size} {dates}",
    )
  })

  rows.sorted().reversed().map(((_, row)) => row)
}

fn Model.holder(self, survey: Int) -> Int? {
  @patches.filter((_, patch) => patch.samples.any(sample => sample.order == survey)).keys().first()
}

fn Model.newest_surveys_first(self) -> List<(Int, Patch)> {
  @surveys
    .map((id, survey) => (id, survey))
    .sorted_by(((id, survey)) => (-survey.samples[0].day, -id))
}

// Returns what `surveys` should print.
pub fn Model.survey_list(self) -> Text {
  lines = @newest_surveys_first().map(((id, survey)) => {
    corners = survey.bounds.words().replace(" to ", ",")
    holder = @holder(id).map(patch => "{patch}") else "withdrawn"
    "{id},{survey.samples[0].date()},{corners},{survey.samples.size},{holder}\n"
  })

  "survey,date,left,top,right,bottom,cells,patch\n" + lines.join("")
}

// Returns what `surveys --at` should print.
pub fn Model.history(self, x: Int, y: Int) -> Text {
  lines = @newest_surveys_first().filter_map(((id, survey)) => {
    sample = try survey.samples.first_where(each => (each.x, each.y) == (x, y))
    "{id},{sample.date()},{sample.cover()},{try @holder(id)}\n"
  })

  "survey,date,cover,patch\n" + lines.join("")
}

// Returns what `--stats` should say. Of the tiles with a cell in the area, only those that have the
// newest sample of such a cell are opened.
pub fn Model.stats(self, area: Rectangle) -> Text {
  newest = newest_by_cell(@samples())
  var tiles = Set<(Int, Int, Int)>(), opened = Set<(Int, Int, Int)>()
  for id, patch in @patches {
    for sample in patch.samples {
      if not area.has(sample) { continue }
      tile = (id, sample.x / 32, sample.y / 32)
      tiles.add(tile)
      if newest.get((sample.x, sample.y)) == sample { opened.add(tile) }
    }
  }

  "tiles opened: {opened.size}, buried and skipped: {tiles.size - opened.size}\n"
}

// Joins the patches whether or not that's allowed, and returns the line that reports it.
pub fn Model.join(edit self, ids: [Int]) -> Text {
  members = ids.map(id => @patches.swap_remove(id) else panic("no such patch"))
  corners = members.flat_map(member => {
    [(member.bounds.left, member.bounds.top), (member.bounds.right, member.bounds.bottom)]
  })

  joined = Patch {
    is_dense: members.any(member => member.is_dense),
    bounds: Rectangle.around(corners),
    samples: members.flat_map(member => member.samples),
  }

  names = ids.sorted().map(id => "{id}").join(", ")
  cells = "{joined.cell_count().with_noun("cell")} in {joined.bounds.words()}"
  @add(joined)
  "joined {names} into patch {@next_id - 1}: {cells}, {joined.empty_count().with_commas()} empty"
}

// Returns what the withdrawal should print.
pub fn Model.withdraw(edit self, ids: [Int]) -> Text {
  named = Set.of(ids).keys().sorted()
  holders = Set.of(named.filter_map(id => @holder(id))).keys().sorted()
  @withdrawn.extend(named)
  for id in @standing() {
    if @holder(id) is some(holder) and holders.has(holder) { @patches[id] = @surveys[id] }
  }

  @patches.retain((id, _) => not holders.has(id))
  named.map(id => "withdrew survey {id}\n").join("")
    + holders.filter(id => not @surveys.has(id)).map(id => "took apart patch {id}\n").join("")
}

// Returns what the reinstatement should print.
pub fn Model.reinstate(edit self, ids: [Int]) -> Text {
  named = Set.of(ids).keys().sorted()
  for id in named {
    _ = @withdrawn.swap_remove(id)
    @patches[id] = @surveys[id]
  }

  named.map(id => "reinstated survey {id}\n").join("")
}

// Returns each reason that could be given for refusing the join that made this patch.
pub fn Model.objections(self, id: Int, limit: Int) -> List<Text> {
  joined = @patches.get(id) else panic("no such patch")
  (empty, slots) = (joined.empty_count(), joined.slot_count())
  if 100 * i128(empty) > limit * i128(slots) {
    return ["{empty} of the joined patch's {slots} cells would be empty, which is over {limit}%"]
  }

  @patches.filter_map((other_id, other) => {
    if not hides_newer(joined.samples, other.samples) { return none }
    "the joined patch would cover a newer value in patch {other_id}"
  })
}

// Says whether one patch lies over a newer value in another.
fn hides_newer(own: [Sample], others: [Sample]) -> Bool {
  shown = newest_by_cell(own)
  is_below = own.any(sample => others.all(other => is_newer(sample, other)))
  is_below
    and others.any(other => shown.get((other.x, other.y)) is some(mine) and is_newer(other, mine))
}
