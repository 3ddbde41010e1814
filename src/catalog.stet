// The list of a map's patches. A patch's file only counts once it's named here.
//
// Reads and joins only use the listed patches. An *original* is a patch that can't be taken apart:
// a survey as it was submitted, or a join from before surveys were kept. Its file is never removed.
import bytes { Bytes }
import ./grid { Area, Extent }
import ./layers { PatchId }
import ./patch { Patch }

pub type Catalog {
  pub readonly width: Extent,
  pub readonly height: Extent,
  pub readonly next_id: PatchId = 1,
  pub readonly patches: List<Patch> = [],
  // The originals in each listed join, however many joins deep they lie.
  pub readonly parts: Map<PatchId, List<Patch>> = Map(),
  pub readonly withdrawn: List<Patch> = [],
  // Counts the withdrawals and reinstatements, which `next_id` doesn't.
  pub readonly revision: Size = 0,
}
  // So a new patch's file never takes the name of one that's kept.
  claim every listed in @patches { listed.id < @next_id }
  claim every _, inside in @parts, part in inside { part.id < @next_id }
  claim every survey in @withdrawn { survey.id < @next_id }

pub Catalog is Bytes { is_saved = true }

pub fn Catalog.new(width: Extent, height: Extent) -> Catalog { Catalog { width, height } }

pub fn Catalog.area(self) -> Area {
  Area { left: 0, top: 0, right: @width - 1, bottom: @height - 1 }
}

pub fn Catalog.new_id(edit self) -> PatchId {
  claim result == old @next_id and @next_id == result + 1 and @patches == old @patches

  @next_id += 1
  @next_id - 1
}

pub fn Catalog.add(edit self, added: Patch) {
  require added.id < @next_id
  claim @patches == old @patches + [added]

  @patches.push(added)
}

pub fn Catalog.replace(edit self, members: [Patch], joined: Patch) {
  require joined.id < @next_id
  claim every listed: Patch {
    @patches.has(listed)
      == (listed == joined
        or ((old @patches).has(listed) and not members.any(member => member.id == listed.id)))
  }

  ids = Set.of(members.map(member => member.id))
  inside = @unlist(ids)
  @parts[joined.id] = inside
  @patches.push(joined)
}

pub type Refusal = unknown(Int) | already_withdrawn(Int) | not_withdrawn(Int)

pub Refusal is Shown {
  fn text(self) -> Text {
    match self {
      :unknown(number) => "there's no survey {number}"
      :already_withdrawn(number) => "survey {number} is already withdrawn"
      :not_withdrawn(number) => "survey {number} isn't withdrawn"
    }
  }
}

// Returns the joined patches that this took apart, or fails with a Refusal.
pub fn Catalog.withdraw(edit self, numbers: Set<Int>) -> List<PatchId> {
  named = @standing().filter(kept => kept.patch.is_survey() and numbers.has(kept.patch.id))
  if lowest_missing(numbers, named.map(kept => kept.patch)) is some(number) {
    fail @refusal(number)
  }

  holders = Set.of(named.map(kept => kept.holder))
  inside = @unlist(holders)
  @withdrawn.append(inside.filter(original => numbers.has(original.id)))
  @patches.append(inside.filter(original => not numbers.has(original.id)))
  @revision += 1
  holders.keys().filter(id => not numbers.has(id))
}

// Lists each of these surveys as its own patch again, or fails with a Refusal.
pub fn Catalog.reinstate(edit self, numbers: Set<Int>) {
  named = @withdrawn.filter(survey => numbers.has(survey.id))
  if lowest_missing(numbers, named) is some(number) { fail @refusal(number) }

  @withdrawn.retain(survey => not numbers.has(survey.id))
  @patches.append(named)
  @revision += 1
}

// Says why a number can't be changed as asked: it's no survey's, or that survey already is so.
fn Catalog.refusal(self, number: Int) -> Refusal {
  if @withdrawn.any(survey => survey.id == number) { return :already_withdrawn(number) }
  is_standing = @standing().any(kept => kept.patch.is_survey() and kept.patch.id == number)
  if is_standing { :not_withdrawn(number) } else { :unknown(number) }
}

fn lowest_missing(numbers: Set<Int>, found: [Patch]) -> Int? {
  ids = Set<Int>.of(found.map(survey => survey.id))
  numbers.keys().filter(number => not ids.has(number)).min()
}

// Takes these patches off the list, and returns the originals that they held.
fn Catalog.unlist(edit self, ids: Set<PatchId>) -> List<Patch> {
  inside = @patches.filter(listed => ids.has(listed.id)).flat_map(listed => @originals_in(listed))
  @patches.retain(listed => not ids.has(listed.id))
  @parts.retain((id, _) => not ids.has(id))
  inside
}

fn Catalog.originals_in(self, listed: Patch) -> List<Patch> { @parts.get(listed.id) else [listed] }

// `holder` is the listed patch that holds the original, which may be itself.
pub data Original { patch: Patch, holder: PatchId }

// Returns the originals that aren't withdrawn.
pub fn Catalog.standing(self) -> List<Original> {
  @patches.flat_map(listed => {
    @originals_in(listed).map(inside => Original { patch: inside, holder: listed.id })
  })
}

// Returns the numbers of the files that the map needs.
pub fn Catalog.kept_ids(self) -> Set<PatchId> {
  claim every id: PatchId { result.has(id) == @keeps(id) }

  joined = @parts.values().flat_map(inside => inside)
  Set.of((@patches + joined + @withdrawn).map(kept => kept.id))
}

pub fn Catalog.keeps(self, id: PatchId) -> Bool {
  @patches.any(listed => listed.id == id)
    or @parts.any((_, inside) => inside.any(part => part.id == id))
    or @withdrawn.any(survey => survey.id == id)
}

pub fn Catalog.newest_first(self) -> List<Patch> {
  @patches.sorted_by(listed => listed.newest).reversed()
}

const magic = "fuelmap catalog 1\n"

pub fn Catalog.encode(self) -> List<u8> {
  body = bytes.encode(self)
  concat([magic, patch.checksum(body).le_bytes(), body])
}

pub fn decode(contents: [u8]) -> Catalog? {
  rest = try contents.strip_prefix(magic)
  checksum = try rest.le32(0)
  if patch.checksum(rest[4..]) != checksum { return none }
  bytes.try_decode<Catalog>(rest[4..])
}

test "a catalog reads back, unless a byte has changed" (saved: Catalog, at: u16, flip: u8) {
  var contents = saved.encode()
  contents[Int(at) % contents.size] ^= flip
  expect decode(contents) == if flip == 0 { some(saved) } else { none }
}
