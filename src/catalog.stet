// The list of a map's patches. A patch's file only counts once it's named here.
//
// Joins and plain reads only use the listed patches. An *original* is a patch that can't be taken
// apart: a survey as it was submitted, or a join from before surveys were kept. Its file is never
// removed.
import bytes { Bytes }
import time
import ./grid { Area, Extent }
import ./layers { PatchId }
import ./patch { Patch }

pub type Catalog {
  pub readonly width: Extent,
  pub readonly height: Extent,
  pub readonly next_id: PatchId = 1,
  pub readonly patches: List<Patch> = [],
  // The originals in each listed join, however many joins deep they lie.
  pub readonly parts: Map<PatchId, List<Patch>> = Map(),
  pub readonly withdrawn: List<Patch> = [],
  // Counts the withdrawals and reinstatements, which `next_id` doesn't.
  pub readonly revision: Size = 0,
}
  // So a new patch's file never takes the name of one that's kept.
  claim every listed in @patches { listed.id < @next_id }
  claim every _, inside in @parts, part in inside { part.id < @next_id }
  claim every survey in @withdrawn { survey.id < @next_id }
  // An original has no parts, so it's whole when it's listed again.
  claim every _, inside in @parts, part in inside { not @parts.has(part.id) }
  claim every survey in @withdrawn { not @parts.has(survey.id) }

// Says that the listed patch is this original, or was joined from it.
spec fn Catalog.holds(self, listed: Patch, original: Patch) -> Bool {
  if @parts.get(listed.id) is some(inside) { inside.has(original) } else { listed == original }
}

pub spec fn Catalog.is_standing(self, original: Patch) -> Bool {
  any listed in @patches { @holds(listed, original) }
}

// Says that no original has been lost, whether or not it's withdrawn.
pub spec fn loses_nothing(was: Catalog, now: Catalog) -> Bool {
  every original: Patch {
    if was.is_standing(original) or was.withdrawn.has(original) {
      now.is_standing(original) or now.withdrawn.has(original)
    }
  }
}

// The files of all those originals count as needed.
pub proof fn originals_are_kept(current: Catalog, original: Patch) {
  claim if current.is_standing(original) or current.withdrawn.has(original) {
    current.keeps(original.id)
  }
}

pub Catalog is Bytes { is_saved = true }

pub fn Catalog.new(width: Extent, height: Extent) -> Catalog { Catalog { width, height } }

pub fn Catalog.area(self) -> Area {
  Area { left: 0, top: 0, right: @width - 1, bottom: @height - 1 }
}

pub fn Catalog.new_id(edit self) -> PatchId {
  claim result == old @next_id and @next_id == result + 1 and @patches == old @patches

  @next_id += 1
  @next_id - 1
}

pub fn Catalog.add(edit self, added: Patch) {
  require added.id < @next_id
  claim @patches == old @patches + [added]
  claim loses_nothing(old self, self)

  @patches.push(added)
}

pub fn Catalog.replace(edit self, members: [Patch], joined: Patch) {
  require joined.id < @next_id and not @keeps(joined.id)
  claim every listed: Patch {
    @patches.has(listed)
      == (listed == joined
        or ((old @patches).has(listed) and not members.any(member => member.id == listed.id)))
  }

  // A join neither loses a survey nor brings one back, and takes in just what its members held.
  claim @withdrawn == old @withdrawn
  claim every original: Patch { @is_standing(original) == (old self).is_standing(original) }
  claim every original: Patch {
    @holds(joined, original) == any listed in old @patches {
      members.any(member => member.id == listed.id) and (old self).holds(listed, original)
    }
  }

  ids = Set.of(members.map(member => member.id))
  inside = @unlist(ids)
  @parts[joined.id] = inside
  @patches.push(joined)
}

pub type Refusal = unknown(Int) | already_withdrawn(Int) | not_withdrawn(Int)

pub Refusal is Shown {
  fn text(self) -> Text {
    match self {
      :unknown(number) => "there's no survey {number}"
      :already_withdrawn(number) => "survey {number} is already withdrawn"
      :not_withdrawn(number) => "survey {number} isn't withdrawn"
    }
  }
}

// Returns the joined patches that this took apart, or fails with a Refusal.
pub fn Catalog.withdraw(edit self, numbers: Set<Int>) -> List<PatchId> {
  claim succeeds == every number in numbers {
    any survey: Patch {
      (old self).is_standing(survey) and survey.is_survey() and survey.id == number
    }
  }

  claim if fails { identical(self, old self) }
  claim @next_id == old @next_id and (fails or @revision > old @revision)

  // No listed patch holds a named survey any more, and every other original still stands.
  claim if succeeds {
    every original: Patch {
      was_standing = (old self).is_standing(original)
      @is_standing(original) == (was_standing and not is_named(original, numbers))
        and @withdrawn.has(original)
          == ((old @withdrawn).has(original) or (was_standing and is_named(original, numbers)))
    }
  }

  // A patch that holds none of them stays as it is.
  claim every listed in old @patches {
    @patches.has(listed) or any other in old @patches, survey: Patch {
      other.id == listed.id and (old self).holds(other, survey) and is_named(survey, numbers)
    }
  }

  named = @standing().filter(kept => is_named(kept.patch, numbers))
  surveys = named.map(kept => kept.patch)
  prove every survey: Patch {
    surveys.has(survey) == (@is_standing(survey) and is_named(survey, numbers))
  }

  if lowest_missing(numbers, surveys) is some(number) { fail @refusal(number) }

  holders = Set.of(named.map(kept => kept.holder))
  prove every listed in @patches, survey: Patch {
    if @holds(listed, survey) and is_named(survey, numbers) { holders.has(listed.id) }
  }

  prove every id in holders {
    any listed in @patches, survey: Patch {
      listed.id == id and @holds(listed, survey) and is_named(survey, numbers)
    }
  }

  inside = @unlist(holders)
  spec rest = self
  prove every original: Patch {
    (old self).is_standing(original) == (rest.is_standing(original) or inside.has(original))
  }

  @withdrawn.append(inside.filter(original => is_named(original, numbers)))
  @list_again(inside.filter(original => not is_named(original, numbers)))
  @revision += 1
  holders.keys().filter(id => not numbers.has(id))
}

fn is_named(original: Patch, numbers: Set<Int>) -> Bool {
  original.is_survey() and numbers.has(original.id)
}

// Lists each of these surveys as its own patch again, or fails with a Refusal.
pub fn Catalog.reinstate(edit self, numbers: Set<Int>) {
  claim succeeds == every number in numbers {
    any survey in old @withdrawn { survey.id == number }
  }

  claim if fails { identical(self, old self) }
  claim @next_id == old @next_id and (fails or @revision > old @revision)
  claim loses_nothing(old self, self)

  // Each comes back just as it was submitted, and no other patch changes.
  claim if succeeds {
    every each: Patch {
      was_withdrawn = (old @withdrawn).has(each)
      @patches.has(each) == ((old @patches).has(each) or (was_withdrawn and numbers.has(each.id)))
        and @withdrawn.has(each) == (was_withdrawn and not numbers.has(each.id))
    }
  }

  named = @withdrawn.filter(survey => numbers.has(survey.id))
  if lowest_missing(numbers, named) is some(number) { fail @refusal(number) }

  @withdrawn.retain(survey => not numbers.has(survey.id))
  @list_again(named)
  @revision += 1
}

// Says why a number can't be changed as asked: it's no survey's, or that survey already is so.
fn Catalog.refusal(self, number: Int) -> Refusal {
  if @withdrawn.any(survey => survey.id == number) { return :already_withdrawn(number) }
  is_standing = @standing().any(kept => kept.patch.is_survey() and kept.patch.id == number)
  if is_standing { :not_withdrawn(number) } else { :unknown(number) }
}

fn lowest_missing(numbers: Set<Int>, found: [Patch]) -> Int? {
  claim (result is none) == every number in numbers {
    any survey in found { survey.id == number }
  }

  ids = Set<Int>.of(found.map(survey => survey.id))
  numbers.keys().filter(number => not ids.has(number)).min()
}

// Takes these patches off the list, and returns the originals that they held.
fn Catalog.unlist(edit self, ids: Set<PatchId>) -> List<Patch> {
  claim every original: Patch {
    result.has(original)
      == any listed in old @patches { ids.has(listed.id) and (old self).holds(listed, original) }
  }

  claim every original in result { original.id < @next_id and not @parts.has(original.id) }
  claim every listed: Patch {
    @patches.has(listed) == ((old @patches).has(listed) and not ids.has(listed.id))
  }

  claim every id: PatchId {
    @parts.get(id) == if ids.has(id) { none } else { (old @parts).get(id) }
  }

  claim (@next_id, @withdrawn, @revision) == old (@next_id, @withdrawn, @revision)

  inside = @patches.filter(listed => ids.has(listed.id)).flat_map(listed => @originals_in(listed))
  @patches.retain(listed => not ids.has(listed.id))
  @parts.retain((id, _) => not ids.has(id))
  inside
}

fn Catalog.list_again(edit self, originals: [Patch]) {
  proved require every original in originals {
    original.id < @next_id and not @parts.has(original.id)
  }

  claim identical(self, Catalog { ..old self, patches: @patches })
  claim @patches == old @patches + originals
  claim every original: Patch {
    @is_standing(original) == ((old self).is_standing(original) or originals.has(original))
  }

  @patches.extend(originals)
}

fn Catalog.originals_in(self, listed: Patch) -> List<Patch> {
  claim every original: Patch { result.has(original) == @holds(listed, original) }

  @parts.get(listed.id) else [listed]
}

// `holder` is the listed patch that holds the original, which may be itself.
pub data Original { patch: Patch, holder: PatchId }

// Returns the originals that aren't withdrawn.
pub fn Catalog.standing(self) -> List<Original> {
  claim every kept in result {
    any listed in @patches { listed.id == kept.holder and @holds(listed, kept.patch) }
  }

  claim every listed in @patches, original: Patch {
    if @holds(listed, original) {
      any kept in result { kept.patch == original and kept.holder == listed.id }
    }
  }

  @patches.flat_map(listed => {
    @originals_in(listed).map(inside => Original { patch: inside, holder: listed.id })
  })
}

// Returns the patches to read for the map as of this day. A join with a later survey may have left
// out values that showed then, so its originals take its place.
pub fn Catalog.patches_as_of(self, day: time.Date) -> List<Patch> {
  // Each standing original from that day or before is read, by itself or in a join that has nothing
  // later to bury it under.
  claim every listed in @patches, original: Patch {
    if @holds(listed, original) and original.oldest.date <= day {
      result.has(if listed.newest.date <= day { listed } else { original })
    }
  }

  // Nothing else is, so a withdrawn survey stays out.
  claim every chosen in result {
    (@patches.has(chosen) and chosen.newest.date <= day)
      or (@is_standing(chosen) and chosen.oldest.date <= day)
  }

  @patches.flat_map(listed => {
    if listed.newest.counts_as_of(day) { return [listed] }
    @originals_in(listed).filter(original => original.oldest.counts_as_of(day))
  })
}

// Returns the numbers of the files that the map needs.
pub fn Catalog.kept_ids(self) -> Set<PatchId> {
  claim every id: PatchId { result.has(id) == @keeps(id) }

  joined = @parts.values().flat_map(inside => inside)
  Set.of((@patches + joined + @withdrawn).map(kept => kept.id))
}

pub fn Catalog.keeps(self, id: PatchId) -> Bool {
  claim every listed in @patches {
    if listed.id == id { result }
  }

  @patches.any(listed => listed.id == id)
    or @parts.any((_, inside) => inside.any(part => part.id == id))
    or @withdrawn.any(survey => survey.id == id)
}

pub fn Catalog.newest_first(self) -> List<Patch> {
  @patches.sorted_by(listed => listed.newest).reversed()
}

const magic = "fuelmap catalog 1\n"

pub fn Catalog.encode(self) -> List<u8> {
  body = bytes.encode(self)
  concat([magic, patch.checksum(body).le_bytes(), body])
}

pub fn decode(contents: [u8]) -> Catalog? {
  rest = try contents.strip_prefix(magic)
  checksum = try rest.le32(0)
  if patch.checksum(rest[4..]) != checksum { return none }
  bytes.try_decode<Catalog>(rest[4..])
}

test "a catalog reads back, unless a byte has changed" (saved: Catalog, at: u16, flip: u8) {
  var contents = saved.encode()
  contents[Int(at) % contents.size] ^= flip
  expect decode(contents) == if flip == 0 { some(saved) } else { none }
}
