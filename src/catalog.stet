// The list of a map's patches. A patch's file only counts once it's listed here.
import bytes { Bytes }
import ./grid { Area, Extent }
import ./layers { PatchId }
import ./patch { Patch }

pub data Catalog { width: Extent, height: Extent, next_id: PatchId = 1, patches: List<Patch> = [] }

pub Catalog is Bytes { is_saved = true }

pub fn Catalog.area(self) -> Area {
  Area { left: 0, top: 0, right: @width - 1, bottom: @height - 1 }
}

pub fn Catalog.new_id(edit self) -> PatchId {
  @next_id += 1
  @next_id - 1
}

pub fn Catalog.replace(edit self, members: [Patch], joined: Patch) {
  ids = Set.of(members.map(member => member.id))
  @patches.retain(listed => not ids.has(listed.id))
  @patches.push(joined)
}

pub fn Catalog.lists(self, id: Int) -> Bool { @patches.any(listed => listed.id == id) }

pub fn Catalog.newest_first(self) -> List<Patch> {
  @patches.sorted_by(listed => listed.newest).reversed()
}

const magic = "fuelmap catalog 1\n"

pub fn Catalog.encode(self) -> List<u8> {
  body = bytes.encode(self)
  concat([magic, patch.checksum(body).le_bytes(), body])
}

pub fn decode(contents: [u8]) -> Catalog? {
  rest = try contents.strip_prefix(magic)
  checksum = try rest.le32(0)
  if patch.checksum(rest[4..]) != checksum { return none }
  bytes.try_decode<Catalog>(rest[4..])
}

test "a catalog reads back, unless a byte has changed" (saved: Catalog, at: u16, flip: u8) {
  var contents = saved.encode()
  contents[Int(at) % contents.size] ^= flip
  expect decode(contents) == if flip == 0 { some(saved) } else { none }
}
