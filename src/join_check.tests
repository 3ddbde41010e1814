import system { FakeDisk }
import ./cover { Cover }
import ./footprint { Squares, merge }
import ./grid { Area, SquareIndex }
import ./layers { PatchId }
import ./patch { Kind }
import ./patch_writer
import ./samples { covers_of, here, layer_of }
import ./tile { Tile }

with Fs, Disk, FileInfo, FileControl = FakeDisk.new()

// A patch with the same cell in each of the first few squares.
data Sample {
  day: Int = 5,
  spot: Spot = 0,
  cover: Cover = 7,
  square_count: SquareIndex = 2,
  kind: Kind = :dense,
  bounds: Area = Area { left: 0, top: 0, right: 99, bottom: 0 },
}

fn Sample.tiles(self) -> List<Tile> {
  List.filled_by(@square_count, column => Tile {
    square: Square { band: 0, column: SquareIndex(column) },
    layers: [layer_of(1, @day, [@spot])],
    covers: covers_of(@cover, [@spot]),
  })
}

fn Sample.write(self, id: PatchId) -> Patch {
  patch_writer.write(here(), id, @kind, @bounds, add => {
    for each_tile in @tiles() { add(each_tile) }
  })
}

fn Sample.plan(self) -> Footprint {
  squares = Squares.of(@tiles(), each_tile => (each_tile.square, each_tile.layers))
  newest = layer_of(1, @day, []).stamp
  Footprint.of_patch(1, @kind, @bounds, newest, squares) else panic("a sample is in its bounds")
}

test "the check notices another date, cell or value, and a lost or an extra tile" {
  right = Sample {}
  member = right.write(1)
  expect is_sound(here(), right.plan(), [member], right.write(2))

  wrong = each(
    Sample { day: 6 },
    Sample { day: 4 },
    Sample { spot: 1 },
    Sample { cover: 0 },
    Sample { square_count: 1 },
    Sample { square_count: 3 },
  )
  expect not is_sound(here(), right.plan(), [member], wrong.write(3))
}

test "a file that shows the right map is refused if it isn't laid out as planned" {
  right = Sample {}
  wrong = each(Sample { kind: :scattered }, Sample { bounds: Area { ..right.bounds, bottom: 9 } })
  expect not is_sound(here(), right.plan(), [right.write(1)], wrong.write(2))

  joined = right.write(3)
  misfiled =
    each(Patch { ..joined, cell_count: 3 }, Patch { ..joined, newest: layer_of(1, 6, []).stamp })
  expect not is_sound(here(), right.plan(), [right.write(1)], misfiled)
}

test "a file that loses a member's value is refused, even if it was planned that way" {
  wrong = each(Sample { day: 4 }, Sample { spot: 1 }, Sample { square_count: 1 })
  expect not is_sound(here(), wrong.plan(), [Sample {}.write(1)], wrong.write(2))
}

test "a value may be dropped for a newer one, and each member's values are compared" {
  (older, newer) = (Sample { day: 4, cover: 1 }, Sample {})
  members = [older.write(1), newer.write(2)]
  planned = merge([Frozen.of(older.plan()), Frozen.of(newer.plan())])
  expect is_sound(here(), planned, members, newer.write(3))
  expect not is_sound(here(), planned, members, Sample { cover: 1 }.write(4))
}
