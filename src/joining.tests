import system { FakeDisk }
import ./cover { Cover }
import ./grid { Area, Spot, Square, SquareIndex }
import ./samples { covers_of, layer_of }

// A patch with the same cell in each of the first few squares.
data Sample { day: Int = 1, spot: Spot = 0, cover: Cover = 7, square_count: SquareIndex = 2 }

fn write_sample(id: PatchId, sample: Sample) -> Patch {
  bounds = Area { left: 0, top: 0, right: 99, bottom: 0 }
  patch_writer.write(patch_reader.path(".", id), id, :dense, bounds, add => {
    for column in 0..sample.square_count {
      add(Tile {
        square: Square { band: 0, column },
        layers: [layer_of(1, sample.day, [sample.spot])],
        covers: covers_of(sample.cover, [sample.spot]),
      })
    }
  })
}

test "the comparison notices another date, cell or value, and a lost or an extra tile"
    with Fs, Disk, FileInfo, FileControl = FakeDisk.new() {
  member = write_sample(1, Sample {})
  expect shows_the_same(".", [member], write_sample(2, Sample {}))

  wrong = each(
    Sample { day: 2 },
    Sample { spot: 1 },
    Sample { cover: 0 },
    Sample { square_count: 1 },
    Sample { square_count: 3 },
  )
  expect not shows_the_same(".", [member], write_sample(3, wrong))
}
