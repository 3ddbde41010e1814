import ./layers { uncover }
import ./samples { covers_of, june, layer_of }

const corner = Square { band: 0, column: 0 }

test "each cell has its newest value and date, and a buried tile isn't opened" {
  stack = [layer_of(1, 5, [0, 1]), layer_of(2, 20, [0]), layer_of(3, 10, [0, 1, 2])]
  shown = uncover(stack, Mask.full())
  expect tiles_to_open(shown).keys() == [2, 3]

  opened = Map<PatchId, Covers>.of_pairs([(2, covers_of(200, [0])), (3, covers_of(0, [0, 1, 2]))])
  tile = assemble(corner, shown, opened)
  expect tile.reading(0) == Reading { cover: 200, stamp: Stamp { date: june(20), survey: 2 } }
  expect tile.reading(1) == Reading { cover: 0, stamp: Stamp { date: june(10), survey: 3 } }
  expect tile.reading(3) is none
}

test "a tile with several layers is opened once" {
  stack = [layer_of(1, 5, [0]), layer_of(2, 6, [1])].map(layer => Layer { ..layer, patch: 3 })
  expect tiles_to_open(uncover(stack, Mask.full())).keys() == [3]
}
