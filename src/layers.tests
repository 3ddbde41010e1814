import ./samples { layer_of }

test "a late report of an old survey goes under the newer one" {
  expect uncover([layer_of(1, 20, [0, 1]), layer_of(2, 10, [1, 2])], Mask.full())
    == [layer_of(1, 20, [0, 1]), layer_of(2, 10, [2])]
}

test "on one date, the later submission wins" {
  expect uncover([layer_of(1, 10, [0, 1]), layer_of(2, 10, [1])], Mask.full())
    == [layer_of(2, 10, [1]), layer_of(1, 10, [0])]
}

test "a layer is buried by several that each cover a part of it" {
  newer = [layer_of(3, 12, [0]), layer_of(2, 11, [1])]
  expect uncover([layer_of(1, 10, [0, 1])] + newer, Mask.full()) == newer
}

test "a layer that only shows outside the wanted cells is left out" {
  layers = [layer_of(1, 10, [0, 1]), layer_of(2, 11, [1])]
  expect uncover(layers, Mask.of([1, 5])) == [layer_of(2, 11, [1])]
}
