fn serving_of(pixels: [(Cell, Shade)]) -> Serving {
  Serving.of(pixels.map(((cell, shade)) => Dab { cell, shade, light: 0 }))
}

test "a serving laid out as it stands doesn't change" (pixels: List<(Cell, Shade)>) {
  serving = serving_of(pixels)
  expect serving.rearranged(serving.layout()).cells == serving.cells
}

test "pixels that are all sent to one cell crowd around it" (
  pixels: List<(Cell, Shade)>,
  to: Cell,
) {
  serving = serving_of(pixels)
  crowd = serving.rearranged(List.filled(serving.size(), to))
  for shade in Shade.all { expect crowd.count(shade) == serving.count(shade) }
}

test "the darkest pixel takes the first place, and the next stands beside it" {
  moved = serving_of([(0, :pearl), (1, :ink)]).rearranged([500, 500])
  expect moved.layout() == [500, 500 - stage.width]
  expect moved.cells[500] == :ink
}

test "the last free cell is found from the far corner" {
  var cells = List<Shade?>.filled(stage.area, :ink)
  cells[stage.area - 1] = none
  expect nearest_free(cells, 0) == stage.area - 1
}
