test "a seam belongs to the patch after it, and a point off the cloth to the nearest" {
  expect patch_at(Point { x: 1399, y: 1299 }).name() == "A1"
  expect patch_at(Point { x: 1400, y: 1300 }).name() == "B2"
  expect patch_at(Point { x: -200, y: 9000 }).name() == "A4"
  expect patch_at(Point { x: width, y: 0 }).name() == "F1"
}

test "a block is the same whichever corner it starts from" {
  block = Block { start: Patch { column: 3, row: 1 }, end: Patch { column: 2, row: 2 } }
  expect block.patches().map(patch => patch.name()) == ["C2", "D2", "C3", "D3"]
  expect block.name() == "C2 to D3"
}
