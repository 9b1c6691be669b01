fn unread(needles: [Needle]) -> List<Reading> {
  needles.map(needle => Reading { needle, crossings: 0 })
}

test "a handful is shared out evenly" (block: Block, fall: Fall, luck: u32) {
  landed = unread(scatter(block, fall, [], luck))
  fair_share = size / block.patches().size
  expect block.patches()
    .all(patch => fair_share <= readings_in(landed, patch).size <= fair_share + 1)
}

test "two handfuls over the whole cloth reach every patch" (luck: u32) {
  first = unread(scatter(cloth.whole, :any_way, [], luck))
  both = first + unread(scatter(cloth.whole, :any_way, first, luck))
  expect cloth.patches.all(patch => readings_in(both, patch).size == 1)
}

test "a second handful on a patch doesn't land on the first" (patch: Patch, luck: u32) {
  first = scatter(Block.of(patch), :one_way(0), [], luck)
  second = scatter(Block.of(patch), :one_way(0), unread(first), luck)
  expect second.all(later => first.all(other => other.middle.distance_to(later.middle) > 100.0))
}

test "needles that fall any way favor no part of a patch, and no direction" {
  patch = Patch { column: 0, row: 0 }
  var by_place = List.filled(16, 0), by_angle = List.filled(6, 0)
  for luck in 0..800 {
    for needle in scatter(Block.of(patch), :any_way, [], u32(luck)) {
      by_place[needle.middle.y * 4 / patch.height() * 4 + needle.middle.x * 4 / patch.width()] += 1
      by_angle[needle.angle / 30] += 1
    }
  }

  expect by_place.all(count => 540 < count < 660)
  expect by_angle.all(count => 1480 < count < 1720)
}
