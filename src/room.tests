test "the oldest parts go, no more of them than it takes, and none if that wouldn't help" (
  found: List<(u8, u8)>,
  excess: i16,
) {
  var spares = List<Spare>()
  for at, (cost, written) in found {
    name = parts.name_for("{at}")
    spares.push(Spare { name, cost, written: FileTime.from_seconds(written) })
  }

  removed = parts_to_remove(spares, excess) else {
    expect spares.sum(spare => spare.cost) < excess
    return
  }

  freed = removed.sum(spare => spare.cost)
  expect freed >= excess and removed.all(spare => spares.has(spare))
  newest = removed.last() else return
  expect freed - newest.cost < excess and removed.all(spare => spare.written <= newest.written)
  expect spares.all(spare => removed.has(spare) or spare.written >= newest.written)
}
