test "every site has one mosaic, which shows on the first day" (seed: Int) {
  site = invent(seed)
  expect site.events.count(event => event.layer.kind == :mosaic) == 1
  expect Spot.all.any(spot => site.stack(spot).last()?.layer.kind == :mosaic)
}

test "events come in order, and each patch stands higher than the one below" (seed: Int) {
  site = invent(seed)
  expect site.events.map(event => site.years[event.layer.number]).is_sorted()
  for stack in site.stacks {
    for level in 1..stack.size { expect stack[level - 1].height < stack[level].height }
  }
}

test "a seed gives its own site, and the same one each time" {
  expect invent(1).stacks == invent(1).stacks
  expect invent(1).stacks != invent(2).stacks
}

test "the past is made of floors, pits, fires and rubbish" {
  expect LayerKind.all.all(kind => invent(1).events.any(event => event.layer.kind == kind))
}

test "an early pit may be at any spot" {
  sites = List.filled_by(100, seed => invent(seed))
  for spot in Spot.all {
    expect sites.any(
      site => site.stack(spot).any(
        patch => patch.layer.kind == :pit and site.years[patch.layer.number] < Period.empire.from
      )
    )
  }
}
