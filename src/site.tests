import ./testing/fixtures { add_layer }

fn Site.numbers(self, spot: Spot) -> List<Int> { @stack(spot).map(patch => patch.layer.number) }

test "later layers lie on earlier ones" {
  var site = Site.new()
  add_layer(edit site, 7, :rubbish, 100, [(:a, []), (:b, [])])
  add_layer(edit site, 3, :rubbish, 200, [(:b, []), (:c, [])])
  expect Spot.all.map(spot => site.numbers(spot)) == [[7], [7, 3], [3], [], [], []]
  expect Spot.all.map(spot => site.height(spot)) == [1, 2, 2, 0, 0, 0]
}

test "a cut takes layers from one spot, but not from history" {
  var site = Site.new()
  add_layer(edit site, 7, :rubbish, 100, [(:a, []), (:b, [])])
  add_layer(edit site, 3, :rubbish, 200, [(:a, []), (:b, [])])
  site.cut(:a, 1)
  expect site.numbers(:a) == [7] and site.numbers(:b) == [7, 3]
  expect site.events.size == 2 and site.years[3] == 200
}
