fn Site.spread(edit self, number: Int, year: Int, spots: [Spot]) {
  layer = Layer { number, kind: :rubbish }
  @begin(Event { layer, story: "" }, year)
  for spot in spots {
    @lay(spot, Patch { layer, height: @height(spot) + 1, finds: [] })
  }
}

fn Site.numbers(self, spot: Spot) -> List<Int> { @stack(spot).map(patch => patch.layer.number) }

test "later layers lie on earlier ones" {
  var site = Site.new()
  site.spread(7, 100, [:a, :b])
  site.spread(3, 200, [:b, :c])
  expect Spot.all.map(spot => site.numbers(spot)) == [[7], [7, 3], [3], [], [], []]
  expect Spot.all.map(spot => site.height(spot)) == [1, 2, 1, 0, 0, 0]
}

test "a cut takes layers from one spot, but not from history" {
  var site = Site.new()
  site.spread(7, 100, [:a, :b])
  site.spread(3, 200, [:a, :b])
  site.cut(:a, 1)
  expect site.numbers(:a) == [7] and site.numbers(:b) == [7, 3]
  expect site.events.size == 2 and site.years[3] == 200
}
