// Plays the same game on a site and on its twin, which differs in all that the player never saw or
// got a result for. Until the final report, the two mustn't be told apart.
import ./dig { Dig }
import ./finds { Dating, Find }
import ./help
import ./past
import ./site { Event, Layer, Patch, Site, Spot, Years }
import ./talk
import ./testing/model { Place, Referee }
import ./testing/player { Order, line_for, random_orders }

// The earliest years that the lab results and the stacks allow. Many of them tie.
fn twin_years(game: Referee) -> Years {
  var years: Years = Map.of(game.site.events, event => (event.layer.number, 0))
  for number in game.dated {
    ((spot, level), find) = game.bagged[number - 1]
    layer_number = game.site.stack(spot)[level].layer.number
    years[layer_number] = max(years[layer_number], find.dating.earliest)
  }

  for _ in game.site.events {
    for stack in game.site.stacks {
      for level in 1..stack.size {
        (upper, lower) = (stack[level].layer.number, stack[level - 1].layer.number)
        years[upper] = max(years[upper], years[lower])
      }
    }
  }

  years
}

// A find that wasn't dated gets other dates, and one that was never seen isn't there.
fn twin_finds(game: Referee, place: Place, finds: [Find]) -> List<Find> {
  finds.filter(find => find.shows or game.sieved.has(place)).map(find => {
    if game.dated.any(number => game.bagged[number - 1] == (place, find)) { return find }
    Find { ..find, dating: Dating { name: "something else", earliest: 0, latest: 5000 } }
  })
}

fn twin_of(game: Referee) -> Site {
  var twin = Site.new()

  // One empty layer stands in for all that was never uncovered.
  filler = Layer { number: 999, kind: :pit }
  twin.begin(Event { layer: filler, story: "" }, 0)
  for spot in Spot.all {
    if game.site.stack(spot).get(game.top_level(spot) - 1) is some(buried) {
      twin.lay(spot, Patch { layer: filler, height: buried.height, finds: [] })
    }
  }

  years = twin_years(game)
  for event in game.site.events.sorted_by(event => years[event.layer.number]) {
    for spot in Spot.all {
      for level, patch in game.site.stack(spot) {
        if patch.layer != event.layer or level < game.top_level(spot) { continue }
        if not twin.years.has(event.layer.number) {
          twin.begin(Event { ..event, story: "" }, years[event.layer.number])
        }

        twin.lay(spot, Patch { ..patch, finds: twin_finds(game, (spot, level), patch.finds) })
      }
    }
  }

  twin
}

fn expect_no_leak(site: Site, orders: [Order]) {
  var game = Referee { site }
  for order in orders { _ = game.follow(order) }

  var real = Dig(site), twin = Dig(twin_of(game))
  expect real.truth().site.years != twin.truth().site.years
  expect help.opening(real, 7) == help.opening(twin, 7)
  for order in orders {
    line = "{line_for(order)}, look, finds, notes"
    expect talk.answer(edit real, line) == talk.answer(edit twin, line)
  }

  // Naming a layer doesn't tell whether it's buried, or was never there.
  showing = Spot.all.filter_map(spot => site.stack(spot).get(game.top_level(spot))?.layer.number)
  for number in site.years.keys() + [999] {
    if showing.has(number) { continue }
    expect talk.answer(edit real, "dsr {number}") == talk.answer(edit twin, "dsr {number}")
  }

  expect talk.answer(edit real, "help, finish") == talk.answer(edit twin, "help, finish")
}

test "nothing that's printed during the dig depends on what wasn't seen or dated" (seed: Int) {
  expect_no_leak(past.invent(seed), random_orders(seed))
}

// A short game leaves the most hidden.
test "nothing that's printed in the first days depends on what wasn't seen or dated" (
  seed: Int,
  count: u8,
) {
  expect_no_leak(past.invent(seed), random_orders(seed).first_items(count % 16))
}

test "nothing that's printed depends on a sample's result, up to the moment that it comes" {
  var results = 0
  for seed in 0..20 {
    orders = random_orders(seed)
    var game = Referee { site: past.invent(seed) }
    for at, order in orders {
      brings_result = game.follow(order).size > 1
      if not brings_result { continue }
      expect_no_leak(game.site, orders[..at])
      results += 1
    }
  }

  expect results >= 10
}

test "a layer's number says nothing about its age" {
  rises = List
    .filled_by(100, seed => {
      events = past.invent(seed).events
      List.filled_by(events.size - 1, at => events[at].layer.number < events[at + 1].layer.number)
    })
    .flat_map(steps => steps)
  expect 45 <= 100 * rises.count(rose => rose) / rises.size <= 55
}

test "the true year may be anywhere in a lab result, and not just at its middle or one end" {
  var thirds = [0, 0, 0]
  for seed in 0..100 {
    site = past.invent(seed)
    for patch in site.stacks.flat_map(stack => stack) {
      for find in patch.finds.filter(find => find.kind.is_contemporary) {
        offset = site.years[patch.layer.number] - find.dating.earliest
        thirds[3 * offset / (find.dating.latest - find.dating.earliest + 1)] += 1
      }
    }
  }

  expect thirds.all(count => 4 * count >= thirds.sum())
}
