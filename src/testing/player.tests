// A player who gives random orders. These orders share nothing with the game's own.
import random
import ../site { Spot }

pub type Order = draw(Spot) | sieve(Spot) | remove(Spot) | date(Int) | rush(Int) | next

pub fn line_for(order: Order) -> Text {
  match order {
    :draw(spot) => "draw {spot.letter}"
    :sieve(spot) => "sieve {spot.letter}"
    :remove(spot) => "remove {spot.letter}"
    :date(number) => "date {number}"
    :rush(number) => "rush {number}"
    :next => "next"
  }
}

// A generated list is too short to reach the bedrock, the last day or the end of the grant.
pub fn random_orders(seed: Int) -> List<Order> {
  var rng = random.new(seed), orders = List<Order>()
  spots = rng.sample(Spot.all, rng.between(1, 6))
  for _ in 0..rng.between(0, 70) {
    spot = spots[rng.below(spots.size)]
    for order in [Order.draw(spot), :sieve(spot), :remove(spot)] {
      if rng.chance(0.7) { orders.push(order) }
    }

    if rng.chance(0.7) { orders.push(:date(rng.between(0, 1 + orders.size / 4))) }
    if rng.chance(0.2) { orders.push(:rush(rng.between(0, 1 + orders.size / 4))) }
    if rng.chance(0.05) { orders.push(:next) }
  }

  orders
}
