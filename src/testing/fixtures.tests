// Sites that are laid by hand, and ways to move a dig along.
import ../dig { Dig }
import ../finds { Dating, Find, FindKind }
import ../site { Event, Layer, LayerKind, Patch, Site, Spot }

pub fn find(kind: FindKind, name: Str, earliest: Int, latest: Int) -> Find {
  Find { kind, dating: Dating { name, earliest, latest }, shows: kind != :pottery }
}

// Lays a level layer over some spots, each with its finds.
pub fn add_layer(
  edit site: Site,
  number: Int,
  kind: LayerKind,
  year: Int,
  parts: [(Spot, List<Find>)],
  story: Str = "",
) {
  layer = Layer { number, kind }
  ground = parts.map(((spot, _)) => site.height(spot)).max() else panic("a layer lies somewhere")
  site.begin(Event { layer, story }, year)
  for (spot, finds) in parts { site.lay(spot, Patch { layer, height: ground + 1, finds }) }
}

// A site that's small enough to work out by hand.
//
//        A    B    C
//            104  104   fire, AD 350, with grain at B
//       102  102  102   mosaic, AD 300
//       103  103        rubbish, AD 250, with a coin and a pot at A
pub fn small_site() -> Site {
  coin = find(:coin, "coin of Gordian III", 238, 244)
  pot = find(:pottery, "Lezoux dish", 120, 200)
  grain = find(:grain, "charred barley", 320, 360)

  var site = Site.new()
  add_layer(edit site, 103, :rubbish, 250, [(:a, [coin, pot]), (:b, [])], "Ashes piled up.")
  add_layer(edit site, 102, :mosaic, 300, [(:a, []), (:b, []), (:c, [])], "A villa was built.")
  add_layer(edit site, 104, :fire, 350, [(:b, [grain]), (:c, [])], "It burned down.")
  site
}

// The same, with seven more lots of grain in the fire at D.
pub fn grainy_site() -> Site {
  var site = small_site()
  burnt = site.stack(:b)[2]
  site.lay(:d, Patch { ..burnt, finds: List.filled(7, burnt.finds[0]) })
  site
}

// Sieves and removes each layer at a spot, and draws it first if `draws` is set. `after_sieving`
// has its turn before the layer goes.
pub fn work_down(edit dig: Dig, spot: Spot, draws: Bool, after_sieving: fn(edit Dig)) {
  while dig.face(spot) is not none {
    if draws and not dig.is_top_drawn(spot) { _ = dig.draw(spot) }
    _ = dig.sieve(spot)
    after_sieving(edit dig)
    _ = dig.remove(spot)
  }
}

// Records a spot in full, down to the bedrock, and pays for nothing.
pub fn record_spot(edit dig: Dig, spot: Spot) {
  work_down(edit dig, spot, draws: true, _ => {})
}

// Lets days go by until the lab has reported on all that it was sent.
pub fn wait_for_lab(edit dig: Dig) {
  while dig.sent.any(sample => dig.at_lab(sample.find_number) is not none) {
    if dig.collect_result() is none { dig.end_day() }
  }
}
