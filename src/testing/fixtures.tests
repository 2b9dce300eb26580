// A site that's small enough to work out by hand.
//
//        A    B    C
//            104  104   fire, AD 350, with grain at B
//       102  102  102   mosaic, AD 300
//       103  103        rubbish, AD 250, with a coin and a pot at A
import ../dig { Dig }
import ../finds { Dating, Find, FindKind }
import ../site { Event, Layer, LayerKind, Patch, Site, Spot }

fn find(kind: FindKind, name: Str, earliest: Int, latest: Int) -> Find {
  Find { kind, dating: Dating { name, earliest, latest }, shows: kind != :pottery }
}

fn add_layer(edit site: Site, event: Event, year: Int, height: Int, parts: [(Spot, List<Find>)]) {
  site.begin(event, year)
  for (spot, finds) in parts { site.lay(spot, Patch { layer: event.layer, height, finds }) }
}

fn event(number: Int, kind: LayerKind, story: Str) -> Event {
  Event { layer: Layer { number, kind }, story }
}

pub fn small_site() -> Site {
  coin = find(:coin, "coin of Gordian III", 238, 244)
  pot = find(:pottery, "Lezoux dish", 120, 200)
  grain = find(:grain, "charred barley", 320, 360)

  var site = Site.new()
  add_layer(edit site, event(103, :rubbish, "Ashes piled up."), 250, 1, [
    (:a, [coin, pot]),
    (:b, []),
  ])
  add_layer(edit site, event(102, :mosaic, "A villa was built."), 300, 2, [
    (:a, []),
    (:b, []),
    (:c, []),
  ])
  add_layer(edit site, event(104, :fire, "It burned down."), 350, 3, [(:b, [grain]), (:c, [])])
  site
}

// The same, with seven more lots of grain in the fire at D.
pub fn grainy_site() -> Site {
  var site = small_site()
  burnt = site.stack(:b)[2]
  site.lay(:d, Patch { ..burnt, finds: List.filled(7, burnt.finds[0]) })
  site
}

// Lets days go by until the lab has reported on all that it was sent.
pub fn wait_for_lab(edit dig: Dig) {
  while dig.sent.any(sample => dig.at_lab(sample.find_number) is not none) {
    if dig.collect_result() is none { dig.end_day() }
  }
}
