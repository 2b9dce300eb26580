// Invents a site's history: five buildings in turn, each with its pits, its rubbish and its end.
import random { Rng }
import ./catalog { make_find, pick }
import ./finds { Find, FindKind }
import ./site { Event, Layer, LayerKind, Patch, Site, Spot }

// A building's whole life falls within `length` years, somewhere from `from` to `until`.
table Period | from: Int | until: Int | length: Int | buildings: Str {
  conquest   | 70        | 170        | 90          | "farmhouse,smithy,granary"
  empire     | 171       | 280        | 100         | "roadside inn,bathhouse,pottery"
  late_roman | 281       | 410        | 120         | "corn drier,shrine,workshop"
  saxon      | 450       | 1000       | 170         | "timber hall,weaving shed,chapel"
  medieval   | 1070      | 1520       | 170         | "cottage,bakehouse,brewhouse"
}

// What happens to a building between its first floor and its end.
type Happening = dump | pit | new_floor

const happenings: List<Happening> = [:dump, :dump, :pit, :pit, :new_floor]
const refuse: List<Text> = ["Oyster shells", "Ashes", "Kitchen scraps", "Broken tiles", "Slops"]
const pits: List<Text> = ["A cesspit", "A well", "A storage pit", "A clay pit"]
const floors: List<Text> = ["clay", "chalk", "flagstone", "gravel"]
const mosaics: List<Text> = ["dolphins", "Orpheus", "the seasons", "Medusa", "a chariot race"]

// The chance that one spot of a layer holds a find of each kind.
table chance(layer: LayerKind, find: FindKind) -> F64 {
  :rubbish | :pottery => 0.6
  :rubbish | :coin    => 0.45
  :pit     | :pottery => 0.5
  :pit     | :coin    => 0.3
  :pit     | :bones   => 0.6
  :floor   | :pottery => 0.15
  :floor   | :coin    => 0.2
  :floor   | :hearth  => 0.15
  :fire    | :pottery => 0.15
  :fire    | :grain   => 0.4
  _        | _        => 0.0
}

// A site whose history is being made.
type Past {
  rng: Rng,
  site: Site,
  unused_numbers: List<Int>,  // shuffled, so that a layer's number gives nothing away
  window: Spot? = none,       // where the builders will uncover the mosaic, once there is one
}

// A run of neighboring spots, from `low` to `high` wide.
fn Past.stretch(edit self, low: Int, high: Int) -> List<Spot> {
  width = @rng.between(low, high)

  // It may hang over either end before it's moved in, or the ends would get few layers.
  first = @rng.between(-1, Spot.all.size - width + 1).clamp(0, Spot.all.size - width)
  copy Spot.all[first..first + width]
}

fn Past.finds(edit self, layer: LayerKind, year: Int) -> List<Find> {
  var found = List<Find>()
  for kind in FindKind.all {
    if @rng.chance(chance(layer, kind)) { found.push(make_find(edit @rng, kind, year)) }
  }

  found
}

fn Past.begin(edit self, kind: LayerKind, year: Int, story: Str) -> Layer {
  number = @unused_numbers.pop() else panic("there are more numbers than layers")
  layer = Layer { number, kind }
  @site.begin(Event { layer, story }, year)
  layer
}

// Lays a level layer, which fills any hollows under it.
fn Past.spread(edit self, kind: LayerKind, year: Int, spots: [Spot], story: Str) {
  layer = @begin(kind, year, story)
  ground = spots.map(spot => @site.height(spot)).max() else panic("a layer lies somewhere")
  for spot in spots {
    finds = @finds(kind, year)

    // allow(slow-guard): a site has at most 25 layers.
    @site.lay(spot, Patch { layer, height: ground + 1, finds })
  }
}

// Cuts down through up to three layers, and fills the hole.
fn Past.sink_pit(edit self, year: Int) {
  spots = Spot.all.filter(spot => spot != @window)
  spot = spots[@rng.below(spots.size)]
  height = max(@site.height(spot), 1)
  @site.cut(spot, max(@site.stack(spot).size - @rng.between(1, 3), 0))

  layer = @begin(:pit, year, "{pick(edit @rng, pits)} was dug, and filled in.")
  finds = @finds(:pit, year)

  // allow(slow-guard): a site has at most 25 layers.
  @site.lay(spot, Patch { layer, height, finds })
}

fn Past.dump(edit self, year: Int, building: Str) {
  story = "{pick(edit @rng, refuse)} from the {building} piled up."
  @spread(:rubbish, year, @stretch(2, 3), story)
}

// Different years in the period, in order.
fn Past.years(edit self, period: Period, count: Size) -> List<Int> {
  start = @rng.between(period.from, period.until - period.length)
  @rng.sample(List.filled_by(period.length, offset => start + offset), count).sorted()
}

fn Past.live_through(edit self, period: Period, is_villa: Bool) {
  building = if is_villa {
    "villa"
  } else {
    pick(edit @rng, period.buildings.split(',').map(name => Text(name)))
  }

  rooms = @stretch(4, 5)
  years = @years(period, @rng.between(4, 5))
  if is_villa {
    @window = rooms[@rng.below(rooms.size)]
    @spread(
      :mosaic,
      years[0],
      rooms,
      "A villa was built, with a mosaic of {pick(edit @rng, mosaics)}.",
    )
  } else {
    @spread(
      :floor,
      years[0],
      rooms,
      "A {building} was built, with a {pick(edit @rng, floors)} floor.",
    )
  }

  for year in years[1..years.size - 1] {
    match happenings[@rng.below(happenings.size)] {
      :dump => @dump(year, building)
      :pit => @sink_pit(year)
      :new_floor => @spread(:floor, year, rooms, "The {building} was given a new floor.")
    }
  }

  last_year = years[years.size - 1]
  if @rng.chance(0.65) {
    @spread(:fire, last_year, rooms, "The {building} burned down.")
  } else {
    @spread(:rubbish, last_year, rooms, "The {building} was left to fill with rubbish.")
  }
}

spec fn shows_mosaic(site: Site) -> Bool {
  any stack in site.stacks { stack.last()?.layer.kind == :mosaic }
}

// The builders' machine takes off all that covers the mosaic at one spot.
fn Past.uncover_mosaic(edit self) {
  claim shows_mosaic(@site)

  window = @window else panic("every site has a villa")
  level = @site.stack(window).find_where(patch => patch.layer.kind == :mosaic)
    else panic("no pit is sunk at the window")
  @site.cut(window, level + 1)
}

fn any_site(edit rng: Rng) -> Site {
  var unused_numbers = List.filled_by(30, offset => 101 + offset)
  rng.shuffle(edit unused_numbers)
  villa_period: Period = if rng.chance(0.5) { :empire } else { :late_roman }

  var past = Past { rng: random.new(rng.next()), site: Site.new(), unused_numbers }
  for period in Period.all { past.live_through(period, period == villa_period) }
  past.uncover_mosaic()
  past.site
}

// Whether the finds at one spot pin the mosaic down to a century.
fn dates_mosaic(stack: [Patch]) -> Bool {
  level = stack.find_where(patch => patch.layer.kind == :mosaic) else return false
  under = stack[..level].flat_map(patch => patch.finds)
  over = stack[level + 1..].flat_map(patch => patch.finds).filter(find => find.kind.is_contemporary)
  under.any(start => over.any(end => end.dating.latest - start.dating.earliest <= 100))
}

// The same seed always gives the same site. Sites whose mosaic can't be dated are passed over.
pub fn invent(seed: Int) -> Site {
  claim shows_mosaic(result)

  var rng = random.new(seed)
  loop {
    site = any_site(edit rng)
    if site.stacks.any(stack => dates_mosaic(stack)) { return site }
  }
}
