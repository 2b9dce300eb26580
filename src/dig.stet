// The excavation: what's left in the ground, what has been saved, and the time and money used.
// The site is private, so the rest of the game gets only faces, labels and records, until the final
// report asks for the truth.
part lab

import ./finds { Find, FindKind }
import ./records { Drawing, LabResult, Records, allows }
import ./site { Extent, Layer, Patch, Site, Spot }

// The claims write these numbers out as 30, 3 and 300 on purpose. If they used the constants,
// they'd follow a slip here, and not catch it.
pub const days = 30
pub const diggers = 3
pub const grant = 300

// A shift is one digger's day.
const all_shifts = days * diggers

// A find that has been sieved out. Finds are numbered from 1, in the order they were bagged.
data Bag {
  number: Int,
  layer: Layer,
  spot: Spot,
  level: Size,
  position: Size,  // among the finds of its patch, which tells two that look alike apart
  find: Find,
}

// All that's known of a bagged find without the lab.
pub data Label { number: Int, layer: Layer, spot: Spot, kind: FindKind }

pub fn Label.name(self) -> Text { "#{@number} {@kind.name}" }

fn Bag.label(self) -> Label {
  Label { number: @number, layer: @layer, spot: @spot, kind: @find.kind }
}

// All that can be seen of the top layer at a spot.
pub data Face { layer: Layer, extent: Extent, glimpses: List<FindKind> }

// What the player mustn't learn until the dig has ended.
pub data Truth { site: read Site, still_buried: List<Layer> }

pub type Refusal =
  | time_is_up
  | bedrock(Spot)
  | not_uncovered(layer_number: Int)
  | already_drawn(Spot)
  | already_sieved(Spot)
  | no_such_find(Int)
  | already_dated(Int)
  | already_sent(Int)
  | not_a_sample
  | too_late(Int)
  | cannot_afford(price: Int)

// Whether what was asked for had been done before, so that the orders after it still make sense.
pub fn Refusal.is_already_done(self) -> Bool {
  self is :already_drawn(_) | :already_sieved(_) | :already_dated(_) | :already_sent(_)
}

pub type Dig {
  site: Site,
  left: List<Size>,                  // how many layers are still in the ground at each spot
  sieved: Set<(Spot, Int)> = Set(),  // spots and levels
  bags: List<Bag> = [],
  pub readonly records: Records = Records {},
  pub readonly sent: List<Sample> = [],  // in the order sent, even those whose results have come
  pub readonly shifts_used: Int = 0,
  pub readonly money: Int = grant,
}
  claim @left.size == Spot.all.size
  claim every at in 0..@left.size { @left[at] <= @site.stacks[at].size }

  // There are thirty days and one grant, and every date was paid for. The numbers here and below
  // are written out on purpose, to check the constants.
  claim 0 <= @shifts_used <= 30 * 3
  claim @money >= 0
  claim @money
      + @sent.sum(sample => sample.price)
      + @records.results.sum(dated => if dated.kind.is_sample { 0 } else { dated.kind.price })
    == 300

  // No find is paid for twice, or gets two results.
  claim @sent.all_distinct(sample => sample.find_number)
  claim @records.results.all_distinct(dated => dated.find_number)

  // Only a bagged sample goes to the lab, at its price or double, and it's due by day 31.
  claim every sample in @sent {
    numbered(@bags, sample.find_number) is some(bag) and is_fair(sample, bag.find.kind)
  }

  // The lab never works on two queued samples at once, and none overtakes another.
  claim every later in 0..@sent.size {
    every earlier in 0..later {
      if @sent[earlier].service == :date and @sent[later].service == :date {
        @sent[earlier].due_day + 4 <= @sent[later].due_day
      }
    }
  }

  // A sample's result isn't in the records until it has been paid for, and its day has come.
  claim every dated in @records.results {
    if dated.kind.is_sample {
      any sample in @sent {
        sample.find_number == dated.find_number and sample.due_day <= @shifts_used / 3 + 1
      }
    }
  }

  // The records are true.
  claim every drawing in @records.drawings { is_true_of(drawing, @site) }
  claim every bag in @bags {
    @site.years.has(bag.layer.number) and bag.find.fits(@site.years[bag.layer.number])
  }
  claim allows(@records, @site.years)

  // Finds are numbered from 1, with no gaps.
  claim every at, bag in @bags { bag.number == at + 1 }

  // Each bag holds a find of its own, so none is bagged twice.
  claim @bags.all_distinct(bag => (bag.spot, bag.level, bag.position))
  claim every bag in @bags { was_in(bag, @site) and @sieved.has((bag.spot, bag.level)) }

  // The past doesn't change, what's removed doesn't come back, and time doesn't run backward.
  claim every method {
    identical(@site, old @site) and @shifts_used >= old @shifts_used
  }
  claim every method {
    every at in 0..@left.size { @left[at] <= (old @left)[at] }
  }

  // No layer is removed without a digger.
  claim every method {
    (old @left).sum() - @left.sum() <= @shifts_used - old @shifts_used
  }

  // Nothing that has been saved is lost, and no due day changes.
  claim every method {
    extends(@records.drawings, old @records.drawings)
      and extends(@records.results, old @records.results)
      and extends(@bags, old @bags)
      and extends(@sent, old @sent)
  }

  // Only a layer that's uncovered and still in the ground can be drawn or give up its finds, and
  // only a bagged find can be dated.
  claim every method {
    every drawing in @records.drawings[(old @records.drawings).size..] {
      drawing.level == (old @left)[Int(drawing.spot)] - 1
    }
  }
  claim every method {
    every bag in @bags[(old @bags).size..] {
      (old self).top(bag.spot) is some(patch)
        and patch.layer == bag.layer
        and patch.finds.has(bag.find)
    }
  }
  claim every dated in @records.results {
    numbered(@bags, dated.find_number) is some(bag) and dated == lab_result(bag)
  }

// The claims' own way to look up a find.
spec fn numbered(bags: [Bag], find_number: Int) -> Bag? { bags.get(find_number - 1) }

spec fn extends<T: Exact>(now: [T], before: [T]) -> Bool {
  now.size >= before.size and identical(now[..before.size], before)
}

spec fn is_true_of(drawing: Drawing, site: Site) -> Bool {
  site.stack(drawing.spot).get(drawing.level) is some(patch) and patch.layer == drawing.layer
}

proof fn true_drawings_are_in_order(drawings: [Drawing], site: Site) {
  require every drawing in drawings { is_true_of(drawing, site) }
  claim every upper in drawings {
    every lower in drawings {
      if upper.spot == lower.spot and upper.level > lower.level {
        site.years[lower.layer.number] <= site.years[upper.layer.number]
      }
    }
  }
}

spec fn was_in(bag: Bag, site: Site) -> Bool {
  site.stack(bag.spot).get(bag.level) is some(patch)
    and patch.layer == bag.layer
    and patch.finds.get(bag.position) == bag.find
}

pub fn Dig.new(take site: Site) -> Dig {
  // The dig starts on the first morning, with all of the site in the ground and nothing saved.
  claim result.day() == 1 and result.free_diggers() == 3
  claim identical(result.site, site)
  claim every spot: Spot { result.remaining(spot) == site.stack(spot) }
  claim result.records == Records {} and result.bags.is_empty() and result.sieved.is_empty()
  claim result.sent.is_empty()

  left: List<Size> = site.stacks.map(stack => stack.size)
  Dig { site, left }
}

// The layers still in the ground at a spot, from the bottom up.
fn Dig.remaining(self, spot: Spot) -> [Patch] {
  claim result.size == @left[Int(spot)]
  claim every level, patch in result { patch == @site.stacks[Int(spot)][level] }

  @site.stack(spot)[..@left[Int(spot)]]
}

fn Dig.top(self, spot: Spot) -> read Patch? {
  // No layer that's still at this spot is later than it.
  claim (result is none) == (@left[Int(spot)] == 0)
  claim if result is some(top) {
    every patch in @remaining(spot) {
      @site.years[patch.layer.number] <= @site.years[top.layer.number]
    }
  }

  @remaining(spot).last()
}

fn Dig.top_level(self, spot: Spot) -> Int { @left[Int(spot)] - 1 }

pub fn Dig.face(self, spot: Spot) -> Face? {
  // It's the layer that nothing covers, and it gives away no hidden find.
  claim result?.layer == @top(spot)?.layer
  claim if result is some(face) and @top(spot) is some(patch) {
    every kind in face.glimpses { patch.finds.any(find => find.shows and find.kind == kind) }
  }

  patch = try @top(spot)
  Face {
    layer: patch.layer,
    extent: @site.extent(spot, @top_level(spot)),
    glimpses: patch.finds.filter(find => find.shows).map(find => find.kind),
  }
}

fn Dig.has_find(self, find_number: Int) -> Bool { 1 <= find_number <= @bags.size }

fn Dig.bag(self, find_number: Int) -> read Bag {
  require @has_find(find_number)
  claim result.number == find_number

  @bags[find_number - 1]
}

pub fn Dig.label(self, find_number: Int) -> Label { @bag(find_number).label() }

pub fn Dig.labels(self) -> List<Label> { @bags.map(bag => bag.label()) }

pub fn Dig.truth(self) -> Truth {
  claim identical(result.site, @site)

  still_buried = Spot.all.flat_map(spot => @remaining(spot).map(patch => patch.layer))
  Truth { site: @site, still_buried }
}

pub fn Dig.is_top_drawn(self, spot: Spot) -> Bool {
  // A drawing of any other layer, or of this one at another spot, doesn't count.
  claim result == @records.drawings.any(drawing => {
    drawing.spot == spot and drawing.level == @left[Int(spot)] - 1
  })

  @records.is_drawn_at(spot, @top_level(spot))
}

pub fn Dig.is_top_sieved(self, spot: Spot) -> Bool {
  // Nor does sieving any other patch.
  claim result == @sieved.has((spot, @left[Int(spot)] - 1))

  @sieved.has((spot, @top_level(spot)))
}

pub fn Dig.day(self) -> Int { @shifts_used / diggers + 1 }

pub fn Dig.free_diggers(self) -> Int { diggers - @shifts_used % diggers }

pub fn Dig.is_over(self) -> Bool {
  claim result == (@day() > 30)

  @shifts_used == all_shifts
}

// The layer that a digger who's sent to a spot would work on.
fn Dig.workface(self, spot: Spot) -> Patch {
  if @is_over() { fail Refusal.time_is_up }
  @top(spot) else fail Refusal.bedrock(spot)
}

// Destroys the top layer at a spot, with any finds that are still in it.
pub fn Dig.remove(edit self, spot: Spot) -> Layer {
  claim fails == ((old self).is_over() or (old self).remaining(spot).is_empty())
  claim if fails { identical(self, old self) } else { @shifts_used == old @shifts_used + 1 }

  // What goes is the layer that nothing covers, at that spot alone, and none of it is recorded.
  claim if succeeds {
    (old self).top(spot) is some(patch)
      and patch.layer == result
      and (old self).remaining(spot) == @remaining(spot) + [patch]
  }

  claim every other: Spot {
    other == spot or @remaining(other) == (old self).remaining(other)
  }

  claim @records == old @records and @bags == old @bags and identical(@sieved, old @sieved)
  claim @sent == old @sent

  layer = @workface(spot).layer
  @left[Int(spot)] -= 1
  @shifts_used += 1
  layer
}

// Draws the top layer at a spot, and wherever else it's uncovered. Returns the spots that are new.
pub fn Dig.draw(edit self, spot: Spot) -> List<Spot> {
  claim if fails { identical(self, old self) } else { @shifts_used == old @shifts_used + 1 }
  claim @left == old @left and @bags == old @bags and @records.results == old @records.results
  claim identical(@sieved, old @sieved) and @sent == old @sent

  // An uncovered layer can be drawn while there's time, and then it's on record wherever it shows.
  claim if not (old self).is_over()
      and @top(spot) is not none
      and not (old self).is_top_drawn(spot) {
    succeeds
  }

  claim if succeeds {
    every other: Spot {
      if @top(other)?.layer == @top(spot)?.layer { @is_top_drawn(other) }
    }
  }

  // No other layer gets drawn along with it.
  claim every drawing in @records.drawings[(old @records.drawings).size..] {
    @top(spot)?.layer == drawing.layer
  }

  layer = @workface(spot).layer
  spots = Spot.all.filter(other => @top(other)?.layer == layer and not @is_top_drawn(other))
  if spots.is_empty() { fail Refusal.already_drawn(spot) }

  drawings = spots.map(other => {
    level = @top_level(other)
    Drawing { layer, spot: other, level, extent: @site.extent(other, level) }
  })

  @records.drawings.append(drawings)

  // Without this step, the proof that the records stay true takes a long search.
  proof true_drawings_are_in_order(@records.drawings, @site)
  @shifts_used += 1
  spots
}

// Bags the finds in the top layer at a spot, and returns their labels.
pub fn Dig.sieve(edit self, spot: Spot) -> List<Label> {
  claim fails == ((old self).is_over() or @top(spot) is none or (old self).is_top_sieved(spot))
  claim if fails { identical(self, old self) } else { @shifts_used == old @shifts_used + 1 }
  claim @left == old @left and @records == old @records and @sent == old @sent

  // It bags all the finds there, even those that don't show, and marks that one patch as sieved.
  claim if succeeds {
    @top(spot) is some(patch)
      and result.size == patch.finds.size
      and @bags.size == (old @bags).size + result.size
      and every at, find in patch.finds { @bags[(old @bags).size + at].find == find }
      and every at, label in result { label == @bags[(old @bags).size + at].label() }
  }

  claim if succeeds {
    every place: (Spot, Int) {
      @sieved.has(place) == ((old @sieved).has(place) or place == (spot, @top_level(spot)))
    }
  }

  patch = @workface(spot)
  if @is_top_sieved(spot) { fail Refusal.already_sieved(spot) }

  level = @top_level(spot)
  first_number = @bags.size + 1
  bags = List.filled_by(patch.finds.size, position => Bag {
    number: first_number + position,
    layer: patch.layer,
    spot,
    level,
    position,
    find: patch.finds[position],
  })

  labels = bags.map(bag => bag.label())
  @sieved.add((spot, level))
  @bags.append(bags)
  @shifts_used += 1
  labels
}

// Sends home any diggers who have no job today.
pub fn Dig.end_day(edit self) {
  claim fails == (old self).is_over()
  claim if fails { identical(self, old self) } else { @day() == (old self).day() + 1 }
  claim if succeeds { @free_diggers() == 3 }
  claim @left == old @left and @records == old @records and @bags == old @bags
  claim identical(@sieved, old @sieved) and @sent == old @sent

  if @is_over() { fail Refusal.time_is_up }
  @shifts_used += @free_diggers()
}
