// What the player has saved, and the dates that follow from it. No code here sees the true years.
import ./finds { Dating, FindKind }
import ./site { Extent, Layer, LayerKind, Spot, Years }

// Shows a layer at one spot, `level` layers up from the bedrock.
pub data Drawing { layer: Layer, spot: Spot, level: Size, extent: Extent }

pub data LabResult { find_number: Int, layer_number: Int, kind: FindKind, dating: Dating }

pub data Records { drawings: List<Drawing> = [], results: List<LabResult> = [] }

// The years in which a layer could have been laid, as the result that sets each end. An end that
// no result sets is open.
pub data Range { start: LabResult?, end: LabResult? }

pub fn Range.earliest(self) -> Int? { @start?.dating.earliest }
pub fn Range.latest(self) -> Int? { @end?.dating.latest }

// The ends that are printed are the ones that the claims are about.
claim every range: Range {
  every year: Int {
    is_within(year, range) == ((range.earliest() else year) <= year <= (range.latest() else year))
  }
}

pub spec fn is_within(year: Int, range: Range) -> Bool {
  (if range.start is some(start) { start.dating.earliest <= year })
    and (if range.end is some(end) { year <= end.dating.latest })
}

// Whether a history with these years could have left these records.
pub spec fn allows(records: Records, years: Years) -> Bool {
  (every drawing in records.drawings { years.has(drawing.layer.number) })
    and (every upper in records.drawings {
      every lower in records.drawings {
        if upper.spot == lower.spot and upper.level > lower.level {
          years[lower.layer.number] <= years[upper.layer.number]
        }
      }
    })
    and every dated in records.results {
      years.has(dated.layer_number)
        and dated.dating.earliest <= years[dated.layer_number]
        and (if dated.kind.is_contemporary { years[dated.layer_number] <= dated.dating.latest })
    }
}

pub fn Records.is_drawn(self, layer_number: Int) -> Bool {
  @drawings.any(drawing => drawing.layer.number == layer_number)
}

pub fn Records.is_drawn_at(self, spot: Spot, level: Int) -> Bool {
  @drawings.any(drawing => drawing.spot == spot and drawing.level == level)
}

pub fn Records.result_for(self, find_number: Int) -> read LabResult? {
  @results.first_where(dated => dated.find_number == find_number)
}

pub fn Records.has_result_from(self, layer_number: Int) -> Bool {
  @results.any(dated => dated.layer_number == layer_number)
}

// Only a drawing shows what a layer was.
pub fn Records.kind_of(self, layer_number: Int) -> LayerKind? {
  @drawings.first_where(drawing => drawing.layer.number == layer_number)?.layer.kind
}

// Each layer that the records mention, once.
pub fn Records.layer_numbers(self) -> List<Int> {
  claim every number in result { @is_drawn(number) or @has_result_from(number) }
  claim every drawing in @drawings { result.has(drawing.layer.number) }
  claim every dated in @results { result.has(dated.layer_number) }
  claim result.all_distinct(number => number)

  var numbers = Set.of(@drawings.map(drawing => drawing.layer.number))
  numbers.extend(@results.map(dated => dated.layer_number))
  numbers.keys()
}

type Direction = down | up

spec fn is_toward(direction: Direction, from: Int, to: Int, years: Years) -> Bool {
  years.has(to) and match direction {
    :down => years[to] <= years[from]
    :up => years[to] >= years[from]
  }
}

table Direction.leads(self, from_level: Int, to_level: Int) -> Bool {
  :down | _ | _ => to_level < from_level
  :up   | _ | _ => to_level > from_level
}

// Whether the drawings of one spot show layer `to` under layer `from`, or over it.
spec fn is_step(records: Records, direction: Direction, from: Int, to: Int) -> Bool {
  any first in records.drawings {
    any second in records.drawings {
      first.layer.number == from
        and second.layer.number == to
        and first.spot == second.spot
        and match direction {
          :down => second.level < first.level
          :up => second.level > first.level
        }
    }
  }
}

// Whether `path` leads from one layer to another by such steps. It may have none.
spec fn is_path(records: Records, direction: Direction, from: Int, to: Int, path: [Int]) -> Bool {
  path.first() == from
    and path.last() == to
    and every at in 1..path.size { is_step(records, direction, path[at - 1], path[at]) }
}

// Whether no step leads out of these layers.
spec fn is_closed(records: Records, direction: Direction, layers: [Int]) -> Bool {
  every from in layers {
    every to: Int {
      if is_step(records, direction, from, to) { layers.has(to) }
    }
  }
}

proof fn path_stays_inside(
  records: Records,
  direction: Direction,
  layers: [Int],
  from: Int,
  to: Int,
  path: List<Int>,
) {
  require is_closed(records, direction, layers), layers.has(from)
  claim if is_path(records, direction, from, to, path) { layers.has(to) }
  decreases path.size

  if path.size > 1 {
    path_stays_inside(records, direction, layers, from, path[path.size - 2], path[..path.size - 1])
  }
}

// A layer's number, and those of all the layers that a chain of drawings puts under it or over it.
fn Records.chain(self, layer_number: Int, direction: Direction) -> List<Int> {
  claim every years: Years {
    if allows(self, years) and years.has(layer_number) {
      every other in result { is_toward(direction, layer_number, other, years) }
    }
  }

  claim result.has(layer_number) and is_closed(self, direction, result)

  var reached: List<Int> = [layer_number], done = 0
  while done < reached.size {
    // Every step from a layer that's done has been taken.
    invariant every from in reached[..done] {
      every to: Int {
        if is_step(self, direction, from, to) { reached.has(to) }
      }
    }

    next = @neighbors(reached[done], direction)
    for other in next { reached.push_unique(other) }

    done += 1
  }

  reached
}

// The layers that were drawn under a layer, or over it, at a spot where it was drawn too.
fn Records.neighbors(self, layer_number: Int, direction: Direction) -> List<Int> {
  claim every years: Years {
    if allows(self, years) {
      every other in result { is_toward(direction, layer_number, other, years) }
    }
  }

  claim every to: Int {
    if is_step(self, direction, layer_number, to) { result.has(to) }
  }

  own = @drawings.filter(drawing => drawing.layer.number == layer_number)
  @drawings
    .filter(to => own.any(from => from.spot == to.spot and direction.leads(from.level, to.level)))
    .map(drawing => drawing.layer.number)
}

pub fn Records.count_under(self, layer_number: Int) -> Int { @chain(layer_number, :down).size - 1 }

// A layer is no older than any find in it or under it, and no newer than any contemporary find in
// it or over it.
pub fn Records.range(self, layer_number: Int) -> Range {
  // The range follows from the records: no history that they allow falls outside it.
  claim every years: Years {
    if allows(self, years) and years.has(layer_number) { is_within(years[layer_number], result) }
  }

  // The finds that it cites were saved and dated.
  claim if result.start is some(start) { @results.has(start) }
  claim if result.end is some(end) { @results.has(end) }

  // No evidence is wasted: each find narrows every range that the drawings tie it to.
  claim every dated in @results {
    every path: List<Int> {
      if is_path(self, :down, layer_number, dated.layer_number, path) {
        result.start is some(start) and start.dating.earliest >= dated.dating.earliest
      }
    }
  }

  claim every dated in @results {
    every path: List<Int> {
      if dated.kind.is_contemporary and is_path(self, :up, layer_number, dated.layer_number, path) {
        result.end is some(end) and end.dating.latest <= dated.dating.latest
      }
    }
  }

  under = @chain(layer_number, :down)
  over = @chain(layer_number, :up)

  // No step leads out of a chain, so no path does.
  prove every dated in @results {
    every path: List<Int> {
      if is_path(self, :down, layer_number, dated.layer_number, path) {
        under.has(dated.layer_number)
      }
    }
  } by {
    // The argument is the same going down as going up.
    path_stays_inside(self, :down, under, layer_number, dated.layer_number, path)
  }

  prove every dated in @results {
    every path: List<Int> {
      if is_path(self, :up, layer_number, dated.layer_number, path) { over.has(dated.layer_number) }
    }
  } by {
    path_stays_inside(self, :up, over, layer_number, dated.layer_number, path)
  }

  starts = @results.filter(dated => under.has(dated.layer_number))
  ends = @results.filter(dated => dated.kind.is_contemporary and over.has(dated.layer_number))
  Range {
    start: starts.max_by(dated => dated.dating.earliest),
    end: ends.min_by(dated => dated.dating.latest),
  }
}
