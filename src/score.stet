// Scores the history that a set of records supports.
import ./dig { Dig }
import ./records { Drawing, LabResult, Range, Records, allows, is_within }
import ./site { Layer, LayerKind, Site, Spot, Years }

pub const drawing_points = 1
pub const mosaic_factor = 3

// What a range with both ends earns, by the years between them. The narrowest comes first.
pub const date_points: List<(Int, Int)> = [(50, 10), (100, 6), (200, 3), (400, 1)]

// All that the records say of one layer.
pub data Entry {
  number: Int,
  kind: LayerKind?,  // none if it was never drawn
  range: Range,
}

fn range_points(range: Range) -> Int {
  (some(earliest), some(latest)) = (range.earliest(), range.latest()) else return 0
  (_, points) = date_points.first_where(((width, _)) => latest - earliest <= width) else return 0
  points
}

// The points as `help` words them. This shares nothing with the code, so that it can check it.
spec fn earned(entry: Entry) -> Int {
  for_dates = if entry.range.start is some(start) and entry.range.end is some(end) {
    width = end.dating.latest - start.dating.earliest
    if width <= 50 {
      10
    } else if width <= 100 {
      6
    } else if width <= 200 {
      3
    } else if width <= 400 {
      1
    } else {
      0
    }
  } else {
    0
  }

  match entry.kind {
    none => for_dates
    some(:mosaic) => 3 * (1 + for_dates)
    some(_) => 1 + for_dates
  }
}

pub fn Entry.points(self) -> Int {
  claim result == earned(self)

  for_drawing = if @kind is none { 0 } else { drawing_points }
  (for_drawing + range_points(@range)) * if @kind == :mosaic { mosaic_factor } else { 1 }
}

// The history that the records prove. The notes, the report and the score all come from here.
pub fn findings(records: Records) -> List<Entry> {
  // Every layer that was drawn or had a find dated is there, once, and no other is.
  claim every drawing in records.drawings {
    result.any(entry => entry.number == drawing.layer.number and entry.kind is not none)
  }

  claim every dated in records.results { result.any(entry => entry.number == dated.layer_number) }
  claim result.all_distinct(entry => entry.number)
  claim every entry in result {
    records.drawings.any(drawing => drawing.layer.number == entry.number)
      or records.results.any(dated => dated.layer_number == entry.number)
  }

  // Only a drawing says what a layer was.
  claim every entry in result {
    if entry.kind is some(kind) {
      records.drawings.any(drawing => drawing.layer == Layer { number: entry.number, kind })
    }
  }

  // Each range follows from the records: no history that they allow falls outside it.
  claim every entry in result { entry.range == records.range(entry.number) }
  claim every years: Years {
    if allows(records, years) {
      every entry in result {
        years.has(entry.number) and is_within(years[entry.number], entry.range)
      }
    }
  }

  records.layer_numbers()
    .map(number => Entry { number, kind: records.kind_of(number), range: records.range(number) })
}

pub proof fn every_range_contains_the_true_year(dig: Dig) {
  claim every entry in findings(dig.records) {
    is_within(dig.truth().site.years[entry.number], entry.range)
  }
}

pub fn total(records: Records) -> Int {
  claim result == findings(records).sum(entry => earned(entry))

  // Nothing is scored without records, whatever was seen or bagged.
  claim if records.drawings.is_empty() and records.results.is_empty() { result == 0 }

  findings(records).sum(entry => entry.points())
}

// What drawing everything and dating every find would save, with no limit on time or money.
pub fn perfect_records(site: Site) -> Records {
  var all = Records {}
  for spot in Spot.all {
    for level, patch in site.stack(spot) {
      all.drawings.push(Drawing {
        layer: patch.layer,
        spot,
        level,
        extent: site.extent(spot, level),
      })

      for find in patch.finds {
        all.results.push(LabResult {
          find_number: all.results.size + 1,
          layer_number: patch.layer.number,
          kind: find.kind,
          dating: find.dating,
        })
      }
    }
  }

  all
}

pub fn perfect_total(site: Site) -> Int { total(perfect_records(site)) }
