// Scores the history that a set of records supports.
import ./dig { Dig }
import ./records { Drawing, LabResult, Range, Records, allows, is_within }
import ./site { LayerKind, Site, Spot, Years }

pub const drawing_points = 1
pub const mosaic_factor = 3

// What a range with both ends earns, by the years between them. The narrowest comes first.
pub const date_points: List<(Int, Int)> = [(50, 10), (100, 6), (200, 3), (400, 1)]

// All that the records say of one layer.
pub data Entry {
  number: Int,
  kind: LayerKind?,  // none if it was never drawn
  range: Range,
}

fn range_points(range: Range) -> Int {
  (some(earliest), some(latest)) = (range.earliest(), range.latest()) else return 0
  (_, points) = date_points.first_where(((width, _)) => latest - earliest <= width) else return 0
  points
}

pub fn Entry.points(self) -> Int {
  for_drawing = if @kind is none { 0 } else { drawing_points }
  (for_drawing + range_points(@range)) * if @kind == :mosaic { mosaic_factor } else { 1 }
}

// One entry for each layer that was drawn or had a find dated.
fn entries(records: Records) -> List<Entry> {
  claim every entry in result {
    records.is_drawn(entry.number) or records.has_result_from(entry.number)
  }

  claim every years: Years {
    if allows(records, years) {
      every entry in result {
        years.has(entry.number) and is_within(years[entry.number], entry.range)
      }
    }
  }

  records.layer_numbers()
    .map(number => Entry { number, kind: records.kind_of(number), range: records.range(number) })
}

// The history that a dig has proved so far. The notes and the report take their ranges from here.
pub fn findings(dig: Dig) -> List<Entry> {
  // Every range contains the true year.
  claim every entry in result { is_within(dig.site.years[entry.number], entry.range) }

  // Only recorded layers count.
  claim every entry in result {
    dig.records.is_drawn(entry.number) or dig.records.has_result_from(entry.number)
  }

  entries(dig.records)
}

pub fn total(records: Records) -> Int { entries(records).sum(entry => entry.points()) }

// The score for drawing everything and dating every find, with no limit on time or money.
pub fn perfect_total(site: Site) -> Int {
  var all = Records {}
  for spot in Spot.all {
    for level, patch in site.stack(spot) {
      all.drawings.push(Drawing { layer: patch.layer, spot, level })
      for find in patch.finds {
        all.results.push(LabResult {
          find_number: all.results.size + 1,
          layer_number: patch.layer.number,
          kind: find.kind,
          dating: find.dating,
        })
      }
    }
  }

  total(all)
}
