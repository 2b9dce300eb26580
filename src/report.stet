// Words what the records prove, during the dig and at its end.
import unicode
import ./dig { Dig }
import ./picture
import ./records { LabResult, Range, Records }
import ./score { Entry }
import ./site { Site }

fn dates(range: Range) -> Text {
  match (range.earliest(), range.latest()) {
    (some(earliest), some(latest)) => "{earliest} to {latest}"
    (some(earliest), none) => "{earliest} or later"
    (none, some(latest)) => "by {latest}"
    (none, none) => "undated"
  }
}

fn citation(dated: LabResult?) -> Text {
  if dated is some(find) { "#{find.find_number} {find.dating.name}" } else { "-" }
}

fn row(entry: Entry) -> List<Text> {
  [
    "{entry.number} {entry.kind?.name else "undrawn"}",
    dates(entry.range),
    citation(entry.range.start),
    citation(entry.range.end),
    "{entry.points()}",
  ]
}

// Oldest first, as far as the records can tell. Sorting by the true order would give it away.
fn oldest_first(records: Records) -> List<Entry> {
  claim is_permutation(result, score.findings(records))

  score.findings(records).sorted_by(
    entry => (
      entry.range.earliest() else Int.min_value(),
      entry.range.latest() else Int.max_value(),
      records.count_under(entry.number),
    )
  )
}

fn proved_history(records: Records) -> Text {
  // Under its heading, the table has a row for each finding, and no other.
  claim if not score.findings(records).is_empty() {
    any unicode.format_table(rows, _) returned printed {
      result == printed
        and rows.size > 0
        and rows[1..] == oldest_first(records).map(entry => row(entry))
    }
  }

  entries = oldest_first(records)
  if entries.is_empty() { return "Your records prove nothing.\n" }

  var rows: List<List<Text>> = [["Layer", "Years AD", "Not before", "Not after", "Pts"]]
  rows.append(entries.map(entry => row(entry)))
  unicode.format_table(rows, [:left, :left, :left, :left, :right])
}

// The notes are read during the dig, so they're made from the records alone.
pub fn notes(records: Records) -> Text {
  claim result.ends_with("{proved_history(records)}Score so far: {score.total(records)}\n")

  drawings = if records.drawings.is_empty() { "" } else { picture.drawings(records) + "\n" }
  "{drawings}{proved_history(records)}Score so far: {score.total(records)}\n"
}

// What became of a layer that the records don't mention.
fn fate(dig: Dig, number: Int) -> Text {
  truth = dig.truth()
  if dig.labels().any(label => label.layer.number == number) { return "finds undated" }
  if truth.still_buried.any(layer => layer.number == number) { return "built over" }

  was_there = truth.site.stacks.any(stack => stack.any(patch => patch.layer.number == number))
  if was_there { "DESTROYED" } else { "already gone" }
}

fn true_history(dig: Dig) -> Text {
  site = dig.truth().site
  entries = score.findings(dig.records)
  var rows: List<List<Text>> = [["AD", "Layer", "What happened", "Your report"]]
  for event in site.events {
    number = event.layer.number
    verdict = match entries.first_where(entry => entry.number == number) {
      some(entry) => dates(entry.range)
      none => fate(dig, number)
    }

    rows.push(["{site.years[number]}", "{number}", event.story, verdict])
  }

  unicode.format_table(rows, [:right])
}

fn mosaic_verdict(dig: Dig) -> Text {
  entry = score.findings(dig.records).first_where(entry => entry.kind == :mosaic)
    else return "Nobody drew the mosaic, and now nobody can."
  year = dig.truth().site.years[entry.number]
  "The mosaic was laid in AD {year}. Your report says: {dates(entry.range)}."
}

table reception(percent: Int) -> Str {
  0       => "The builders could have done as much."
  1..=19  => "Your report goes into a drawer at the council."
  20..=39 => "The parish newsletter gives you half a page."
  40..=54 => "The county journal prints your report."
  55..=69 => "The museum clears a gallery for your site."
  else    => "Students will be set your report for a hundred years."
}

fn tally(records: Records, site: Site) -> Text {
  claim result.starts_with("Score: {score.total(records)}, ")

  points = score.total(records)
  perfect = score.perfect_total(site)  // This is above 0, since every site has a mosaic.
  percent = (100 * points).ceil_div(perfect)
  """
    Score: {points}, where endless time and money would get {perfect} ({percent}%).
    {reception(percent)}

    """
}

pub fn final_report(dig: Dig) -> Text {
  // The table and the score that are printed are those of the records.
  claim result.contains("WHAT YOUR RECORDS PROVE\n{proved_history(dig.records)}")
  claim result.ends_with(tally(dig.records, dig.truth().site))

  site = dig.truth().site
  sections: List<Text> = [
    "THE FINAL REPORT\n",
    "{picture.comparison(dig.records, score.perfect_records(site))}{picture.key()}\n",
    "WHAT YOUR RECORDS PROVE\n{proved_history(dig.records)}",
    "THE TRUE HISTORY\n{true_history(dig)}",
    mosaic_verdict(dig),
    tally(dig.records, site),
  ]
  sections.join("\n")
}
