// Reads back what the game prints.
import ../site { Spot }

// The cells of each row of the table whose heading begins with `heading`.
pub fn table_in(text: Str, heading: Str) -> List<List<Text>> {
  lines = text.lines()
  start = lines.find_where(line => line.trim().starts_with(heading)) else return []
  var rows = List<List<Text>>()
  for line in lines[start + 1..] {
    if not line.contains("  ") { break }
    rows.push(line.split_text("  ").map(cell => Text(cell.trim())).filter(cell => cell != ""))
  }

  rows
}

// The lines of a spot's caption in the trench. Each spot has 13 columns, and the prompt comes last.
pub fn caption_in(text: Str, spot: Spot) -> List<Text> {
  lines = text.lines()
  start = lines.find_where(line => line.contains("[A]")) else panic("the spots have no letters")
  lines[start + 1..lines.size - 1]
    .map(line => Text(line.pad_end(78)[13 * Int(spot)..][..13].trim()))
    .filter(cell => cell != "")
}
