// Draws the trench in section, as if it were cut open along its row of spots.
import ./dig { Dig, Face }
import ./records { Records }
import ./site { Extent, Layer, LayerKind, Spot }

table texture(kind: LayerKind) -> Str {
  :floor   => "="
  :mosaic  => "#"
  :pit     => "|"
  :fire    => "^"
  :rubbish => "~"
}

pub fn key() -> Text {
  LayerKind.all.map(kind => "{texture(kind).repeat(3)} {kind.name}").join("   ")
}

fn centered(text: Str, width: Int, fill: Str) -> Text {
  spare = width - text.size
  fill.repeat(spare / 2) + text + fill.repeat(spare - spare / 2)
}

// One row of a patch. Only its top row has the layer's number.
fn cell(layer: Layer, extent: Extent, height: Int, width: Int) -> Text {
  label = if height == extent.top { "{layer.number}" } else { "" }
  centered(label, width, texture(layer.kind))
}

// The rows from `highest` down to the bedrock.
fn rows(highest: Int, cell_at: fn(Spot, Int) -> Text) -> List<Text> {
  var lines = List<Text>()
  for height in reverse 1..=highest {
    lines.push(Spot.all.map(spot => cell_at(spot, height)).join(""))
  }

  lines
}

fn across(width: Int, text: fn(Spot) -> Text) -> Text {
  Spot.all.map(spot => centered(text(spot), width, " ")).join("")
}

fn joined(lines: [Text]) -> Text { lines.map(line => "{line.trim_end()}\n").join("") }

// The finds that show on a patch's surface.
pub fn glimpses(face: Face) -> List<Text> { face.glimpses.map(kind => "*{kind.glimpse}*") }

// What's known of the top layer at a spot, a few words to a line.
fn caption(dig: Dig, spot: Spot) -> List<Text> {
  face = dig.face(spot) else return ["[{spot.letter}]", "bedrock"]
  drawn = if dig.is_top_drawn(spot) {
    "drawn"
  } else if dig.records.is_drawn(face.layer.number) {
    "part drawn"
  } else {
    "not drawn"
  }

  var lines: List<Text> = ["[{spot.letter}]", face.layer.name(), drawn]
  if dig.is_top_sieved(spot) { lines.push("sieved") } else { lines.append(glimpses(face)) }
  lines
}

// The trench as it stands, where only the top layers can be seen, with a caption under each spot.
pub fn trench(dig: Dig) -> Text {
  width = 13
  faces = Spot.all.map(spot => dig.face(spot))
  highest = faces.filter_map(face => face?.extent.top).max() else 0
  var lines = rows(highest, (spot, height) => {
    face = faces[Int(spot)] else return " ".repeat(width)
    if height > face.extent.top { return " ".repeat(width) }
    if height <= face.extent.bottom { return ".".repeat(width) }
    cell(face.layer, face.extent, height, width)
  })

  // It's printed every day, so it's kept short and isn't to scale.
  lines.dedup()

  captions = Spot.all.map(spot => caption(dig, spot))
  depth = captions.map(words => words.size).max() else panic("there are spots")
  for row in 0..depth {
    lines.push(across(width, spot => captions[Int(spot)].get(row) else ""))
  }

  joined(lines)
}

const narrow = 6

fn highest_drawn(records: Records) -> Int {
  records.drawings.map(drawing => drawing.extent.top).max() else 0
}

// The drawings put together, between a title and the spots' letters. All rows have one length.
fn section(title: Str, records: Records, highest: Int) -> List<Text> {
  body = rows(highest, (spot, height) => {
    drawing = records.drawings.first_where(
      drawn => drawn.spot == spot and drawn.extent.bottom < height <= drawn.extent.top
    ) else return " ".repeat(narrow)
    cell(drawing.layer, drawing.extent, height, narrow)
  })

  [centered(title, narrow * Spot.all.size, " ")] + body + [across(narrow, spot => spot.letter)]
}

// The player's drawings, without the gaps between them.
pub fn drawings(records: Records) -> Text {
  lines = section("What you drew", records, highest_drawn(records))
  joined(lines.filter(line => not line.is_blank()))
}

// The player's drawings, beside those of all that was in the ground.
pub fn comparison(records: Records, perfect: Records) -> Text {
  highest = highest_drawn(perfect)
  drawn = section("What you drew", records, highest)
  truth = section("What was there", perfect, highest)
  joined(List.filled_by(truth.size, row => "{drawn[row]}  |  {truth[row]}"))
}
