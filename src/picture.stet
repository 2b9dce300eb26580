// Draws the trench in section, as if it were cut open along its row of spots.
import ./dig { Dig }
import ./site { LayerKind, Patch, Site, Spot }

table texture(kind: LayerKind) -> Str {
  :floor   => "="
  :mosaic  => "#"
  :pit     => "|"
  :fire    => "^"
  :rubbish => "~"
}

pub fn key() -> Text {
  LayerKind.all.map(kind => "{texture(kind).repeat(3)} {kind.name}").join("   ")
}

type Look = shown | unexplored | absent

fn centered(text: Str, width: Int, fill: Str) -> Text {
  spare = width - text.size
  fill.repeat(spare / 2) + text + fill.repeat(spare - spare / 2)
}

// One row of a patch. Only its top row has the layer's number.
fn cell(patch: Patch, look: Look, height: Int, width: Int) -> Text {
  match look {
    :shown => {
      label = if height == patch.height { "{patch.layer.number}" } else { "" }
      centered(label, width, texture(patch.layer.kind))
    }
    :unexplored => ".".repeat(width)
    :absent => " ".repeat(width)
  }
}

// The rows from the site's highest point down to the bedrock, all of the same length.
fn rows(site: Site, width: Int, look: fn(Spot, Int) -> Look) -> List<Text> {
  highest = Spot.all.map(spot => site.height(spot)).max() else panic("there are spots")
  var lines = List<Text>()
  for height in reverse 1..=highest {
    cells = Spot.all.map(spot => {
      stack = site.stack(spot)
      level = stack.find_where(patch => patch.height >= height) else return " ".repeat(width)
      cell(stack[level], look(spot, level), height, width)
    })

    lines.push(cells.join(""))
  }

  lines
}

fn across(width: Int, text: fn(Spot) -> Text) -> Text {
  Spot.all.map(spot => centered(text(spot), width, " ")).join("")
}

fn joined(lines: [Text]) -> Text { lines.map(line => "{line.trim_end()}\n").join("") }

// The finds that show on a patch's surface.
pub fn glimpses(patch: Patch) -> List<Text> {
  patch.finds.filter(find => find.shows).map(find => "*{find.kind.glimpse}*")
}

// What's known of the top layer at a spot, a few words to a line.
fn caption(dig: Dig, spot: Spot) -> List<Text> {
  patch = dig.top(spot) else return ["[{spot.letter}]", "bedrock"]
  drawn = if dig.is_top_drawn(spot) {
    "drawn"
  } else if dig.records.is_drawn(patch.layer.number) {
    "part drawn"
  } else {
    "not drawn"
  }

  var lines: List<Text> = ["[{spot.letter}]", "{patch.layer.kind.name} {patch.layer.number}", drawn]
  if dig.is_top_sieved(spot) {
    lines.push("sieved")
  } else {
    for find in patch.finds {
      if find.shows { lines.push("*{find.kind.glimpse}*") }
    }
  }

  lines
}

// The trench as it stands, where only the top layers can be seen, with a caption under each spot.
pub fn trench(dig: Dig) -> Text {
  width = 13
  var lines = rows(dig.site, width, (spot, level) => {
    top_level = dig.remaining(spot).size - 1
    if level > top_level { :absent } else if level == top_level { :shown } else { :unexplored }
  })

  // It's printed every day, so it's kept short and isn't to scale.
  lines.retain(line => not line.is_blank())
  lines.dedup()

  captions = Spot.all.map(spot => caption(dig, spot))
  depth = captions.map(words => words.size).max() else panic("there are spots")
  for row in 0..depth {
    lines.push(across(width, spot => captions[Int(spot)].get(row) else ""))
  }

  joined(lines)
}

const narrow = 6

fn titled(title: Str, section: [Text]) -> List<Text> {
  [centered(title, narrow * Spot.all.size, " ")] + section + [across(narrow, spot => spot.letter)]
}

fn drawn_section(dig: Dig) -> List<Text> {
  titled("What you drew", rows(dig.site, narrow, (spot, level) => {
    if dig.records.is_drawn_at(spot, level) { :shown } else { :absent }
  }))
}

// The player's drawings, put together.
pub fn drawings(dig: Dig) -> Text {
  joined(drawn_section(dig).filter(line => not line.is_blank()))
}

// The player's drawings, beside all that was in the ground.
pub fn comparison(dig: Dig) -> Text {
  truth = titled("What was there", rows(dig.site, narrow, (_, _) => :shown))
  drawn = drawn_section(dig)
  joined(List.filled_by(truth.size, row => "{drawn[row]}  |  {truth[row]}"))
}
