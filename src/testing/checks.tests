// Compares what the game prints with what the model expects.
import ../finds { Find }
import ../site { Spot }
import ./model { Referee, no_end, no_start, perfect_score }
import ./player { Order }
import ./printed { caption_in, table_in }

// The dated find that a cell such as "#2 charred barley" names.
fn cited(referee: Referee, cell: Str) -> Find? {
  number = try referee.dated.first_where(
    dated => cell == "#{dated} {referee.bagged[dated - 1].1.dating.name}"
  )
  referee.bagged[number - 1].1
}

pub fn check_proved_history(referee: Referee, text: Str) {
  rows = table_in(text, "Layer  ")
  verdicts = referee.verdicts()
  expect rows.size == verdicts.size
  for verdict in verdicts {
    name =
      "{verdict.layer.number} {if verdict.is_drawn { verdict.layer.kind.name } else { "undrawn" }}"
    row = rows.first_where(cells => cells[0] == name) else panic("{name} is missing")
    expect (row[1], row[4]) == (verdict.years(), "{verdict.points()}")
    expect (cited(referee, row[2])?.dating.earliest else no_start) == verdict.from
    expect (cited(referee, row[3])?.dating.latest else no_end) == verdict.to
  }

  // A layer is never listed after one that it was drawn under.
  listed = rows.filter_map(cells => cells[0].cut(' ').0.to_int())
  for upper in referee.drawn {
    for lower in referee.drawn.filter(place => place.0 == upper.0 and place.1 < upper.1) {
      expect listed.find(referee.layer(lower).number) is some(under)
        and listed.find(referee.layer(upper).number) is some(over)
        and under < over
    }
  }
}

pub fn check_finds(referee: Referee, text: Str) {
  rows = table_in(text, "Find  ")
  expect rows.size == referee.bagged.size
  for at, bag in referee.bagged {
    (place, find) = bag
    layer = referee.layer(place)
    expect rows[at][..2] == ["#{at + 1}", "{layer.kind.name} {layer.number} at {place.0.letter}"]
    if referee.dated.has(at + 1) {
      expect rows[at][2..] == [find.dating.name, "{find.dating.earliest} to {find.dating.latest}"]
    } else if referee.at_lab.get(at + 1) is some(due_day) {
      expect rows[at][2..] == [find.kind.name, "due on day {due_day}"]
    } else {
      expect rows[at][2..] == [find.kind.name, referee.price_tag(find)]
    }
  }
}

pub fn check_captions(referee: Referee, text: Str) {
  for spot in Spot.all { expect caption_in(text, spot) == referee.caption(spot) }
}

pub fn check_final_report(referee: Referee, text: Str) {
  check_proved_history(referee, text)
  expect table_in(text, "AD  Layer") == referee.site.events.map(event => {
    number = event.layer.number
    row: List<Text> = [
      "{referee.site.years[number]}",
      "{number}",
      event.story,
      referee.fate(event.layer),
    ]
    row
  })

  mosaic = match referee.verdicts().first_where(verdict => verdict.layer.kind == :mosaic) {
    some(verdict) => {
      year = referee.site.years[verdict.layer.number]
      "The mosaic was laid in AD {year}. Your report says: {verdict.years()}."
    }
    none => "Nobody drew the mosaic, and now nobody can."
  }

  (points, perfect) = (referee.score(), perfect_score(referee.site))
  percent = (100 * points + perfect - 1) / perfect
  expect text.lines().last_items(3)[..2]
    == [mosaic, "Score: {points}, where endless time and money would get {perfect} ({percent}%)."]
}

// Follows a line, checks the game's answer to it, and returns what `follow_line` does.
pub fn check_line(edit referee: Referee, orders: [Order], text: Str) -> List<Text> {
  lines = text.lines()
  first_day = referee.today()
  starts = referee.follow_line(orders)
  for at, start in starts { expect lines[at].first_bytes(start.size) == start }
  expect lines.size == starts.size + 1 or lines[starts.size] == ""
  expect lines.last()?.starts_with(referee.status()) == true

  reminder: List<Text> = if referee.today() > first_day { referee.reminder() } else { [] }
  expect lines.count(line => line.starts_with("Samples")) == reminder.size
  if reminder is [line] { expect lines[lines.size - 2] == line }
  starts
}
