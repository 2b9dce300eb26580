// Follows whole games with a plain model, written from the help and the notes, and checks what the
// player is told. It takes the site from the game, and none of its rules.
import random
import ./dig { Dig }
import ./finds { Find }
import ./past
import ./report
import ./site { Layer, Site, Spot }
import ./talk

pub type Order = draw(Spot) | sieve(Spot) | remove(Spot) | date(Int) | rush(Int) | next

pub fn line_for(order: Order) -> Text {
  match order {
    :draw(spot) => "draw {spot.letter}"
    :sieve(spot) => "sieve {spot.letter}"
    :remove(spot) => "remove {spot.letter}"
    :date(number) => "date {number}"
    :rush(number) => "rush {number}"
    :next => "next"
  }
}

// A generated list is too short to reach the bedrock, the last day or the end of the grant.
pub fn random_orders(seed: Int) -> List<Order> {
  var rng = random.new(seed), orders = List<Order>()
  spots = rng.sample(Spot.all, rng.between(1, 6))
  for _ in 0..rng.between(0, 70) {
    spot = spots[rng.below(spots.size)]
    for order in [Order.draw(spot), :sieve(spot), :remove(spot)] {
      if rng.chance(0.7) { orders.push(order) }
    }

    if rng.chance(0.7) { orders.push(:date(rng.between(0, 1 + orders.size / 4))) }
    if rng.chance(0.2) { orders.push(:rush(rng.between(0, 1 + orders.size / 4))) }
    if rng.chance(0.05) { orders.push(:next) }
  }

  orders
}

// A spot, and a level up from the bedrock.
pub type Place = (Spot, Int)

pub data Referee {
  site: Site,
  removed: List<Place> = [],
  drawn: List<Place> = [],
  sieved: List<Place> = [],
  bagged: List<(Place, Find)> = [],
  dated: List<Int> = [],
  at_lab: Map<Int, Int> = Map(),  // due days by the finds' numbers, in the order sent
  lab_is_free_on: Int = 1,
  jobs: Int = 0,
  money: Int = 300,
}

// This is -1 at the bedrock.
pub fn Referee.top_level(self, spot: Spot) -> Int {
  @site.stack(spot).size - @removed.count(place => place.0 == spot) - 1
}

fn Referee.layer(self, place: Place) -> Layer { @site.stack(place.0)[place.1].layer }

fn price(find: Find) -> Int {
  match find.kind {
    :pottery => 5
    :coin => 10
    :hearth => 40
    :grain | :bones => 50
  }
}

fn is_sample(find: Find) -> Bool { find.kind is :hearth | :grain | :bones }

fn Referee.today(self) -> Int { @jobs / 3 + 1 }

fn Referee.queued_day(self) -> Int { max(@today(), @lab_is_free_on) + 4 }

// What the list of finds says of one that hasn't been paid for.
fn Referee.price_tag(self, find: Find) -> Text {
  if not is_sample(find) or @queued_day() <= 31 { return "£{price(find)} to date" }
  if @today() <= 30 { "£{2 * price(find)} to rush" } else { "too late" }
}

// Returns how the answer to an order has to begin, and then the results that it brings.
pub fn Referee.follow(edit self, order: Order) -> List<Text> {
  answer = @carry_out(order)
  [answer] + @results_on(@today())
}

fn Referee.results_on(edit self, day: Int) -> List<Text> {
  var reports = List<Text>()
  for number in @at_lab.keys() {
    if @at_lab[number] == day { reports.push("The lab reports on {@tell(number)}") }
  }

  @at_lab.retain((_, due_day) => due_day != day)
  reports
}

fn Referee.carry_out(edit self, order: Order) -> Text {
  if order is :date(number) { return @date(number, false) }
  if order is :rush(number) { return @date(number, true) }
  if @jobs == 90 { return "Your 30 days are up." }
  :draw(spot) | :sieve(spot) | :remove(spot) = order else {
    @jobs = (@jobs + 1).round_up(3)
    return "The diggers go home."
  }

  place = (spot, @top_level(spot))
  if place.1 < 0 { return "There's only bedrock at {spot.letter}." }
  layer = @layer(place)
  name = "{layer.kind.name} {layer.number}"
  var answer = "Removed {name} at {spot.letter}"
  if order is :draw(_) {
    fresh = Spot.all
      .map(other => (other, @top_level(other)))
      .filter(top => top.1 >= 0 and @layer(top) == layer and not @drawn.has(top))
    if fresh.is_empty() { return "The top layer at {spot.letter} is already drawn." }
    @drawn.extend(fresh)
    answer = "Drew {name} at {fresh.map(top => top.0.letter).join(", ")}."
  } else if order is :sieve(_) {
    if @sieved.has(place) { return "The top layer at {spot.letter} is already sieved." }
    @sieved.push(place)

    // The prices are those that hold once the job is done.
    @jobs += 1
    var haul = List<Text>()
    for find in @site.stack(spot)[place.1].finds {
      @bagged.push((place, find))
      haul.push("#{@bagged.size} {find.kind.name} ({@price_tag(find).trim_suffix(" to date")})")
    }

    found = if haul.is_empty() { "nothing" } else { haul.join(", ") }
    return "Sieved {name} at {spot.letter}: {found}."
  } else {
    @removed.push(place)
  }

  @jobs += 1
  answer
}

const skipped = "The rest of the line was skipped."

// Returns how each line of the answer has to begin, up to the picture or the prompt.
pub fn Referee.follow_line(edit self, orders: [Order]) -> List<Text> {
  var answers = List<Text>(), days_ended_by_jobs = List<Int>()
  for at, order in orders {
    if order == :next and @jobs < 90 and days_ended_by_jobs.any(day => @jobs == 3 * day) {
      answers.push("That day has already ended.")
      continue
    }

    (jobs_before, money_before) = (@jobs, @money)
    answer = @carry_out(order)
    answers.push(answer)
    answers.append(@results_on(@today()))
    if order != :next and @jobs / 3 > jobs_before / 3 { days_ended_by_jobs.push(@jobs / 3) }

    is_refused = (@jobs, @money) == (jobs_before, money_before)
    if is_refused and not answer.contains(" is already ") {
      if at + 1 < orders.size { answers.push(skipped) }
      break
    }
  }

  answers
}

fn Referee.date(edit self, number: Int, is_rushed: Bool) -> Text {
  (place, find) = @bagged.get(number - 1) else return "There's no find #{number}."
  if @dated.has(number) { return "Find #{number} is already dated." }
  if @at_lab.has(number) { return "Find #{number} is already at the lab." }
  if is_rushed and not is_sample(find) { return "Only a sample can be rushed." }

  (cost, due_day) = if is_rushed {
    (2 * price(find), @today() + 1)
  } else {
    (price(find), @queued_day())
  }

  if is_sample(find) and due_day > 31 { return "The lab can't have #{number} ready in time." }
  if cost > @money { return "The lab wants £{cost}, and you don't have it." }

  @money -= cost
  if not is_sample(find) { return @tell(number) }

  @at_lab[number] = due_day
  if not is_rushed { @lab_is_free_on = due_day }
  "#{number} {find.kind.name} goes to the lab for £{cost}. It's due on day {due_day}."
}

fn Referee.tell(edit self, number: Int) -> Text {
  @dated.push(number)

  (place, find) = @bagged[number - 1]
  layer = @layer(place)
  made = "{find.dating.name}, AD {find.dating.earliest} to {find.dating.latest}"
  "#{number}, from {layer.kind.name} {layer.number}: {made}. Score: {@score()}."
}

const no_start = -1
const no_end = 9999

data Verdict { layer: Layer, is_drawn: Bool, from: Int = no_start, to: Int = no_end }

// Passes the dates from layer to layer until they settle.
fn Referee.verdicts(self) -> List<Verdict> {
  var known = Map<Int, Verdict>()
  for place in @drawn {
    known[@layer(place).number] = Verdict { layer: @layer(place), is_drawn: true }
  }

  for number in @dated {
    (place, find) = @bagged[number - 1]
    layer = @layer(place)
    edit verdict = known.get_or_insert(layer.number, Verdict { layer, is_drawn: false })
    verdict.from = max(verdict.from, find.dating.earliest)
    if find.kind is :hearth | :grain | :bones { verdict.to = min(verdict.to, find.dating.latest) }
  }

  loop {
    before = known.values()
    for upper in @drawn {
      for lower in @drawn {
        if upper.0 != lower.0 or upper.1 <= lower.1 { continue }
        (over, under) = (@layer(upper).number, @layer(lower).number)
        known[over].from = max(known[over].from, known[under].from)
        known[under].to = min(known[under].to, known[over].to)
      }
    }

    if known.values() == before { return before }
  }
}

fn Verdict.points(self) -> Int {
  width = if @from == no_start or @to == no_end { no_end } else { @to - @from }
  for_dates = match width {
    0..=50 => 10
    51..=100 => 6
    101..=200 => 3
    201..=400 => 1
    else => 0
  }

  if not @is_drawn { return for_dates }
  if @layer.kind == :mosaic { 3 * (for_dates + 1) } else { for_dates + 1 }
}

fn Verdict.years(self) -> Text {
  if @from == no_start {
    return if @to == no_end { "undated" } else { "by {@to}" }
  }

  if @to == no_end { "{@from} or later" } else { "{@from} to {@to}" }
}

fn Referee.score(self) -> Int { @verdicts().sum(verdict => verdict.points()) }

fn Referee.status(self) -> Text {
  if @jobs == 90 {
    return "The builders are back. You have £{@money}: \"date\" coins or pottery, then \"finish\"."
  }

  free = (3 - @jobs % 3).with_noun("digger", "diggers")
  "Day {@today()} of 30. {free} free, £{@money}."
}

fn Referee.reminder(self) -> List<Text> {
  var numbers = List<Text>()
  for at, bag in @bagged {
    find = bag.1
    if not is_sample(find) or @dated.has(at + 1) or @at_lab.has(at + 1) { continue }
    can_queue = @queued_day() <= 31 and price(find) <= @money
    can_rush = @today() <= 30 and 2 * price(find) <= @money
    if can_queue or can_rush { numbers.push("#{at + 1}") }
  }

  if numbers.is_empty() { return [] }
  start = "Samples to send: {numbers.join(", ")}."
  if @queued_day() > 31 { return ["{start} Only \"rush\" is in time."] }
  ["{start} The next would be due on day {@queued_day()}."]
}

// The cells of each row of the table whose heading begins with `heading`.
fn table_in(text: Str, heading: Str) -> List<List<Text>> {
  lines = text.lines()
  start = lines.find_where(line => line.trim().starts_with(heading)) else return []
  var rows = List<List<Text>>()
  for line in lines[start + 1..] {
    if not line.contains("  ") { break }
    rows.push(line.split_text("  ").map(cell => Text(cell.trim())).filter(cell => cell != ""))
  }

  rows
}

// The dated find that a cell such as "#2 charred barley" names.
fn Referee.cited(self, cell: Str) -> Find? {
  number = try @dated.first_where(dated => cell == "#{dated} {@bagged[dated - 1].1.dating.name}")
  @bagged[number - 1].1
}

fn Referee.check_proved_history(self, text: Str) {
  rows = table_in(text, "Layer  ")
  verdicts = @verdicts()
  expect rows.size == verdicts.size
  for verdict in verdicts {
    name =
      "{verdict.layer.number} {if verdict.is_drawn { verdict.layer.kind.name } else { "undrawn" }}"
    row = rows.first_where(cells => cells[0] == name) else panic("{name} is missing")
    expect (row[1], row[4]) == (verdict.years(), "{verdict.points()}")
    expect (@cited(row[2])?.dating.earliest else no_start) == verdict.from
    expect (@cited(row[3])?.dating.latest else no_end) == verdict.to
  }

  // A layer is never listed after one that it was drawn under.
  listed = rows.filter_map(cells => cells[0].cut(' ').0.to_int())
  for upper in @drawn {
    for lower in @drawn.filter(place => place.0 == upper.0 and place.1 < upper.1) {
      expect listed.find(@layer(lower).number) is some(under)
        and listed.find(@layer(upper).number) is some(over)
        and under < over
    }
  }
}

fn Referee.check_finds(self, text: Str) {
  rows = table_in(text, "Find  ")
  expect rows.size == @bagged.size
  for at, bag in @bagged {
    (place, find) = bag
    layer = @layer(place)
    expect rows[at][..2] == ["#{at + 1}", "{layer.kind.name} {layer.number} at {place.0.letter}"]
    if @dated.has(at + 1) {
      expect rows[at][2..] == [find.dating.name, "{find.dating.earliest} to {find.dating.latest}"]
    } else if @at_lab.get(at + 1) is some(due_day) {
      expect rows[at][2..] == [find.kind.name, "due on day {due_day}"]
    } else {
      expect rows[at][2..] == [find.kind.name, @price_tag(find)]
    }
  }
}

fn Referee.caption(self, spot: Spot) -> List<Text> {
  place = (spot, @top_level(spot))
  patch = @site.stack(spot).get(place.1) else return ["bedrock"]
  is_drawn_anywhere = @drawn.any(other => @layer(other) == patch.layer)
  words: List<Text> = [
    "{patch.layer.kind.name} {patch.layer.number}",
    if @drawn.has(place) {
      "drawn"
    } else if is_drawn_anywhere {
      "part drawn"
    } else {
      "not drawn"
    },
  ]
  if @sieved.has(place) { return words + ["sieved"] }
  words + patch.finds.filter(find => find.shows).map(find => "*{find.kind.glimpse}*")
}

// Each spot has 13 columns, and the status line comes last.
fn Referee.check_captions(self, text: Str) {
  lines = text.lines()
  start = lines.find_where(line => line.contains("[A]")) else panic("the spots have no letters")
  for at, spot in Spot.all {
    cells =
      lines[start + 1..lines.size - 1].map(line => Text(line.pad_end(78)[13 * at..][..13].trim()))
    expect cells.filter(cell => cell != "") == @caption(spot)
  }
}

fn places_in(site: Site) -> List<Place> {
  Spot.all.flat_map(spot => List.filled_by(site.stack(spot).size, level => (spot, level)))
}

fn Referee.fate(self, layer: Layer) -> Text {
  if @verdicts().first_where(verdict => verdict.layer == layer) is some(verdict) {
    return verdict.years()
  }

  places = places_in(@site).filter(place => @layer(place) == layer)
  if @bagged.any(bag => places.has(bag.0)) { return "finds undated" }
  if places.is_empty() { return "already gone" }
  if places.all(place => @removed.has(place)) { "DESTROYED" } else { "built over" }
}

fn perfect_score(site: Site) -> Int {
  drawn = places_in(site)
  bagged = drawn.flat_map(place => site.stack(place.0)[place.1].finds.map(find => (place, find)))
  Referee { site, drawn, bagged, dated: List.filled_by(bagged.size, at => at + 1) }.score()
}

fn Referee.check_final_report(self, text: Str) {
  @check_proved_history(text)
  expect table_in(text, "AD  Layer") == @site.events.map(event => {
    number = event.layer.number
    row: List<Text> = ["{@site.years[number]}", "{number}", event.story, @fate(event.layer)]
    row
  })

  mosaic = match @verdicts().first_where(verdict => verdict.layer.kind == :mosaic) {
    some(verdict) => {
      year = @site.years[verdict.layer.number]
      "The mosaic was laid in AD {year}. Your report says: {verdict.years()}."
    }
    none => "Nobody drew the mosaic, and now nobody can."
  }

  (points, perfect) = (@score(), perfect_score(@site))
  percent = (100 * points + perfect - 1) / perfect
  expect text.lines().last_items(3)[..2]
    == [mosaic, "Score: {points}, where endless time and money would get {perfect} ({percent}%)."]
}

// Follows a line, checks the game's answer to it, and returns what `follow_line` does.
pub fn Referee.check_line(edit self, orders: [Order], text: Str) -> List<Text> {
  lines = text.lines()
  first_day = @today()
  starts = @follow_line(orders)
  for at, start in starts { expect lines[at].first_bytes(start.size) == start }
  expect lines.size == starts.size + 1 or lines[starts.size] == ""
  expect lines.last()?.starts_with(@status()) == true

  reminder: List<Text> = if @today() > first_day { @reminder() } else { [] }
  expect lines.count(line => line.starts_with("Samples")) == reminder.size
  if reminder is [line] { expect lines[lines.size - 2] == line }
  starts
}

fn Referee.check_ending(edit self, edit dig: Dig) {
  var reports = List<Text>()
  for day in 1..=31 { reports.append(@results_on(day)) }
  expect talk.closing(edit dig) == reports.map(line => "{line}\n").join("")
  @check_final_report(report.final_report(dig))
}

fn referee_a_game(seed: Int) -> Referee {
  var referee = Referee { site: past.invent(seed) }
  var dig = Dig(referee.site)
  for order in random_orders(seed) {
    text = talk.answer(edit dig, line_for(order)).text
    _ = referee.check_line([order], text)
    referee.check_finds(talk.answer(edit dig, "finds").text)
  }

  referee.check_captions(talk.answer(edit dig, "look").text)
  referee.check_finds(talk.answer(edit dig, "finds").text)
  notes = talk.answer(edit dig, "notes").text
  referee.check_proved_history(notes)
  expect notes.contains("Score so far: {referee.score()}\n")
  referee.check_ending(edit dig)
  referee
}

test "every answer, the notes and the report agree with the referee" (seed: Int) {
  _ = referee_a_game(seed)
}

test "the refereed games reach the last day, the bedrock and the end of the grant" {
  games = List.filled_by(20, seed => referee_a_game(seed))
  expect games.any(game => game.jobs == 90)
  expect games.any(game => Spot.all.any(spot => game.top_level(spot) < 0))
  expect games.any(game => game.money < 5)
  expect games.any(game => game.verdicts().any(verdict => not verdict.is_drawn))
}

// Plays with several orders on each line, and returns the answers that the referee expected.
fn referee_shared_lines(seed: Int) -> List<Text> {
  var referee = Referee { site: past.invent(seed) }
  var dig = Dig(referee.site), answers = List<Text>(), waiting = random_orders(seed)
  while not waiting.is_empty() {
    orders = waiting.first_items(2 + seed.floor_mod(7))
    text = talk.answer(edit dig, orders.map(order => line_for(order)).join(", ")).text
    starts = referee.check_line(orders, text)
    answers.append(starts)

    // Orders that were skipped are typed again, or no game would reach the end of the grant.
    answered = starts.count(start => start != skipped and not start.starts_with("The lab reports"))
    waiting.remove_range(0, answered)
  }

  referee.check_ending(edit dig)
  answers
}

test "orders that share a line agree with the referee" (seed: Int) {
  _ = referee_shared_lines(seed)
}

test "the shared lines reach a refused \"next\", and each refusal that skips the rest" {
  answers = List.filled_by(40, seed => referee_shared_lines(seed)).flat_map(game => game)
  expect answers.has("That day has already ended.")
  refusals = [
    "Your 30 days",
    "There's only bedrock",
    "There's no find",
    "Only a sample",
    "The lab can't",
    "The lab wants",
  ]
  for refusal in refusals {
    expect any at in 1..answers.size {
      answers[at - 1].starts_with(refusal) and answers[at] == skipped
    }
  }
}
