// A plain model of the rules, written from the help and the notes. It takes the site from the game,
// and none of its rules or numbers. Keep it so, or one slip would change both.
import ../finds { Find }
import ../site { Layer, Site, Spot }
import ./player { Order }

// A spot, and a level up from the bedrock.
pub type Place = (Spot, Int)

pub data Referee {
  site: Site,
  removed: List<Place> = [],
  drawn: List<Place> = [],
  sieved: List<Place> = [],
  bagged: List<(Place, Find)> = [],
  dated: List<Int> = [],
  at_lab: Map<Int, Int> = Map(),  // due days by the finds' numbers, in the order sent
  lab_is_free_on: Int = 1,
  jobs: Int = 0,
  money: Int = 300,
}

// This is -1 at the bedrock.
pub fn Referee.top_level(self, spot: Spot) -> Int {
  @site.stack(spot).size - @removed.count(place => place.0 == spot) - 1
}

pub fn Referee.layer(self, place: Place) -> Layer { @site.stack(place.0)[place.1].layer }

fn price(find: Find) -> Int {
  match find.kind {
    :pottery => 5
    :coin => 10
    :hearth => 40
    :grain | :bones => 50
  }
}

fn is_sample(find: Find) -> Bool { find.kind is :hearth | :grain | :bones }

pub fn Referee.today(self) -> Int { @jobs / 3 + 1 }

fn Referee.queued_day(self) -> Int { max(@today(), @lab_is_free_on) + 4 }

// What the list of finds says of one that hasn't been paid for.
pub fn Referee.price_tag(self, find: Find) -> Text {
  if not is_sample(find) or @queued_day() <= 31 { return "£{price(find)} to date" }
  if @today() <= 30 { "£{2 * price(find)} to rush" } else { "too late" }
}

// Returns how the answer to an order has to begin, and then the results that it brings.
pub fn Referee.follow(edit self, order: Order) -> List<Text> {
  answer = @carry_out(order)
  [answer] + @results_on(@today())
}

pub fn Referee.results_on(edit self, day: Int) -> List<Text> {
  var reports = List<Text>()
  for number in @at_lab.keys() {
    if @at_lab[number] == day { reports.push("The lab reports on {@tell(number)}") }
  }

  @at_lab.retain((_, due_day) => due_day != day)
  reports
}

fn Referee.carry_out(edit self, order: Order) -> Text {
  if order is :date(number) { return @date(number, false) }
  if order is :rush(number) { return @date(number, true) }
  if @jobs == 90 { return "Your 30 days are up." }
  :draw(spot) | :sieve(spot) | :remove(spot) = order else {
    @jobs = (@jobs + 1).round_up(3)
    return "The diggers go home."
  }

  place = (spot, @top_level(spot))
  if place.1 < 0 { return "There's only bedrock at {spot.letter}." }
  layer = @layer(place)
  name = "{layer.kind.name} {layer.number}"
  var answer = "Removed {name} at {spot.letter}"
  if order is :draw(_) {
    fresh = Spot.all
      .map(other => (other, @top_level(other)))
      .filter(top => top.1 >= 0 and @layer(top) == layer and not @drawn.has(top))
    if fresh.is_empty() { return "The top layer at {spot.letter} is already drawn." }
    @drawn.extend(fresh)
    answer = "Drew {name} at {fresh.map(top => top.0.letter).join(", ")}."
  } else if order is :sieve(_) {
    if @sieved.has(place) { return "The top layer at {spot.letter} is already sieved." }
    @sieved.push(place)

    // The prices are those that hold once the job is done.
    @jobs += 1
    var haul = List<Text>()
    for find in @site.stack(spot)[place.1].finds {
      @bagged.push((place, find))
      haul.push("#{@bagged.size} {find.kind.name} ({@price_tag(find).trim_suffix(" to date")})")
    }

    found = if haul.is_empty() { "nothing" } else { haul.join(", ") }
    return "Sieved {name} at {spot.letter}: {found}."
  } else {
    @removed.push(place)
  }

  @jobs += 1
  answer
}

pub const skipped = "The rest of the line was skipped."

// Returns how each line of the answer has to begin, up to the picture or the prompt.
pub fn Referee.follow_line(edit self, orders: [Order]) -> List<Text> {
  var answers = List<Text>(), days_ended_by_jobs = List<Int>()
  for at, order in orders {
    if order == :next and @jobs < 90 and days_ended_by_jobs.any(day => @jobs == 3 * day) {
      answers.push("That day has already ended.")
      continue
    }

    (jobs_before, money_before) = (@jobs, @money)
    answer = @carry_out(order)
    answers.push(answer)
    answers.append(@results_on(@today()))
    if order != :next and @jobs / 3 > jobs_before / 3 { days_ended_by_jobs.push(@jobs / 3) }

    is_refused = (@jobs, @money) == (jobs_before, money_before)
    if is_refused and not answer.contains(" is already ") {
      if at + 1 < orders.size { answers.push(skipped) }
      break
    }
  }

  answers
}

fn Referee.date(edit self, number: Int, is_rushed: Bool) -> Text {
  (place, find) = @bagged.get(number - 1) else return "There's no find #{number}."
  if @dated.has(number) { return "Find #{number} is already dated." }
  if @at_lab.has(number) { return "Find #{number} is already at the lab." }
  if is_rushed and not is_sample(find) { return "Only a sample can be rushed." }

  (cost, due_day) = if is_rushed {
    (2 * price(find), @today() + 1)
  } else {
    (price(find), @queued_day())
  }

  if is_sample(find) and due_day > 31 { return "The lab can't have #{number} ready in time." }
  if cost > @money { return "The lab wants £{cost}, and you don't have it." }

  @money -= cost
  if not is_sample(find) { return @tell(number) }

  @at_lab[number] = due_day
  if not is_rushed { @lab_is_free_on = due_day }
  "#{number} {find.kind.name} goes to the lab for £{cost}. It's due on day {due_day}."
}

fn Referee.tell(edit self, number: Int) -> Text {
  @dated.push(number)

  (place, find) = @bagged[number - 1]
  layer = @layer(place)
  made = "{find.dating.name}, AD {find.dating.earliest} to {find.dating.latest}"
  "#{number}, from {layer.kind.name} {layer.number}: {made}. Score: {@score()}."
}

pub const no_start = -1
pub const no_end = 9999

pub data Verdict { layer: Layer, is_drawn: Bool, from: Int = no_start, to: Int = no_end }

// Passes the dates from layer to layer until they settle.
pub fn Referee.verdicts(self) -> List<Verdict> {
  var known = Map<Int, Verdict>()
  for place in @drawn {
    known[@layer(place).number] = Verdict { layer: @layer(place), is_drawn: true }
  }

  for number in @dated {
    (place, find) = @bagged[number - 1]
    layer = @layer(place)
    edit verdict = known.get_or_insert(layer.number, Verdict { layer, is_drawn: false })
    verdict.from = max(verdict.from, find.dating.earliest)
    if find.kind is :hearth | :grain | :bones { verdict.to = min(verdict.to, find.dating.latest) }
  }

  loop {
    before = known.values()
    for upper in @drawn {
      for lower in @drawn {
        if upper.0 != lower.0 or upper.1 <= lower.1 { continue }
        (over, under) = (@layer(upper).number, @layer(lower).number)
        known[over].from = max(known[over].from, known[under].from)
        known[under].to = min(known[under].to, known[over].to)
      }
    }

    if known.values() == before { return before }
  }
}

pub fn Verdict.points(self) -> Int {
  width = if @from == no_start or @to == no_end { no_end } else { @to - @from }
  for_dates = match width {
    0..=50 => 10
    51..=100 => 6
    101..=200 => 3
    201..=400 => 1
    else => 0
  }

  if not @is_drawn { return for_dates }
  if @layer.kind == :mosaic { 3 * (for_dates + 1) } else { for_dates + 1 }
}

pub fn Verdict.years(self) -> Text {
  if @from == no_start {
    return if @to == no_end { "undated" } else { "by {@to}" }
  }

  if @to == no_end { "{@from} or later" } else { "{@from} to {@to}" }
}

pub fn Referee.score(self) -> Int { @verdicts().sum(verdict => verdict.points()) }

pub fn Referee.status(self) -> Text {
  if @jobs == 90 {
    return "The builders are back. You have £{@money}: \"date\" coins or pottery, then \"finish\"."
  }

  free = (3 - @jobs % 3).with_noun("digger", "diggers")
  "Day {@today()} of 30. {free} free, £{@money}."
}

pub fn Referee.reminder(self) -> List<Text> {
  var numbers = List<Text>()
  for at, bag in @bagged {
    find = bag.1
    if not is_sample(find) or @dated.has(at + 1) or @at_lab.has(at + 1) { continue }
    can_queue = @queued_day() <= 31 and price(find) <= @money
    can_rush = @today() <= 30 and 2 * price(find) <= @money
    if can_queue or can_rush { numbers.push("#{at + 1}") }
  }

  if numbers.is_empty() { return [] }
  start = "Samples to send: {numbers.join(", ")}."
  if @queued_day() > 31 { return ["{start} Only \"rush\" is in time."] }
  ["{start} The next would be due on day {@queued_day()}."]
}

pub fn Referee.caption(self, spot: Spot) -> List<Text> {
  place = (spot, @top_level(spot))
  patch = @site.stack(spot).get(place.1) else return ["bedrock"]
  is_drawn_anywhere = @drawn.any(other => @layer(other) == patch.layer)
  words: List<Text> = [
    "{patch.layer.kind.name} {patch.layer.number}",
    if @drawn.has(place) {
      "drawn"
    } else if is_drawn_anywhere {
      "part drawn"
    } else {
      "not drawn"
    },
  ]
  if @sieved.has(place) { return words + ["sieved"] }
  words + patch.finds.filter(find => find.shows).map(find => "*{find.kind.glimpse}*")
}

fn places_in(site: Site) -> List<Place> {
  Spot.all.flat_map(spot => List.filled_by(site.stack(spot).size, level => (spot, level)))
}

pub fn Referee.fate(self, layer: Layer) -> Text {
  if @verdicts().first_where(verdict => verdict.layer == layer) is some(verdict) {
    return verdict.years()
  }

  places = places_in(@site).filter(place => @layer(place) == layer)
  if @bagged.any(bag => places.has(bag.0)) { return "finds undated" }
  if places.is_empty() { return "already gone" }
  if places.all(place => @removed.has(place)) { "DESTROYED" } else { "built over" }
}

pub fn perfect_score(site: Site) -> Int {
  drawn = places_in(site)
  bagged = drawn.flat_map(place => site.stack(place.0)[place.1].finds.map(find => (place, find)))
  Referee { site, drawn, bagged, dated: List.filled_by(bagged.size, at => at + 1) }.score()
}
