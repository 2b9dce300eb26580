// Plays each game twice, once by layers' numbers and once by the letters that they stand for. The
// referee works out the letters, and the two games mustn't be told apart.
import random { Rng }
import ./dig { Dig }
import ./past
import ./referee { Order, Referee, line_for }
import ./site { Spot }
import ./talk

// A line for each game.
data Lines { typed: List<Text> = [], by_letters: List<Order> = [], refusal: Text? = none }

// Letters can't name a missing layer, so this stands in. It's refused on any day, and ends its
// line.
const stand_in: Order = :date(-1)
const stand_in_refusal = "There's no find #-1."

fn job_at(letter: Char, spot: Spot) -> Order {
  match letter {
    'd' => :draw(spot)
    's' => :sieve(spot)
    else => :remove(spot)
  }
}

// The number of the top layer at each spot, once some orders have been followed.
fn tops_after(take game: Referee, orders: [Order]) -> List<Int?> {
  _ = game.follow_line(orders)
  Spot.all.map(spot => game.site.stack(spot).get(game.top_level(spot))?.layer.number)
}

fn Lines.add_plain(edit self, order: Order) {
  @typed.push(line_for(order))
  @by_letters.push(order)
}

fn Lines.spell_out(edit self, game: Referee, letter: Char, number: Int) {
  tops = tops_after(game, @by_letters)
  spots = Spot.all.filter(spot => tops[Int(spot)] == number)
  if spots.is_empty() {
    @by_letters.push(stand_in)
    if @refusal is none { @refusal = "Layer {number} isn't uncovered anywhere." }
  }

  for spot in spots.first_items(if letter == 'd' { 1 } else { 6 }) {
    @by_letters.push(job_at(letter, spot))
  }
}

// Adds some joined jobs with a list of spots and layers. Most of the layers show when it's their
// turn.
fn Lines.add_jobs(edit self, game: Referee, edit rng: Rng) {
  jobs = ["d", "s", "r", "ds", "dr", "sr", "dsr"][rng.below(7)]
  var words: List<Text> = [jobs]
  for _ in 0..rng.between(1, 3) {
    spot = Spot.all[rng.below(6)]
    if rng.chance(0.25) and spot != :d {
      words.push(spot.name)
      for letter in jobs.chars { @by_letters.push(job_at(letter, spot)) }
      continue
    }

    showing = if rng.chance(0.9) { tops_after(game, @by_letters)[Int(spot)] } else { none }
    number = showing else rng.between(100, 131)
    words.push("{number}")
    for letter in jobs.chars { @spell_out(game, letter, number) }
  }

  @typed.push(words.join(" "))
}

fn random_lines(game: Referee, edit rng: Rng) -> Lines {
  var lines = Lines {}
  for _ in 0..rng.between(1, 2) {
    lines.add_jobs(game, edit rng)
    if rng.chance(0.3) { lines.add_plain(:next) }
    if rng.chance(0.4) { lines.add_plain(:date(rng.between(1, 1 + game.bagged.size))) }
    if rng.chance(0.2) { lines.add_plain(:rush(rng.between(1, 1 + game.bagged.size))) }
  }

  lines
}

// Returns all that the player who typed the numbers was told.
fn play_both_ways(seed: Int) -> Text {
  var game = Referee { site: past.invent(seed) }, rng = random.new(seed), told = ""
  var by_numbers = Dig(game.site), by_letters = Dig(game.site)
  for _ in 0..20 {
    lines = random_lines(game, edit rng)
    letters = lines.by_letters.map(order => line_for(order)).join(", ")
    expected = talk.answer(edit by_letters, letters).text
    _ = game.check_line(lines.by_letters, expected)

    text = talk.answer(edit by_numbers, lines.typed.join(", ")).text
    expect text == expected.replace(stand_in_refusal, lines.refusal else stand_in_refusal)
    expect by_numbers == by_letters
    told += text
  }

  told
}

test "a job on a layer says, costs and records what the same work by letters does" (seed: Int) {
  _ = play_both_ways(seed)
}

test "those games reach each refusal of a job, a refused \"next\" and the lab's results" {
  told = List.filled_by(20, seed => play_both_ways(seed)).join("")
  for words in [
    "isn't uncovered anywhere.\nThe rest",
    "isn't uncovered anywhere.\nDay",
    "days are up.\nThe rest",
    "only bedrock",
    "is already drawn",
    "is already sieved",
    "has already ended",
    "The lab reports",
  ] {
    expect (words, told.contains(words)) == (words, true)
  }
}
