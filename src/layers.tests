// Jobs that name a layer by its number. How the number is read is in orders.tests.
import random { Rng }
import server/scenarios
import ./main { with_game }
import ./past
import ./talk
import ./testing/checks { check_line }
import ./testing/fixtures { small_site }
import ./testing/model { Referee }
import ./testing/player { Order, line_for }
import ./testing/transcripts { answers_to, gone_home, idle, say }

// ---- The spots that a number stands for

test "a layer's number stands for the spots where it's uncovered, or the first for a drawing" {
  var dig = Dig(small_site())
  expect spell_out(dig, :sieve, 102) == [:work(:sieve, :a)]
  _ = dig.remove(:c)
  expect spell_out(dig, :remove, 102) == [:work(:remove, :a), :work(:remove, :c)]
  expect spell_out(dig, :draw, 102) == [:work(:draw, :a)]
}

test "joined jobs cross a layer one job at a time" with scenarios {
  with_game(() => {
    lines = answers_to(["dsr 106 c", "notes, finds"])
    expect lines == [
      "Drew fire 106 at D, E, F.",
      "Sieved fire 106 at D: nothing.",
      "Sieved fire 106 at E: nothing.",
      "Sieved fire 106 at F: #1 pottery (£5).",
      "Removed fire 106 at D. Under it is floor 128 *pottery*.",
      "Removed fire 106 at E. Under it is pit 120 *pottery* *bones*.",
      "Removed fire 106 at F. Under it is rubbish 112.",
      "Drew mosaic 126 at C.",
      "Sieved mosaic 126 at C: nothing.",
      "Removed mosaic 126 at C. Under it is rubbish 127.",
      "Day 4 of 30. 2 diggers free, £300. Your orders?",
      "           What you drew",
      "                  ^106^^^106^^^106^^",
      "                  ^^^^^^",
      "            #126##",
      "  A     B     C     D     E     F",
      "Layer       Years AD  Not before  Not after  Pts",
      "106 fire    undated   -           -            1",
      "126 mosaic  undated   -           -            3",
      "Score so far: 4",
      "Find  From           What     Made AD",
      "  #1  fire 106 at F  pottery  £5 to date",
      "Day 4 of 30. 2 diggers free, £300. Your orders?",
    ]
  })
}

test "numbers and letters mix, and a number is looked up when its turn comes" with scenarios {
  with_game(() => {
    lines = answers_to(["r 107 c 106", "r 107, s a", "remove 128", "DRAW 107, Sieve 107"])
    expect lines == [
      "Removed fire 107 at A, undrawn. Under it is rubbish 108 *pottery*.",
      "Removed fire 107 at B, undrawn. Under it is rubbish 108 *pottery*.",
      "Removed mosaic 126 at C, undrawn. Under it is rubbish 127.",
      "Removed fire 106 at D, undrawn. Under it is floor 128 *pottery*.",
      "Removed fire 106 at E, undrawn. Under it is pit 120 *pottery* *bones*.",
      "Removed fire 106 at F, undrawn. Under it is rubbish 112.",
      "Day 3 of 30. 3 diggers free, £300. Your orders?",
      "Layer 107 isn't uncovered anywhere.",
      "The rest of the line was skipped.",
      "Day 3 of 30. 3 diggers free, £300. Your orders?",
      "Removed floor 128 at D, undrawn. Under it is fire 107.",
      "Day 3 of 30. 2 diggers free, £300. Your orders?",
      "Drew fire 107 at D.",
      "Sieved fire 107 at D: #1 grain (£50).",
      "Samples to send: #1. The next would be due on day 8.",
      "Day 4 of 30. 3 diggers free, £300. Your orders?",
    ]
  })
}

test "a layer is drawn wherever it's new, though its first spot was drawn before" with scenarios {
  with_game(() => {
    lines = answers_to(["d 107, r 106, r 128 120", "d 107", "r 107, notes"])
    expect lines == [
      "Drew fire 107 at A, B.",
      "Removed fire 106 at D, undrawn. Under it is floor 128 *pottery*.",
      "Removed fire 106 at E, undrawn. Under it is pit 120 *pottery* *bones*.",
      "Removed fire 106 at F, undrawn. Under it is rubbish 112.",
      "Removed floor 128 at D, undrawn. Under it is fire 107.",
      "Removed pit 120 at E, undrawn. Under it is fire 107.",
      "Day 3 of 30. 3 diggers free, £300. Your orders?",
      "Drew fire 107 at D, E.",
      "Day 3 of 30. 2 diggers free, £300. Your orders?",
      "Removed fire 107 at A. Under it is rubbish 108 *pottery*.",
      "Removed fire 107 at B. Under it is rubbish 108 *pottery*.",
      "Removed fire 107 at D. Under it is rubbish 121 *metal*.",
      "Removed fire 107 at E. Under it is rubbish 121.",
      "           What you drew",
      "^107^^^107^^      ^107^^^107^^",
      "^^^^^^^^^^^^",
      "  A     B     C     D     E     F",
      "Layer     Years AD  Not before  Not after  Pts",
      "107 fire  undated   -           -            1",
      "Score so far: 1",
      "Day 4 of 30. 1 digger free, £300. Your orders?",
    ]
  })
}

// ---- Refusals

test "a layer that's gone, buried or unheard of is refused, even after the last day" {
  var dig = Dig(small_site())
  lines = say(edit dig, "remove b c, {idle(each(0, 30))}")
  prompt = lines.last() else panic("there's a prompt")
  number = each(104, 103, 170)
  expect say(edit dig, "{each(Job.all).name} {number}")
    == ["Layer {number} isn't uncovered anywhere.", prompt]
}

test "a layer that's uncovered nowhere costs nothing, and skips the rest" with scenarios {
  with_game(() => {
    lines = answers_to(["r 170, r a", "s 127", "dsr 999", "r a 100 b", "r 107", "r 107"])
    expect lines == [
      "Layer 170 isn't uncovered anywhere.",
      "The rest of the line was skipped.",
      "Day 1 of 30. 3 diggers free, £300. Your orders?",
      "Layer 127 isn't uncovered anywhere.",
      "Day 1 of 30. 3 diggers free, £300. Your orders?",
      "Layer 999 isn't uncovered anywhere.",
      "The rest of the line was skipped.",
      "Day 1 of 30. 3 diggers free, £300. Your orders?",
      "Removed fire 107 at A, undrawn. Under it is rubbish 108 *pottery*.",
      "Layer 100 isn't uncovered anywhere.",
      "The rest of the line was skipped.",
      "Day 1 of 30. 2 diggers free, £300. Your orders?",
      "Removed fire 107 at B, undrawn. Under it is rubbish 108 *pottery*.",
      "Day 1 of 30. 1 digger free, £300. Your orders?",
      "Layer 107 isn't uncovered anywhere.",
      "Day 1 of 30. 1 digger free, £300. Your orders?",
    ]
  })
}

test "a job on a layer passes over a spot where it was already done" {
  var dig = Dig(small_site())
  _ = dig.sieve(:b)
  expect say(edit dig, "sieve 104") == [
    "The top layer at B is already sieved.",
    "Sieved fire 104 at C: nothing.",
    "Day 1 of 30. 1 digger free, £300. Your orders?",
  ]
}

test "a job on a layer passes over work that was done, and goes on to the next layer"
    with scenarios {
  with_game(() => {
    lines = answers_to(["s b, d b", "dsr 107 108", "finds"])
    expect lines == [
      "Sieved fire 107 at B: #1 pottery (£5), #2 grain (£50).",
      "Drew fire 107 at A, B.",
      "Day 1 of 30. 1 digger free, £300. Your orders?",
      "The top layer at A is already drawn.",
      "Sieved fire 107 at A: nothing.",
      "The top layer at B is already sieved.",
      "Removed fire 107 at A. Under it is rubbish 108 *pottery*.",
      "Removed fire 107 at B. Under it is rubbish 108 *pottery*.",
      "Drew rubbish 108 at A, B.",
      "Sieved rubbish 108 at A: #3 pottery (£5), #4 coin (£10).",
      "Sieved rubbish 108 at B: #5 pottery (£5).",
      "Removed rubbish 108 at A. Under it is floor 115.",
      "Removed rubbish 108 at B. Under it is floor 115.",
      "Samples to send: #2. The next would be due on day 8.",
      "Day 4 of 30. 2 diggers free, £300. Your orders?",
      "Find  From              What     Made AD",
      "  #1  fire 107 at B     pottery  £5 to date",
      "  #2  fire 107 at B     grain    £50 to date",
      "  #3  rubbish 108 at A  pottery  £5 to date",
      "  #4  rubbish 108 at A  coin     £10 to date",
      "  #5  rubbish 108 at B  pottery  £5 to date",
      "Day 4 of 30. 2 diggers free, £300. Your orders?",
    ]
  })
}

// ---- A day that ends in the middle

test "days end and results come in the middle of a job on a layer" with scenarios {
  with_game(() => {
    lines = answers_to(["r 106, next", "s 107, rush 2", "dr 107, next", "s 108, next"])
    expect lines == [
      "Removed fire 106 at D, undrawn. Under it is floor 128 *pottery*.",
      "Removed fire 106 at E, undrawn. Under it is pit 120 *pottery* *bones*.",
      "Removed fire 106 at F, undrawn. Under it is rubbish 112.",
      "That day has already ended.",
      "Day 2 of 30. 3 diggers free, £300. Your orders?",
      "Sieved fire 107 at A: nothing.",
      "Sieved fire 107 at B: #1 pottery (£5), #2 grain (£50).",
      "#2 grain goes to the lab for £100. It's due on day 3.",
      "Day 2 of 30. 1 digger free, £200. Your orders?",
      "Drew fire 107 at A, B.",
      "The lab reports on #2, from fire 107: charred barley, AD 955 to 1045. Score: 7.",
      "Removed fire 107 at A. Under it is rubbish 108 *pottery*.",
      "Removed fire 107 at B. Under it is rubbish 108 *pottery*.",
      "The diggers go home.",
      "Day 4 of 30. 3 diggers free, £200. Your orders?",
      "Sieved rubbish 108 at A: #3 pottery (£5), #4 coin (£10).",
      "Sieved rubbish 108 at B: #5 pottery (£5).",
      "The diggers go home.",
      "Day 5 of 30. 3 diggers free, £200. Your orders?",
    ]
  })
}

test "the last day can end in the middle of a job on a layer" with scenarios {
  with_game(() => {
    lines = answers_to([idle(29), "dr 106", "r 106", "s 107", "r 170"])
    expect lines
      == gone_home(29) + [
        "Day 30 of 30. 3 diggers free, £300. Your orders?",
        "Drew fire 106 at D, E, F.",
        "Removed fire 106 at D. Under it is floor 128 *pottery*.",
        "Removed fire 106 at E. Under it is pit 120 *pottery* *bones*.",
        "Your 30 days are up.",
        "You have no finds yet. Sieve a layer to look for some.",
        "The builders are back. You have £300: \"date\" coins or pottery, then \"finish\".",
        "Your 30 days are up.",
        "The builders are back. You have £300: \"date\" coins or pottery, then \"finish\".",
        "Your 30 days are up.",
        "The rest of the line was skipped.",
        "The builders are back. You have £300: \"date\" coins or pottery, then \"finish\".",
        "Layer 170 isn't uncovered anywhere.",
        "The builders are back. You have £300: \"date\" coins or pottery, then \"finish\".",
      ]
  })
}

// ---- Random games
// Each is played twice, once by layers' numbers and once by the letters that they stand for. The
// referee works out the letters, and the two games mustn't be told apart.

// A line for each game.
data Lines { typed: List<Text> = [], by_letters: List<Order> = [], refusal: Text? = none }

// Letters can't name a missing layer, so this stands in. It's refused on any day, and ends its
// line.
const stand_in: Order = :date(-1)
const stand_in_refusal = "There's no find #-1."

fn job_at(letter: Char, spot: Spot) -> Order {
  match letter {
    'd' => :draw(spot)
    's' => :sieve(spot)
    else => :remove(spot)
  }
}

// The number of the top layer at each spot, once some orders have been followed.
fn tops_after(take game: Referee, orders: [Order]) -> List<Int?> {
  _ = game.follow_line(orders)
  Spot.all.map(spot => game.site.stack(spot).get(game.top_level(spot))?.layer.number)
}

fn Lines.add_plain(edit self, order: Order) {
  @typed.push(line_for(order))
  @by_letters.push(order)
}

fn Lines.spell_out(edit self, game: Referee, letter: Char, number: Int) {
  tops = tops_after(game, @by_letters)
  spots = Spot.all.filter(spot => tops[Int(spot)] == number)
  if spots.is_empty() {
    @by_letters.push(stand_in)
    if @refusal is none { @refusal = "Layer {number} isn't uncovered anywhere." }
  }

  for spot in spots.first_items(if letter == 'd' { 1 } else { 6 }) {
    @by_letters.push(job_at(letter, spot))
  }
}

// Adds some joined jobs with a list of spots and layers. Most of the layers show when it's their
// turn.
fn Lines.add_jobs(edit self, game: Referee, edit rng: Rng) {
  jobs = ["d", "s", "r", "ds", "dr", "sr", "dsr"][rng.below(7)]
  var words: List<Text> = [jobs]
  for _ in 0..rng.between(1, 3) {
    spot = Spot.all[rng.below(6)]
    if rng.chance(0.25) and spot != :d {
      words.push(spot.name)
      for letter in jobs.chars { @by_letters.push(job_at(letter, spot)) }
      continue
    }

    showing = if rng.chance(0.9) { tops_after(game, @by_letters)[Int(spot)] } else { none }
    number = showing else rng.between(100, 131)
    words.push("{number}")
    for letter in jobs.chars { @spell_out(game, letter, number) }
  }

  @typed.push(words.join(" "))
}

fn random_lines(game: Referee, edit rng: Rng) -> Lines {
  var lines = Lines {}
  for _ in 0..rng.between(1, 2) {
    lines.add_jobs(game, edit rng)
    if rng.chance(0.3) { lines.add_plain(:next) }
    if rng.chance(0.4) { lines.add_plain(:date(rng.between(1, 1 + game.bagged.size))) }
    if rng.chance(0.2) { lines.add_plain(:rush(rng.between(1, 1 + game.bagged.size))) }
  }

  lines
}

// Returns all that the player who typed the numbers was told.
fn play_both_ways(seed: Int) -> Text {
  var game = Referee { site: past.invent(seed) }, rng = random.new(seed), told = ""
  var by_numbers = Dig(game.site), by_letters = Dig(game.site)
  for _ in 0..20 {
    lines = random_lines(game, edit rng)
    letters = lines.by_letters.map(order => line_for(order)).join(", ")
    expected = talk.answer(edit by_letters, letters).text
    _ = check_line(edit game, lines.by_letters, expected)

    text = talk.answer(edit by_numbers, lines.typed.join(", ")).text
    expect text == expected.replace(stand_in_refusal, lines.refusal else stand_in_refusal)
    expect by_numbers == by_letters
    told += text
  }

  told
}

test "a job on a layer says, costs and records what the same work by letters does" (seed: Int) {
  _ = play_both_ways(seed)
}

test "the games by numbers reach each refusal of a job, a refused \"next\" and the lab's results" {
  told = List.filled_by(20, seed => play_both_ways(seed)).join("")
  for words in [
    "isn't uncovered anywhere.\nThe rest",
    "isn't uncovered anywhere.\nDay",
    "days are up.\nThe rest",
    "only bedrock",
    "is already drawn",
    "is already sieved",
    "has already ended",
    "The lab reports",
  ] {
    expect (words, told.contains(words)) == (words, true)
  }
}
