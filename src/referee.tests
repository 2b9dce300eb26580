// Follows whole random games with the model, and checks all that the player is told.
import ./dig { Dig }
import ./past
import ./report
import ./site { Spot }
import ./talk
import ./testing/checks {
  check_captions, check_final_report, check_finds, check_line, check_proved_history,
}
import ./testing/model { Referee, skipped }
import ./testing/player { line_for, random_orders }

// A game that's over: the model as it ended, and the answers that it expected on the way.
data Game { referee: Referee, answers: List<Text> }

fn check_ending(edit referee: Referee, edit dig: Dig) {
  check_captions(referee, talk.answer(edit dig, "look").text)
  check_finds(referee, talk.answer(edit dig, "finds").text)
  notes = talk.answer(edit dig, "notes").text
  check_proved_history(referee, notes)
  expect notes.contains("Score so far: {referee.score()}\n")

  var reports = List<Text>()
  for day in 1..=31 { reports.append(referee.results_on(day)) }
  expect talk.closing(edit dig) == reports.map(line => "{line}\n").join("")
  check_final_report(referee, report.final_report(dig))
}

fn referee_a_game(seed: Int, orders_per_line: Size) -> Game {
  var referee = Referee { site: past.invent(seed) }
  var dig = Dig(referee.site), answers = List<Text>(), waiting = random_orders(seed)
  while not waiting.is_empty() {
    orders = waiting.first_items(orders_per_line)
    text = talk.answer(edit dig, orders.map(order => line_for(order)).join(", ")).text
    starts = check_line(edit referee, orders, text)
    check_finds(referee, talk.answer(edit dig, "finds").text)
    answers.append(starts)

    // Orders that were skipped are typed again, or no game would reach the end of the grant.
    answered = starts.count(start => start != skipped and not start.starts_with("The lab reports"))
    waiting.remove_range(0, answered)
  }

  check_ending(edit referee, edit dig)
  Game { referee, answers }
}

// From two to eight orders to a line.
fn several(seed: Int) -> Size { 2 + seed.floor_mod(7) }

test "every answer, the notes and the report agree with the referee" (seed: Int) {
  _ = referee_a_game(seed, orders_per_line: 1)
}

test "the refereed games reach the last day, the bedrock and the end of the grant" {
  games = List.filled_by(20, seed => referee_a_game(seed, orders_per_line: 1).referee)
  expect games.any(game => game.jobs == 90)
  expect games.any(game => Spot.all.any(spot => game.top_level(spot) < 0))
  expect games.any(game => game.money < 5)
  expect games.any(game => game.verdicts().any(verdict => not verdict.is_drawn))
}

test "orders that share a line agree with the referee" (seed: Int) {
  _ = referee_a_game(seed, several(seed))
}

test "the shared lines reach a refused \"next\", and each refusal that skips the rest" {
  answers =
    List.filled_by(40, seed => referee_a_game(seed, several(seed))).flat_map(game => game.answers)
  expect answers.has("That day has already ended.")
  refusals = [
    "Your 30 days",
    "There's only bedrock",
    "There's no find",
    "Only a sample",
    "The lab can't",
    "The lab wants",
  ]
  for refusal in refusals {
    expect any at in 1..answers.size {
      answers[at - 1].starts_with(refusal) and answers[at] == skipped
    }
  }
}
