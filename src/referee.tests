// Follows whole random games with the model, and checks all that the player is told.
import ./dig { Dig }
import ./past
import ./report
import ./site { Spot }
import ./talk
import ./testing/checks {
  check_captions, check_final_report, check_finds, check_line, check_proved_history,
}
import ./testing/model { Referee, skipped }
import ./testing/player { line_for, random_orders }

fn Referee.check_ending(edit self, edit dig: Dig) {
  var reports = List<Text>()
  for day in 1..=31 { reports.append(@results_on(day)) }
  expect talk.closing(edit dig) == reports.map(line => "{line}\n").join("")
  check_final_report(self, report.final_report(dig))
}

fn referee_a_game(seed: Int) -> Referee {
  var referee = Referee { site: past.invent(seed) }
  var dig = Dig(referee.site)
  for order in random_orders(seed) {
    text = talk.answer(edit dig, line_for(order)).text
    _ = check_line(edit referee, [order], text)
    check_finds(referee, talk.answer(edit dig, "finds").text)
  }

  check_captions(referee, talk.answer(edit dig, "look").text)
  check_finds(referee, talk.answer(edit dig, "finds").text)
  notes = talk.answer(edit dig, "notes").text
  check_proved_history(referee, notes)
  expect notes.contains("Score so far: {referee.score()}\n")
  referee.check_ending(edit dig)
  referee
}

test "every answer, the notes and the report agree with the referee" (seed: Int) {
  _ = referee_a_game(seed)
}

test "the refereed games reach the last day, the bedrock and the end of the grant" {
  games = List.filled_by(20, seed => referee_a_game(seed))
  expect games.any(game => game.jobs == 90)
  expect games.any(game => Spot.all.any(spot => game.top_level(spot) < 0))
  expect games.any(game => game.money < 5)
  expect games.any(game => game.verdicts().any(verdict => not verdict.is_drawn))
}

// Plays with several orders on each line, and returns the answers that the referee expected.
fn referee_shared_lines(seed: Int) -> List<Text> {
  var referee = Referee { site: past.invent(seed) }
  var dig = Dig(referee.site), answers = List<Text>(), waiting = random_orders(seed)
  while not waiting.is_empty() {
    orders = waiting.first_items(2 + seed.floor_mod(7))
    text = talk.answer(edit dig, orders.map(order => line_for(order)).join(", ")).text
    starts = check_line(edit referee, orders, text)
    answers.append(starts)

    // Orders that were skipped are typed again, or no game would reach the end of the grant.
    answered = starts.count(start => start != skipped and not start.starts_with("The lab reports"))
    waiting.remove_range(0, answered)
  }

  referee.check_ending(edit dig)
  answers
}

test "orders that share a line agree with the referee" (seed: Int) {
  _ = referee_shared_lines(seed)
}

test "the shared lines reach a refused \"next\", and each refusal that skips the rest" {
  answers = List.filled_by(40, seed => referee_shared_lines(seed)).flat_map(game => game)
  expect answers.has("That day has already ended.")
  refusals = [
    "Your 30 days",
    "There's only bedrock",
    "There's no find",
    "Only a sample",
    "The lab can't",
    "The lab wants",
  ]
  for refusal in refusals {
    expect any at in 1..answers.size {
      answers[at - 1].starts_with(refusal) and answers[at] == skipped
    }
  }
}
