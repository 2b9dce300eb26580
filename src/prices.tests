// The prices that a sieve and the list of finds show.
import random
import server/scenarios
import ./dig { Dig }
import ./main { with_game }
import ./past
import ./talk
import ./testing/player { line_for, random_orders }
import ./testing/transcripts { answers_to, gone_home, idle }

// ---- Examples

test "a sieve that ends day 27 prices its sample for day 28" with scenarios {
  with_game(() => {
    lines = answers_to([idle(26), "s b", "r e, s e", "finds", "date 4", "rush 4"])
    expect lines
      == gone_home(26) + [
        "Day 27 of 30. 3 diggers free, £300. Your orders?",
        "Sieved fire 107 at B: #1 pottery (£5), #2 grain (£50).",
        "Day 27 of 30. 2 diggers free, £300. Your orders?",
        "Removed fire 106 at E, undrawn. Under it is pit 120 *pottery* *bones*.",
        "Sieved pit 120 at E: #3 pottery (£5), #4 bones (£100 to rush).",
        "Samples to send: #2, #4. Only \"rush\" is in time.",
        "Day 28 of 30. 3 diggers free, £300. Your orders?",
        "Find  From           What     Made AD",
        "  #1  fire 107 at B  pottery  £5 to date",
        "  #2  fire 107 at B  grain    £100 to rush",
        "  #3  pit 120 at E   pottery  £5 to date",
        "  #4  pit 120 at E   bones    £100 to rush",
        "Day 28 of 30. 3 diggers free, £300. Your orders?",
        "The lab can't have #4 ready in time.",
        "Day 28 of 30. 3 diggers free, £300. Your orders?",
        "#4 bones goes to the lab for £100. It's due on day 29.",
        "Day 28 of 30. 3 diggers free, £200. Your orders?",
        "The lab reports on #4, from pit 120: buried pony, AD 1367 to 1447. Score: 6.",
      ]
  })
}

test "a job on a layer that ends day 27 prices its last sample for day 28" with scenarios {
  with_game(() => {
    expect answers_to([idle(26), "d c, s 107", "finds"])
      == gone_home(26) + [
        "Day 27 of 30. 3 diggers free, £300. Your orders?",
        "Drew mosaic 126 at C.",
        "Sieved fire 107 at A: nothing.",
        "Sieved fire 107 at B: #1 pottery (£5), #2 grain (£100 to rush).",
        "Samples to send: #2. Only \"rush\" is in time.",
        "Day 28 of 30. 3 diggers free, £300. Your orders?",
        "Find  From           What     Made AD",
        "  #1  fire 107 at B  pottery  £5 to date",
        "  #2  fire 107 at B  grain    £100 to rush",
        "Day 28 of 30. 3 diggers free, £300. Your orders?",
      ]
  })
}

test "a queue at the lab brings on the price of \"rush\" days sooner" with scenarios {
  with_game(() => {
    expect answers_to([idle(23), "s b, date 2", "r e, s e", "finds"])
      == gone_home(23) + [
        "Day 24 of 30. 3 diggers free, £300. Your orders?",
        "Sieved fire 107 at B: #1 pottery (£5), #2 grain (£50).",
        "#2 grain goes to the lab for £50. It's due on day 28.",
        "Day 24 of 30. 2 diggers free, £250. Your orders?",
        "Removed fire 106 at E, undrawn. Under it is pit 120 *pottery* *bones*.",
        "Sieved pit 120 at E: #3 pottery (£5), #4 bones (£100 to rush).",
        "Samples to send: #4. Only \"rush\" is in time.",
        "Day 25 of 30. 3 diggers free, £250. Your orders?",
        "Find  From           What     Made AD",
        "  #1  fire 107 at B  pottery  £5 to date",
        "  #2  fire 107 at B  grain    due on day 28",
        "  #3  pit 120 at E   pottery  £5 to date",
        "  #4  pit 120 at E   bones    £100 to rush",
        "Day 25 of 30. 3 diggers free, £250. Your orders?",
        "The lab reports on #2, from fire 107: charred barley, AD 955 to 1045. Score: 6.",
      ]
  })
}

test "once day 30 has ended, only coins and pottery are offered a date" with scenarios {
  with_game(() => {
    expect answers_to([idle(29), "s b", "r e, s e", "date 2", "rush 4", "date 1"])
      == gone_home(29) + [
        "Day 30 of 30. 3 diggers free, £300. Your orders?",
        "Sieved fire 107 at B: #1 pottery (£5), #2 grain (£100 to rush).",
        "Day 30 of 30. 2 diggers free, £300. Your orders?",
        "Removed fire 106 at E, undrawn. Under it is pit 120 *pottery* *bones*.",
        "Sieved pit 120 at E: #3 pottery (£5), #4 bones (too late).",
        "Find  From           What     Made AD",
        "  #1  fire 107 at B  pottery  £5 to date",
        "  #2  fire 107 at B  grain    too late",
        "  #3  pit 120 at E   pottery  £5 to date",
        "  #4  pit 120 at E   bones    too late",
        "The builders are back. You have £300: \"date\" coins or pottery, then \"finish\".",
        "The lab can't have #2 ready in time.",
        "The builders are back. You have £300: \"date\" coins or pottery, then \"finish\".",
        "The lab can't have #4 ready in time.",
        "The builders are back. You have £300: \"date\" coins or pottery, then \"finish\".",
        "#1, from fire 107: Stamford pitcher, AD 850 to 1150. Score: 0.",
        "The builders are back. You have £295: \"date\" coins or pottery, then \"finish\".",
      ]
  })
}

test "a sieve shows the price of \"rush\" even when the money is gone" with scenarios {
  with_game(() => {
    spending = ["s b, r e, s e", "rush 2 4", "r d, r d, s d", "rush 5", "r d, r d, r d"]
    expect answers_to([spending.join("\n"), idle(24), "s d", "rush 6"]).last_items(5) == [
      "Day 28 of 30. 3 diggers free, £0. Your orders?",
      "Sieved floor 115 at D: #6 hearth (£80 to rush).",
      "Day 28 of 30. 2 diggers free, £0. Your orders?",
      "The lab wants £80, and you don't have it.",
      "Day 28 of 30. 2 diggers free, £0. Your orders?",
    ]
  })
}

// ---- Random games
// These take the game at its word. Whenever it shows a find's price, that dating is ordered in a
// copy of the dig, and has to cost just that. They know none of the lab's prices or days.

// What's said of a find, such as "£50", "£100 to rush" or "too late".
data Quote { find_number: Int, words: Text }

// Reads any line that has "#2 grain (£50)" in it, and the rows of the list of finds.
fn quotes_in(text: Str) -> List<Quote> {
  var quotes = List<Quote>()
  for line in text.lines() {
    for mention in line.split('#').list()[1..] {
      find_number = mention.cut(' ').0.to_int() else continue
      words = mention.cut('(').1?.cut(')').0 else mention.split_text("  ").last() else continue
      if words.starts_with("£") or words == "too late" { quotes.push(Quote { find_number, words }) }
    }
  }

  quotes
}

// The first line of the answer to an order, and what it cost.
fn try_out(take dig: Dig, order: Str) -> (Text, Int) {
  money = dig.money
  text = talk.answer(edit dig, order).text
  (text.lines()[0], money - dig.money)
}

fn Quote.check(self, dig: Dig) {
  (date, rush) = ("date {@find_number}", "rush {@find_number}")
  late = ("The lab can't have #{@find_number} ready in time.", 0)
  if @words == "too late" {
    expect try_out(dig, date) == late and try_out(dig, rush) == late
    return
  }

  // A rush is only offered when it's the one way left.
  is_rush = @words.ends_with(" to rush")
  if is_rush { expect try_out(dig, date) == late }

  price = @words.trim_prefix("£").cut(' ').0.to_int() else panic("{@words} isn't a price")
  (answer, cost) = try_out(dig, if is_rush { rush } else { date })
  if price <= dig.money {
    expect (self, cost) == (self, price)
  } else {
    expect (answer, cost) == ("The lab wants £{price}, and you don't have it.", 0)
  }
}

// Starts on any day, so that the grant often outlasts the lab. Returns what the jobs showed.
fn check_a_game(seed: Int) -> List<Quote> {
  var dig = Dig(past.invent(seed)), rng = random.new(seed), from_jobs = List<Quote>()
  for _ in 0..rng.below(30) { dig.end_day() }
  for order in random_orders(seed) {
    if dig.is_over() { break }
    text = talk.answer(edit dig, line_for(order)).text
    from_jobs.append(quotes_in(text.lines()[0]))
    for quote in quotes_in(text + talk.answer(edit dig, "finds").text) { quote.check(dig) }
  }

  from_jobs
}

test "any price that's shown is what's charged, and \"too late\" is true" (seed: Int) {
  _ = check_a_game(seed)
}

test "the sieves of the random games show each kind of price" {
  shown = List.filled_by(60, seed => check_a_game(seed)).flat_map(game => game)
  for words in ["£5", "£10", "£40", "£50", "£80 to rush", "£100 to rush", "too late"] {
    expect (words, shown.any(quote => quote.words == words)) == (words, true)
  }
}
