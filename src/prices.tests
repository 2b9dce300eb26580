// Takes the game at its word. Whenever it shows a find's price, that dating is ordered in a copy of
// the dig, and has to cost just that. This knows none of the lab's prices or days.
import random
import ./dig { Dig }
import ./past
import ./referee { line_for, random_orders }
import ./talk

// What's said of a find, such as "£50", "£100 to rush" or "too late".
data Quote { find_number: Int, words: Text }

// Reads any line that has "#2 grain (£50)" in it, and the rows of the list of finds.
fn quotes_in(text: Str) -> List<Quote> {
  var quotes = List<Quote>()
  for line in text.lines() {
    for mention in line.split('#').list()[1..] {
      find_number = mention.cut(' ').0.to_int() else continue
      words = mention.cut('(').1?.cut(')').0 else mention.split_text("  ").last() else continue
      if words.starts_with("£") or words == "too late" { quotes.push(Quote { find_number, words }) }
    }
  }

  quotes
}

// The first line of the answer to an order, and what it cost.
fn try_out(take dig: Dig, order: Str) -> (Text, Int) {
  money = dig.money
  text = talk.answer(edit dig, order).text
  (text.lines()[0], money - dig.money)
}

fn Quote.check(self, dig: Dig) {
  (date, rush) = ("date {@find_number}", "rush {@find_number}")
  late = ("The lab can't have #{@find_number} ready in time.", 0)
  if @words == "too late" {
    expect try_out(dig, date) == late and try_out(dig, rush) == late
    return
  }

  // A rush is only offered when it's the one way left.
  is_rush = @words.ends_with(" to rush")
  if is_rush { expect try_out(dig, date) == late }

  price = @words.trim_prefix("£").cut(' ').0.to_int() else panic("{@words} isn't a price")
  (answer, cost) = try_out(dig, if is_rush { rush } else { date })
  if price <= dig.money {
    expect (self, cost) == (self, price)
  } else {
    expect (answer, cost) == ("The lab wants £{price}, and you don't have it.", 0)
  }
}

// Starts on any day, so that the grant often outlasts the lab. Returns what the jobs showed.
fn check_a_game(seed: Int) -> List<Quote> {
  var dig = Dig(past.invent(seed)), rng = random.new(seed), from_jobs = List<Quote>()
  for _ in 0..rng.below(30) { dig.end_day() }
  for order in random_orders(seed) {
    if dig.is_over() { break }
    text = talk.answer(edit dig, line_for(order)).text
    from_jobs.append(quotes_in(text.lines()[0]))
    for quote in quotes_in(text + talk.answer(edit dig, "finds").text) { quote.check(dig) }
  }

  from_jobs
}

test "any price that's shown is what's charged, and \"too late\" is true" (seed: Int) {
  _ = check_a_game(seed)
}

test "the sieves of those games show each kind of price" {
  shown = List.filled_by(60, seed => check_a_game(seed)).flat_map(game => game)
  for words in ["£5", "£10", "£40", "£50", "£80 to rush", "£100 to rush", "too late"] {
    expect (words, shown.any(quote => quote.words == words)) == (words, true)
  }
}
