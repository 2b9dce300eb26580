import ./testing/fixtures { grainy_site, small_site }
import ./past
import ./report
import ./score
import ./testing/transcripts { idle, say }

test "each job says what it did" {
  var dig = Dig(small_site())
  expect say(edit dig, "ds b") == [
    "Drew fire 104 at B, C.",
    "Sieved fire 104 at B: #1 grain (£50).",
    "Day 1 of 30. 1 digger free, £300. Your orders?",
  ]
  expect say(edit dig, "finds, date 1, finds") == [
    "Find  From           What   Made AD",
    "  #1  fire 104 at B  grain  £50 to date",
    "#1 grain goes to the lab for £50. It's due on day 5.",
    "Find  From           What   Made AD",
    "  #1  fire 104 at B  grain  due on day 5",
    "Day 1 of 30. 1 digger free, £250. Your orders?",
  ]

  // The day's last job brings the next morning's picture.
  lines = say(edit dig, "remove a")
  expect lines[0] == "Removed mosaic 102 at A, undrawn. Under it is rubbish 103 *metal*."
  expect lines.any(line => line.contains("[A]"))
  expect lines.last() == "Day 2 of 30. 3 diggers free, £250. Your orders?"
  expect say(edit dig, "next, next, next, finds")[3..6] == [
    "The lab reports on #1, from fire 104: charred barley, AD 320 to 360. Score: 11.",
    "Find  From           What            Made AD",
    "  #1  fire 104 at B  charred barley  320 to 360",
  ]
}

test "a refusal stops the line, unless the work was already done" {
  var dig = Dig(small_site())
  expect say(edit dig, "draw d, remove b") == [
    "There's only bedrock at D.",
    "The rest of the line was skipped.",
    "Day 1 of 30. 3 diggers free, £300. Your orders?",
  ]
  expect say(edit dig, "draw b, dr c").first_items(3) == [
    "Drew fire 104 at B, C.",
    "The top layer at C is already drawn.",
    "Removed fire 104 at C. Under it is mosaic 102.",
  ]
}

test "any orders can be given, and a report written" (seed: Int, orders: List<Order>) {
  var dig = Dig(past.invent(seed))
  for order in orders {
    before = copy dig
    var text = ""
    outcome = obey(edit dig, order, [], edit text)

    // A job on a layer may be refused at one spot and done at another, which then uses a digger.
    is_refused = outcome == :halted or text.contains(" is already ")
    if is_refused and (order is :step(_) or dig.shifts_used == before.shifts_used) {
      expect dig == before
    }

    expect score.total(dig.records) >= score.total(before.records)
  }

  _ = closing(edit dig)
  expect report.final_report(dig).lines().all(line => line.char_count() <= 80)
}

test "work that was already done is passed over, and any other refusal skips the rest" {
  (refused, goes_on) = each(
    ("sieve b", true),
    ("date 1", true),
    ("rush 1", true),
    ("date 2", false),
    ("rush 2", false),
    ("sieve d", false),
    ("remove d", false),
  )
  var dig = Dig(small_site())
  _ = say(edit dig, "sieve b, date 1, {idle(each(0, 4))}")
  _ = say(edit dig, "{refused}, remove b")
  expect dig.face(:b)?.layer.kind == if goes_on { :mosaic } else { :fire }
}

test "the orders after \"finish\" aren't carried out" {
  var dig = Dig(small_site())
  expect answer(edit dig, "finish, draw b").is_finished and dig.records.drawings.is_empty()
}

test "a layer's number stands for the spots where it's uncovered, or the first for a drawing" {
  var dig = Dig(small_site())
  expect spell_out(dig, :sieve, 102) == [:work(:sieve, :a)]
  _ = dig.remove(:c)
  expect spell_out(dig, :remove, 102) == [:work(:remove, :a), :work(:remove, :c)]
  expect spell_out(dig, :draw, 102) == [:work(:draw, :a)]
}

test "a layer that's gone, buried or unheard of is refused, even after the last day" {
  var dig = Dig(small_site()), text = ""
  _ = say(edit dig, "remove b c, {idle(each(0, 30))}")
  number = each(104, 103, 170)
  expect obey(edit dig, :work_on_layer(each(Job.all), number), [], edit text) == :halted
  expect text == "Layer {number} isn't uncovered anywhere.\n"
}

test "a job on a layer passes over a spot where it was already done" {
  var dig = Dig(small_site()), text = ""
  _ = dig.sieve(:b)
  expect obey(edit dig, :work_on_layer(:sieve, 104), [], edit text) == :goes_on
  expect text == "The top layer at B is already sieved.\nSieved fire 104 at C: nothing.\n"
}
