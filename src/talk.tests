// Where a line stops. "next", mistakes and jobs on layers have test files of their own.
import server/scenarios { run_command }
import ./main { with_game }
import ./past
import ./report
import ./score
import ./testing/fixtures { small_site }
import ./testing/transcripts { answers_to, idle, say }

// ---- Refusals

test "a refusal stops the line, unless the work was already done" {
  var dig = Dig(small_site())
  expect say(edit dig, "draw d, remove b") == [
    "There's only bedrock at D.",
    "The rest of the line was skipped.",
    "Day 1 of 30. 3 diggers free, £300. Your orders?",
  ]
  expect say(edit dig, "draw b, dr c").first_items(3) == [
    "Drew fire 104 at B, C.",
    "The top layer at C is already drawn.",
    "Removed fire 104 at C. Under it is mosaic 102.",
  ]
}

test "work that was already done is passed over, and any other refusal skips the rest" {
  (refused, goes_on) = each(
    ("sieve b", true),
    ("date 1", true),
    ("rush 1", true),
    ("date 2", false),
    ("rush 2", false),
    ("sieve d", false),
    ("remove d", false),
  )
  var dig = Dig(small_site())
  _ = say(edit dig, "sieve b, date 1, {idle(each(0, 4))}")
  _ = say(edit dig, "{refused}, remove b")
  expect dig.face(:b)?.layer.kind == if goes_on { :mosaic } else { :fire }
}

test "a spot may be bare bedrock from the first day, and any job there is refused" with scenarios {
  with_game(() => {
    expect answers_to(["d a, r b", "s a", "r a", "d b, r a b"], site: 50176) == [
      "There's only bedrock at A.",
      "The rest of the line was skipped.",
      "Day 1 of 30. 3 diggers free, £300. Your orders?",
      "There's only bedrock at A.",
      "Day 1 of 30. 3 diggers free, £300. Your orders?",
      "There's only bedrock at A.",
      "Day 1 of 30. 3 diggers free, £300. Your orders?",
      "Drew fire 120 at B.",
      "There's only bedrock at A.",
      "The rest of the line was skipped.",
      "Day 1 of 30. 2 diggers free, £300. Your orders?",
    ]
    expect run_command("--site 50176", input: "d b\nlook\n").stdout
      .contains("\n   bedrock     fire 120     fire 104     fire 104     fire 104    mosaic 114\n")
  })
}

// ---- "finish"

test "the orders after \"finish\" aren't carried out" {
  var dig = Dig(small_site())
  expect answer(edit dig, "finish, draw b").is_finished and dig.records.drawings.is_empty()
}

test "\"finish\" in the middle of a line ends the dig there" with scenarios {
  with_game(() => {
    expect answers_to(["d a b c, finish, r a", "r b"], site: -5) == [
      "Drew rubbish 108 at A.",
      "Drew fire 120 at B, C, E.",
      "The top layer at C is already drawn.",
    ]
  })
}

test "\"quit\" ends the dig as \"finish\" does" with scenarios {
  with_game(() => {
    expect answers_to(["ds b, date 2, quit, date 1", "r b"]) == [
      "Drew fire 107 at A, B.",
      "Sieved fire 107 at B: #1 pottery (£5), #2 grain (£50).",
      "#2 grain goes to the lab for £50. It's due on day 5.",
      "The lab reports on #2, from fire 107: charred barley, AD 955 to 1045. Score: 7.",
    ]
  })
}

test "a refusal skips a \"finish\" later on its line" with scenarios {
  with_game(() => {
    expect answers_to(["date 1, finish", "d a"]) == [
      "There's no find #1.",
      "The rest of the line was skipped.",
      "Day 1 of 30. 3 diggers free, £300. Your orders?",
      "Drew fire 107 at A, B.",
      "Day 1 of 30. 2 diggers free, £300. Your orders?",
    ]
  })
}

// ---- Any orders

test "any orders can be given, and a report written" (seed: Int, orders: List<Order>) {
  var dig = Dig(past.invent(seed))
  for order in orders {
    before = copy dig
    var text = ""
    outcome = obey(edit dig, order, [], edit text)

    // A job on a layer may be refused at one spot and done at another, which then uses a digger.
    is_refused = outcome == :halted or text.contains(" is already ")
    if is_refused and (order is :step(_) or dig.shifts_used == before.shifts_used) {
      expect dig == before
    }

    expect score.total(dig.records) >= score.total(before.records)
  }

  _ = closing(edit dig)
  expect report.final_report(dig).lines().all(line => line.char_count() <= 80)
}
