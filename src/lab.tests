// What the lab takes, charges and reports. The prices that it shows are in prices.tests.
import server/scenarios
import ./main { with_game }
import ./talk
import ./testing/fixtures { grainy_site, small_site, wait_for_lab }
import ./testing/transcripts {
  answers_on_day_4, answers_to, fire_at_b_is_dug, gone_home, idle, say,
}

// ---- Paying for a find

test "a find that's removed with its layer can't be dated" {
  var dig = Dig(small_site())
  _ = dig.remove(:b)
  expect dig.date(each(Int.min_value(), 0, 1, Int.max_value())) fails :no_such_find(_)
}

test "the lab charges once for a find" {
  var dig = Dig(small_site())
  _ = dig.sieve(:b)
  expect dig.date(1) is :sent(_) and dig.money == grant - 50
  expect dig.date(1) fails :already_sent(1)
  wait_for_lab(edit dig)
  expect dig.records.results.map(dated => dated.dating.name) == ["charred barley"]
  expect dig.date(1) fails :already_dated(1)
  expect dig.money == grant - 50
}

test "the lab takes the last pound, but gives no credit" {
  var dig = Dig(grainy_site())
  _ = dig.sieve(:d)
  for number in 1..=6 { _ = dig.date(number) }
  expect dig.money == 0
  expect dig.date(7) fails :cannot_afford(50)
}

test "a dating that the grant can't cover skips the rest of its line" {
  var dig = Dig(grainy_site())
  expect say(edit dig, "sieve d, date 1 2 3 4 5 6 7, remove d").last_items(4) == [
    "#6 grain goes to the lab for £50. It's due on day 25.",
    "The lab wants £50, and you don't have it.",
    "The rest of the line was skipped.",
    "Day 1 of 30. 2 diggers free, £0. Your orders?",
  ]
}

test "with no time and no money, the first refusal that applies is given" {
  var dig = Dig(grainy_site())
  _ = dig.sieve(:d)
  _ = dig.remove(:a)
  _ = dig.sieve(:a)
  while dig.day() < 30 { dig.end_day() }
  for number in 1..=3 { _ = dig.date(number, :rush) }

  service = each(Service.all)
  expect dig.date(1, service) fails :already_sent(1)
  wait_for_lab(edit dig)
  expect dig.date(10, service) fails :no_such_find(10)
  expect dig.date(1, service) fails :already_dated(1)
  expect dig.date(8, :rush) fails :not_a_sample
  expect dig.date(4, service) fails :too_late(4)
  expect dig.date(8) fails :cannot_afford(10)
}

// ---- The queue, and rushing

test "a sample waits for the one before it, and an idle lab saves up no time" {
  var dig = Dig(grainy_site())
  _ = dig.sieve(:d)
  for number, day in [1, 1, 2, 13, 22] {
    while dig.day() < day { dig.end_day() }
    _ = dig.date(number + 1)
  }

  expect dig.sent.map(sample => sample.due_day) == [5, 9, 13, 17, 26]
}

test "rushed samples cost double, come tomorrow, and leave the queue as it was" {
  var dig = Dig(grainy_site())
  _ = dig.sieve(:d)
  for at, service in [Service.rush, :date, :rush, :date] { _ = dig.date(at + 1, service) }
  expect dig.sent.map(sample => (sample.price, sample.due_day))
    == [(100, 2), (50, 5), (100, 2), (50, 9)]
  expect dig.date(5, :rush) fails :cannot_afford(100)
}

test "\"rush\" takes numbers as \"date\" does, but only those of samples" with scenarios {
  with_game(() => {
    lines = answers_to([
      "ds b",
      "rush",
      "rush 2 r b",
      "rush 9, r b",
      "rush 1, r b",
      "date 1, rush 1 #2, r b",
    ])
    expect lines == [
      "Drew fire 107 at A, B.",
      "Sieved fire 107 at B: #1 pottery (£5), #2 grain (£50).",
      "Day 1 of 30. 1 digger free, £300. Your orders?",
      "Say which find, as in \"rush 1\". Nothing was done.",
      "Day 1 of 30. 1 digger free, £300. Your orders?",
      "\"r\" isn't the number of a find. Nothing was done.",
      "Day 1 of 30. 1 digger free, £300. Your orders?",
      "There's no find #9.",
      "The rest of the line was skipped.",
      "Day 1 of 30. 1 digger free, £300. Your orders?",
      "Only a sample can be rushed.",
      "The rest of the line was skipped.",
      "Day 1 of 30. 1 digger free, £300. Your orders?",
      "#1, from fire 107: Stamford pitcher, AD 850 to 1150. Score: 1.",
      "Find #1 is already dated.",
      "#2 grain goes to the lab for £100. It's due on day 2.",
      "Removed fire 107 at B. Under it is rubbish 108 *pottery*.",
      "The lab reports on #2, from fire 107: charred barley, AD 955 to 1045. Score: 7.",
      "Day 2 of 30. 3 diggers free, £195. Your orders?",
    ]
  })
}

test "any number of samples can be rushed, and each result shows its own score" with scenarios {
  with_game(() => {
    lines =
      answers_on_day_4(["r b, r b, r b, r b, r b, r b, s b", "rush 6 3 2, date 1 5 4, r c", "next"])
    expect lines == [
      "Removed rubbish 108 at B, undrawn. Under it is floor 115.",
      "Removed floor 115 at B, undrawn. Under it is rubbish 117 *pottery*.",
      "Removed rubbish 117 at B, undrawn. Under it is rubbish 114 *pottery*.",
      "Removed rubbish 114 at B, undrawn. Under it is floor 129.",
      "Removed floor 129 at B, undrawn. Under it is fire 103 *pottery*.",
      "Removed fire 103 at B, undrawn. Under it is floor 102 *hearth*.",
      "Sieved floor 102 at B: #6 hearth (£40).",
      "Samples to send: #2, #3, #5, #6. The next would be due on day 10.",
      "Day 6 of 30. 2 diggers free, £300. Your orders?",
      "#6 hearth goes to the lab for £80. It's due on day 7.",
      "#3 grain goes to the lab for £100. It's due on day 7.",
      "#2 grain goes to the lab for £100. It's due on day 7.",
      "#1, from fire 107: Stamford pitcher, AD 850 to 1150. Score: 2.",
      "The lab wants £50, and you don't have it.",
      "The rest of the line was skipped.",
      "Day 6 of 30. 2 diggers free, £15. Your orders?",
      "The diggers go home.",
      "The lab reports on #6, from floor 102: baked hearth, AD 229 to 289. Score: 8.",
      "The lab reports on #3, from fire 107: charred beans, AD 962 to 1032. Score: 14.",
      "The lab reports on #2, from fire 107: charred barley, AD 955 to 1045. Score: 14.",
      "Day 7 of 30. 3 diggers free, £15. Your orders?",
    ]
  })
}

// ---- The last due day

test "a sample may be due on day 31, and no later" {
  day = each(27, 28)
  var dig = Dig(small_site())
  _ = dig.sieve(:b)
  while dig.day() < day { dig.end_day() }
  if day == 27 {
    expect dig.date(1) is :sent(sample) and sample.due_day == 31
  } else {
    expect dig.date(1) fails :too_late(1)
  }
}

test "the lab takes nothing that would be due after day 31" with scenarios {
  with_game(() => {
    lines = answers_on_day_4([
      idle(23),
      "date 2 3, r a",
      "finds",
      "next, next, next",
      "rush 5",
      "dsr b",
      "date 3",
      "rush 3",
      "date 4",
    ])
    expect lines
      == gone_home(23) + [
        "Samples to send: #2, #3, #5. The next would be due on day 31.",
        "Day 27 of 30. 3 diggers free, £300. Your orders?",
        "#2 grain goes to the lab for £50. It's due on day 31.",
        "The lab can't have #3 ready in time.",
        "The rest of the line was skipped.",
        "Day 27 of 30. 3 diggers free, £250. Your orders?",
        "Find  From           What     Made AD",
        "  #1  fire 107 at B  pottery  £5 to date",
        "  #2  fire 107 at B  grain    due on day 31",
        "  #3  fire 107 at D  grain    £100 to rush",
        "  #4  pit 120 at E   pottery  £5 to date",
        "  #5  pit 120 at E   bones    £100 to rush",
        "Day 27 of 30. 3 diggers free, £250. Your orders?",
        "The diggers go home.",
        "The diggers go home.",
        "The diggers go home.",
        "Samples to send: #3, #5. Only \"rush\" is in time.",
        "Day 30 of 30. 3 diggers free, £250. Your orders?",
        "#5 bones goes to the lab for £100. It's due on day 31.",
        "Day 30 of 30. 3 diggers free, £150. Your orders?",
        "Drew rubbish 108 at B.",
        "Sieved rubbish 108 at B: #6 pottery (£5).",
        "Removed rubbish 108 at B. Under it is floor 115.",
        "The lab reports on #2, from fire 107: charred barley, AD 955 to 1045. Score: 9.",
        "The lab reports on #5, from pit 120: buried pony, AD 1367 to 1447. Score: 15.",
        "Find  From              What            Made AD",
        "  #1  fire 107 at B     pottery         £5 to date",
        "  #2  fire 107 at B     charred barley  955 to 1045",
        "  #3  fire 107 at D     grain           too late",
        "  #4  pit 120 at E      pottery         £5 to date",
        "  #5  pit 120 at E      buried pony     1367 to 1447",
        "  #6  rubbish 108 at B  pottery         £5 to date",
        "The builders are back. You have £150: \"date\" coins or pottery, then \"finish\".",
        "The lab can't have #3 ready in time.",
        "The builders are back. You have £150: \"date\" coins or pottery, then \"finish\".",
        "The lab can't have #3 ready in time.",
        "The builders are back. You have £150: \"date\" coins or pottery, then \"finish\".",
        "#4, from pit 120: Tudor Green cup, AD 1380 to 1550. Score: 15.",
        "The builders are back. You have £145: \"date\" coins or pottery, then \"finish\".",
      ]
  })
}

test "a sample that would be late skips the rest of its line" with scenarios {
  with_game(() => {
    lines = answers_to([
      "sr b" + ", sr b".repeat(12),
      "sr e" + ", sr e".repeat(7),
      "sr d" + ", sr d".repeat(15),
      "date 2 15 21 28 8 12 24, r c",
    ])
    expect lines.last_items(5) == [
      "#2 grain goes to the lab for £50. It's due on day 29.",
      "The lab can't have #15 ready in time.",
      "The rest of the line was skipped.",
      "Day 25 of 30. 1 digger free, £250. Your orders?",
      "The lab reports on #2, from fire 107: charred barley, AD 955 to 1045. Score: 6.",
    ]
  })
}

test "a job that ends day 30 makes a \"rush\" on its line too late" with scenarios {
  with_game(() => {
    lines = answers_to(["dsr b", idle(26), "date 2", "next, next", "ds b", "r b, rush 2, date 1"])
    expect lines
      == fire_at_b_is_dug
        + [
          "Samples to send: #2. The next would be due on day 6.",
          "Day 2 of 30. 3 diggers free, £300. Your orders?",
        ]
        + gone_home(26)
        + [
          "Samples to send: #2. Only \"rush\" is in time.",
          "Day 28 of 30. 3 diggers free, £300. Your orders?",
          "The lab can't have #2 ready in time.",
          "Day 28 of 30. 3 diggers free, £300. Your orders?",
          "The diggers go home.",
          "The diggers go home.",
          "Samples to send: #2. Only \"rush\" is in time.",
          "Day 30 of 30. 3 diggers free, £300. Your orders?",
          "Drew rubbish 108 at B.",
          "Sieved rubbish 108 at B: #3 pottery (£5).",
          "Day 30 of 30. 1 digger free, £300. Your orders?",
          "Removed rubbish 108 at B. Under it is floor 115.",
          "The lab can't have #2 ready in time.",
          "The rest of the line was skipped.",
          "Find  From              What     Made AD",
          "  #1  fire 107 at B     pottery  £5 to date",
          "  #2  fire 107 at B     grain    too late",
          "  #3  rubbish 108 at B  pottery  £5 to date",
          "The builders are back. You have £300: \"date\" coins or pottery, then \"finish\".",
        ]
  })
}

test "after the last day, a coin can still be dated, but not a sample" {
  var dig = Dig(small_site())
  expect say(edit dig, "sieve b, remove a, sieve a, draw a, {idle(29)}").last()
    == "The builders are back. You have £300: \"date\" coins or pottery, then \"finish\"."
  expect say(edit dig, "remove b")[0] == "Your 30 days are up."
  expect say(edit dig, "date 1")[0] == "The lab can't have #1 ready in time."
  expect talk.answer(edit dig, "date 2, finish").is_finished and dig.money == 290
}

// ---- Results

test "a result can be collected once, and not before its day" {
  var dig = Dig(small_site())
  _ = dig.sieve(:b)
  _ = dig.date(1)
  for _ in 1..5 {
    expect dig.collect_result() is none and dig.records == Records {}
    dig.end_day()
  }

  expect dig.collect_result()?.find_number == 1
  expect dig.collect_result() is none
}

test "a sample counts for nothing until its result comes, in the middle of a line" with scenarios {
  with_game(() => {
    lines = answers_to([
      "dsr b, date 2",
      "notes, finds",
      "date 2, rush 2, date 1",
      "next, next, next",
      "notes",
      "dsr b, next, s b",
      "date 2, finds",
    ])
    expect lines
      == fire_at_b_is_dug + [
        "#2 grain goes to the lab for £50. It's due on day 6.",
        "Day 2 of 30. 3 diggers free, £250. Your orders?",
        "           What you drew",
        "^107^^^107^^",
        "^^^^^^^^^^^^",
        "  A     B     C     D     E     F",
        "Layer     Years AD  Not before  Not after  Pts",
        "107 fire  undated   -           -            1",
        "Score so far: 1",
        "Find  From           What     Made AD",
        "  #1  fire 107 at B  pottery  £5 to date",
        "  #2  fire 107 at B  grain    due on day 6",
        "Day 2 of 30. 3 diggers free, £250. Your orders?",
        "Find #2 is already at the lab.",
        "Find #2 is already at the lab.",
        "#1, from fire 107: Stamford pitcher, AD 850 to 1150. Score: 1.",
        "Day 2 of 30. 3 diggers free, £245. Your orders?",
        "The diggers go home.",
        "The diggers go home.",
        "The diggers go home.",
        "Day 5 of 30. 3 diggers free, £245. Your orders?",
        "           What you drew",
        "^107^^^107^^",
        "^^^^^^^^^^^^",
        "  A     B     C     D     E     F",
        "Layer     Years AD      Not before           Not after  Pts",
        "107 fire  850 or later  #1 Stamford pitcher  -            1",
        "Score so far: 1",
        "Day 5 of 30. 3 diggers free, £245. Your orders?",
        "Drew rubbish 108 at B.",
        "Sieved rubbish 108 at B: #3 pottery (£5).",
        "Removed rubbish 108 at B. Under it is floor 115.",
        "The lab reports on #2, from fire 107: charred barley, AD 955 to 1045. Score: 8.",
        "That day has already ended.",
        "Sieved floor 115 at B: nothing.",
        "Day 6 of 30. 2 diggers free, £245. Your orders?",
        "Find #2 is already dated.",
        "Find  From              What              Made AD",
        "  #1  fire 107 at B     Stamford pitcher  850 to 1150",
        "  #2  fire 107 at B     charred barley    955 to 1045",
        "  #3  rubbish 108 at B  pottery           £5 to date",
        "Day 6 of 30. 2 diggers free, £245. Your orders?",
      ]
  })
}

test "the results of one day come as sent, and the end of the input brings the rest"
    with scenarios {
  with_game(() => {
    lines =
      answers_on_day_4(["date 5", "next, next, next", "rush 2", "next", "next, next", "date 3"])
    expect lines == [
      "#5 bones goes to the lab for £50. It's due on day 8.",
      "Day 4 of 30. 3 diggers free, £250. Your orders?",
      "The diggers go home.",
      "The diggers go home.",
      "The diggers go home.",
      "Samples to send: #2, #3. The next would be due on day 12.",
      "Day 7 of 30. 3 diggers free, £250. Your orders?",
      "#2 grain goes to the lab for £100. It's due on day 8.",
      "Day 7 of 30. 3 diggers free, £150. Your orders?",
      "The diggers go home.",
      "The lab reports on #5, from pit 120: buried pony, AD 1367 to 1447. Score: 8.",
      "The lab reports on #2, from fire 107: charred barley, AD 955 to 1045. Score: 14.",
      "Samples to send: #3. The next would be due on day 12.",
      "Day 8 of 30. 3 diggers free, £150. Your orders?",
      "The diggers go home.",
      "The diggers go home.",
      "Samples to send: #3. The next would be due on day 14.",
      "Day 10 of 30. 3 diggers free, £150. Your orders?",
      "#3 grain goes to the lab for £50. It's due on day 14.",
      "Day 10 of 30. 3 diggers free, £100. Your orders?",
      "The lab reports on #3, from fire 107: charred beans, AD 962 to 1032. Score: 14.",
    ]
  })
}

test "\"finish\" brings the outstanding results by due day" with scenarios {
  with_game(() => {
    lines = answers_on_day_4(["date 5 2", "rush 3, finds", "finish"])
    expect lines == [
      "#5 bones goes to the lab for £50. It's due on day 8.",
      "#2 grain goes to the lab for £50. It's due on day 12.",
      "Day 4 of 30. 3 diggers free, £200. Your orders?",
      "#3 grain goes to the lab for £100. It's due on day 5.",
      "Find  From           What     Made AD",
      "  #1  fire 107 at B  pottery  £5 to date",
      "  #2  fire 107 at B  grain    due on day 12",
      "  #3  fire 107 at D  grain    due on day 5",
      "  #4  pit 120 at E   pottery  £5 to date",
      "  #5  pit 120 at E   bones    due on day 8",
      "Day 4 of 30. 3 diggers free, £100. Your orders?",
      "The lab reports on #3, from fire 107: charred beans, AD 962 to 1032. Score: 8.",
      "The lab reports on #5, from pit 120: buried pony, AD 1367 to 1447. Score: 14.",
      "The lab reports on #2, from fire 107: charred barley, AD 955 to 1045. Score: 14.",
    ]
  })
}

// ---- The reminder

test "the reminder goes by the money that's left, and the list of finds doesn't" with scenarios {
  with_game(() => {
    lines = answers_on_day_4([
      "rush 2 3, date 1",
      "rush 5, r a",
      idle(23),
      "next",
      "date 5",
      "r b, r b, r b, r b, r b, r b, s b",
      "rush 6, date 5",
      "finds",
    ])
    expect lines
      == [
        "#2 grain goes to the lab for £100. It's due on day 5.",
        "#3 grain goes to the lab for £100. It's due on day 5.",
        "#1, from fire 107: Stamford pitcher, AD 850 to 1150. Score: 2.",
        "Day 4 of 30. 3 diggers free, £95. Your orders?",
        "The lab wants £100, and you don't have it.",
        "The rest of the line was skipped.",
        "Day 4 of 30. 3 diggers free, £95. Your orders?",
        "The diggers go home.",
        "The lab reports on #2, from fire 107: charred barley, AD 955 to 1045. Score: 8.",
        "The lab reports on #3, from fire 107: charred beans, AD 962 to 1032. Score: 8.",
      ]
        + gone_home(22)
        + [
          "Samples to send: #5. The next would be due on day 31.",
          "Day 27 of 30. 3 diggers free, £95. Your orders?",
          "The diggers go home.",
          "Day 28 of 30. 3 diggers free, £95. Your orders?",
          "The lab can't have #5 ready in time.",
          "Day 28 of 30. 3 diggers free, £95. Your orders?",
          "Removed rubbish 108 at B, undrawn. Under it is floor 115.",
          "Removed floor 115 at B, undrawn. Under it is rubbish 117 *pottery*.",
          "Removed rubbish 117 at B, undrawn. Under it is rubbish 114 *pottery*.",
          "Removed rubbish 114 at B, undrawn. Under it is floor 129.",
          "Removed floor 129 at B, undrawn. Under it is fire 103 *pottery*.",
          "Removed fire 103 at B, undrawn. Under it is floor 102 *hearth*.",
          "Sieved floor 102 at B: #6 hearth (£80 to rush).",
          "Samples to send: #6. Only \"rush\" is in time.",
          "Day 30 of 30. 2 diggers free, £95. Your orders?",
          "#6 hearth goes to the lab for £80. It's due on day 31.",
          "The lab can't have #5 ready in time.",
          "Day 30 of 30. 2 diggers free, £15. Your orders?",
          "Find  From            What              Made AD",
          "  #1  fire 107 at B   Stamford pitcher  850 to 1150",
          "  #2  fire 107 at B   charred barley    955 to 1045",
          "  #3  fire 107 at D   charred beans     962 to 1032",
          "  #4  pit 120 at E    pottery           £5 to date",
          "  #5  pit 120 at E    bones             £100 to rush",
          "  #6  floor 102 at B  hearth            due on day 31",
          "Day 30 of 30. 2 diggers free, £15. Your orders?",
          "The lab reports on #6, from floor 102: baked hearth, AD 229 to 289. Score: 14.",
        ]
  })
}
