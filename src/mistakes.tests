// A line with a mistake in it does nothing, and says what was wrong.
import server/scenarios { run_command }
import ./dig { Dig }
import ./main { with_game }
import ./orders { Order, as_orders, parse }
import ./site { Spot }
import ./testing/fixtures { small_site }
import ./testing/transcripts { answers_to, say }

fn is_read(line: Str) -> Bool {
  _ = parse(line) catch _ { return false }
  true
}

// Every letter is tried as an order, so that a new short form can't clash with a spot unnoticed.
fn short_orders() -> List<Text> {
  names = "draw sieve remove ds dr sr dsr date rush next look finds notes report help finish quit ?"
  letters = "a b c d e f g h i j k l m n o p q r s t u v w x y z"
  endings: List<Str> = [
    "", " 1", " #2", " a", " b", " c", " d", " e", " f", " c d", " d e", " e c", " c d e",
  ] + [" 106", " 106 c", " 106 d", " d 106", " e 106"]
  words = names.words().list() + letters.words().list()
  words.flat_map(word => endings.map(ending => "{word}{ending}")).filter(order => is_read(order))
}

// ---- Any mistake

test "one mistake spoils the whole line" {
  expect parse("darw a, remove a") fails :unknown_order("darw")
  expect parse("remove a g") fails :not_a_spot("g")
  expect parse("look, sieve") fails :needs_spot("sieve")
  expect parse("date") fails :needs_find("date")
  expect parse("rush") fails :needs_find("rush")
  expect parse("rush 2 r b") fails :not_a_number("r")
  expect parse("date 99999999999999999999") fails :not_a_number(_)
  expect parse("finish a") fails :takes_nothing("finish")
}

test "a mistyped line does nothing" {
  var dig = Dig(small_site())
  expect say(edit dig, "remove b, darw b") == [
    "\"darw\" isn't an order. Try \"help\". Nothing was done.",
    "Day 1 of 30. 3 diggers free, £300. Your orders?",
  ]
}

test "the leftmost mistake is reported" {
  expect parse(each("d a, r a d e x", "r a d b, darw a")) fails :spot_or_draw
  expect parse(each("r a d x", "r x d b", "r x a d b")) fails :not_a_spot("x")
  expect parse("r 107 d 106 x") fails :spot_or_draw
  expect parse(each("r 107 d 12", "r 12 d 106")) fails :not_a_spot("12")
  expect parse(each("darw a d b", "darw a, r a d b")) fails :unknown_order("darw")
}

test "each kind of mistake is explained" with scenarios {
  with_game(() => {
    (line, explanation) = each(
      ("look a", `Nothing goes after "look".`),
      ("sieve", `Say where, as in "sieve a".`),
      ("date", `Say which find, as in "date 1".`),
      ("date x", `"x" isn't the number of a find.`),
      ("rd b", `"rd" isn't an order. Try "help".`),
      ("rr b", `"rr" isn't an order. Try "help".`),
      ("\u{1b}[2J", "\"\u{fffd}[2j\" isn't an order. Try \"help\"."),
    )
    expect answers_to([line])
      == ["{explanation} Nothing was done.", "Day 1 of 30. 3 diggers free, £300. Your orders?"]
  })
}

test "control characters aren't echoed" with scenarios {
  with_game(() => {
    expect not run_command("--site 7", input: "\u{1b}[2J\n").stdout.contains("\u{1b}")
  })
}

// ---- Words that mean nothing

test "a word in a job's list that's neither a spot nor a layer's number is a mistake"
    with scenarios {
  with_game(() => {
    lines =
      answers_to(["r 12", "d 107, r 1070", "r #107", "r 099", "r 107 x", "r 107 date 2", "107"])
    expect lines == [
      "\"12\" isn't a spot. They're A to F, and a comma goes between orders. Nothing was done.",
      "Day 1 of 30. 3 diggers free, £300. Your orders?",
      "\"1070\" isn't a spot. They're A to F, and a comma goes between orders. Nothing was done.",
      "Day 1 of 30. 3 diggers free, £300. Your orders?",
      "\"#107\" isn't a spot. They're A to F, and a comma goes between orders. Nothing was done.",
      "Day 1 of 30. 3 diggers free, £300. Your orders?",
      "\"099\" isn't a spot. They're A to F, and a comma goes between orders. Nothing was done.",
      "Day 1 of 30. 3 diggers free, £300. Your orders?",
      "\"x\" isn't a spot. They're A to F, and a comma goes between orders. Nothing was done.",
      "Day 1 of 30. 3 diggers free, £300. Your orders?",
      "\"date\" isn't a spot. They're A to F, and a comma goes between orders. Nothing was done.",
      "Day 1 of 30. 3 diggers free, £300. Your orders?",
      "\"107\" isn't an order. Try \"help\". Nothing was done.",
      "Day 1 of 30. 3 diggers free, £300. Your orders?",
    ]
  })
}

test "\"n\" isn't an order, so its line costs no day" with scenarios {
  with_game(() => {
    unknown = "\"n\" isn't an order. Try \"help\". Nothing was done."
    prompt = "Day 1 of 30. 3 diggers free, £300. Your orders?"
    lines = answers_to(["n", "d a, N", "n 2", "dsr b, n", "report", "next"])
    expect lines[..8] == [unknown, prompt, unknown, prompt, unknown, prompt, unknown, prompt]
    expect lines[8..] == [
      "Your records prove nothing.",
      "Score so far: 0",
      prompt,
      "The diggers go home.",
      "Day 2 of 30. 3 diggers free, £300. Your orders?",
    ]
  })
}

test "\"f\" is only a spot" {
  expect parse(each("f", "F", "f a", "dsr b, f")) fails :unknown_order("f")
  expect parse("s b f") == as_orders([:work(:sieve, :b), :work(:sieve, :f)])
}

test "\"f\" is a spot, and isn't short for \"finds\"" with scenarios {
  with_game(() => {
    expect answers_to(["dsr b, f", "s b f, finds"]) == [
      "\"f\" isn't an order. Try \"help\". Nothing was done.",
      "Day 1 of 30. 3 diggers free, £300. Your orders?",
      "Sieved fire 107 at B: #1 pottery (£5), #2 grain (£50).",
      "Sieved fire 106 at F: #3 pottery (£5).",
      "Find  From           What     Made AD",
      "  #1  fire 107 at B  pottery  £5 to date",
      "  #2  fire 107 at B  grain    £50 to date",
      "  #3  fire 106 at F  pottery  £5 to date",
      "Day 1 of 30. 1 digger free, £300. Your orders?",
    ]
  })
}

// ---- A lost comma

test "a space for the comma between two orders spoils the line, unless it makes \"c d e\"" {
  orders = short_orders()
  expect orders.has("r c") and orders.has("d e") and orders.has("next")
  for first in orders {
    for second in orders {
      line = "{first} {second}"
      expect (line, is_read(line)) == (line, first.ends_with(" c") and second.starts_with("d e"))
    }
  }
}

test "a \"d\" between two spots is a mistake, unless they're C and E" {
  job = each("draw", "sieve", "remove", "d", "s", "r", "dsr")
  (before, after) = (each(Spot.all), each(Spot.all))
  line = each("{job} {before.name} d {after.name}", "{job} {before.letter} D {after.letter}")
  if before == :c and after == :e {
    expect parse(line) == parse("{job} c, {job} d, {job} e")
  } else {
    expect parse(line) fails :spot_or_draw
  }
}

test "a \"d\" that's first, last or in \"c d e\" is a spot, and excuses no other" {
  expect parse("r d a") == as_orders([:work(:remove, :d), :work(:remove, :a)])
  expect parse("r b d, d d")
    == as_orders([:work(:remove, :b), :work(:remove, :d), :work(:draw, :d)])
  expect parse("d d d") == as_orders([:work(:draw, :d), :work(:draw, :d)])
  expect parse("draw a b c d e f") == Spot.all.map(spot => Order.step(:work(:draw, spot)))
  expect parse(each("r d d d", "r c d e d a", "r c d d e", "r c a d b e")) fails :spot_or_draw
}

test "a layer's number counts as a spot on either side of a \"d\"" {
  expect parse(
    each("r 107 d 106", "r a d 106", "r 107 d b", "r c d 106", "r 107 d e")
  ) fails :spot_or_draw
  expect parse("r d 107 d") == parse("r d, r 107, r d")
  expect parse("r 107 c d e 108") == parse("r 107, r c d e, r 108")
}

test "a missing comma before \"d\" destroys nothing" with scenarios {
  with_game(() => {
    doubt = `"d" there could be spot D or "draw". Split the order with a comma. Nothing was done.`
    prompt = "Day 1 of 30. 3 diggers free, £300. Your orders?"
    lines =
      answers_to(["r a d b", "S B D B, r b", "r d d d", "d a, r a d e x", "r a d x", "r a, d b"])
    expect lines[..8] == [doubt, prompt, doubt, prompt, doubt, prompt, doubt, prompt]
    expect lines[8..] == [
      "\"x\" isn't a spot. They're A to F, and a comma goes between orders. Nothing was done.",
      prompt,
      "Removed fire 107 at A, undrawn. Under it is rubbish 108 *pottery*.",
      "Drew fire 107 at B.",
      "Day 1 of 30. 1 digger free, £300. Your orders?",
    ]
  })
}

test "spot D can be first or last in a list, or between C and E" with scenarios {
  with_game(() => {
    expect answers_to(["s c d e", "r d a, r b d"]) == [
      "Sieved mosaic 126 at C: nothing.",
      "Sieved fire 106 at D: nothing.",
      "Sieved fire 106 at E: nothing.",
      "Day 2 of 30. 3 diggers free, £300. Your orders?",
      "Removed fire 106 at D, undrawn. Under it is floor 128 *pottery*.",
      "Removed fire 107 at A, undrawn. Under it is rubbish 108 *pottery*.",
      "Removed fire 107 at B, undrawn. Under it is rubbish 108 *pottery*.",
      "Removed floor 128 at D, undrawn. Under it is fire 107.",
      "Day 3 of 30. 2 diggers free, £300. Your orders?",
    ]
  })
}

test "\"r 107 d 106\" has to be split" with scenarios {
  with_game(() => {
    lines = ["r 107 d 106", "r 107, r d 106", "next", "s b"]
    expect answers_to(lines) == [
      "\"d\" there could be spot D or \"draw\". Split the order with a comma. Nothing was done.",
      "Day 1 of 30. 3 diggers free, £300. Your orders?",
      "Removed fire 107 at A, undrawn. Under it is rubbish 108 *pottery*.",
      "Removed fire 107 at B, undrawn. Under it is rubbish 108 *pottery*.",
      "Removed fire 106 at D, undrawn. Under it is floor 128 *pottery*.",
      "Removed fire 106 at E, undrawn. Under it is pit 120 *pottery* *bones*.",
      "Removed fire 106 at F, undrawn. Under it is rubbish 112.",
      "Day 2 of 30. 1 digger free, £300. Your orders?",
      "The diggers go home.",
      "Day 3 of 30. 3 diggers free, £300. Your orders?",
      "Sieved rubbish 108 at B: #1 pottery (£5).",
      "Day 3 of 30. 2 diggers free, £300. Your orders?",
    ]
  })
}
