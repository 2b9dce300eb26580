fn as_orders(steps: [Step]) -> List<Order> { steps.map(step => Order.step(step)) }

expect parse("draw a") == as_orders([:work(:draw, :a)])
expect parse("  REMOVE A\tf ") == as_orders([:work(:remove, :a), :work(:remove, :f)])
expect parse("d d") == as_orders([:work(:draw, :d)])

expect parse("sieve c,date 2 #10, next")
  == as_orders([:work(:sieve, :c), :pay(:date, 2), :pay(:date, 10), :next])

expect parse("RUSH 2 #10, date 3") == as_orders([:pay(:rush, 2), :pay(:rush, 10), :pay(:date, 3)])
expect parse(" , ") == []
expect parse("l, report, ?, quit") == [:step(:look), :step(:notes), :step(:help), :finish]

test "letters give several jobs at each spot in turn" {
  expect parse("dsr b") == as_orders([:work(:draw, :b), :work(:sieve, :b), :work(:remove, :b)])
  expect parse("sr a b")
    == as_orders([:work(:sieve, :a), :work(:remove, :a), :work(:sieve, :b), :work(:remove, :b)])
  expect parse(each("rd a", "rr a", "dr. a")) fails :unknown_order(_)
}

test "a layer's number can stand in place of a spot, and takes its jobs one at a time" {
  expect parse("r 107 c 106")
    == [:work_on_layer(:remove, 107), :step(:work(:remove, :c)), :work_on_layer(:remove, 106)]
  expect parse("dsr 106 c") == parse("d 106, s 106, r 106, dsr c")
  expect parse("date 106") == as_orders([:pay(:date, 106)])
}

test "a layer's number is three digits, from 100 to 999" {
  for number in 100..=999 {
    expect parse("s {number}") == [:work_on_layer(:sieve, number)]
  }

  word = each("12", "099", "000", "0107", "1000", "#107", "+107", "+12", "-12", "1e2", "10a", "1_0")
  expect parse("r {word}") fails :not_a_spot(word)
}

test "one mistake spoils the whole line" {
  expect parse("darw a, remove a") fails :unknown_order("darw")
  expect parse("remove a g") fails :not_a_spot("g")
  expect parse("look, sieve") fails :needs_spot("sieve")
  expect parse("date") fails :needs_find("date")
  expect parse("rush") fails :needs_find("rush")
  expect parse("rush 2 r b") fails :not_a_number("r")
  expect parse("date 99999999999999999999") fails :not_a_number(_)
  expect parse("finish a") fails :takes_nothing("finish")
}

test "a \"d\" between two spots is a mistake, unless they're C and E" {
  job = each("draw", "sieve", "remove", "d", "s", "r", "dsr")
  (before, after) = (each(Spot.all), each(Spot.all))
  line = each("{job} {before.name} d {after.name}", "{job} {before.letter} D {after.letter}")
  if before == :c and after == :e {
    expect parse(line) == parse("{job} c, {job} d, {job} e")
  } else {
    expect parse(line) fails :spot_or_draw
  }
}

test "a \"d\" that's first, last or in \"c d e\" is a spot, and excuses no other" {
  expect parse("r d a") == as_orders([:work(:remove, :d), :work(:remove, :a)])
  expect parse("r b d, d d")
    == as_orders([:work(:remove, :b), :work(:remove, :d), :work(:draw, :d)])
  expect parse("d d d") == as_orders([:work(:draw, :d), :work(:draw, :d)])
  expect parse("draw a b c d e f") == Spot.all.map(spot => Order.step(:work(:draw, spot)))
  expect parse(each("r d d d", "r c d e d a", "r c d d e", "r c a d b e")) fails :spot_or_draw
}

test "a layer's number counts as a spot on either side of a \"d\"" {
  expect parse(
    each("r 107 d 106", "r a d 106", "r 107 d b", "r c d 106", "r 107 d e")
  ) fails :spot_or_draw
  expect parse("r d 107 d") == parse("r d, r 107, r d")
  expect parse("r 107 c d e 108") == parse("r 107, r c d e, r 108")
}

test "the leftmost mistake is reported" {
  expect parse(each("d a, r a d e x", "r a d b, darw a")) fails :spot_or_draw
  expect parse(each("r a d x", "r x d b", "r x a d b")) fails :not_a_spot("x")
  expect parse("r 107 d 106 x") fails :spot_or_draw
  expect parse(each("r 107 d 12", "r 12 d 106")) fails :not_a_spot("12")
  expect parse(each("darw a d b", "darw a, r a d b")) fails :unknown_order("darw")
}

test "\"f\" is only a spot" {
  expect parse(each("f", "F", "f a", "dsr b, f")) fails :unknown_order("f")
  expect parse("s b f") == as_orders([:work(:sieve, :b), :work(:sieve, :f)])
}

fn is_read(line: Str) -> Bool {
  _ = parse(line) catch _ { return false }
  true
}

// Every letter is tried as an order, so that a new short form can't clash with a spot unnoticed.
fn short_orders() -> List<Text> {
  names = "draw sieve remove ds dr sr dsr date rush next look finds notes report help finish quit ?"
  letters = "a b c d e f g h i j k l m n o p q r s t u v w x y z"
  endings: List<Str> = [
    "", " 1", " #2", " a", " b", " c", " d", " e", " f", " c d", " d e", " e c", " c d e",
  ] + [" 106", " 106 c", " 106 d", " d 106", " e 106"]
  words = names.words().list() + letters.words().list()
  words.flat_map(word => endings.map(ending => "{word}{ending}")).filter(order => is_read(order))
}

test "a space for the comma between two orders spoils the line, unless it makes \"c d e\"" {
  orders = short_orders()
  expect orders.has("r c") and orders.has("d e") and orders.has("next")
  for first in orders {
    for second in orders {
      line = "{first} {second}"
      expect (line, is_read(line)) == (line, first.ends_with(" c") and second.starts_with("d e"))
    }
  }
}

test "any line is read or refused" (line: Text) {
  orders = parse(line) catch _ { return }
  expect orders.size <= 3 * line.size
}
