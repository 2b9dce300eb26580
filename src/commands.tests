expect parse("draw a") == [:work(:draw, :a)]
expect parse("  REMOVE A\tf ") == [:work(:remove, :a), :work(:remove, :f)]
expect parse("d d") == [:work(:draw, :d)]
expect parse("sieve c,date 2 #10, next") == [:work(:sieve, :c), :date(2), :date(10), :next]
expect parse(" , ") == []

test "letters give several jobs at each spot in turn" {
  expect parse("dsr b") == [:work(:draw, :b), :work(:sieve, :b), :work(:remove, :b)]
  expect parse("sr a b")
    == [:work(:sieve, :a), :work(:remove, :a), :work(:sieve, :b), :work(:remove, :b)]
  expect parse(each("rd a", "rr a", "dr. a")) fails :unknown_order(_)
}

test "one mistake spoils the whole line" {
  expect parse("darw a, remove a") fails :unknown_order("darw")
  expect parse("remove a g") fails :not_a_spot("g")
  expect parse("look, sieve") fails :needs_spot("sieve")
  expect parse("date") fails :needs_find
  expect parse("date 99999999999999999999") fails :not_a_number(_)
  expect parse("finish a") fails :takes_nothing("finish")
}

test "a \"d\" between two spots is a mistake, unless they're C and E" {
  job = each("draw", "sieve", "remove", "d", "s", "r", "dsr")
  (before, after) = (each(Spot.all), each(Spot.all))
  line = each("{job} {before.name} d {after.name}", "{job} {before.letter} D {after.letter}")
  if before == :c and after == :e {
    expect parse(line) == parse("{job} c, {job} d, {job} e")
  } else {
    expect parse(line) fails :spot_or_draw
  }
}

test "a \"d\" that's first, last or in \"c d e\" is a spot, and excuses no other" {
  expect parse("r d a") == [:work(:remove, :d), :work(:remove, :a)]
  expect parse("r b d, d d") == [:work(:remove, :b), :work(:remove, :d), :work(:draw, :d)]
  expect parse("d d d") == [:work(:draw, :d), :work(:draw, :d)]
  expect parse("draw a b c d e f") == Spot.all.map(spot => Command.work(:draw, spot))
  expect parse(each("r d d d", "r c d e d a", "r c d d e", "r c a d b e")) fails :spot_or_draw
}

test "the leftmost mistake is reported" {
  expect parse(each("d a, r a d e x", "r a d b, darw a")) fails :spot_or_draw
  expect parse(each("r a d x", "r x d b", "r x a d b")) fails :not_a_spot("x")
  expect parse(each("darw a d b", "darw a, r a d b")) fails :unknown_order("darw")
}

test "any line is read or refused" (line: Text) {
  commands = parse(line) catch _ { return }
  expect commands.size <= 3 * line.size
}
