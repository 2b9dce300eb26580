expect parse("draw a") == [:work(:draw, :a)]
expect parse("  REMOVE A\tf ") == [:work(:remove, :a), :work(:remove, :f)]
expect parse("d d") == [:work(:draw, :d)]
expect parse("sieve c,date 2 #10, next") == [:work(:sieve, :c), :date(2), :date(10), :next]
expect parse(" , ") == []

test "letters give several jobs at each spot in turn" {
  expect parse("dsr b") == [:work(:draw, :b), :work(:sieve, :b), :work(:remove, :b)]
  expect parse("sr a b")
    == [:work(:sieve, :a), :work(:remove, :a), :work(:sieve, :b), :work(:remove, :b)]
  expect parse(each("rd a", "rr a", "dr. a")) fails :unknown_order(_)
}

test "one mistake spoils the whole line" {
  expect parse("darw a, remove a") fails :unknown_order("darw")
  expect parse("remove a g") fails :not_a_spot("g")
  expect parse("look, sieve") fails :needs_spot("sieve")
  expect parse("date") fails :needs_find
  expect parse("date 99999999999999999999") fails :not_a_number(_)
  expect parse("finish a") fails :takes_nothing("finish")
}

test "any line is read or refused" (line: Text) {
  commands = parse(line) catch _ { return }
  expect commands.size <= 3 * line.size
}
