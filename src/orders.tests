// Lines that are read as orders. Those that aren't are in mistakes.tests.
import server/scenarios
import ./main { with_game }
import ./testing/transcripts { answers_to }

pub fn as_orders(steps: [Step]) -> List<Order> { steps.map(step => Order.step(step)) }

expect parse("draw a") == as_orders([:work(:draw, :a)])
expect parse("  REMOVE A\tf ") == as_orders([:work(:remove, :a), :work(:remove, :f)])
expect parse("d d") == as_orders([:work(:draw, :d)])

expect parse("sieve c,date 2 #10, next")
  == as_orders([:work(:sieve, :c), :pay(:date, 2), :pay(:date, 10), :next])

expect parse("RUSH 2 #10, date 3") == as_orders([:pay(:rush, 2), :pay(:rush, 10), :pay(:date, 3)])
expect parse(" , ") == []
expect parse("l, report, ?, quit") == [:step(:look), :step(:notes), :step(:help), :finish]

test "letters give several jobs at each spot in turn" {
  expect parse("dsr b") == as_orders([:work(:draw, :b), :work(:sieve, :b), :work(:remove, :b)])
  expect parse("sr a b")
    == as_orders([:work(:sieve, :a), :work(:remove, :a), :work(:sieve, :b), :work(:remove, :b)])
  expect parse(each("rd a", "rr a", "dr. a")) fails :unknown_order(_)
}

test "a layer's number can stand in place of a spot, and takes its jobs one at a time" {
  expect parse("r 107 c 106")
    == [:work_on_layer(:remove, 107), :step(:work(:remove, :c)), :work_on_layer(:remove, 106)]
  expect parse("dsr 106 c") == parse("d 106, s 106, r 106, dsr c")
  expect parse("date 106") == as_orders([:pay(:date, 106)])
}

test "a layer's number is three digits, from 100 to 999" {
  for number in 100..=999 {
    expect parse("s {number}") == [:work_on_layer(:sieve, number)]
  }

  word = each("12", "099", "000", "0107", "1000", "#107", "+107", "+12", "-12", "1e2", "10a", "1_0")
  expect parse("r {word}") fails :not_a_spot(word)
}

test "any line is read or refused" (line: Text) {
  orders = parse(line) catch _ { return }
  expect orders.size <= 3 * line.size
}

test "blank lines, spare commas, capitals, tabs and CR LF aren't mistakes" with scenarios {
  with_game(() => {
    expect answers_to(["", " , ,", "Draw\tB\r", "  S   b ,, date #1 \r"]) == [
      "Day 1 of 30. 3 diggers free, £300. Your orders?",
      "Day 1 of 30. 3 diggers free, £300. Your orders?",
      "Drew fire 107 at A, B.",
      "Day 1 of 30. 2 diggers free, £300. Your orders?",
      "Sieved fire 107 at B: #1 pottery (£5), #2 grain (£50).",
      "#1, from fire 107: Stamford pitcher, AD 850 to 1150. Score: 1.",
      "Day 1 of 30. 1 digger free, £295. Your orders?",
    ]
  })
}
