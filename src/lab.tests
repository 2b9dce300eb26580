import ./dig { Dig, Service, grant }
import ./testing/fixtures { grainy_site, small_site, wait_for_lab }
import ./records { Records }

test "a find that's removed with its layer can't be dated" {
  var dig = Dig(small_site())
  _ = dig.remove(:b)
  expect dig.date(each(Int.min_value(), 0, 1, Int.max_value())) fails :no_such_find(_)
}

test "the lab charges once for a find" {
  var dig = Dig(small_site())
  _ = dig.sieve(:b)
  expect dig.date(1) is :sent(_) and dig.money == grant - 50
  expect dig.date(1) fails :already_sent(1)
  wait_for_lab(edit dig)
  expect dig.records.results.map(dated => dated.dating.name) == ["charred barley"]
  expect dig.date(1) fails :already_dated(1)
  expect dig.money == grant - 50
}

test "the lab takes the last pound, but gives no credit" {
  var dig = Dig(grainy_site())
  _ = dig.sieve(:d)
  for number in 1..=6 { _ = dig.date(number) }
  expect dig.money == 0
  expect dig.date(7) fails :cannot_afford(50)
}

test "a sample waits for the one before it, and an idle lab saves up no time" {
  var dig = Dig(grainy_site())
  _ = dig.sieve(:d)
  for number, day in [1, 1, 2, 13, 22] {
    while dig.day() < day { dig.end_day() }
    _ = dig.date(number + 1)
  }

  expect dig.sent.map(sample => sample.due_day) == [5, 9, 13, 17, 26]
}

test "a result can be collected once, and not before its day" {
  var dig = Dig(small_site())
  _ = dig.sieve(:b)
  _ = dig.date(1)
  for _ in 1..5 {
    expect dig.collect_result() is none and dig.records == Records {}
    dig.end_day()
  }

  expect dig.collect_result()?.find_number == 1
  expect dig.collect_result() is none
}

test "a sample may be due on day 31, and no later" {
  day = each(27, 28)
  var dig = Dig(small_site())
  _ = dig.sieve(:b)
  while dig.day() < day { dig.end_day() }
  if day == 27 {
    expect dig.date(1) is :sent(sample) and sample.due_day == 31
  } else {
    expect dig.date(1) fails :too_late(1)
  }
}

test "rushed samples cost double, come tomorrow, and leave the queue as it was" {
  var dig = Dig(grainy_site())
  _ = dig.sieve(:d)
  for at, service in [Service.rush, :date, :rush, :date] { _ = dig.date(at + 1, service) }
  expect dig.sent.map(sample => (sample.price, sample.due_day))
    == [(100, 2), (50, 5), (100, 2), (50, 9)]
  expect dig.date(5, :rush) fails :cannot_afford(100)
}

test "with no time and no money, the first refusal that applies is given" {
  var dig = Dig(grainy_site())
  _ = dig.sieve(:d)
  _ = dig.remove(:a)
  _ = dig.sieve(:a)
  while dig.day() < 30 { dig.end_day() }
  for number in 1..=3 { _ = dig.date(number, :rush) }

  service = each(Service.all)
  expect dig.date(1, service) fails :already_sent(1)
  wait_for_lab(edit dig)
  expect dig.date(10, service) fails :no_such_find(10)
  expect dig.date(1, service) fails :already_dated(1)
  expect dig.date(8, :rush) fails :not_a_sample
  expect dig.date(4, service) fails :too_late(4)
  expect dig.date(8) fails :cannot_afford(10)
}
