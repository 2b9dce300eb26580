import ./testing/fixtures { small_site }

test "layers come off from the top, down to the bedrock" {
  var dig = Dig(small_site())
  expect dig.remove(:b).number == 104
  expect dig.remove(:b).number == 102
  expect dig.remove(:b).number == 103
  expect dig.remove(:b) fails :bedrock(:b)
  expect dig.draw(:b) fails :bedrock(:b)
  expect dig.sieve(:b) fails :bedrock(:b)
  expect dig.top(:c)?.layer.number == 104
}

test "one drawing covers a layer wherever it's uncovered, and nowhere else" {
  var dig = Dig(small_site())
  expect dig.draw(:b) == [:b, :c]
  expect dig.draw(:c) fails :already_drawn(:c)
  expect dig.draw(:a) == [:a]
  _ = dig.remove(:b)
  expect dig.draw(:a) == [:b]
}

test "a sieve bags each find once" {
  var dig = Dig(small_site())
  expect dig.sieve(:b).map(label => label.name()) == ["#1 grain"]
  expect dig.sieve(:b) fails :already_sieved(:b)
  _ = dig.remove(:b)
  expect dig.sieve(:b).is_empty()
  expect dig.bags.map(bag => bag.find.kind) == [:grain]
}

test "a day is three jobs, and after thirty only coins and pottery can be dated" {
  var dig = Dig(small_site())
  _ = dig.draw(:b)
  _ = dig.sieve(:b)
  expect (dig.day(), dig.free_diggers()) == (1, 1)
  _ = dig.remove(:b)
  expect (dig.day(), dig.free_diggers()) == (2, 3)

  _ = dig.remove(:a)
  _ = dig.sieve(:a)
  for _ in 2..30 { dig.end_day() }
  expect dig.day() == 30 and not dig.is_over()
  _ = dig.draw(:a)
  dig.end_day()
  expect dig.remove(:a) fails :time_is_up
  expect dig.sieve(:a) fails :time_is_up
  expect dig.draw(:c) fails :time_is_up
  expect dig.end_day() fails :time_is_up
  expect dig.date(1) fails :too_late(1)
  expect dig.date(each(2, 3)) is :dated(dated) and dated.layer_number == 103
}
