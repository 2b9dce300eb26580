import ./testing/fixtures { small_site }

test "the opening fits a terminal" {
  expect opening(Dig(small_site()), Int.min_value()).lines().all(line => line.char_count() <= 80)
}
