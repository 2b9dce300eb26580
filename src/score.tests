import ./finds { Dating }
import ./testing/fixtures { small_site, wait_for_lab }

fn dated_within(width: Int, kind: LayerKind?) -> Entry {
  dating = Dating { name: "", earliest: 100, latest: 100 + width }
  dated = LabResult { find_number: 1, layer_number: 1, kind: :grain, dating }
  Entry { number: 1, kind, range: Range { start: dated, end: dated } }
}

test "a narrower range earns more" {
  widths = [0, 50, 51, 100, 101, 200, 201, 400, 401]
  expect widths.map(width => dated_within(width, :pit).points()) == [11, 11, 7, 7, 4, 4, 2, 2, 1]
}

test "the mosaic counts three times, and an undrawn layer only for its date" {
  expect dated_within(50, :mosaic).points() == 33
  expect dated_within(50, none).points() == 10
}

test "digging everything away unrecorded scores nothing" {
  var dig = Dig(small_site())
  for spot in Spot.all {
    while dig.face(spot) is not none { _ = dig.remove(spot) }
  }

  expect findings(dig.records).is_empty() and total(dig.records) == 0
}

test "a bagged find scores nothing until its result comes" {
  var dig = Dig(small_site())
  _ = dig.sieve(:b)
  expect total(dig.records) == 0
  _ = dig.date(1)
  expect findings(dig.records).is_empty() and total(dig.records) == 0
  wait_for_lab(edit dig)
  expect total(dig.records) == 10
}

// The fire is 320-360 (1 + 10), and the rubbish and the mosaic are 238-360 (1 + 3, and thrice
// that).
expect perfect_total(small_site()) == 27

test "the mosaic gets its end from the fire only if it's drawn where the fire lay" {
  is_drawn_under_fire = each(true, false)
  var dig = Dig(small_site())
  _ = dig.draw(:a)
  _ = dig.remove(:a)
  _ = dig.draw(:a)
  _ = dig.sieve(:a)
  _ = dig.draw(:b)
  _ = dig.sieve(:b)
  _ = dig.remove(:b)
  if is_drawn_under_fire { _ = dig.draw(:b) }
  for number in 1..=3 { _ = dig.date(number) }
  wait_for_lab(edit dig)

  mosaic = findings(dig.records).filter(entry => entry.kind == :mosaic)[0]
  expect mosaic.range.earliest() == 238
  expect mosaic.range.latest() == if is_drawn_under_fire { 360 } else { none }
  expect total(dig.records) == if is_drawn_under_fire { 27 } else { 15 }
}
