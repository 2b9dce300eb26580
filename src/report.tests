import ./testing/fixtures { record_spot, small_site, wait_for_lab }
import ./site { Spot }

// Records spot B in full, and sieves the rubbish at A.
fn careful_dig() -> Dig {
  var dig = Dig(small_site())
  record_spot(edit dig, :b)
  _ = dig.remove(:a)
  _ = dig.sieve(:a)
  dig
}

test "the report cites the find behind each end of a range, and sets it beside the true year" {
  var dig = careful_dig()
  for number in 1..=3 { _ = dig.date(number) }
  wait_for_lab(edit dig)
  expect final_report(dig).lines().last_items(15) == [
    "WHAT YOUR RECORDS PROVE",
    "Layer        Years AD    Not before              Not after          Pts",
    "103 rubbish  238 to 360  #2 coin of Gordian III  #1 charred barley    4",
    "102 mosaic   238 to 360  #2 coin of Gordian III  #1 charred barley   12",
    "104 fire     320 to 360  #1 charred barley       #1 charred barley   11",
    "",
    "THE TRUE HISTORY",
    " AD  Layer  What happened       Your report",
    "250  103    Ashes piled up.     238 to 360",
    "300  102    A villa was built.  238 to 360",
    "350  104    It burned down.     320 to 360",
    "",
    "The mosaic was laid in AD 300. Your report says: 238 to 360.",
    "Score: 27, where endless time and money would get 27 (100%).",
    "Students will be set your report for a hundred years.",
  ]
}

test "a range stays open where no find closes it" {
  var with_coin = careful_dig(), with_grain = careful_dig()
  expect notes(with_coin.records).contains("102 mosaic   undated")
  _ = with_coin.date(2)
  expect notes(with_coin.records).contains("102 mosaic   238 or later")
  _ = with_grain.date(1)
  wait_for_lab(edit with_grain)
  expect notes(with_grain.records).contains("102 mosaic   by 360")
}

test "the report says what became of each unrecorded layer" {
  var dig = Dig(small_site())
  for spot in [Spot.a, :b, :b, :c, :c] { _ = dig.remove(spot) }
  expect (fate(dig, 104), fate(dig, 103)) == ("DESTROYED", "built over")
  _ = dig.sieve(:a)
  expect fate(dig, 103) == "finds undated"
  expect final_report(dig).contains("Your records prove nothing.")
  expect final_report(dig).contains("Nobody drew the mosaic")

  var cut_site = small_site()
  for spot in Spot.all { cut_site.cut(spot, 1) }
  expect fate(Dig(cut_site), 104) == "already gone"
}

test "the notes list a layer before one that it was drawn under, even if neither is dated" {
  var dig = Dig(small_site())
  _ = dig.draw(:b)
  _ = dig.remove(:b)
  _ = dig.draw(:b)
  expect notes(dig.records).lines().last_items(3).map(line => Text(line.first_bytes(5)))
    == ["102 m", "104 f", "Score"]
}

test "layers whose order isn't proved stay in the order they were drawn" {
  (first, second, numbers) =
    each((Spot.a, Spot.b, ["102", "104"]), (Spot.b, Spot.a, ["104", "102"]))
  var dig = Dig(small_site())
  _ = dig.draw(first)
  _ = dig.draw(second)
  expect proved_history(dig.records).lines()[1..].map(line => line.first_bytes(3)) == numbers
}

test "each band of the percentage has its own reception" {
  bands = [(0, 0), (1, 19), (20, 39), (40, 54), (55, 69), (70, 100)]
  expect bands.all(((low, high)) => reception(low) == reception(high))
  expect Set.of(bands.map(((low, _)) => Text(reception(low)))).size == bands.size
}
