fn drawn(number: Int, spot: Spot, level: Size) -> Drawing {
  Drawing {
    layer: Layer { number, kind: :floor },
    spot,
    level,
    extent: Extent { bottom: 0, top: 1 },
  }
}

fn dated(layer_number: Int, kind: FindKind, earliest: Int, latest: Int) -> LabResult {
  LabResult { find_number: 1, layer_number, kind, dating: Dating { name: "", earliest, latest } }
}

fn Records.ends(self, layer_number: Int) -> (Int?, Int?) {
  range = @range(layer_number)
  (range.earliest(), range.latest())
}

test "a floor is dated by a coin under it and a fire over it" {
  records = Records {
    drawings: [drawn(3, :a, 2), drawn(2, :a, 1), drawn(1, :a, 0)],
    results: [dated(1, :coin, 117, 138), dated(3, :grain, 180, 240)],
  }

  expect records.ends(2) == (117, 240)
  expect records.ends(3) == (180, 240)
}

test "a coin over a layer says nothing about it" {
  records = Records {
    drawings: [drawn(2, :a, 1), drawn(1, :a, 0)],
    results: [dated(2, :coin, 117, 138)],
  }

  expect records.ends(1) == (none, none)
  expect records.ends(2) == (117, none)
}

test "order crosses the trench only through a layer that was drawn at both spots" {
  var records = Records {
    drawings: [drawn(3, :a, 5), drawn(2, :a, 4), drawn(1, :b, 0)],
    results: [dated(1, :coin, 117, 138)],
  }

  expect records.ends(3) == (none, none)
  records.drawings.push(drawn(2, :b, 1))
  expect records.ends(3) == (117, none)
}

type Small = Int where 0 <= it < 5

// The model passes limits from layer to layer until they settle. The drawings are arbitrary, so
// they come in any order and may tie, repeat or contradict each other.
test "each range is the narrowest that the records support" (
  places: List<(Small, Bool, Small)>,
  finds: List<(Small, FindKind, u8, u8)>,
) {
  records = Records {
    drawings: places.map(
      ((number, left, level)) => drawn(number, if left { :a } else { :b }, level)
    ),
    results: finds.map(
      ((number, kind, from, width)) => dated(number, kind, from, Int(from) + width)
    ),
  }

  var low = List.filled(5, -1), high = List.filled(5, 999)
  for (number, kind, from, width) in finds {
    low[number] = max(low[number], Int(from))
    if kind is :hearth | :grain | :bones { high[number] = min(high[number], Int(from) + width) }
  }

  for _ in 0..5 {
    for (upper, upper_spot, upper_level) in places {
      for (lower, lower_spot, lower_level) in places {
        if upper_spot != lower_spot or upper_level <= lower_level { continue }
        low[upper] = max(low[upper], low[lower])
        high[lower] = min(high[lower], high[upper])
      }
    }
  }

  for number in 0..5 {
    (earliest, latest) = records.ends(number)
    expect (earliest else -1, latest else 999) == (low[number], high[number])
  }
}
