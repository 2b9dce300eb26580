// The things that a sieve turns up, and what each kind can say about the layer it was in.

// Coins and pots may be old by the time they're buried, so they only show that a layer is no older
// than they are. The other kinds were made along with their layer, so they date it both ways.
// They're also samples, which the lab takes days over.
pub table FindKind | price: Int | is_contemporary: Bool | is_sample: Bool | glimpse: Str {
  pottery          | 5          | false                 | false           | "pottery"
  coin             | 10         | false                 | false           | "metal"
  hearth           | 40         | true                  | true            | "hearth"
  grain            | 50         | true                  | true            | "grain"
  bones            | 50         | true                  | true            | "bones"
}

// The other claims read these columns, so they'd follow a slip in the table. These three don't.
claim every kind: FindKind { kind.is_contemporary == (kind is :hearth | :grain | :bones) }
claim every kind: FindKind { kind.is_sample == (kind is :hearth | :grain | :bones) }

claim every kind: FindKind {
  kind.price == match kind {
    :pottery => 5
    :coin => 10
    :hearth => 40
    :grain | :bones => 50
  }
}

// What the lab says of a find: it was made in one of these years.
pub data Dating { name: Text, earliest: Int, latest: Int }

pub data Find {
  kind: FindKind,
  dating: Dating,
  shows: Bool,  // whether a digger can glimpse it before the layer is sieved
}

// Whether a layer that was laid in `year` could hold this find.
pub fn Find.fits(self, year: Int) -> Bool {
  @dating.earliest <= year and (not @kind.is_contemporary or year <= @dating.latest)
}

test "a coin may be older than its layer, but never newer" {
  coin = Find { kind: :coin, dating: Dating { name: "", earliest: 117, latest: 138 }, shows: true }
  expect [116, 117, 138, 900].map(year => coin.fits(year)) == [false, true, true, true]
}

test "grain is as old as the fire that charred it" {
  grain = Find {
    kind: :grain,
    dating: Dating { name: "", earliest: 300, latest: 380 },
    shows: true,
  }

  expect [299, 300, 380, 381].map(year => grain.fits(year)) == [false, true, true, false]
}
