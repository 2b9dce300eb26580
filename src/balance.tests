// Plays whole games in a few styles, to check that good digging pays and that no style gets it all.
import ./dig { Dig, Label, Service }
import ./finds { Find }
import ./testing/fixtures { add_layer, find, record_spot, wait_for_lab, work_down }
import ./past
import ./score
import ./site { LayerKind, Site, Spot }

type Style =
  | treasure_hunter  // sieves everything, and draws nothing
  | plodder          // draws and sieves everything, one spot at a time
  | thinker          // takes four spots down together, and sieves where a find shows

// Rushes a sample only if the queue is too slow. Returns whether the lab took the find.
fn pay_for(edit dig: Dig, number: Int) -> Bool {
  service = Service.all.first_where(each => dig.lab_would_take(number, each)) else return false
  _ = dig.date(number, service)
  true
}

// Whether a find of the same kind and layer has been paid for.
fn has_like(dig: Dig, label: Label) -> Bool {
  paid =
    dig.records.results.map(dated => dated.find_number) + dig.sent.map(sample => sample.find_number)
  paid.any(
    number => dig.label(number).layer == label.layer and dig.label(number).kind == label.kind
  )
}

// Pays for as many finds as the lab will take, dearest first. Until the dig is over, that's only
// samples, since coins and pottery can wait.
fn pay(edit dig: Dig, style: Style) {
  for label in dig.labels().sorted_by(label => -label.kind.price) {
    if not label.kind.is_sample and not dig.is_over() { continue }
    if style == :thinker and has_like(dig, label) { continue }
    _ = pay_for(edit dig, label.number)
  }
}

fn work_across(edit dig: Dig, spots: [Spot]) {
  while spots
        .filter(spot => dig.face(spot) is not none)
        .max_by(spot => dig.face(spot)?.extent.top else 0)
      is some(spot) {
    face = dig.face(spot) else panic("it has a layer")
    if not dig.is_top_drawn(spot) { _ = dig.draw(spot) }
    if not face.glimpses.is_empty() {
      _ = dig.sieve(spot)
      pay(edit dig, :thinker)
    }

    _ = dig.remove(spot)
  }
}

fn play(seed: Int, style: Style) -> Dig {
  var dig = Dig(past.invent(seed))
  {
    match style {
      :treasure_hunter | :plodder => for spot in Spot.all {
        work_down(edit dig, spot, draws: style == :plodder, (edit now) => pay(edit now, style))
      }
      :thinker => {
        work_across(edit dig, [:b, :c, :d, :e])
        work_across(edit dig, [:a, :f])
      }
    }
  } catch :time_is_up {}

  while not dig.is_over() { dig.end_day() }
  wait_for_lab(edit dig)
  pay(edit dig, style)
  dig
}

// The mean share of the perfect score, as a percentage.
fn mean_share(style: Style) -> Int {
  shares = List.filled_by(40, seed => {
    dig = play(seed, style)
    100 * score.total(dig.records) / score.perfect_total(dig.truth().site)
  })

  shares.sum() / shares.size
}

test "recording beats treasure hunting, thought beats plodding, and time is short for all" {
  (hunter, plodder, thinker) =
    (mean_share(:treasure_hunter), mean_share(:plodder), mean_share(:thinker))
  expect hunter + 15 <= plodder and plodder + 5 <= thinker and thinker <= 80
}

// Five buildings leave up to five layers each.
const most_layers = 25

// Records one spot in full, and tries paying for each pair of its finds.
fn can_date_mosaic(site: Site, spot: Spot) -> Bool {
  var dig = Dig(site)
  record_spot(edit dig, spot)
  for second in 1..=dig.labels().size {
    for first in 1..second {
      var paid = copy dig
      expect pay_for(edit paid, first)
      expect pay_for(edit paid, second)
      wait_for_lab(edit paid)
      mosaic = paid.records.drawings.first_where(drawing => drawing.layer.kind == :mosaic)
        else return false
      range = paid.records.range(mosaic.layer.number)
      if (range.earliest(), range.latest()) is (some(from), some(to)) and to - from <= 100 {
        return true
      }
    }
  }

  false
}

test "the mosaic can always be dated to a century, within the days and the grant" (seed: Int) {
  site = past.invent(seed)
  expect site.events.size <= most_layers
  expect Spot.all.any(spot => can_date_mosaic(site, spot))
}

test "the mosaic can be dated by the two dearest samples, from the bottom of the deepest stack" {
  grain = find(:grain, "charred oats", 250, 350)
  var site = Site.new()
  for level in 0..most_layers {
    kind: LayerKind = if level == 1 { :mosaic } else { :fire }
    finds: List<Find> = if level is 0 | 2 { [grain] } else { [] }
    add_layer(edit site, 101 + level, kind, 300 + level, [(:a, finds)])
  }

  expect can_date_mosaic(site, :a)
}

test "ranges hold the true year, and nobody beats the perfect score" (seed: Int, style: Style) {
  dig = play(seed, style)
  for entry in score.findings(dig.records) {
    year = dig.truth().site.years[entry.number]
    expect (entry.range.earliest() else year) <= year <= (entry.range.latest() else year)
  }

  expect score.total(dig.records) <= score.perfect_total(dig.truth().site)
}
