// Makes the finds that a layer of a given year could hold.
import random { Rng }
import ./finds { Dating, Find, FindKind }

// The first year in which there were both coins and pots to lose.
pub const first_year = 43

// Each list is in order of the year in which making began.
const coins: List<(Text, Int, Int)> = [
  ("Claudius", 41, 54),
  ("Nero", 54, 68),
  ("Vespasian", 69, 79),
  ("Domitian", 81, 96),
  ("Trajan", 98, 117),
  ("Hadrian", 117, 138),
  ("Antoninus Pius", 138, 161),
  ("Marcus Aurelius", 161, 180),
  ("Commodus", 180, 192),
  ("Severus", 193, 211),
  ("Elagabalus", 218, 222),
  ("Gordian III", 238, 244),
  ("Gallienus", 253, 268),
  ("Tetricus", 271, 274),
  ("Carausius", 286, 293),
  ("Constantine", 306, 337),
  ("Constans", 337, 350),
  ("Valens", 364, 378),
  ("Theodosius", 379, 395),
  ("Justinian", 527, 565),
  ("Eadbald", 616, 640),
  ("Aldfrith", 685, 704),
  ("Offa", 757, 796),
  ("Alfred", 871, 899),
  ("Edgar", 959, 975),
  ("Cnut", 1016, 1035),
  ("William I", 1066, 1087),
  ("Henry I", 1100, 1135),
  ("Henry II", 1154, 1189),
  ("Henry III", 1216, 1272),
  ("Edward I", 1272, 1307),
  ("Edward III", 1327, 1377),
  ("Richard II", 1377, 1399),
  ("Henry VI", 1422, 1461),
  ("Henry VII", 1485, 1509),
]

const pots: List<(Text, Int, Int)> = [
  ("South Gaulish bowl", 40, 110),
  ("Lezoux dish", 120, 200),
  ("Nene Valley beaker", 150, 400),
  ("Oxford ware bowl", 240, 400),
  ("Portchester jar", 325, 400),
  ("chaff-tempered pot", 450, 800),
  ("Ipswich ware jar", 720, 850),
  ("Stamford pitcher", 850, 1150),
  ("London ware jug", 1140, 1350),
  ("Kingston jug", 1240, 1400),
  ("Tudor Green cup", 1380, 1550),
]

const animals: List<Text> = ["dog", "pig", "calf", "goose", "pony", "cat"]
const crops: List<Text> = ["barley", "wheat", "oats", "rye", "beans"]

// The newest thing on a list that had been made by `year`.
fn newest(list: [(Text, Int, Int)], year: Int) -> Dating {
  require year >= first_year

  (name, earliest, latest) =
    list.last_where(item => item.1 <= year) else panic("each list starts by first_year")
  Dating { name, earliest, latest }
}

// A lab result `width` years wide, with the true year anywhere in it.
fn measured(edit rng: Rng, name: Str, year: Int, width: Int) -> Dating {
  earliest = max(year - rng.between(0, width), 1)
  Dating { name, earliest, latest: earliest + width }
}

pub fn pick(edit rng: Rng, words: [Text]) -> Text { words[rng.below(words.size)] }

pub fn make_find(edit rng: Rng, kind: FindKind, year: Int) -> Find {
  require year >= first_year
  claim result.kind == kind and result.fits(year)

  // Some coins and pots were dug up from older layers and buried again.
  made = if rng.chance(0.25) { rng.between(first_year, year) } else { year }
  dating = match kind {
    :pottery => newest(pots, made)
    :coin => {
      ruler = newest(coins, made)
      Dating { ..ruler, name: "coin of {ruler.name}" }
    }
    :hearth => measured(edit rng, "baked hearth", year, 10 * rng.between(4, 7))
    :grain => measured(edit rng, "charred {pick(edit rng, crops)}", year, 10 * rng.between(4, 9))
    :bones => measured(edit rng, "buried {pick(edit rng, animals)}", year, 10 * rng.between(5, 9))
  }

  Find { kind, dating, shows: kind == :hearth or rng.chance(0.6) }
}

expect newest(coins, 116) == Dating { name: "Trajan", earliest: 98, latest: 117 }
expect newest(coins, 117).name == "Hadrian"
expect coins.map(coin => coin.1).is_sorted() and pots.map(pot => pot.1).is_sorted()

test "every kind of find can be made for every year" {
  var rng = random.new(1)
  for year in first_year..2000 {
    for kind in FindKind.all { expect make_find(edit rng, kind, year).fits(year) }
  }
}
