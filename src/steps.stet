// Does one step of work, and says what came of it.
import ./dig { Dig, Service, has_all_that_is_due }
import ./help
import ./lab_wording { announce, confirm, find_list, haul }
import ./picture
import ./report
import ./score
import ./site { Spot }

pub table Job | letter: Char {
  draw        | 'd'
  sieve       | 's'
  remove      | 'r'
}

// One piece of work, which is done or refused as a whole.
pub type Step =
  | work(Job, Spot)
  | pay(Service, find_number: Int)
  | next
  | look
  | finds
  | notes
  | help

fn draw(edit dig: Dig, spot: Spot) -> Text {
  spots = dig.draw(spot)
  layer = dig.face(spot)?.layer else panic("it was just drawn")
  "Drew {layer.name()} at {spots.map(each => each.letter).join(", ")}.\n"
}

fn sieve(edit dig: Dig, spot: Spot) -> Text {
  labels = dig.sieve(spot)
  layer = dig.face(spot)?.layer else panic("it was just sieved")
  "Sieved {layer.name()} at {spot.letter}: {haul(dig, labels)}.\n"
}

fn remove(edit dig: Dig, spot: Spot) -> Text {
  was_drawn = dig.is_top_drawn(spot)
  layer = dig.remove(spot)
  below = if dig.face(spot) is some(face) {
    ([face.layer.name()] + picture.glimpses(face)).join(" ")
  } else {
    "bedrock"
  }

  warning = if was_drawn { "" } else { ", undrawn" }
  "Removed {layer.name()} at {spot.letter}{warning}. Under it is {below}.\n"
}

fn date(edit dig: Dig, find_number: Int, service: Service) -> Text {
  claim if succeeds and dig.records.results != (old dig).records.results {
    result.ends_with(" Score: {score.total(dig.records)}.\n")
  }

  match dig.date(find_number, service) {
    :dated(dated) => announce(dig, dated)
    :sent(sample) => confirm(dig, sample)
  }
}

pub fn lab_reports(edit dig: Dig) -> Text {
  claim has_all_that_is_due(dig)
  claim dig.shifts_used == (old dig).shifts_used
  claim every spot: Spot { dig.face(spot)?.layer == (old dig).face(spot)?.layer }
  claim result.is_empty() or result.ends_with(" Score: {score.total(dig.records)}.\n")

  var text = ""
  while dig.collect_result() is some(dated) { text += "The lab reports on {announce(dig, dated)}" }
  text
}

pub fn carry_out(edit dig: Dig, step: Step) -> Text {
  // A step that's refused costs nothing, and nor does looking.
  claim if fails or step is :look | :finds | :notes | :help { identical(dig, old dig) }

  // A job takes one digger, and uncovers nothing at any other spot.
  claim if succeeds and step is :work(_, _) { dig.shifts_used == (old dig).shifts_used + 1 }
  claim if step is :work(_, spot) {
    every other: Spot {
      other == spot or dig.face(other)?.layer == (old dig).face(other)?.layer
    }
  }

  match step {
    :work(:draw, spot) => draw(edit dig, spot)
    :work(:sieve, spot) => sieve(edit dig, spot)
    :work(:remove, spot) => remove(edit dig, spot)
    :pay(service, find_number) => date(edit dig, find_number, service)
    :next => {
      dig.end_day()
      "The diggers go home.\n"
    }
    :look => picture.trench(dig)
    :finds => find_list(dig)
    :notes => report.notes(dig.records)
    :help => help.instructions()
  }
}
