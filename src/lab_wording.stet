// Words what the player is told of finds and the lab: prices, results and the reminder.
import unicode
import ./dig { Dig, Offer, Service }
import ./finds { FindKind }
import ./records { LabResult }
import ./score

// What the list of finds says of one that hasn't been paid for.
fn price_tag(offer: Offer?) -> Text {
  if offer is some(terms) { "£{terms.price} to {terms.service.name}" } else { "too late" }
}

// What a sieve says, which takes "date" for granted.
pub fn short_price_tag(offer: Offer?) -> Text {
  if offer is some(terms) and terms.service == :date { "£{terms.price}" } else { price_tag(offer) }
}

// What the list of finds says in place of a date.
fn prospect(dig: Dig, find_number: Int, kind: FindKind) -> Text {
  if dig.at_lab(find_number) is some(sample) { return "due on day {sample.due_day}" }
  price_tag(dig.cheapest_offer(kind))
}

pub fn find_list(dig: Dig) -> Text {
  labels = dig.labels()
  if labels.is_empty() {
    return "You have no finds yet. Sieve a layer to look for some.\n"
  }

  var rows: List<List<Text>> = [["Find", "From", "What", "Made AD"]]
  for at, label in labels {
    (what, made) = match dig.records.result_for(at + 1) {
      some(dated) => (dated.dating.name, "{dated.dating.earliest} to {dated.dating.latest}")
      none => (Text(label.kind.name), prospect(dig, at + 1, label.kind))
    }

    rows.push(["#{at + 1}", "{label.layer.name()} at {label.spot.letter}", what, made])
  }

  unicode.format_table(rows, [:right])
}

// Lists the samples that the lab would take now, if there are any.
pub fn reminder(dig: Dig) -> Text {
  var numbers = List<Text>()
  for at, label in dig.labels() {
    is_accepted = Service.all.any(service => dig.lab_would_take(at + 1, service))
    if label.kind.is_sample and is_accepted { numbers.push("#{at + 1}") }
  }

  if numbers.is_empty() { return "" }
  outlook = match dig.next_due_day(:date) {
    some(day) => "The next would be due on day {day}."
    none => "Only \"rush\" is in time."
  }

  "Samples to send: {numbers.join(", ")}. {outlook}\n"
}

// Words the result that has just gone into the records.
pub fn announce(dig: Dig, dated: LabResult) -> Text {
  claim result.ends_with(" Score: {score.total(dig.records)}.\n")

  layer = dig.labels()[dated.find_number - 1].layer
  made = "AD {dated.dating.earliest} to {dated.dating.latest}"
  points = score.total(dig.records)
  "#{dated.find_number}, from {layer.name()}: {dated.dating.name}, {made}. Score: {points}.\n"
}
