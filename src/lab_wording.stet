// Words what the player is told of finds and the lab: prices, results and the reminder.
import unicode
import ./dig { Dig, Label, Offer, Sample, Service }
import ./records { LabResult }
import ./score

// What the list of finds says of one that hasn't been paid for.
fn price_tag(offer: Offer?) -> Text {
  if offer is some(terms) { "£{terms.price} to {terms.service.name}" } else { "too late" }
}

// What a sieve says, which takes "date" for granted.
fn short_price_tag(offer: Offer?) -> Text {
  if offer is some(terms) and terms.service == :date { "£{terms.price}" } else { price_tag(offer) }
}

// The finds that a sieve has just bagged, each with its price.
pub fn haul(dig: Dig, labels: [Label]) -> Text {
  if labels.is_empty() { return "nothing" }
  labels
    .map(label => "{label.name()} ({short_price_tag(dig.cheapest_offer(label.kind))})")
    .join(", ")
}

// What the list of finds says in place of a date.
fn prospect(dig: Dig, label: Label) -> Text {
  if dig.at_lab(label.number) is some(sample) { return "due on day {sample.due_day}" }
  price_tag(dig.cheapest_offer(label.kind))
}

pub fn find_list(dig: Dig) -> Text {
  labels = dig.labels()
  if labels.is_empty() {
    return "You have no finds yet. Sieve a layer to look for some.\n"
  }

  var rows: List<List<Text>> = [["Find", "From", "What", "Made AD"]]
  for label in labels {
    (what, made) = match dig.records.result_for(label.number) {
      some(dated) => (dated.dating.name, "{dated.dating.earliest} to {dated.dating.latest}")
      none => (Text(label.kind.name), prospect(dig, label))
    }

    rows.push(["#{label.number}", "{label.layer.name()} at {label.spot.letter}", what, made])
  }

  unicode.format_table(rows, [:right])
}

// Lists the samples that the lab would take now, if there are any.
pub fn reminder(dig: Dig) -> Text {
  var numbers = List<Text>()
  for label in dig.labels() {
    is_accepted = Service.all.any(service => dig.lab_would_take(label.number, service))
    if label.kind.is_sample and is_accepted { numbers.push("#{label.number}") }
  }

  if numbers.is_empty() { return "" }
  outlook = match dig.next_due_day(:date) {
    some(day) => "The next would be due on day {day}."
    none => "Only \"rush\" is in time."
  }

  "Samples to send: {numbers.join(", ")}. {outlook}\n"
}

// Words the sending of a sample.
pub fn confirm(dig: Dig, sample: Sample) -> Text {
  name = dig.label(sample.find_number).name()
  "{name} goes to the lab for £{sample.price}. It's due on day {sample.due_day}.\n"
}

// Words the result that has just gone into the records.
pub fn announce(dig: Dig, dated: LabResult) -> Text {
  claim result.ends_with(" Score: {score.total(dig.records)}.\n")

  layer = dig.label(dated.find_number).layer
  made = "AD {dated.dating.earliest} to {dated.dating.latest}"
  points = score.total(dig.records)
  "#{dated.find_number}, from {layer.name()}: {dated.dating.name}, {made}. Score: {points}.\n"
}
