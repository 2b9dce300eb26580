// Words what comes between the answers to steps: the prompt, each new morning, and what's wrong
// with an order.
import ./dig { Dig, Refusal, days }
import ./lab_wording { find_list, reminder }
import ./orders { Mistake }
import ./picture

pub fn status(dig: Dig) -> Text {
  if dig.is_over() {
    "The builders are back. You have £{dig.money}: \"date\" coins or pottery, then \"finish\".\n"
  } else {
    free = dig.free_diggers().with_noun("digger", "diggers")
    "Day {dig.day()} of {days}. {free} free, £{dig.money}. Your orders?\n"
  }
}

// What's shown above the prompt when a line has brought on a new day.
pub fn morning(dig: Dig) -> Text {
  view = if dig.is_over() { find_list(dig) } else { picture.trench(dig) }
  "\n{view}\n{reminder(dig)}"
}

pub const day_has_ended = "That day has already ended.\n"
pub const rest_was_skipped = "The rest of the line was skipped.\n"

pub fn explain_refusal(refusal: Refusal) -> Text {
  reason: Text = match refusal {
    :time_is_up => "Your {days} days are up."
    :bedrock(spot) => "There's only bedrock at {spot.letter}."
    :not_uncovered(number) => "Layer {number} isn't uncovered anywhere."
    :already_drawn(spot) => "The top layer at {spot.letter} is already drawn."
    :already_sieved(spot) => "The top layer at {spot.letter} is already sieved."
    :no_such_find(number) => "There's no find #{number}."
    :already_dated(number) => "Find #{number} is already dated."
    :already_sent(number) => "Find #{number} is already at the lab."
    :not_a_sample => "Only a sample can be rushed."
    :too_late(number) => "The lab can't have #{number} ready in time."
    :cannot_afford(price) => "The lab wants £{price}, and you don't have it."
  }

  reason + "\n"
}

fn explain_mistake(mistake: Mistake) -> Text {
  match mistake {
    :unknown_order(word) => "\"{word}\" isn't an order. Try \"help\"."
    :needs_spot(verb) => "Say where, as in \"{verb} a\"."
    :not_a_spot(word) => "\"{word}\" isn't a spot. They're A to F, and a comma goes between orders."
    :spot_or_draw => "\"d\" there could be spot D or \"draw\". Split the order with a comma."
    :needs_find(verb) => "Say which find, as in \"{verb} 1\"."
    :not_a_number(word) => "\"{word}\" isn't the number of a find."
    :takes_nothing(verb) => "Nothing goes after \"{verb}\"."
  }
}

// The whole answer to a line with a mistake in it.
pub fn reject_line(dig: Dig, mistake: Mistake) -> Text {
  "{explain_mistake(mistake)} Nothing was done.\n{status(dig)}"
}
