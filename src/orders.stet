// Reads a line of orders, such as "draw a, remove 106 b, date 3".
import ./dig { Service }
import ./site { Spot }
import ./steps { Job, Step }

// What the player asks for. A clause, which is the words between two commas, may be short for
// several orders: "dr a 106" is read as "d a, r a, d 106, r 106".
pub type Order =
  | step(Step)
  | work_on_layer(Job, number: Int)  // its steps depend on what's uncovered when its turn comes
  | finish

pub type Mistake =
  | unknown_order(Text)
  | needs_spot(verb: Text)
  | not_a_spot(Text)
  | spot_or_draw
  | needs_find(verb: Text)
  | not_a_number(Text)
  | takes_nothing(verb: Text)

// The orders that are one word. The first word of any clause is its verb.
table plain_order(verb: Str) -> Order? {
  "next"              => :step(:next)
  "look" or "l"       => :step(:look)
  "finds"             => :step(:finds)
  "notes" or "report" => :step(:notes)
  "help" or "?"       => :step(:help)
  "finish" or "quit"  => :finish
  else                => none
}

// A job's name, or the letters of several. The letters have to be in the order d, s, r, so that a
// slip of the fingers can't remove a layer before it's recorded, or remove two.
fn jobs_named(word: Str) -> List<Job>? {
  if Job.from_name(word) is some(job) { return [job] }
  jobs = Job.all.filter(job => word.chars.has(job.letter))
  if jobs.map(job => "{job.letter}").join("") == word { jobs } else { none }
}

// A layer's number is written as three digits, from 100 to 999.
fn layer_named(word: Str) -> Int? {
  claim if result is some(number) { 100 <= number <= 999 }

  if word.size == 3 and word.parse_digits(10) is some(number) and number >= 100 { return number }
  none
}

fn is_spot_or_layer(word: Str) -> Bool {
  Spot.from_name(word) is not none or layer_named(word) is not none
}

// A "d" between two spots or layers may be a "draw" that has lost its comma, as in "r a d b" or
// "r 107 d 106". The run "c d e" is let through, so that the spots can be listed in order.
fn could_be_draw(words: [Str], at: Size) -> Bool {
  if words[at] != "d" or at == 0 or at == words.size - 1 { return false }
  (before, after) = (words[at - 1], words[at + 1])
  is_spot_or_layer(before) and is_spot_or_layer(after) and not (before == "c" and after == "e")
}

// Whether the words between two commas are accepted.
spec fn is_order(verb: Str, arguments: [Str]) -> Bool {
  if plain_order(verb) is not none { return arguments.is_empty() }
  if arguments.is_empty() { return false }
  if verb == "date" or verb == "rush" {
    return every word in arguments { word.trim_prefix("#").to_int() is not none }
  }

  jobs_named(verb) is not none
    and (every word in arguments { is_spot_or_layer(word) })
    and every at in 1..arguments.size - 1 {
      if arguments[at] == "d" { arguments[at - 1] == "c" and arguments[at + 1] == "e" }
    }
}

// Words that make two orders, with a comma before the one at `gap`, don't also make one order,
// unless they read "c d e" there.
pub proof fn a_lost_comma_is_noticed(words: [Str], gap: Size) {
  require 0 < gap < words.size
  claim if is_order(words[0], words[1..gap])
      and is_order(words[gap], words[gap + 1..])
      and is_order(words[0], words[1..]) {
    words[gap - 1] == "c" and words[gap] == "d" and words.get(gap + 1) == "e"
  }
}

fn parse_clause(verb: Str, arguments: [Str]) -> List<Order> {
  claim succeeds == is_order(verb, arguments)
  claim if succeeds { result.has(:step(:next)) == (verb == "next") }

  var orders = List<Order>()
  if plain_order(verb) is some(order) {
    if not arguments.is_empty() { fail Mistake.takes_nothing(verb) }
    orders.push(order)
  } else if Service.from_name(verb) is some(service) {
    if arguments.is_empty() { fail Mistake.needs_find(verb) }
    for word in arguments {
      number = word.trim_prefix("#").to_int() else fail Mistake.not_a_number(word)
      orders.push(:step(:pay(service, number)))
    }
  } else {
    jobs = jobs_named(verb) else fail Mistake.unknown_order(verb)
    if arguments.is_empty() { fail Mistake.needs_spot(verb) }
    for at, word in arguments {
      if could_be_draw(arguments, at) { fail Mistake.spot_or_draw }
      if Spot.from_name(word) is some(spot) {
        for job in jobs { orders.push(:step(:work(job, spot))) }
      } else {
        number = layer_named(word) else fail Mistake.not_a_spot(word)
        for job in jobs { orders.push(:work_on_layer(job, number)) }
      }
    }
  }

  orders
}

// Whether one of a line's orders is the word "next", in capitals or not.
pub spec fn says_next(line: Str) -> Bool {
  any clause in line.lower_ascii().split(',') { clause.words().list() == ["next"] }
}

// A mistake anywhere fails the whole line, so that a mistyped "draw" isn't followed by its
// "remove".
pub fn parse(line: Str) -> List<Order> {
  claim if succeeds and result.has(:step(:next)) { says_next(line) }

  var orders = List<Order>()
  lowered = line.lower_ascii()
  for clause in lowered.split(',') {
    words = clause.words().list()
    if not words.is_empty() { orders.append(parse_clause(words[0], words[1..])) }
  }

  orders
}
