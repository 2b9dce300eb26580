// Reads a line of orders, such as "draw a, remove 106 b, date 3".
import ./site { Spot }

pub table Job | letter: Char {
  draw        | 'd'
  sieve       | 's'
  remove      | 'r'
}

pub type Command =
  | work(Job, Spot)
  | work_on_layer(Job, number: Int)
  | date(Int)
  | rush(Int)
  | next
  | look
  | finds
  | notes
  | help
  | finish

pub type Mistake =
  | unknown_order(Text)
  | needs_spot(order: Text)
  | not_a_spot(Text)
  | spot_or_draw
  | needs_find(order: Text)
  | not_a_number(Text)
  | takes_nothing(order: Text)

table plain_command(word: Str) -> Command? {
  "next"              => :next
  "look" or "l"       => :look
  "finds"             => :finds
  "notes" or "report" => :notes
  "help" or "?"       => :help
  "finish" or "quit"  => :finish
  else                => none
}

// A job's name, or the letters of several. The letters have to be in the order d, s, r, so that a
// slip of the fingers can't remove a layer before it's recorded, or remove two.
fn jobs_named(word: Str) -> List<Job>? {
  if Job.from_name(word) is some(job) { return [job] }
  jobs = Job.all.filter(job => word.chars.has(job.letter))
  if jobs.map(job => "{job.letter}").join("") == word { jobs } else { none }
}

// A layer's number is written as three digits, from 100 to 999.
fn layer_named(word: Str) -> Int? {
  claim if result is some(number) { 100 <= number <= 999 }

  if word.size == 3 and word.parse_digits(10) is some(number) and number >= 100 { return number }
  none
}

fn is_spot_or_layer(word: Str) -> Bool {
  Spot.from_name(word) is not none or layer_named(word) is not none
}

// A "d" between two spots or layers may be a "draw" that has lost its comma, as in "r a d b" or
// "r 107 d 106". The run "c d e" is let through, so that the spots can be listed in order.
fn could_be_draw(words: [Str], at: Size) -> Bool {
  if words[at] != "d" or at == 0 or at == words.size - 1 { return false }
  (before, after) = (words[at - 1], words[at + 1])
  is_spot_or_layer(before) and is_spot_or_layer(after) and not (before == "c" and after == "e")
}

// Whether the words between two commas are accepted.
spec fn is_order(order: Str, arguments: [Str]) -> Bool {
  if plain_command(order) is not none { return arguments.is_empty() }
  if arguments.is_empty() { return false }
  if order == "date" or order == "rush" {
    return every word in arguments { word.trim_prefix("#").to_int() is not none }
  }

  jobs_named(order) is not none
    and (every word in arguments { is_spot_or_layer(word) })
    and every at in 1..arguments.size - 1 {
      if arguments[at] == "d" { arguments[at - 1] == "c" and arguments[at + 1] == "e" }
    }
}

// Words that make two orders, with a comma before the one at `gap`, don't also make one order,
// unless they read "c d e" there.
pub proof fn a_lost_comma_is_noticed(words: [Str], gap: Size) {
  require 0 < gap < words.size
  claim if is_order(words[0], words[1..gap])
      and is_order(words[gap], words[gap + 1..])
      and is_order(words[0], words[1..]) {
    words[gap - 1] == "c" and words[gap] == "d" and words.get(gap + 1) == "e"
  }
}

fn parse_order(order: Str, arguments: [Str]) -> List<Command> {
  claim succeeds == is_order(order, arguments)
  claim if succeeds { result.has(:next) == (order == "next") }

  var commands = List<Command>()
  if plain_command(order) is some(command) {
    if not arguments.is_empty() { fail Mistake.takes_nothing(order) }
    commands.push(command)
  } else if order == "date" or order == "rush" {
    if arguments.is_empty() { fail Mistake.needs_find(order) }
    for word in arguments {
      number = word.trim_prefix("#").to_int() else fail Mistake.not_a_number(word)
      commands.push(if order == "rush" { :rush(number) } else { :date(number) })
    }
  } else {
    jobs = jobs_named(order) else fail Mistake.unknown_order(order)
    if arguments.is_empty() { fail Mistake.needs_spot(order) }
    for at, word in arguments {
      if could_be_draw(arguments, at) { fail Mistake.spot_or_draw }
      if Spot.from_name(word) is some(spot) {
        for job in jobs { commands.push(:work(job, spot)) }
      } else {
        number = layer_named(word) else fail Mistake.not_a_spot(word)
        for job in jobs { commands.push(:work_on_layer(job, number)) }
      }
    }
  }

  commands
}

// Whether one of a line's orders is the word "next", in capitals or not.
pub spec fn says_next(line: Str) -> Bool {
  any clause in line.lower_ascii().split(',') { clause.words().list() == ["next"] }
}

// A mistake anywhere fails the whole line, so that a mistyped "draw" isn't followed by its
// "remove".
pub fn parse(line: Str) -> List<Command> {
  claim if succeeds and result.has(:next) { says_next(line) }

  var commands = List<Command>()
  lowered = line.lower_ascii()
  for clause in lowered.split(',') {
    words = clause.words().list()
    if not words.is_empty() { commands.append(parse_order(words[0], words[1..])) }
  }

  commands
}
