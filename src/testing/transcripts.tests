// Helpers for tests that type lines and read the answers. `say` plays on any dig. The others run
// the real program, so they go inside main.tests' `with_game`.
import server/scenarios { run_command }
import ../dig { Dig }
import ../talk

// The lines of the answer to one line.
pub fn say(edit dig: Dig, line: Str) -> List<Text> {
  talk.answer(edit dig, line).text.lines().map(each => Text(each))
}

// What a site answers to some lines, without the opening, the pictures or the final report.
pub fn answers_to(lines: [Str], site: Int = 7) -> List<Text> {
  game = run_command("--site {site}", input: "{lines.join("\n")}\n")
  expect game.exit_code == 0 and game.stderr == ""
  (_, some(rest)) = game.stdout.cut_text("Your orders?\n") else panic("there's no prompt")
  (answers, some(_)) = rest.cut_text("\nTHE FINAL REPORT") else panic("there's no report")
  answers.split_text("\n\n")
    .filter(paragraph => not paragraph.contains("[A]"))
    .flat_map(paragraph => paragraph.lines().map(line => Text(line)))
}

// The answer to "dsr b" on the first morning at site 7.
pub const fire_at_b_is_dug: List<Text> = [
  "Drew fire 107 at A, B.",
  "Sieved fire 107 at B: #1 pottery (£5), #2 grain (£50).",
  "Removed fire 107 at B. Under it is rubbish 108 *pottery*.",
]

// What site 7 answers to some lines that are typed on day 4, with three samples in hand.
pub fn answers_on_day_4(lines: [Str]) -> List<Text> {
  answers = answers_to(["dsr b", "r d, r d, s d", "r e, ds e", lines.join("\n")])
  start = fire_at_b_is_dug + [
    "Samples to send: #2. The next would be due on day 6.",
    "Day 2 of 30. 3 diggers free, £300. Your orders?",
    "Removed fire 106 at D, undrawn. Under it is floor 128 *pottery*.",
    "Removed floor 128 at D, undrawn. Under it is fire 107.",
    "Sieved fire 107 at D: #3 grain (£50).",
    "Samples to send: #2, #3. The next would be due on day 7.",
    "Day 3 of 30. 3 diggers free, £300. Your orders?",
    "Removed fire 106 at E, undrawn. Under it is pit 120 *pottery* *bones*.",
    "Drew pit 120 at E.",
    "Sieved pit 120 at E: #4 pottery (£5), #5 bones (£50).",
    "Samples to send: #2, #3, #5. The next would be due on day 8.",
    "Day 4 of 30. 3 diggers free, £300. Your orders?",
  ]
  expect answers[..start.size] == start
  copy answers[start.size..]
}

// A line that lets some days go by.
pub fn idle(days: Size) -> Text { List.filled(days, "next").join(", ") }

// The answer to `idle`.
pub fn gone_home(days: Size) -> List<Text> { List.filled(days, "The diggers go home.") }
