// These tests run the real main on a simulated machine.
import server/scenarios { run_command }

fn with_game(scene: fn()) { scenarios.run(main, autostart: false, scene) }

// What site 7 answers to some lines, without the opening, the pictures or the final report.
fn answers_to(lines: [Str]) -> List<Text> {
  game = run_command("--site 7", input: "{lines.join("\n")}\n")
  expect game.exit_code == 0 and game.stderr == ""
  (_, some(rest)) = game.stdout.cut_text("Your orders?\n") else panic("there's no prompt")
  (answers, some(_)) = rest.cut_text("\nTHE FINAL REPORT") else panic("there's no report")
  answers.split_text("\n\n")
    .filter(paragraph => not paragraph.contains("[A]"))
    .flat_map(paragraph => paragraph.lines().map(line => Text(line)))
}

test "the game ends with its report, at \"finish\" or the end of the input" with scenarios {
  with_game(() => {
    game = run_command("--site 7", input: "draw c\n")
    expect game.exit_code == 0 and game.stderr == ""
    expect game.stdout.starts_with("DIG BEFORE THE BUILDERS\n")
    expect game.stdout.contains("Drew mosaic 126 at C.\n") and game.stdout.contains("\nScore: 3, ")
    expect game.stdout.ends_with("To dig here again, use --site 7.\n")
    expect run_command("--site 7", input: "draw c\r\nfinish\ndraw a\n") == game
  })
}

test "a new site can be dug again by its number" with scenarios {
  with_game(() => {
    game = run_command("")
    (_, some(number)) = game.stdout.trim_suffix(".\n").cut_last(' ') else panic("no number")
    expect run_command("--site {number}") == game
  })
}

test "a site has to be a number" with scenarios {
  with_game(() => { expect run_command("--site rome").exit_code == 2 })
}

test "control characters aren't echoed" with scenarios {
  with_game(() => {
    expect not run_command("--site 7", input: "\u{1b}[2J\n").stdout.contains("\u{1b}")
  })
}

test "a missing comma before \"d\" destroys nothing" with scenarios {
  with_game(() => {
    doubt = `"d" there could be spot D or "draw". Split the order with a comma. Nothing was done.`
    prompt = "Day 1 of 30. 3 diggers free, £300. Your orders?"
    lines =
      answers_to(["r a d b", "S B D B, r b", "r d d d", "d a, r a d e x", "r a d x", "r a, d b"])
    expect lines[..8] == [doubt, prompt, doubt, prompt, doubt, prompt, doubt, prompt]
    expect lines[8..] == [
      "\"x\" isn't a spot. They're A to F, and a comma goes between orders. Nothing was done.",
      prompt,
      "Removed fire 107 at A, undrawn. Under it is rubbish 108 *pottery*.",
      "Drew fire 107 at B.",
      "Day 1 of 30. 1 digger free, £300. Your orders?",
    ]
  })
}

test "spot D can be first or last in a list, or between C and E" with scenarios {
  with_game(() => {
    expect answers_to(["s c d e", "r d a, r b d"]) == [
      "Sieved mosaic 126 at C: nothing.",
      "Sieved fire 106 at D: nothing.",
      "Sieved fire 106 at E: nothing.",
      "Day 2 of 30. 3 diggers free, £300. Your orders?",
      "Removed fire 106 at D, undrawn. Under it is floor 128 *pottery*.",
      "Removed fire 107 at A, undrawn. Under it is rubbish 108 *pottery*.",
      "Removed fire 107 at B, undrawn. Under it is rubbish 108 *pottery*.",
      "Removed floor 128 at D, undrawn. Under it is fire 107.",
      "Day 3 of 30. 2 diggers free, £300. Your orders?",
    ]
  })
}

test "\"f\" is a spot, and isn't short for \"finds\"" with scenarios {
  with_game(() => {
    expect answers_to(["dsr b, f", "s b f, finds"]) == [
      "\"f\" isn't an order. Try \"help\". Nothing was done.",
      "Day 1 of 30. 3 diggers free, £300. Your orders?",
      "Sieved fire 107 at B: #1 pottery (£5), #2 grain (£50).",
      "Sieved fire 106 at F: #3 pottery (£5).",
      "Find  From           What     Made AD",
      "  #1  fire 107 at B  pottery  £5 to date",
      "  #2  fire 107 at B  grain    £50 to date",
      "  #3  fire 106 at F  pottery  £5 to date",
      "Day 1 of 30. 1 digger free, £300. Your orders?",
    ]
  })
}

const fire_at_b_is_dug: List<Text> = [
  "Drew fire 107 at A, B.",
  "Sieved fire 107 at B: #1 pottery (£5), #2 grain (£50).",
  "Removed fire 107 at B. Under it is rubbish 108 *pottery*.",
]

test "\"next\" is refused after the day's last job, but not on a line of its own" with scenarios {
  with_game(() => {
    expect answers_to(["dsr b, next", "next"])
      == fire_at_b_is_dug + [
        "That day has already ended.",
        "Samples to send: #2. The next would be due on day 6.",
        "Day 2 of 30. 3 diggers free, £300. Your orders?",
        "The diggers go home.",
        "Samples to send: #2. The next would be due on day 7.",
        "Day 3 of 30. 3 diggers free, £300. Your orders?",
      ]
  })
}

test "each \"next\" is refused until somebody works, and the line goes on" with scenarios {
  with_game(() => {
    expect answers_to(["dsr b, date 2, d a, next, next, s a"])
      == fire_at_b_is_dug + [
        "#2 grain goes to the lab for £50. It's due on day 6.",
        "The top layer at A is already drawn.",
        "That day has already ended.",
        "That day has already ended.",
        "Sieved fire 107 at A: nothing.",
        "Day 2 of 30. 2 diggers free, £250. Your orders?",
        "The lab reports on #2, from fire 107: charred barley, AD 955 to 1045. Score: 7.",
      ]
    expect answers_to(["dsr b, d b, next, next"])
      == fire_at_b_is_dug + [
        "Drew rubbish 108 at B.",
        "The diggers go home.",
        "The diggers go home.",
        "Samples to send: #2. The next would be due on day 8.",
        "Day 4 of 30. 3 diggers free, £300. Your orders?",
      ]
  })
}

test "once a job has ended day 30, \"next\" is told that the time is up" with scenarios {
  with_game(() => {
    lines = answers_to(["next" + ", next".repeat(28), "dsr b, next, date 2"])
    expect lines[..29].all(line => line == "The diggers go home.")
    expect lines[29] == "Day 30 of 30. 3 diggers free, £300. Your orders?"
    expect lines[30..]
      == fire_at_b_is_dug + [
        "Your 30 days are up.",
        "The rest of the line was skipped.",
        "Find  From           What     Made AD",
        "  #1  fire 107 at B  pottery  £5 to date",
        "  #2  fire 107 at B  grain    too late",
        "The builders are back. You have £300: \"date\" any last finds, then \"finish\".",
      ]
  })
}

test "a sample that would be late skips the rest of its line" with scenarios {
  with_game(() => {
    lines = answers_to([
      "sr b" + ", sr b".repeat(12),
      "sr e" + ", sr e".repeat(7),
      "sr d" + ", sr d".repeat(15),
      "date 2 15 21 28 8 12 24, r c",
    ])
    expect lines.last_items(5) == [
      "#2 grain goes to the lab for £50. It's due on day 29.",
      "The lab can't have #15 ready in time.",
      "The rest of the line was skipped.",
      "Day 25 of 30. 1 digger free, £250. Your orders?",
      "The lab reports on #2, from fire 107: charred barley, AD 955 to 1045. Score: 6.",
    ]
  })
}
