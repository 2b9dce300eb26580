import server/scenarios { run_command }
import ./main { with_game }
import ./testing/fixtures { small_site }
import ./testing/transcripts { answers_to }

test "the opening fits a terminal" {
  expect opening(Dig(small_site()), Int.min_value()).lines().all(line => line.char_count() <= 80)
}

test "the opening and \"help\" explain the lab" with scenarios {
  with_game(() => {
    game = run_command("--site 7", input: "help\n")
    lines = [
      "  date 3     Pay to date find #3.",
      "  rush 3     Pay double to have sample #3 back from the lab tomorrow.",
      "THE LAB",
      "Coins and pottery are dated at once. Hearths, grain and bones are samples: the",
      "lab dates them one at a time, in 4 days each. It takes none that would be due",
      "after day 31, when the builders are back, so don't leave them all to the end.",
    ]
    for line in lines { expect game.stdout.count("\n{line}\n") == 2 }
  })
}

test "the opening and \"help\" say that a job can name a layer" with scenarios {
  with_game(() => {
    line = `A job can name a layer: "sieve 107" sieves it wherever it's uncovered.`
    game = run_command("--site 7", input: "help\n")
    expect game.stdout.count("removes at C.\n{line}\n\nEVIDENCE\n") == 2
  })
}

test "\"?\" is short for \"help\"" with scenarios {
  with_game(() => {
    lines = answers_to(["?"], site: -5)
    expect lines[0] == "ORDERS" and lines == answers_to(["help"], site: -5)
  })
}
