// These tests run the real main on a simulated machine.
import server/scenarios { becomes_true, run_command, start_command }
import ./testing/transcripts { answers_on_day_4, answers_to, fire_at_b_is_dug, gone_home, idle }

// Inside `scene`, `run_command` plays a game. This has to be here, where `main` can be seen.
pub fn with_game(scene: fn()) { scenarios.run(main, autostart: false, scene) }

test "the game ends with its report, at \"finish\" or the end of the input" with scenarios {
  with_game(() => {
    game = run_command("--site 7", input: "draw c\n")
    expect game.exit_code == 0 and game.stderr == ""
    expect game.stdout.starts_with("DIG BEFORE THE BUILDERS\n")
    expect game.stdout.contains("Drew mosaic 126 at C.\n") and game.stdout.contains("\nScore: 3, ")
    expect game.stdout.ends_with("To dig here again, use --site 7.\n")
    expect run_command("--site 7", input: "draw c\r\nfinish\ndraw a\n") == game
  })
}

test "a new site can be dug again by its number" with scenarios {
  with_game(() => {
    game = run_command("")
    (_, some(number)) = game.stdout.trim_suffix(".\n").cut_last(' ') else panic("no number")
    expect run_command("--site {number}") == game
  })
}

test "a new site can be found again after Ctrl-C" with scenarios {
  with_game(() => {
    game = start_command("")
    game.type_text("draw a\n")
    expect becomes_true(1s, () => game.stdout().contains("2 diggers free"))
    game.signal(:int)
    expect game.wait_for_exit(1s) is not none

    seen = game.stdout()
    number = seen.cut_text("To dig here again, use --site ").1?.cut('.').0
    expect number is some(site)
      and run_command("--site {site}", input: "draw a\n").stdout.starts_with(seen)
  })
}

test "the site's number comes before the first trench and after the report, and nowhere else"
    with scenarios {
  with_game(() => {
    site = each(12, 0, -5, Int.min_value())
    line = "To dig here again, use --site {site}."
    text = run_command("--site {site}", input: "help\nlook\nfinish\n").stdout
    expect text.count(line) == 2 and text.ends_with("\n{line}\n")

    (instructions, some(rest)) = text.cut_text("\n\n{line}\n\n") else panic("it isn't set apart")
    expect instructions.ends_with("counts 3 times.") and not instructions.contains("[A]")
    expect rest.cut_text("\n\n").0.contains("[A]") and not rest.starts_with("\n")
  })
}

test "a site has to be a number" with scenarios {
  with_game(() => {
    game = run_command("--site rome")
    expect game.exit_code == 2 and game.stdout == "" and game.stderr.contains("--site")
  })
}

test "joined jobs cross a layer one job at a time" with scenarios {
  with_game(() => {
    lines = answers_to(["dsr 106 c", "notes, finds"])
    expect lines == [
      "Drew fire 106 at D, E, F.",
      "Sieved fire 106 at D: nothing.",
      "Sieved fire 106 at E: nothing.",
      "Sieved fire 106 at F: #1 pottery (£5).",
      "Removed fire 106 at D. Under it is floor 128 *pottery*.",
      "Removed fire 106 at E. Under it is pit 120 *pottery* *bones*.",
      "Removed fire 106 at F. Under it is rubbish 112.",
      "Drew mosaic 126 at C.",
      "Sieved mosaic 126 at C: nothing.",
      "Removed mosaic 126 at C. Under it is rubbish 127.",
      "Day 4 of 30. 2 diggers free, £300. Your orders?",
      "           What you drew",
      "                  ^106^^^106^^^106^^",
      "                  ^^^^^^",
      "            #126##",
      "  A     B     C     D     E     F",
      "Layer       Years AD  Not before  Not after  Pts",
      "106 fire    undated   -           -            1",
      "126 mosaic  undated   -           -            3",
      "Score so far: 4",
      "Find  From           What     Made AD",
      "  #1  fire 106 at F  pottery  £5 to date",
      "Day 4 of 30. 2 diggers free, £300. Your orders?",
    ]
  })
}

test "numbers and letters mix, and a number is looked up when its turn comes" with scenarios {
  with_game(() => {
    lines = answers_to(["r 107 c 106", "r 107, s a", "remove 128", "DRAW 107, Sieve 107"])
    expect lines == [
      "Removed fire 107 at A, undrawn. Under it is rubbish 108 *pottery*.",
      "Removed fire 107 at B, undrawn. Under it is rubbish 108 *pottery*.",
      "Removed mosaic 126 at C, undrawn. Under it is rubbish 127.",
      "Removed fire 106 at D, undrawn. Under it is floor 128 *pottery*.",
      "Removed fire 106 at E, undrawn. Under it is pit 120 *pottery* *bones*.",
      "Removed fire 106 at F, undrawn. Under it is rubbish 112.",
      "Day 3 of 30. 3 diggers free, £300. Your orders?",
      "Layer 107 isn't uncovered anywhere.",
      "The rest of the line was skipped.",
      "Day 3 of 30. 3 diggers free, £300. Your orders?",
      "Removed floor 128 at D, undrawn. Under it is fire 107.",
      "Day 3 of 30. 2 diggers free, £300. Your orders?",
      "Drew fire 107 at D.",
      "Sieved fire 107 at D: #1 grain (£50).",
      "Samples to send: #1. The next would be due on day 8.",
      "Day 4 of 30. 3 diggers free, £300. Your orders?",
    ]
  })
}

test "a layer that's uncovered nowhere costs nothing, and skips the rest" with scenarios {
  with_game(() => {
    lines = answers_to(["r 170, r a", "s 127", "dsr 999", "r a 100 b", "r 107", "r 107"])
    expect lines == [
      "Layer 170 isn't uncovered anywhere.",
      "The rest of the line was skipped.",
      "Day 1 of 30. 3 diggers free, £300. Your orders?",
      "Layer 127 isn't uncovered anywhere.",
      "Day 1 of 30. 3 diggers free, £300. Your orders?",
      "Layer 999 isn't uncovered anywhere.",
      "The rest of the line was skipped.",
      "Day 1 of 30. 3 diggers free, £300. Your orders?",
      "Removed fire 107 at A, undrawn. Under it is rubbish 108 *pottery*.",
      "Layer 100 isn't uncovered anywhere.",
      "The rest of the line was skipped.",
      "Day 1 of 30. 2 diggers free, £300. Your orders?",
      "Removed fire 107 at B, undrawn. Under it is rubbish 108 *pottery*.",
      "Day 1 of 30. 1 digger free, £300. Your orders?",
      "Layer 107 isn't uncovered anywhere.",
      "Day 1 of 30. 1 digger free, £300. Your orders?",
    ]
  })
}

test "a job on a layer passes over work that was done, and goes on to the next layer"
    with scenarios {
  with_game(() => {
    lines = answers_to(["s b, d b", "dsr 107 108", "finds"])
    expect lines == [
      "Sieved fire 107 at B: #1 pottery (£5), #2 grain (£50).",
      "Drew fire 107 at A, B.",
      "Day 1 of 30. 1 digger free, £300. Your orders?",
      "The top layer at A is already drawn.",
      "Sieved fire 107 at A: nothing.",
      "The top layer at B is already sieved.",
      "Removed fire 107 at A. Under it is rubbish 108 *pottery*.",
      "Removed fire 107 at B. Under it is rubbish 108 *pottery*.",
      "Drew rubbish 108 at A, B.",
      "Sieved rubbish 108 at A: #3 pottery (£5), #4 coin (£10).",
      "Sieved rubbish 108 at B: #5 pottery (£5).",
      "Removed rubbish 108 at A. Under it is floor 115.",
      "Removed rubbish 108 at B. Under it is floor 115.",
      "Samples to send: #2. The next would be due on day 8.",
      "Day 4 of 30. 2 diggers free, £300. Your orders?",
      "Find  From              What     Made AD",
      "  #1  fire 107 at B     pottery  £5 to date",
      "  #2  fire 107 at B     grain    £50 to date",
      "  #3  rubbish 108 at A  pottery  £5 to date",
      "  #4  rubbish 108 at A  coin     £10 to date",
      "  #5  rubbish 108 at B  pottery  £5 to date",
      "Day 4 of 30. 2 diggers free, £300. Your orders?",
    ]
  })
}

test "days end and results come in the middle of a job on a layer" with scenarios {
  with_game(() => {
    lines = answers_to(["r 106, next", "s 107, rush 2", "dr 107, next", "s 108, next"])
    expect lines == [
      "Removed fire 106 at D, undrawn. Under it is floor 128 *pottery*.",
      "Removed fire 106 at E, undrawn. Under it is pit 120 *pottery* *bones*.",
      "Removed fire 106 at F, undrawn. Under it is rubbish 112.",
      "That day has already ended.",
      "Day 2 of 30. 3 diggers free, £300. Your orders?",
      "Sieved fire 107 at A: nothing.",
      "Sieved fire 107 at B: #1 pottery (£5), #2 grain (£50).",
      "#2 grain goes to the lab for £100. It's due on day 3.",
      "Day 2 of 30. 1 digger free, £200. Your orders?",
      "Drew fire 107 at A, B.",
      "The lab reports on #2, from fire 107: charred barley, AD 955 to 1045. Score: 7.",
      "Removed fire 107 at A. Under it is rubbish 108 *pottery*.",
      "Removed fire 107 at B. Under it is rubbish 108 *pottery*.",
      "The diggers go home.",
      "Day 4 of 30. 3 diggers free, £200. Your orders?",
      "Sieved rubbish 108 at A: #3 pottery (£5), #4 coin (£10).",
      "Sieved rubbish 108 at B: #5 pottery (£5).",
      "The diggers go home.",
      "Day 5 of 30. 3 diggers free, £200. Your orders?",
    ]
  })
}

test "a layer is drawn wherever it's new, though its first spot was drawn before" with scenarios {
  with_game(() => {
    lines = answers_to(["d 107, r 106, r 128 120", "d 107", "r 107, notes"])
    expect lines == [
      "Drew fire 107 at A, B.",
      "Removed fire 106 at D, undrawn. Under it is floor 128 *pottery*.",
      "Removed fire 106 at E, undrawn. Under it is pit 120 *pottery* *bones*.",
      "Removed fire 106 at F, undrawn. Under it is rubbish 112.",
      "Removed floor 128 at D, undrawn. Under it is fire 107.",
      "Removed pit 120 at E, undrawn. Under it is fire 107.",
      "Day 3 of 30. 3 diggers free, £300. Your orders?",
      "Drew fire 107 at D, E.",
      "Day 3 of 30. 2 diggers free, £300. Your orders?",
      "Removed fire 107 at A. Under it is rubbish 108 *pottery*.",
      "Removed fire 107 at B. Under it is rubbish 108 *pottery*.",
      "Removed fire 107 at D. Under it is rubbish 121 *metal*.",
      "Removed fire 107 at E. Under it is rubbish 121.",
      "           What you drew",
      "^107^^^107^^      ^107^^^107^^",
      "^^^^^^^^^^^^",
      "  A     B     C     D     E     F",
      "Layer     Years AD  Not before  Not after  Pts",
      "107 fire  undated   -           -            1",
      "Score so far: 1",
      "Day 4 of 30. 1 digger free, £300. Your orders?",
    ]
  })
}

test "the last day can end in the middle of a job on a layer" with scenarios {
  with_game(() => {
    lines = answers_to([idle(29), "dr 106", "r 106", "s 107", "r 170"])
    expect lines
      == gone_home(29) + [
        "Day 30 of 30. 3 diggers free, £300. Your orders?",
        "Drew fire 106 at D, E, F.",
        "Removed fire 106 at D. Under it is floor 128 *pottery*.",
        "Removed fire 106 at E. Under it is pit 120 *pottery* *bones*.",
        "Your 30 days are up.",
        "You have no finds yet. Sieve a layer to look for some.",
        "The builders are back. You have £300: \"date\" coins or pottery, then \"finish\".",
        "Your 30 days are up.",
        "The builders are back. You have £300: \"date\" coins or pottery, then \"finish\".",
        "Your 30 days are up.",
        "The rest of the line was skipped.",
        "The builders are back. You have £300: \"date\" coins or pottery, then \"finish\".",
        "Layer 170 isn't uncovered anywhere.",
        "The builders are back. You have £300: \"date\" coins or pottery, then \"finish\".",
      ]
  })
}

test "a last line with no ending is carried out" with scenarios {
  with_game(() => {
    typed = "r 107 d 106\nr 107, r d 106\nnext\ns b"
    expect run_command("--site 7", input: typed) == run_command("--site 7", input: "{typed}\n")
  })
}

test "a spot may be bare bedrock from the first day, and any job there is refused" with scenarios {
  with_game(() => {
    expect answers_to(["d a, r b", "s a", "r a", "d b, r a b"], site: 50176) == [
      "There's only bedrock at A.",
      "The rest of the line was skipped.",
      "Day 1 of 30. 3 diggers free, £300. Your orders?",
      "There's only bedrock at A.",
      "Day 1 of 30. 3 diggers free, £300. Your orders?",
      "There's only bedrock at A.",
      "Day 1 of 30. 3 diggers free, £300. Your orders?",
      "Drew fire 120 at B.",
      "There's only bedrock at A.",
      "The rest of the line was skipped.",
      "Day 1 of 30. 2 diggers free, £300. Your orders?",
    ]
    expect run_command("--site 50176", input: "d b\nlook\n").stdout
      .contains("\n   bedrock     fire 120     fire 104     fire 104     fire 104    mosaic 114\n")
  })
}

test "\"finish\" in the middle of a line ends the dig there" with scenarios {
  with_game(() => {
    expect answers_to(["d a b c, finish, r a", "r b"], site: -5) == [
      "Drew rubbish 108 at A.",
      "Drew fire 120 at B, C, E.",
      "The top layer at C is already drawn.",
    ]
  })
}

test "\"quit\" ends the dig as \"finish\" does" with scenarios {
  with_game(() => {
    expect answers_to(["ds b, date 2, quit, date 1", "r b"]) == [
      "Drew fire 107 at A, B.",
      "Sieved fire 107 at B: #1 pottery (£5), #2 grain (£50).",
      "#2 grain goes to the lab for £50. It's due on day 5.",
      "The lab reports on #2, from fire 107: charred barley, AD 955 to 1045. Score: 7.",
    ]
  })
}

test "a refusal skips a \"finish\" later on its line" with scenarios {
  with_game(() => {
    expect answers_to(["date 1, finish", "d a"]) == [
      "There's no find #1.",
      "The rest of the line was skipped.",
      "Day 1 of 30. 3 diggers free, £300. Your orders?",
      "Drew fire 107 at A, B.",
      "Day 1 of 30. 2 diggers free, £300. Your orders?",
    ]
  })
}
