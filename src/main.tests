// These tests run the real main on a simulated machine.
import server/scenarios { becomes_true, run_command, start_command }
import ./testing/transcripts { answers_on_day_4, answers_to, fire_at_b_is_dug, gone_home, idle }

// Inside `scene`, `run_command` plays a game. This has to be here, where `main` can be seen.
pub fn with_game(scene: fn()) { scenarios.run(main, autostart: false, scene) }

test "the game ends with its report, at \"finish\" or the end of the input" with scenarios {
  with_game(() => {
    game = run_command("--site 7", input: "draw c\n")
    expect game.exit_code == 0 and game.stderr == ""
    expect game.stdout.starts_with("DIG BEFORE THE BUILDERS\n")
    expect game.stdout.contains("Drew mosaic 126 at C.\n") and game.stdout.contains("\nScore: 3, ")
    expect game.stdout.ends_with("To dig here again, use --site 7.\n")
    expect run_command("--site 7", input: "draw c\r\nfinish\ndraw a\n") == game
  })
}

test "a new site can be dug again by its number" with scenarios {
  with_game(() => {
    game = run_command("")
    (_, some(number)) = game.stdout.trim_suffix(".\n").cut_last(' ') else panic("no number")
    expect run_command("--site {number}") == game
  })
}

test "a new site can be found again after Ctrl-C" with scenarios {
  with_game(() => {
    game = start_command("")
    game.type_text("draw a\n")
    expect becomes_true(1s, () => game.stdout().contains("2 diggers free"))
    game.signal(:int)
    expect game.wait_for_exit(1s) is not none

    seen = game.stdout()
    number = seen.cut_text("To dig here again, use --site ").1?.cut('.').0
    expect number is some(site)
      and run_command("--site {site}", input: "draw a\n").stdout.starts_with(seen)
  })
}

test "the site's number comes before the first trench and after the report, and nowhere else"
    with scenarios {
  with_game(() => {
    site = each(12, 0, -5, Int.min_value())
    line = "To dig here again, use --site {site}."
    text = run_command("--site {site}", input: "help\nlook\nfinish\n").stdout
    expect text.count(line) == 2 and text.ends_with("\n{line}\n")

    (instructions, some(rest)) = text.cut_text("\n\n{line}\n\n") else panic("it isn't set apart")
    expect instructions.ends_with("counts 3 times.") and not instructions.contains("[A]")
    expect rest.cut_text("\n\n").0.contains("[A]") and not rest.starts_with("\n")
  })
}

test "a site has to be a number" with scenarios {
  with_game(() => {
    game = run_command("--site rome")
    expect game.exit_code == 2 and game.stdout == "" and game.stderr.contains("--site")
  })
}

test "a sample that would be late skips the rest of its line" with scenarios {
  with_game(() => {
    lines = answers_to([
      "sr b" + ", sr b".repeat(12),
      "sr e" + ", sr e".repeat(7),
      "sr d" + ", sr d".repeat(15),
      "date 2 15 21 28 8 12 24, r c",
    ])
    expect lines.last_items(5) == [
      "#2 grain goes to the lab for £50. It's due on day 29.",
      "The lab can't have #15 ready in time.",
      "The rest of the line was skipped.",
      "Day 25 of 30. 1 digger free, £250. Your orders?",
      "The lab reports on #2, from fire 107: charred barley, AD 955 to 1045. Score: 6.",
    ]
  })
}

test "a sample counts for nothing until its result comes, in the middle of a line" with scenarios {
  with_game(() => {
    lines = answers_to([
      "dsr b, date 2",
      "notes, finds",
      "date 2, rush 2, date 1",
      "next, next, next",
      "notes",
      "dsr b, next, s b",
      "date 2, finds",
    ])
    expect lines
      == fire_at_b_is_dug + [
        "#2 grain goes to the lab for £50. It's due on day 6.",
        "Day 2 of 30. 3 diggers free, £250. Your orders?",
        "           What you drew",
        "^107^^^107^^",
        "^^^^^^^^^^^^",
        "  A     B     C     D     E     F",
        "Layer     Years AD  Not before  Not after  Pts",
        "107 fire  undated   -           -            1",
        "Score so far: 1",
        "Find  From           What     Made AD",
        "  #1  fire 107 at B  pottery  £5 to date",
        "  #2  fire 107 at B  grain    due on day 6",
        "Day 2 of 30. 3 diggers free, £250. Your orders?",
        "Find #2 is already at the lab.",
        "Find #2 is already at the lab.",
        "#1, from fire 107: Stamford pitcher, AD 850 to 1150. Score: 1.",
        "Day 2 of 30. 3 diggers free, £245. Your orders?",
        "The diggers go home.",
        "The diggers go home.",
        "The diggers go home.",
        "Day 5 of 30. 3 diggers free, £245. Your orders?",
        "           What you drew",
        "^107^^^107^^",
        "^^^^^^^^^^^^",
        "  A     B     C     D     E     F",
        "Layer     Years AD      Not before           Not after  Pts",
        "107 fire  850 or later  #1 Stamford pitcher  -            1",
        "Score so far: 1",
        "Day 5 of 30. 3 diggers free, £245. Your orders?",
        "Drew rubbish 108 at B.",
        "Sieved rubbish 108 at B: #3 pottery (£5).",
        "Removed rubbish 108 at B. Under it is floor 115.",
        "The lab reports on #2, from fire 107: charred barley, AD 955 to 1045. Score: 8.",
        "That day has already ended.",
        "Sieved floor 115 at B: nothing.",
        "Day 6 of 30. 2 diggers free, £245. Your orders?",
        "Find #2 is already dated.",
        "Find  From              What              Made AD",
        "  #1  fire 107 at B     Stamford pitcher  850 to 1150",
        "  #2  fire 107 at B     charred barley    955 to 1045",
        "  #3  rubbish 108 at B  pottery           £5 to date",
        "Day 6 of 30. 2 diggers free, £245. Your orders?",
      ]
  })
}

test "\"finish\" brings the outstanding results by due day" with scenarios {
  with_game(() => {
    lines = answers_on_day_4(["date 5 2", "rush 3, finds", "finish"])
    expect lines == [
      "#5 bones goes to the lab for £50. It's due on day 8.",
      "#2 grain goes to the lab for £50. It's due on day 12.",
      "Day 4 of 30. 3 diggers free, £200. Your orders?",
      "#3 grain goes to the lab for £100. It's due on day 5.",
      "Find  From           What     Made AD",
      "  #1  fire 107 at B  pottery  £5 to date",
      "  #2  fire 107 at B  grain    due on day 12",
      "  #3  fire 107 at D  grain    due on day 5",
      "  #4  pit 120 at E   pottery  £5 to date",
      "  #5  pit 120 at E   bones    due on day 8",
      "Day 4 of 30. 3 diggers free, £100. Your orders?",
      "The lab reports on #3, from fire 107: charred beans, AD 962 to 1032. Score: 8.",
      "The lab reports on #5, from pit 120: buried pony, AD 1367 to 1447. Score: 14.",
      "The lab reports on #2, from fire 107: charred barley, AD 955 to 1045. Score: 14.",
    ]
  })
}

test "the results of one day come as sent, and the end of the input brings the rest"
    with scenarios {
  with_game(() => {
    lines =
      answers_on_day_4(["date 5", "next, next, next", "rush 2", "next", "next, next", "date 3"])
    expect lines == [
      "#5 bones goes to the lab for £50. It's due on day 8.",
      "Day 4 of 30. 3 diggers free, £250. Your orders?",
      "The diggers go home.",
      "The diggers go home.",
      "The diggers go home.",
      "Samples to send: #2, #3. The next would be due on day 12.",
      "Day 7 of 30. 3 diggers free, £250. Your orders?",
      "#2 grain goes to the lab for £100. It's due on day 8.",
      "Day 7 of 30. 3 diggers free, £150. Your orders?",
      "The diggers go home.",
      "The lab reports on #5, from pit 120: buried pony, AD 1367 to 1447. Score: 8.",
      "The lab reports on #2, from fire 107: charred barley, AD 955 to 1045. Score: 14.",
      "Samples to send: #3. The next would be due on day 12.",
      "Day 8 of 30. 3 diggers free, £150. Your orders?",
      "The diggers go home.",
      "The diggers go home.",
      "Samples to send: #3. The next would be due on day 14.",
      "Day 10 of 30. 3 diggers free, £150. Your orders?",
      "#3 grain goes to the lab for £50. It's due on day 14.",
      "Day 10 of 30. 3 diggers free, £100. Your orders?",
      "The lab reports on #3, from fire 107: charred beans, AD 962 to 1032. Score: 14.",
    ]
  })
}

test "\"rush\" takes numbers as \"date\" does, but only those of samples" with scenarios {
  with_game(() => {
    lines = answers_to([
      "ds b",
      "rush",
      "rush 2 r b",
      "rush 9, r b",
      "rush 1, r b",
      "date 1, rush 1 #2, r b",
    ])
    expect lines == [
      "Drew fire 107 at A, B.",
      "Sieved fire 107 at B: #1 pottery (£5), #2 grain (£50).",
      "Day 1 of 30. 1 digger free, £300. Your orders?",
      "Say which find, as in \"rush 1\". Nothing was done.",
      "Day 1 of 30. 1 digger free, £300. Your orders?",
      "\"r\" isn't the number of a find. Nothing was done.",
      "Day 1 of 30. 1 digger free, £300. Your orders?",
      "There's no find #9.",
      "The rest of the line was skipped.",
      "Day 1 of 30. 1 digger free, £300. Your orders?",
      "Only a sample can be rushed.",
      "The rest of the line was skipped.",
      "Day 1 of 30. 1 digger free, £300. Your orders?",
      "#1, from fire 107: Stamford pitcher, AD 850 to 1150. Score: 1.",
      "Find #1 is already dated.",
      "#2 grain goes to the lab for £100. It's due on day 2.",
      "Removed fire 107 at B. Under it is rubbish 108 *pottery*.",
      "The lab reports on #2, from fire 107: charred barley, AD 955 to 1045. Score: 7.",
      "Day 2 of 30. 3 diggers free, £195. Your orders?",
    ]
  })
}

test "the lab takes nothing that would be due after day 31" with scenarios {
  with_game(() => {
    lines = answers_on_day_4([
      idle(23),
      "date 2 3, r a",
      "finds",
      "next, next, next",
      "rush 5",
      "dsr b",
      "date 3",
      "rush 3",
      "date 4",
    ])
    expect lines
      == gone_home(23) + [
        "Samples to send: #2, #3, #5. The next would be due on day 31.",
        "Day 27 of 30. 3 diggers free, £300. Your orders?",
        "#2 grain goes to the lab for £50. It's due on day 31.",
        "The lab can't have #3 ready in time.",
        "The rest of the line was skipped.",
        "Day 27 of 30. 3 diggers free, £250. Your orders?",
        "Find  From           What     Made AD",
        "  #1  fire 107 at B  pottery  £5 to date",
        "  #2  fire 107 at B  grain    due on day 31",
        "  #3  fire 107 at D  grain    £100 to rush",
        "  #4  pit 120 at E   pottery  £5 to date",
        "  #5  pit 120 at E   bones    £100 to rush",
        "Day 27 of 30. 3 diggers free, £250. Your orders?",
        "The diggers go home.",
        "The diggers go home.",
        "The diggers go home.",
        "Samples to send: #3, #5. Only \"rush\" is in time.",
        "Day 30 of 30. 3 diggers free, £250. Your orders?",
        "#5 bones goes to the lab for £100. It's due on day 31.",
        "Day 30 of 30. 3 diggers free, £150. Your orders?",
        "Drew rubbish 108 at B.",
        "Sieved rubbish 108 at B: #6 pottery (£5).",
        "Removed rubbish 108 at B. Under it is floor 115.",
        "The lab reports on #2, from fire 107: charred barley, AD 955 to 1045. Score: 9.",
        "The lab reports on #5, from pit 120: buried pony, AD 1367 to 1447. Score: 15.",
        "Find  From              What            Made AD",
        "  #1  fire 107 at B     pottery         £5 to date",
        "  #2  fire 107 at B     charred barley  955 to 1045",
        "  #3  fire 107 at D     grain           too late",
        "  #4  pit 120 at E      pottery         £5 to date",
        "  #5  pit 120 at E      buried pony     1367 to 1447",
        "  #6  rubbish 108 at B  pottery         £5 to date",
        "The builders are back. You have £150: \"date\" coins or pottery, then \"finish\".",
        "The lab can't have #3 ready in time.",
        "The builders are back. You have £150: \"date\" coins or pottery, then \"finish\".",
        "The lab can't have #3 ready in time.",
        "The builders are back. You have £150: \"date\" coins or pottery, then \"finish\".",
        "#4, from pit 120: Tudor Green cup, AD 1380 to 1550. Score: 15.",
        "The builders are back. You have £145: \"date\" coins or pottery, then \"finish\".",
      ]
  })
}

test "a job that ends day 30 makes a \"rush\" on its line too late" with scenarios {
  with_game(() => {
    lines = answers_to(["dsr b", idle(26), "date 2", "next, next", "ds b", "r b, rush 2, date 1"])
    expect lines
      == fire_at_b_is_dug
        + [
          "Samples to send: #2. The next would be due on day 6.",
          "Day 2 of 30. 3 diggers free, £300. Your orders?",
        ]
        + gone_home(26)
        + [
          "Samples to send: #2. Only \"rush\" is in time.",
          "Day 28 of 30. 3 diggers free, £300. Your orders?",
          "The lab can't have #2 ready in time.",
          "Day 28 of 30. 3 diggers free, £300. Your orders?",
          "The diggers go home.",
          "The diggers go home.",
          "Samples to send: #2. Only \"rush\" is in time.",
          "Day 30 of 30. 3 diggers free, £300. Your orders?",
          "Drew rubbish 108 at B.",
          "Sieved rubbish 108 at B: #3 pottery (£5).",
          "Day 30 of 30. 1 digger free, £300. Your orders?",
          "Removed rubbish 108 at B. Under it is floor 115.",
          "The lab can't have #2 ready in time.",
          "The rest of the line was skipped.",
          "Find  From              What     Made AD",
          "  #1  fire 107 at B     pottery  £5 to date",
          "  #2  fire 107 at B     grain    too late",
          "  #3  rubbish 108 at B  pottery  £5 to date",
          "The builders are back. You have £300: \"date\" coins or pottery, then \"finish\".",
        ]
  })
}

test "the reminder goes by the money that's left, and the list of finds doesn't" with scenarios {
  with_game(() => {
    lines = answers_on_day_4([
      "rush 2 3, date 1",
      "rush 5, r a",
      idle(23),
      "next",
      "date 5",
      "r b, r b, r b, r b, r b, r b, s b",
      "rush 6, date 5",
      "finds",
    ])
    expect lines
      == [
        "#2 grain goes to the lab for £100. It's due on day 5.",
        "#3 grain goes to the lab for £100. It's due on day 5.",
        "#1, from fire 107: Stamford pitcher, AD 850 to 1150. Score: 2.",
        "Day 4 of 30. 3 diggers free, £95. Your orders?",
        "The lab wants £100, and you don't have it.",
        "The rest of the line was skipped.",
        "Day 4 of 30. 3 diggers free, £95. Your orders?",
        "The diggers go home.",
        "The lab reports on #2, from fire 107: charred barley, AD 955 to 1045. Score: 8.",
        "The lab reports on #3, from fire 107: charred beans, AD 962 to 1032. Score: 8.",
      ]
        + gone_home(22)
        + [
          "Samples to send: #5. The next would be due on day 31.",
          "Day 27 of 30. 3 diggers free, £95. Your orders?",
          "The diggers go home.",
          "Day 28 of 30. 3 diggers free, £95. Your orders?",
          "The lab can't have #5 ready in time.",
          "Day 28 of 30. 3 diggers free, £95. Your orders?",
          "Removed rubbish 108 at B, undrawn. Under it is floor 115.",
          "Removed floor 115 at B, undrawn. Under it is rubbish 117 *pottery*.",
          "Removed rubbish 117 at B, undrawn. Under it is rubbish 114 *pottery*.",
          "Removed rubbish 114 at B, undrawn. Under it is floor 129.",
          "Removed floor 129 at B, undrawn. Under it is fire 103 *pottery*.",
          "Removed fire 103 at B, undrawn. Under it is floor 102 *hearth*.",
          "Sieved floor 102 at B: #6 hearth (£80 to rush).",
          "Samples to send: #6. Only \"rush\" is in time.",
          "Day 30 of 30. 2 diggers free, £95. Your orders?",
          "#6 hearth goes to the lab for £80. It's due on day 31.",
          "The lab can't have #5 ready in time.",
          "Day 30 of 30. 2 diggers free, £15. Your orders?",
          "Find  From            What              Made AD",
          "  #1  fire 107 at B   Stamford pitcher  850 to 1150",
          "  #2  fire 107 at B   charred barley    955 to 1045",
          "  #3  fire 107 at D   charred beans     962 to 1032",
          "  #4  pit 120 at E    pottery           £5 to date",
          "  #5  pit 120 at E    bones             £100 to rush",
          "  #6  floor 102 at B  hearth            due on day 31",
          "Day 30 of 30. 2 diggers free, £15. Your orders?",
          "The lab reports on #6, from floor 102: baked hearth, AD 229 to 289. Score: 14.",
        ]
  })
}

test "any number of samples can be rushed, and each result shows its own score" with scenarios {
  with_game(() => {
    lines =
      answers_on_day_4(["r b, r b, r b, r b, r b, r b, s b", "rush 6 3 2, date 1 5 4, r c", "next"])
    expect lines == [
      "Removed rubbish 108 at B, undrawn. Under it is floor 115.",
      "Removed floor 115 at B, undrawn. Under it is rubbish 117 *pottery*.",
      "Removed rubbish 117 at B, undrawn. Under it is rubbish 114 *pottery*.",
      "Removed rubbish 114 at B, undrawn. Under it is floor 129.",
      "Removed floor 129 at B, undrawn. Under it is fire 103 *pottery*.",
      "Removed fire 103 at B, undrawn. Under it is floor 102 *hearth*.",
      "Sieved floor 102 at B: #6 hearth (£40).",
      "Samples to send: #2, #3, #5, #6. The next would be due on day 10.",
      "Day 6 of 30. 2 diggers free, £300. Your orders?",
      "#6 hearth goes to the lab for £80. It's due on day 7.",
      "#3 grain goes to the lab for £100. It's due on day 7.",
      "#2 grain goes to the lab for £100. It's due on day 7.",
      "#1, from fire 107: Stamford pitcher, AD 850 to 1150. Score: 2.",
      "The lab wants £50, and you don't have it.",
      "The rest of the line was skipped.",
      "Day 6 of 30. 2 diggers free, £15. Your orders?",
      "The diggers go home.",
      "The lab reports on #6, from floor 102: baked hearth, AD 229 to 289. Score: 8.",
      "The lab reports on #3, from fire 107: charred beans, AD 962 to 1032. Score: 14.",
      "The lab reports on #2, from fire 107: charred barley, AD 955 to 1045. Score: 14.",
      "Day 7 of 30. 3 diggers free, £15. Your orders?",
    ]
  })
}

test "joined jobs cross a layer one job at a time" with scenarios {
  with_game(() => {
    lines = answers_to(["dsr 106 c", "notes, finds"])
    expect lines == [
      "Drew fire 106 at D, E, F.",
      "Sieved fire 106 at D: nothing.",
      "Sieved fire 106 at E: nothing.",
      "Sieved fire 106 at F: #1 pottery (£5).",
      "Removed fire 106 at D. Under it is floor 128 *pottery*.",
      "Removed fire 106 at E. Under it is pit 120 *pottery* *bones*.",
      "Removed fire 106 at F. Under it is rubbish 112.",
      "Drew mosaic 126 at C.",
      "Sieved mosaic 126 at C: nothing.",
      "Removed mosaic 126 at C. Under it is rubbish 127.",
      "Day 4 of 30. 2 diggers free, £300. Your orders?",
      "           What you drew",
      "                  ^106^^^106^^^106^^",
      "                  ^^^^^^",
      "            #126##",
      "  A     B     C     D     E     F",
      "Layer       Years AD  Not before  Not after  Pts",
      "106 fire    undated   -           -            1",
      "126 mosaic  undated   -           -            3",
      "Score so far: 4",
      "Find  From           What     Made AD",
      "  #1  fire 106 at F  pottery  £5 to date",
      "Day 4 of 30. 2 diggers free, £300. Your orders?",
    ]
  })
}

test "numbers and letters mix, and a number is looked up when its turn comes" with scenarios {
  with_game(() => {
    lines = answers_to(["r 107 c 106", "r 107, s a", "remove 128", "DRAW 107, Sieve 107"])
    expect lines == [
      "Removed fire 107 at A, undrawn. Under it is rubbish 108 *pottery*.",
      "Removed fire 107 at B, undrawn. Under it is rubbish 108 *pottery*.",
      "Removed mosaic 126 at C, undrawn. Under it is rubbish 127.",
      "Removed fire 106 at D, undrawn. Under it is floor 128 *pottery*.",
      "Removed fire 106 at E, undrawn. Under it is pit 120 *pottery* *bones*.",
      "Removed fire 106 at F, undrawn. Under it is rubbish 112.",
      "Day 3 of 30. 3 diggers free, £300. Your orders?",
      "Layer 107 isn't uncovered anywhere.",
      "The rest of the line was skipped.",
      "Day 3 of 30. 3 diggers free, £300. Your orders?",
      "Removed floor 128 at D, undrawn. Under it is fire 107.",
      "Day 3 of 30. 2 diggers free, £300. Your orders?",
      "Drew fire 107 at D.",
      "Sieved fire 107 at D: #1 grain (£50).",
      "Samples to send: #1. The next would be due on day 8.",
      "Day 4 of 30. 3 diggers free, £300. Your orders?",
    ]
  })
}

test "a layer that's uncovered nowhere costs nothing, and skips the rest" with scenarios {
  with_game(() => {
    lines = answers_to(["r 170, r a", "s 127", "dsr 999", "r a 100 b", "r 107", "r 107"])
    expect lines == [
      "Layer 170 isn't uncovered anywhere.",
      "The rest of the line was skipped.",
      "Day 1 of 30. 3 diggers free, £300. Your orders?",
      "Layer 127 isn't uncovered anywhere.",
      "Day 1 of 30. 3 diggers free, £300. Your orders?",
      "Layer 999 isn't uncovered anywhere.",
      "The rest of the line was skipped.",
      "Day 1 of 30. 3 diggers free, £300. Your orders?",
      "Removed fire 107 at A, undrawn. Under it is rubbish 108 *pottery*.",
      "Layer 100 isn't uncovered anywhere.",
      "The rest of the line was skipped.",
      "Day 1 of 30. 2 diggers free, £300. Your orders?",
      "Removed fire 107 at B, undrawn. Under it is rubbish 108 *pottery*.",
      "Day 1 of 30. 1 digger free, £300. Your orders?",
      "Layer 107 isn't uncovered anywhere.",
      "Day 1 of 30. 1 digger free, £300. Your orders?",
    ]
  })
}

test "a job on a layer passes over work that was done, and goes on to the next layer"
    with scenarios {
  with_game(() => {
    lines = answers_to(["s b, d b", "dsr 107 108", "finds"])
    expect lines == [
      "Sieved fire 107 at B: #1 pottery (£5), #2 grain (£50).",
      "Drew fire 107 at A, B.",
      "Day 1 of 30. 1 digger free, £300. Your orders?",
      "The top layer at A is already drawn.",
      "Sieved fire 107 at A: nothing.",
      "The top layer at B is already sieved.",
      "Removed fire 107 at A. Under it is rubbish 108 *pottery*.",
      "Removed fire 107 at B. Under it is rubbish 108 *pottery*.",
      "Drew rubbish 108 at A, B.",
      "Sieved rubbish 108 at A: #3 pottery (£5), #4 coin (£10).",
      "Sieved rubbish 108 at B: #5 pottery (£5).",
      "Removed rubbish 108 at A. Under it is floor 115.",
      "Removed rubbish 108 at B. Under it is floor 115.",
      "Samples to send: #2. The next would be due on day 8.",
      "Day 4 of 30. 2 diggers free, £300. Your orders?",
      "Find  From              What     Made AD",
      "  #1  fire 107 at B     pottery  £5 to date",
      "  #2  fire 107 at B     grain    £50 to date",
      "  #3  rubbish 108 at A  pottery  £5 to date",
      "  #4  rubbish 108 at A  coin     £10 to date",
      "  #5  rubbish 108 at B  pottery  £5 to date",
      "Day 4 of 30. 2 diggers free, £300. Your orders?",
    ]
  })
}

test "days end and results come in the middle of a job on a layer" with scenarios {
  with_game(() => {
    lines = answers_to(["r 106, next", "s 107, rush 2", "dr 107, next", "s 108, next"])
    expect lines == [
      "Removed fire 106 at D, undrawn. Under it is floor 128 *pottery*.",
      "Removed fire 106 at E, undrawn. Under it is pit 120 *pottery* *bones*.",
      "Removed fire 106 at F, undrawn. Under it is rubbish 112.",
      "That day has already ended.",
      "Day 2 of 30. 3 diggers free, £300. Your orders?",
      "Sieved fire 107 at A: nothing.",
      "Sieved fire 107 at B: #1 pottery (£5), #2 grain (£50).",
      "#2 grain goes to the lab for £100. It's due on day 3.",
      "Day 2 of 30. 1 digger free, £200. Your orders?",
      "Drew fire 107 at A, B.",
      "The lab reports on #2, from fire 107: charred barley, AD 955 to 1045. Score: 7.",
      "Removed fire 107 at A. Under it is rubbish 108 *pottery*.",
      "Removed fire 107 at B. Under it is rubbish 108 *pottery*.",
      "The diggers go home.",
      "Day 4 of 30. 3 diggers free, £200. Your orders?",
      "Sieved rubbish 108 at A: #3 pottery (£5), #4 coin (£10).",
      "Sieved rubbish 108 at B: #5 pottery (£5).",
      "The diggers go home.",
      "Day 5 of 30. 3 diggers free, £200. Your orders?",
    ]
  })
}

test "a layer is drawn wherever it's new, though its first spot was drawn before" with scenarios {
  with_game(() => {
    lines = answers_to(["d 107, r 106, r 128 120", "d 107", "r 107, notes"])
    expect lines == [
      "Drew fire 107 at A, B.",
      "Removed fire 106 at D, undrawn. Under it is floor 128 *pottery*.",
      "Removed fire 106 at E, undrawn. Under it is pit 120 *pottery* *bones*.",
      "Removed fire 106 at F, undrawn. Under it is rubbish 112.",
      "Removed floor 128 at D, undrawn. Under it is fire 107.",
      "Removed pit 120 at E, undrawn. Under it is fire 107.",
      "Day 3 of 30. 3 diggers free, £300. Your orders?",
      "Drew fire 107 at D, E.",
      "Day 3 of 30. 2 diggers free, £300. Your orders?",
      "Removed fire 107 at A. Under it is rubbish 108 *pottery*.",
      "Removed fire 107 at B. Under it is rubbish 108 *pottery*.",
      "Removed fire 107 at D. Under it is rubbish 121 *metal*.",
      "Removed fire 107 at E. Under it is rubbish 121.",
      "           What you drew",
      "^107^^^107^^      ^107^^^107^^",
      "^^^^^^^^^^^^",
      "  A     B     C     D     E     F",
      "Layer     Years AD  Not before  Not after  Pts",
      "107 fire  undated   -           -            1",
      "Score so far: 1",
      "Day 4 of 30. 1 digger free, £300. Your orders?",
    ]
  })
}

test "the last day can end in the middle of a job on a layer" with scenarios {
  with_game(() => {
    lines = answers_to([idle(29), "dr 106", "r 106", "s 107", "r 170"])
    expect lines
      == gone_home(29) + [
        "Day 30 of 30. 3 diggers free, £300. Your orders?",
        "Drew fire 106 at D, E, F.",
        "Removed fire 106 at D. Under it is floor 128 *pottery*.",
        "Removed fire 106 at E. Under it is pit 120 *pottery* *bones*.",
        "Your 30 days are up.",
        "You have no finds yet. Sieve a layer to look for some.",
        "The builders are back. You have £300: \"date\" coins or pottery, then \"finish\".",
        "Your 30 days are up.",
        "The builders are back. You have £300: \"date\" coins or pottery, then \"finish\".",
        "Your 30 days are up.",
        "The rest of the line was skipped.",
        "The builders are back. You have £300: \"date\" coins or pottery, then \"finish\".",
        "Layer 170 isn't uncovered anywhere.",
        "The builders are back. You have £300: \"date\" coins or pottery, then \"finish\".",
      ]
  })
}

test "a sieve that ends day 27 prices its sample for day 28" with scenarios {
  with_game(() => {
    lines = answers_to([idle(26), "s b", "r e, s e", "finds", "date 4", "rush 4"])
    expect lines
      == gone_home(26) + [
        "Day 27 of 30. 3 diggers free, £300. Your orders?",
        "Sieved fire 107 at B: #1 pottery (£5), #2 grain (£50).",
        "Day 27 of 30. 2 diggers free, £300. Your orders?",
        "Removed fire 106 at E, undrawn. Under it is pit 120 *pottery* *bones*.",
        "Sieved pit 120 at E: #3 pottery (£5), #4 bones (£100 to rush).",
        "Samples to send: #2, #4. Only \"rush\" is in time.",
        "Day 28 of 30. 3 diggers free, £300. Your orders?",
        "Find  From           What     Made AD",
        "  #1  fire 107 at B  pottery  £5 to date",
        "  #2  fire 107 at B  grain    £100 to rush",
        "  #3  pit 120 at E   pottery  £5 to date",
        "  #4  pit 120 at E   bones    £100 to rush",
        "Day 28 of 30. 3 diggers free, £300. Your orders?",
        "The lab can't have #4 ready in time.",
        "Day 28 of 30. 3 diggers free, £300. Your orders?",
        "#4 bones goes to the lab for £100. It's due on day 29.",
        "Day 28 of 30. 3 diggers free, £200. Your orders?",
        "The lab reports on #4, from pit 120: buried pony, AD 1367 to 1447. Score: 6.",
      ]
  })
}

test "so does the last spot of a job on a layer" with scenarios {
  with_game(() => {
    expect answers_to([idle(26), "d c, s 107", "finds"])
      == gone_home(26) + [
        "Day 27 of 30. 3 diggers free, £300. Your orders?",
        "Drew mosaic 126 at C.",
        "Sieved fire 107 at A: nothing.",
        "Sieved fire 107 at B: #1 pottery (£5), #2 grain (£100 to rush).",
        "Samples to send: #2. Only \"rush\" is in time.",
        "Day 28 of 30. 3 diggers free, £300. Your orders?",
        "Find  From           What     Made AD",
        "  #1  fire 107 at B  pottery  £5 to date",
        "  #2  fire 107 at B  grain    £100 to rush",
        "Day 28 of 30. 3 diggers free, £300. Your orders?",
      ]
  })
}

test "a queue at the lab brings on the price of \"rush\" days sooner" with scenarios {
  with_game(() => {
    expect answers_to([idle(23), "s b, date 2", "r e, s e", "finds"])
      == gone_home(23) + [
        "Day 24 of 30. 3 diggers free, £300. Your orders?",
        "Sieved fire 107 at B: #1 pottery (£5), #2 grain (£50).",
        "#2 grain goes to the lab for £50. It's due on day 28.",
        "Day 24 of 30. 2 diggers free, £250. Your orders?",
        "Removed fire 106 at E, undrawn. Under it is pit 120 *pottery* *bones*.",
        "Sieved pit 120 at E: #3 pottery (£5), #4 bones (£100 to rush).",
        "Samples to send: #4. Only \"rush\" is in time.",
        "Day 25 of 30. 3 diggers free, £250. Your orders?",
        "Find  From           What     Made AD",
        "  #1  fire 107 at B  pottery  £5 to date",
        "  #2  fire 107 at B  grain    due on day 28",
        "  #3  pit 120 at E   pottery  £5 to date",
        "  #4  pit 120 at E   bones    £100 to rush",
        "Day 25 of 30. 3 diggers free, £250. Your orders?",
        "The lab reports on #2, from fire 107: charred barley, AD 955 to 1045. Score: 6.",
      ]
  })
}

test "once day 30 has ended, only coins and pottery are offered a date" with scenarios {
  with_game(() => {
    expect answers_to([idle(29), "s b", "r e, s e", "date 2", "rush 4", "date 1"])
      == gone_home(29) + [
        "Day 30 of 30. 3 diggers free, £300. Your orders?",
        "Sieved fire 107 at B: #1 pottery (£5), #2 grain (£100 to rush).",
        "Day 30 of 30. 2 diggers free, £300. Your orders?",
        "Removed fire 106 at E, undrawn. Under it is pit 120 *pottery* *bones*.",
        "Sieved pit 120 at E: #3 pottery (£5), #4 bones (too late).",
        "Find  From           What     Made AD",
        "  #1  fire 107 at B  pottery  £5 to date",
        "  #2  fire 107 at B  grain    too late",
        "  #3  pit 120 at E   pottery  £5 to date",
        "  #4  pit 120 at E   bones    too late",
        "The builders are back. You have £300: \"date\" coins or pottery, then \"finish\".",
        "The lab can't have #2 ready in time.",
        "The builders are back. You have £300: \"date\" coins or pottery, then \"finish\".",
        "The lab can't have #4 ready in time.",
        "The builders are back. You have £300: \"date\" coins or pottery, then \"finish\".",
        "#1, from fire 107: Stamford pitcher, AD 850 to 1150. Score: 0.",
        "The builders are back. You have £295: \"date\" coins or pottery, then \"finish\".",
      ]
  })
}

test "a sieve shows the price of \"rush\" even when the money is gone" with scenarios {
  with_game(() => {
    spending = ["s b, r e, s e", "rush 2 4", "r d, r d, s d", "rush 5", "r d, r d, r d"]
    expect answers_to([spending.join("\n"), idle(24), "s d", "rush 6"]).last_items(5) == [
      "Day 28 of 30. 3 diggers free, £0. Your orders?",
      "Sieved floor 115 at D: #6 hearth (£80 to rush).",
      "Day 28 of 30. 2 diggers free, £0. Your orders?",
      "The lab wants £80, and you don't have it.",
      "Day 28 of 30. 2 diggers free, £0. Your orders?",
    ]
  })
}

test "a last line with no ending is carried out" with scenarios {
  with_game(() => {
    typed = "r 107 d 106\nr 107, r d 106\nnext\ns b"
    expect run_command("--site 7", input: typed) == run_command("--site 7", input: "{typed}\n")
  })
}

test "a spot may be bare bedrock from the first day, and any job there is refused" with scenarios {
  with_game(() => {
    expect answers_to(["d a, r b", "s a", "r a", "d b, r a b"], site: 50176) == [
      "There's only bedrock at A.",
      "The rest of the line was skipped.",
      "Day 1 of 30. 3 diggers free, £300. Your orders?",
      "There's only bedrock at A.",
      "Day 1 of 30. 3 diggers free, £300. Your orders?",
      "There's only bedrock at A.",
      "Day 1 of 30. 3 diggers free, £300. Your orders?",
      "Drew fire 120 at B.",
      "There's only bedrock at A.",
      "The rest of the line was skipped.",
      "Day 1 of 30. 2 diggers free, £300. Your orders?",
    ]
    expect run_command("--site 50176", input: "d b\nlook\n").stdout
      .contains("\n   bedrock     fire 120     fire 104     fire 104     fire 104    mosaic 114\n")
  })
}

test "\"finish\" in the middle of a line ends the dig there" with scenarios {
  with_game(() => {
    expect answers_to(["d a b c, finish, r a", "r b"], site: -5) == [
      "Drew rubbish 108 at A.",
      "Drew fire 120 at B, C, E.",
      "The top layer at C is already drawn.",
    ]
  })
}

test "\"quit\" ends the dig as \"finish\" does" with scenarios {
  with_game(() => {
    expect answers_to(["ds b, date 2, quit, date 1", "r b"]) == [
      "Drew fire 107 at A, B.",
      "Sieved fire 107 at B: #1 pottery (£5), #2 grain (£50).",
      "#2 grain goes to the lab for £50. It's due on day 5.",
      "The lab reports on #2, from fire 107: charred barley, AD 955 to 1045. Score: 7.",
    ]
  })
}

test "a refusal skips a \"finish\" later on its line" with scenarios {
  with_game(() => {
    expect answers_to(["date 1, finish", "d a"]) == [
      "There's no find #1.",
      "The rest of the line was skipped.",
      "Day 1 of 30. 3 diggers free, £300. Your orders?",
      "Drew fire 107 at A, B.",
      "Day 1 of 30. 2 diggers free, £300. Your orders?",
    ]
  })
}
