// Starting and leaving a game. These tests run the real main on a simulated machine.
import server/scenarios { becomes_true, run_command, start_command }

// Inside `scene`, `run_command` plays a game. This has to be here, where `main` can be seen.
pub fn with_game(scene: fn()) { scenarios.run(main, autostart: false, scene) }

test "the game ends with its report, at \"finish\" or the end of the input" with scenarios {
  with_game(() => {
    game = run_command("--site 7", input: "draw c\n")
    expect game.exit_code == 0 and game.stderr == ""
    expect game.stdout.starts_with("DIG BEFORE THE BUILDERS\n")
    expect game.stdout.contains("Drew mosaic 126 at C.\n") and game.stdout.contains("\nScore: 3, ")
    expect game.stdout.ends_with("To dig here again, use --site 7.\n")
    expect run_command("--site 7", input: "draw c\r\nfinish\ndraw a\n") == game
  })
}

test "a last line with no ending is carried out" with scenarios {
  with_game(() => {
    typed = "r 107 d 106\nr 107, r d 106\nnext\ns b"
    expect run_command("--site 7", input: typed) == run_command("--site 7", input: "{typed}\n")
  })
}

test "a new site can be dug again by its number" with scenarios {
  with_game(() => {
    game = run_command("")
    (_, some(number)) = game.stdout.trim_suffix(".\n").cut_last(' ') else panic("no number")
    expect run_command("--site {number}") == game
  })
}

test "a new site can be found again after Ctrl-C" with scenarios {
  with_game(() => {
    game = start_command("")
    game.type_text("draw a\n")
    expect becomes_true(1s, () => game.stdout().contains("2 diggers free"))
    game.signal(:int)
    expect game.wait_for_exit(1s) is not none

    seen = game.stdout()
    number = seen.cut_text("To dig here again, use --site ").1?.cut('.').0
    expect number is some(site)
      and run_command("--site {site}", input: "draw a\n").stdout.starts_with(seen)
  })
}

test "the site's number comes before the first trench and after the report, and nowhere else"
    with scenarios {
  with_game(() => {
    site = each(12, 0, -5, Int.min_value())
    line = "To dig here again, use --site {site}."
    text = run_command("--site {site}", input: "help\nlook\nfinish\n").stdout
    expect text.count(line) == 2 and text.ends_with("\n{line}\n")

    (instructions, some(rest)) = text.cut_text("\n\n{line}\n\n") else panic("it isn't set apart")
    expect instructions.ends_with("counts 3 times.") and not instructions.contains("[A]")
    expect rest.cut_text("\n\n").0.contains("[A]") and not rest.starts_with("\n")
  })
}

test "a site has to be a number" with scenarios {
  with_game(() => {
    game = run_command("--site rome")
    expect game.exit_code == 2 and game.stdout == "" and game.stderr.contains("--site")
  })
}
