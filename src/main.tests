// These tests run the real main on a simulated machine.
import server/scenarios { run_command }

fn with_game(scene: fn()) { scenarios.run(main, autostart: false, scene) }

test "the game ends with its report, at \"finish\" or the end of the input" with scenarios {
  with_game(() => {
    game = run_command("--site 7", input: "draw c\n")
    expect game.exit_code == 0 and game.stderr == ""
    expect game.stdout.starts_with("DIG BEFORE THE BUILDERS\n")
    expect game.stdout.contains("Drew mosaic 126 at C.\n") and game.stdout.contains("\nScore: 3, ")
    expect game.stdout.ends_with("To dig here again, use --site 7.\n")
    expect run_command("--site 7", input: "draw c\r\nfinish\ndraw a\n") == game
  })
}

test "a new site can be dug again by its number" with scenarios {
  with_game(() => {
    game = run_command("")
    (_, some(number)) = game.stdout.trim_suffix(".\n").cut_last(' ') else panic("no number")
    expect run_command("--site {number}") == game
  })
}

test "a site has to be a number" with scenarios {
  with_game(() => { expect run_command("--site rome").exit_code == 2 })
}

test "control characters aren't echoed" with scenarios {
  with_game(() => {
    expect not run_command("--site 7", input: "\u{1b}[2J\n").stdout.contains("\u{1b}")
  })
}
