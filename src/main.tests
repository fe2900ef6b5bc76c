// These tests run the real main on a simulated machine.
import server/scenarios { becomes_true, run_command, start_command }

fn with_game(scene: fn()) { scenarios.run(main, autostart: false, scene) }

test "each line is answered before the next is typed" with scenarios {
  with_game(() => {
    game = start_command("--seed 1")
    expect becomes_true(1s, () => game.stdout().contains("the Lamplighters' Supper"))
    game.type_text("rack\n")
    expect becomes_true(1s, () => game.stdout().contains("black tophat"))
    game.type_text("quit\n")
    expect game.wait_for_exit(1s) == 0
  })
}

test "a seed and the same commands replay a season, however much the player looks around"
    with scenarios {
  with_game(() => {
    moves = "party anyway\n".repeat(11)
    first = run_command("--seed 7", input: moves).stdout
    expect first == run_command("--seed 7", input: moves).stdout
    (_, some(rest)) = first.cut_text("== The Lorgnette") else panic("there's a column")
    expect run_command("--seed 7", input: "week\ntonight\n{moves}").stdout.ends_with(rest)
    expect not run_command("--seed 8", input: moves).stdout.ends_with(rest)
  })
}

test "the game ends with its input, and reads nothing after `quit`" with scenarios {
  with_game(() => {
    expect run_command("", input: "").exit_code == 0
    expect run_command("", input: "\nquit\nrack\n").stdout.ends_with("the shutters.\n\n")
    expect run_command("--seed many").exit_code == 2
  })
}
