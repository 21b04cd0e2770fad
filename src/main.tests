// These tests run the real main on a simulated machine.
import server/scenarios { becomes_true, run_command, start_command }

fn with_game(scene: fn()) { scenarios.run(main, autostart: false, scene) }

test "each line is answered before the next is typed, until the player quits" with scenarios {
  with_game(() => {
    game = start_command("--seed 1")
    expect becomes_true(1s, () => game.stdout().contains("To do: make tea"))
    game.type_text("make tea\n")
    expect becomes_true(1s, () => game.stdout().contains("Beryl takes the kettle"))
    game.type_text("quit\n")
    expect game.wait_for_exit(1s) == 0
  })
}

test "the end of the input ends the game, and a bad option doesn't start it" with scenarios {
  with_game(() => {
    expect run_command("", input: "look").exit_code == 0
    expect run_command("--seed squid").exit_code == 2
  })
}

test "why accounts for every arm" with scenarios {
  with_game(() => {
    output = run_command("--seed 1", input: "make tea\nwhy\n").stdout
    expect output.contains("""
      Make tea:
        Beryl     is the most willing at 7: zeal 5, loves it +3, tired -1
        Eustace   is willing at 1: zeal 3, dislikes it -2
        Gus       is willing at 2: zeal 2
      Admiral, Clive, Dot, Fenella and Hilda can't reach the stove.
      """)
  })
}
