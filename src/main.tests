// These tests run the real main on a simulated machine.
import server/scenarios { becomes_true, run_command, start_command }

fn with_game(scene: fn()) { scenarios.run(main, autostart: false, scene) }

test "each line is answered before the next is typed, until the player quits" with scenarios {
  with_game(() => {
    game = start_command("--seed 1")
    expect becomes_true(1s, () => game.stdout().contains("To do: make tea"))
    game.type_text("make tea\n")
    expect becomes_true(1s, () => game.stdout().contains("Beryl takes the kettle"))
    game.type_text("quit\n")
    expect game.wait_for_exit(1s) == 0
  })
}

test "the end of the input ends the game, and a bad option doesn't start it" with scenarios {
  with_game(() => {
    expect run_command("", input: "look").exit_code == 0
    expect run_command("--seed squid").exit_code == 2
  })
}

test "why accounts for every arm" with scenarios {
  with_game(() => {
    output = run_command("--seed 1", input: "make tea\nwhy\n").stdout
    expect output.contains("""
      Make tea:
        Beryl     is the most willing at 7: zeal 5, loves it +3, tired -1
        Eustace   is willing at 1: zeal 3, dislikes it -2
        Gus       is willing at 2: zeal 2
      Admiral, Clive, Dot, Fenella and Hilda can't reach the stove.
      """)
  })
}

// If the dialogue is rewritten, README.md has to change along with this test.
test "the example in README.md runs as shown" with scenarios {
  with_game(() => {
    typed = "make tea\nanswer the bell\nset the road\nwait\nwait\n"
    output = run_command("--seed 1", input: typed).stdout
    expect output.contains("Beryl makes the tea.")
    expect output.contains("""
        You       Somebody answer the bell.
        Admiral   I could take command of the bell, if the lower deck can't cope.
        Clive     The man at the junction says I have a lovely wrist.
        Hilda     You're all wrist, Clive.
      Clive taps out the reply, and the train is accepted.

      The Atlantic express needs its levers held within 2 turns.
      [Monday 09:10] To do: close the gates; pull the signal.
      """)
    expect output.contains("Gus has the gates and Admiral has the")
    expect output.trim_end().ends_with("""
      The Atlantic express is through, on time. The levers go back.

      [Monday 09:25] To do: log the train.
      """)
  })
}
