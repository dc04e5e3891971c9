// These tests run the real main on a simulated machine.
import server/scenarios { CommandResult, becomes_true, run_command, start_command }

test "the end of the input brings the writer home" with scenarios {
  scenarios.run(main, autostart: false, () => {
    replies = """
      (The story has 2 sentences.)
      Over the bar, backwards! Time runs the other way.
      Inside out (backwards):
          Tom hid.
          Mia ran.

      (The story has 3 sentences. Type home to see what you did to the real afternoon.)
      Back over the bar, backwards! Time runs the right way again.
      The real afternoon:
        * Zoe sang.
          Mia ran.
          Tom hid.
      (* came back with you from over the bar)

      You jump off the swing. Goodbye!
      """
    expect run_command("", input: "Mia ran. Tom hid.\r\nbackwards\nZoe sang.")
      == CommandResult { stdout: "{wording.welcome().join("\n")}\n{replies}\n" }
  })
}

test "each line is answered as it's typed, and quit ends the program" with scenarios {
  scenarios.run(main, autostart: false, () => {
    process = start_command("")
    process.type_text("Mia ran.\n")
    expect becomes_true(1s, () => process.stdout().ends_with("(The story has 1 sentence.)\n"))
    process.type_text("quit\n")
    expect process.wait_for_exit(1s) == 0
  })
}

test "an unknown argument is refused" with scenarios {
  scenarios.run(main, autostart: false, () => { expect run_command("--fast").exit_code == 2 })
}

test "a refused line doesn't end the game, and nothing is read after quit" with scenarios {
  scenarios.run(main, autostart: false, () => {
    replies = """
      That line has a character that I can't read. Please type it again.
      (The story has 1 sentence.)
      You jump off the swing. Goodbye!
      """
    expect run_command("", input: "Tom\u{7} hid.\n\nMia ran.\nquit\nZoe sang.\n")
      == CommandResult { stdout: "{wording.welcome().join("\n")}\n{replies}\n" }
  })
}
