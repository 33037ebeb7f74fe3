// These tests run the real main on a simulated machine.
import server/scenarios { CommandResult, run_command }

fn with_tool(scene: fn()) { scenarios.run(main, autostart: false, scene) }

fn transcript(arguments: Str, input: Str) -> Text {
  ran = run_command(arguments, input: input)
  expect ran.exit_code == 0 and ran.stderr == "" and ran.stdout.ends_with("\n")
  ran.stdout
}

test "the same seed and commands give the same game" with scenarios {
  with_tool(() => {
    expect transcript("--seed 3", "n\nn\n") == transcript("--seed 3", "next\r\n\r\nNEXT")
    expect transcript("--seed 3", "n\nn\n").cut('\n').1
      != transcript("--seed 4", "n\nn\n").cut('\n').1
  })
}

test "nothing is read after quit, or after the last season" with scenarios {
  with_tool(() => {
    expect transcript("--seed 3", "quit\nnext\n").ends_with("Farewell.\n\n")
    year = "week\n".repeat(52)
    expect transcript("--seed 3 --years 1", year)
      == transcript("--seed 3 --years 1", year + "help\n")
  })
}

test "a line that isn't understood doesn't end the game" with scenarios {
  with_tool(() => {
    shown = transcript("", "dance\nweek\n")
    expect shown.contains("That isn't a command.") and shown.contains("autumn, week 2 of 7")
  })
}

test "blank, mistyped and refused lines don't change how the game goes on" with scenarios {
  with_tool(() => {
    orders = ["buy 40", "feed full", "week", "move lakemoor", "next", "feed off", "next"]
    noise = "\n \t\nfeed of\nbuy 999\nsell 1 cow\n"
    plain = transcript("--seed 3", orders.join("\n"))
    noisy = transcript("--seed 3", orders.join(noise))
    expect noisy.cut_text("Report for the autumn-winter").1 is some(end) and plain.ends_with(end)
  })
}

test "a slip is taken back, but not one that ended the game" with scenarios {
  with_tool(() => {
    expect transcript("--seed 1", "g\ns 90 cows\n\nundo\n")
      .contains("You take back: sell 90 cows\n")
    sell_all = "g\nkeep 0 cows\nkeep 0 bulls\nkeep 0 calves\n"
    expect transcript("--seed 1", sell_all + "undo\n") == transcript("--seed 1", sell_all)
  })
}

test "a wrong option is refused" with scenarios {
  with_tool(() => {
    expect run_command(each("--years 0", "--seed north", "extra")).exit_code == 2
  })
}
