// These tests run the real main on a simulated machine.
import server/scenarios { run_command }

fn with_game(scene: fn()) { scenarios.run(main, autostart: false, scene) }

test "an overlong command is refused, and the turn stays" with scenarios {
  with_game(() => {
    played = run_command("", input: "{"wait ".repeat(17)}\n")
    expect played.exit_code == 0
    expect played.stdout.contains("The drums swallow")
    expect played.stdout.count("[Turn 1 of 10]") == 2 and not played.stdout.contains("[Turn 2")
  })
}

test "nothing is read after quit" with scenarios {
  with_game(() => {
    expect not run_command("", input: "quit\nwait\n").stdout.contains("[Turn 2")
  })
}

test "the evening can be chosen, from within the season" with scenarios {
  with_game(() => {
    expect run_command("--evening 4").stdout.contains("Evening 4 of 99. The harmattan")
    expect run_command("--evening 0").exit_code == 2
    expect run_command("--evening 100").exit_code == 2
  })
}
