// These tests run the real main on a simulated machine.
import server/scenarios { CommandResult, run_command }

fn with_tool(scene: fn()) { scenarios.run(main, autostart: false, scene) }

test "say prints one expression's words" with scenarios {
  with_tool(() => {
    expect run_command("say -3/4") == CommandResult { stdout: "negative three fourths\n" }
    expect run_command("say 1/2x") == CommandResult {
      exit_code: 1,
      stderr: "readaloud: column 4: a/bc is unclear: write (a/b)c or a/(bc)\n",
    }
  })
}
