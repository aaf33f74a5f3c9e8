// These tests run the real main on a simulated machine.
import server/scenarios { CommandResult, run_command }

test "an entry is read from standard input" with scenarios {
  scenarios.run(main, autostart: false, () => {
    expect run_command("", input: "Ada,2024-03-01") == CommandResult { stdout: "2024-03-01 Ada\n" }
  })
}
