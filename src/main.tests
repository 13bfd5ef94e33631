// Runs the real main on a simulated machine. The tests of each subject are in end_to_end/.
import server/scenarios { CommandResult, run_command }

pub fn with_tool(scene: fn()) { scenarios.run(main, autostart: false, scene) }

test "a missing file or command exits with 2" with scenarios {
  with_tool(() => {
    expect run_command("measure x")
      == CommandResult { exit_code: 2, stderr: "sponsor-board: \"x\": no such file or folder\n" }
    expect run_command("").exit_code == 2
  })
}
