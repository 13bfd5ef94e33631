// What the end-to-end tests share.
import server/scenarios { CommandResult }

pub fn refusal(message: Str) -> CommandResult {
  CommandResult { exit_code: 1, stderr: "sponsor-board: {message}\n" }
}
