// Helpers that run the real main, with the real C module, on a simulated machine. The tests that
// use them are in a file for each command or subject.
import server/scenarios { CommandResult, run_command, write_file }
import ./field_notes { one_setup }

// The machine begins with two texts of books, in the files `in` and `other`.
pub fn with_tool(scene: fn()) {
  scenarios.run(
    main,
    autostart: false,
    files: [("in", one_setup), ("other", "day 2026-10-13\n")],
    scene,
  )
}

// Makes the files `text` and `book`.
pub fn pack_book(text: [u8]) {
  write_file("text", text)
  expect run_command("pack text -o book") == CommandResult {}
}

pub fn refusal(message: Str) -> CommandResult {
  CommandResult { exit_code: 2, stderr: "levelbook: {message}\n" }
}

pub fn save_failure(message: Str) -> CommandResult {
  CommandResult { ..refusal(message), exit_code: 3 }
}

pub fn unreached_warning(name: Str) -> Text {
  "levelbook: no stretch reaches the known height of {name}\n"
}
