// Helpers that run the real main on a simulated machine. The tests that use them are in
// end_to_end/, with a file for each subject.
import server/scenarios { CommandResult, run_command, write_file }
import ./end_to_end/samples { squares }

pub fn with_tool(scene: fn()) { scenarios.run(main, autostart: false, scene) }

pub fn write_chains(operations: [u8], variables: [u8]) {
  write_file("ops", operations)
  write_file("vars", variables)
}

pub fn punch_script(text: [u8]) {
  write_file("script", text)
  expect run_command("punch script ops vars") == CommandResult {}
}

pub fn run_bytes(operations: [u8], variables: [u8], options: Str = "") -> CommandResult {
  write_chains(operations, variables)
  run_command("run ops vars {options}")
}

pub fn run_script(text: [u8], options: Str = "") -> CommandResult {
  punch_script(text)
  run_command("run ops vars {options}")
}

pub fn squares_by_rota(text: Str, options: Str = "") -> CommandResult {
  write_file("rota", text)
  run_script(squares, "--rota rota {options}")
}

// Returns the message of a command that has to be refused, and to change and create no file.
pub fn refusal(command: Str) -> Text {
  files = disk_files()
  message = late_refusal(command)
  expect disk_files() == files
  message
}

// The same, for a punch that can only be refused once it has begun to write.
pub fn late_refusal(command: Str) -> Text {
  ran = run_command(command)
  expect ran.exit_code == 2 and ran.stdout == ""
  ran.stderr
}

pub fn rota_refusal(text: Str) -> Text {
  punch_script(squares)
  write_file("rota", text)
  refusal("run ops vars --rota rota")
}

fn disk_files() -> Map<Text, List<u8>> { scenarios.main_host().edit_disk(disk => copy disk.files) }
