// Runs the program's commands on the store named `store`, and reads what they print.
import server/scenarios { CommandResult, run_command }
import ./machine { all_files }

pub fn refusal(message: Str) -> CommandResult {
  CommandResult { exit_code: 1, stderr: "capstore: {message}\n" }
}

// Returns the number on the line of a report that begins with `label`.
pub fn figure(printed: Str, label: Str) -> Int {
  line = printed.lines().first_where(line => line.starts_with(label))
    else panic("no {label} in {printed}")
  line[label.size..].trim().replace(",", "").to_int() else panic("no number in {line}")
}

// Returns the report.
pub fn back_up(arguments: Str, input: [u8]) -> Text {
  result = run_command("backup store {arguments}", input: input)
  expect result.exit_code == 0 and result.stderr == ""
  result.stdout
}

pub fn restored(arguments: Str) -> Text {
  result = run_command("restore store {arguments}")
  expect result.exit_code == 0
  result.stdout
}

pub fn resume(arguments: Str) -> CommandResult { run_command("restore store {arguments} --resume") }

// The bytes restored and read, the containers opened, and the reads of them.
pub fn four_figures(result: CommandResult) -> List<Int> {
  expect result.exit_code == 0 and result.stdout == ""
  ["bytes restored", "bytes read", "containers opened", "container reads"].map(
    label => figure(result.stderr, label)
  )
}

pub fn listed_names() -> Text {
  run_command("list store").stdout.lines()[1..].map(line => line.cut(' ').0).join(" ")
}

pub fn forget(names: Str) { expect run_command("forget store {names}").exit_code == 0 }

// Prunes, after a dry run that has to print the same and change nothing.
pub fn prune(options: Str = "") -> CommandResult {
  before = all_files()
  dry_run = run_command("prune store {options} --dry-run")
  expect all_files() == before
  expect run_command("prune store {options}") == dry_run
  dry_run
}

// The bytes in use, freed and still unused, and the containers removed and rewritten.
pub fn five_figures(result: CommandResult) -> List<Int> {
  [
    "bytes in use",
    "bytes freed",
    "bytes still unused",
    "containers removed",
    "containers rewritten",
  ].map(label => figure(result.stdout, label))
}

pub fn pruned(options: Str = "") -> List<Int> {
  result = prune(options)
  expect result.exit_code == 0 and result.stderr == ""
  five_figures(result)
}
