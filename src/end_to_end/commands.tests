// Runs the program's commands on the store named `store`, and reads what they print.
import server/scenarios { CommandResult, run_command }
import ./machine { all_files }

pub fn refusal(message: Str) -> CommandResult {
  CommandResult { exit_code: 1, stderr: "capstore: {message}\n" }
}

// Returns the number on the line of a report that begins with `label`.
pub fn figure(printed: Str, label: Str) -> Int {
  line = printed.lines().first_where(line => line.starts_with(label))
    else panic("no {label} in {printed}")
  line[label.size..].trim().replace(",", "").to_int() else panic("no number in {line}")
}

// Returns the report.
pub fn back_up(arguments: Str, input: [u8]) -> Text {
  result = run_command("backup store {arguments}", input: input)
  expect result.exit_code == 0 and result.stderr == ""
  result.stdout
}

pub fn restored(arguments: Str) -> Text {
  result = run_command("restore store {arguments}")
  expect result.exit_code == 0
  result.stdout
}

pub fn resume(arguments: Str) -> CommandResult { run_command("restore store {arguments} --resume") }

pub data RestoreFigures {
  bytes_restored: Int = 0,
  bytes_read: Int = 0,
  containers: Int = 0,
  reads: Int = 0,
}

pub fn restore_figures(result: CommandResult) -> RestoreFigures {
  RestoreFigures {
    bytes_restored: figure(result.stderr, "bytes restored"),
    bytes_read: figure(result.stderr, "bytes read"),
    containers: figure(result.stderr, "containers opened"),
    reads: figure(result.stderr, "container reads"),
  }
}

pub fn resumed(arguments: Str) -> RestoreFigures {
  result = resume(arguments)
  expect result.exit_code == 0 and result.stdout == ""
  restore_figures(result)
}

pub fn listed_names() -> Text {
  run_command("list store").stdout.lines()[1..].map(line => line.cut(' ').0).join(" ")
}

pub fn forget(names: Str) { expect run_command("forget store {names}").exit_code == 0 }

// Prunes, after a dry run that has to print the same and change nothing.
pub fn prune(options: Str = "") -> CommandResult {
  before = all_files()
  dry_run = run_command("prune store {options} --dry-run")
  expect all_files() == before
  expect run_command("prune store {options}") == dry_run
  dry_run
}

// The first three count bytes, and the others containers.
pub data PruneFigures {
  in_use: Int = 0,
  freed: Int = 0,
  still_unused: Int = 0,
  removed: Int = 0,
  rewritten: Int = 0,
}

pub fn prune_figures(result: CommandResult) -> PruneFigures {
  PruneFigures {
    in_use: figure(result.stdout, "bytes in use"),
    freed: figure(result.stdout, "bytes freed"),
    still_unused: figure(result.stdout, "bytes still unused"),
    removed: figure(result.stdout, "containers removed"),
    rewritten: figure(result.stdout, "containers rewritten"),
  }
}

pub fn pruned(options: Str = "") -> PruneFigures {
  result = prune(options)
  expect result.exit_code == 0 and result.stderr == ""
  prune_figures(result)
}
