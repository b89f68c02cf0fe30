// These tests run the real main on a simulated machine.
import server/scenarios { CommandResult, check_all_or_nothing, check_concurrent, run_command }

fn with_tool(scene: fn()) {
  scenarios.run(main, autostart: false, files: [("documents/letter", "Dear Ann")], scene)
}

fn refusal(message: Str) -> CommandResult {
  CommandResult { exit_code: 1, stderr: "capstore: {message}\n" }
}

test "init makes a store once, and only in an empty folder" with scenarios {
  with_tool(() => {
    expect run_command("init store") == CommandResult {}
    expect run_command("init store") == refusal("there's already a store in that folder")
    expect run_command("init documents") == refusal("that folder has other files in it")
  })
}

test "a size has to be in range" with scenarios {
  size = each("0", "-1", "2T", "big")
  with_tool(() => {
    result = run_command("init store --chunk-size={size}")
    expect result.exit_code == 2 and result.stderr.contains("must be a size from 1 to 1T")
  })
}

test "whatever fails, init makes a whole store or none" with scenarios {
  with_tool(() => check_all_or_nothing("init store"))
}

test "of two inits at once, one wins" with scenarios {
  with_tool(() => check_concurrent("init store --chunk-size 1K", "init store --chunk-size 2K"))
}
