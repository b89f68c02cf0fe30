// Making a store.
import server/scenarios {
  CommandResult, check_all_or_nothing, check_concurrent, run_command, write_file,
}
import ../main { with_tool }
import ./commands { refusal }

test "init makes a store once, and only in an empty folder" with scenarios {
  with_tool(() => {
    expect run_command("init store") == CommandResult {}
    expect run_command("init store") == refusal("there's already a store in that folder")
    expect run_command("init documents") == refusal("that folder has other files in it")
  })
}

test "init doesn't take over somebody's own folder of backups" with scenarios {
  with_tool(() => {
    write_file("disk/backups/photos.tar", "not a recipe")
    expect run_command("init disk") == refusal("that folder has other files in it")
  })
}

test "a size has to be in range" with scenarios {
  size = each("0", "-1", "2T", "big")
  with_tool(() => {
    result = run_command("init store --chunk-size={size}")
    expect result.exit_code == 2 and result.stderr.contains("must be a size from 1 to 1T")
  })
}

test "whatever fails, init makes a whole store or none" with scenarios {
  with_tool(() => check_all_or_nothing("init store"))
}

test "of two inits at once, one wins" with scenarios {
  with_tool(() => check_concurrent("init store --chunk-size 1K", "init store --chunk-size 2K"))
}
