// Restoring a backup from its start. resume.tests carries one on.
import server/scenarios {
  CommandResult, check_all_or_nothing, read_file, read_file_bytes, run_command, write_file,
}
import ../main { with_tool }
import ./commands { back_up, refusal, restored, resume }
import ./scenes { Cap, Small, with_monday, with_store, with_tiny_store }

test "any bytes come back exactly, whatever the settings" (
  piece: List<u8>,
  repeats: Small,
  chunk_size: Small,
  container_size: Small,
  stretch_size: Small,
  cap: Cap,
  window: Small,
) with scenarios {
  set_time_limit(120s)  // A long piece can fill thousands of tiny containers.
  inputs = [piece, concat([List.filled(repeats / 8, piece).join([]), "end"])]
  with_tool(() => {
    sizes = "--chunk-size {chunk_size} --container-size {container_size * 4}"
    expect run_command("init store {sizes}") == CommandResult {}
    for at, input in inputs {
      _ = back_up("{at} --cap {cap} --stretch-size {stretch_size}", input)
    }

    for at, input in inputs {
      expect restored("{at} --window {window} --out restored") == ""
      expect read_file_bytes("restored") == input
    }
  })
}

test "two backups with low caps are shown, restored, resumed, chosen and listed" with scenarios {
  with_tiny_store(() => {
    expect back_up("pc --cap 0 --stretch-size 6", "abcdefabcdef")
      == "bytes backed up  12\nshared            2\nnew               6\nstored again      4\n"
    expect back_up("mac --cap 1", "acbdxa")
      == "bytes backed up  6\nshared           3\nnew              1\nstored again     2\n"
    expect run_command("show store pc") == CommandResult {
      stdout: """
        SHA-256 d4c1fbf464f5b33943de95dc68d7028134196d66ee756a9d2ac64c9d5dfcddfe
        cap 0
        stretch  bytes  old containers  new containers
              1      6               0               2
              2      6               0               2

        """,
    }

    whole = run_command("restore store mac --window 3")
    expect whole.exit_code == 0 and whole.stdout == "acbdxa"
    expect whole.stderr.contains("bytes read         7")

    write_file("out", "acbXx")
    expect resume("mac -o out")
      == refusal("the output doesn't match the backup; only its first 3 bytes are known to be good")
    expect read_file("out") == "acbXx"

    expect run_command("forget store --keep-last 1 --dry-run") == CommandResult { stdout: "pc\n" }
    expect run_command("list store") == CommandResult {
      stdout: """
        name  bytes  new  stored again  cap
        pc       12    6             4    0
        mac       6    1             2    1

        """,
    }
  })
}

test "an empty backup restores at no cost" with scenarios {
  with_store(() => {
    _ = back_up("empty", "")
    expect run_command("restore store empty") == CommandResult {
      stderr: """
        bytes restored     0
        bytes read         0
        containers opened  0
        container reads    0

        """,
    }
  })
}

test "a restore is refused for an unknown name, or if it would write in the store" with scenarios {
  with_store(() => {
    _ = back_up("monday", "a")
    expect run_command("restore store sunday") == refusal("there's no backup with that name")
    expect run_command("restore store monday -o documents/../store/containers/00000001")
      == refusal("the output can't be inside the store")
    expect restored("monday") == "a"
  })
}

test "whatever fails, a restore leaves the old file or the whole new one" with scenarios {
  with_monday(() => check_all_or_nothing("restore store monday -o documents/letter"))
}
