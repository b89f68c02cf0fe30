// Restoring a backup from its start. resume.tests carries one on.
import server/scenarios { CommandResult, check_all_or_nothing, read_file_bytes, run_command }
import ../main { with_tool }
import ./commands { back_up, refusal, restored }
import ./scenes { Cap, Small, with_monday, with_store }

test "any bytes come back exactly, whatever the settings" (
  piece: List<u8>,
  repeats: Small,
  chunk_size: Small,
  container_size: Small,
  stretch_size: Small,
  cap: Cap,
  window: Small,
) with scenarios {
  set_time_limit(120s)  // A long piece can fill thousands of tiny containers.
  inputs = [piece, concat([List.filled(repeats / 8, piece).join([]), "end"])]
  with_tool(() => {
    sizes = "--chunk-size {chunk_size} --container-size {container_size * 4}"
    expect run_command("init store {sizes}") == CommandResult {}
    for at, input in inputs {
      _ = back_up("{at} --cap {cap} --stretch-size {stretch_size}", input)
    }

    for at, input in inputs {
      expect restored("{at} --window {window} --out restored") == ""
      expect read_file_bytes("restored") == input
    }
  })
}

test "an empty backup restores at no cost" with scenarios {
  with_store(() => {
    _ = back_up("empty", "")
    expect run_command("restore store empty") == CommandResult {
      stderr: """
        bytes restored     0
        bytes read         0
        containers opened  0
        container reads    0

        """,
    }
  })
}

test "a restore is refused for an unknown name, or if it would write in the store" with scenarios {
  with_store(() => {
    _ = back_up("monday", "a")
    expect run_command("restore store sunday") == refusal("there's no backup with that name")
    expect run_command("restore store monday -o documents/../store/containers/00000001")
      == refusal("the output can't be inside the store")
    expect restored("monday") == "a"
  })
}

test "whatever fails, a restore leaves the old file or the whole new one" with scenarios {
  with_monday(() => check_all_or_nothing("restore store monday -o documents/letter"))
}
