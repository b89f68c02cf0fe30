// Making backups, and what the commands say of them.
import codec
import sha256
import server/scenarios {
  CommandResult, check_all_or_nothing, check_concurrent, main_host, run_command, write_file,
}
import ../main { with_tool }
import ./commands { back_up, figure, refusal, restored }
import ./pausing { Pause, at_each_file_operation }
import ./scenes { letters, restores, with_monday, with_store }

test "a backup reports what it shared, what was new and what it stored again" with scenarios {
  text = letters(1, 3000)
  with_store(() => {
    write_file("input", text)
    expect back_up("first input", "") == """
      bytes backed up  3,000
      shared               0
      new              3,000
      stored again         0

      """
    expect figure(back_up("second", text), "shared") == 3000
    expect figure(back_up("third - --cap 0", text), "stored again") == 3000
    expect 0 < figure(back_up("shifted", "inserted{text}"), "new") < 300
  })
}

test "a backup is refused without a store, an input or a free and valid name" with scenarios {
  with_store(() => {
    _ = back_up("monday", "a")
    expect run_command("backup store monday") == refusal("there's already a backup with that name")
    expect run_command("backup documents monday")
      == refusal("there's no store in that folder; make one with init")
    expect run_command("backup store tuesday absent")
      == refusal("\"absent\": no such file or folder")
    expect run_command("backup store ../settings").exit_code == 2
    expect run_command("backup store tuesday --cap=-1").exit_code == 2
  })
}

test "a backup shares its own containers while they're being saved" with scenarios {
  text = letters(1, 1200).repeat(3)
  with_store(() => {
    simulate(only: [], () => {
      expect figure(back_up("monday --stretch-size 600", text), "shared") > 2000
    })

    expect restored("monday") == text
  })
}

test "input that ends near the end of a batch comes back exactly" with scenarios {
  text = letters(1, 5000).repeat(53).first_bytes((256 << 10) + each(-1, 0, 1))
  with_tool(() => {
    expect run_command("init store") == CommandResult {}
    _ = back_up("monday", text)
    expect restored("monday") == text
  })
}

test "backups whose chunks have the same fingerprint each get their own bytes back" with scenarios {
  with_store(() => {
    _ = back_up("first", "pay Ann $100.00.")
    expect figure(back_up("second", "000312051CHufhde"), "new") == 16
    expect restored("first") == "pay Ann $100.00."
    expect restored("second") == "000312051CHufhde"
  })
}

test "whatever fails, a backup is whole or absent, and the earlier one is unharmed" with scenarios {
  set_time_limit(120s)

  // With the larger cap, a second try may only share what the first sealed, and save no container.
  cap = each(1, 32)

  // The store's files depend on how far the first try got, so only the restores are compared.
  with_monday(
    () => check_all_or_nothing(
      "backup store tuesday tuesday --cap {cap}",
      reads: restores,
      ignored_files: ["store"],
    )
  )
}

test "another command beside a backup acts as if one ran after the other" with scenarios {
  set_time_limit(120s)
  other = each(
    "backup store wednesday wednesday",
    "backup store tuesday wednesday",
    "restore store tuesday",
    "list store",
  )

  backup_is_paused = each(true, false)
  command = "backup store tuesday tuesday --cap 1"
  (first, second) = if backup_is_paused { (command, other) } else { (other, command) }
  with_monday(() => check_concurrent(first, second, reads: restores + ["list store"]))
}

// Backs up `before` as monday, and makes the file `after` during the pause.
fn back_up_changing_file(before: [u8], after: [u8], edit pause: Pause) -> CommandResult? {
  expect run_command("init store") == CommandResult {}
  write_file("dump", before)
  scenarios.wait(1s)
  pause.run("backup store monday dump", () => {
    main_host().edit_disk(disk => disk.write_file("dump", after))
  })
}

const change_warning = "capstore: warning: the input changed while it was being backed up. This backup may mix its old and new bytes\n"

test "a file that's written over during its backup is saved with a warning" with scenarios {
  with_tool(() => {
    var pause = Pause.before(20)
    result = back_up_changing_file("o".repeat(300_000), "n".repeat(300_000), edit pause)
    expect result?.exit_code == 0 and result?.stderr == change_warning
    expect restored("monday").size == 300_000
  })
}

test "however and whenever a file changes, a silent backup has one version of it" with scenarios {
  set_time_limit(120s)

  // A small file is read to its end, and a large one to the size that it had.
  size = each(1000, 270_000)
  before = "o".repeat(size)
  after = each("n".repeat(size), "n".repeat(size + 9), "n".repeat(size - 9), before + "n", "")
  at_each_file_operation((edit pause) => with_tool(() => {
    result = back_up_changing_file(before, after, edit pause) else return
    if result.exit_code != 0 {
      expect after.size < size and result == refusal("\"dump\": it's busy")
      expect run_command("restore store monday") == refusal("there's no backup with that name")
    } else if result.stderr != change_warning {
      saved = restored("monday")
      expect result.stderr == "" and (saved == before or saved == after)
    }
  }))
}

test "show counts the containers that each stretch refers to" with scenarios {
  text = letters(1, 3000)
  with_store(() => {
    _ = back_up("first", text)
    _ = back_up("second --cap 2 --stretch-size 2000", text)
    expect run_command("show store second") == CommandResult {
      stdout: """
        SHA-256 {codec.hex(sha256.sha256(text))}
        cap 2
        stretch  bytes  old containers  new containers
              1  1,905               2               2
              2  1,095               2               1

        """,
    }
  })
}

test "what a file manager leaves among the recipes isn't taken for a backup" with scenarios {
  stray = each(".DS_Store", "@eaDir/thumbnail")
  with_monday(() => {
    listed = run_command("list store")
    write_file("store/backups/{stray}", "stray")
    expect run_command("list store") == listed
    _ = back_up("tuesday", "a")
  })
}
