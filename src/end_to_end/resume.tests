// Carrying on a restore with --resume.
import io
import sim
import server/scenarios {
  CommandResult, check_concurrent, main_host, read_file, read_file_bytes, remove_file, run_command,
  write_file,
}
import ../main { with_tool }
import ../plain
import ./commands { RestoreFigures, back_up, refusal, restore_figures, restored, resume, resumed }
import ./machine { all_files, contents_of, damage, make_hard_link }
import ./pausing { at_each_file_operation }
import ./scenes {
  Small, letters, with_monday, with_store, with_tiny_store, with_two_days, with_work_to_prune,
}

test "a resume needs a file that's no longer than the backup, and no container for what it has"
    with scenarios {
  with_tiny_store(() => {
    _ = back_up("mon", "abcdefghijkl")
    no_output = resume("mon")
    expect no_output.exit_code == 2 and no_output.stdout == ""

    write_file("long", "abcdefghijklm")
    expect resume("mon -o long") == refusal("the output is longer than the backup")
    expect read_file("long") == "abcdefghijklm"

    write_file("out", "abcde")
    write_file("store/containers/00000001", "lost")
    expect resume("mon -o out") == CommandResult {
      stderr: """
        bytes restored     7
        bytes read         7
        containers opened  2
        container reads    2

        """,
    }

    expect resumed("mon -o out") == RestoreFigures {}
    check = run_command("backup store check out")
    expect check.exit_code == 0
    expect check.stdout
      == "bytes backed up  12\nshared            8\nnew               4\nstored again      0\n"
    expect restored("check") == "abcdefghijkl"
  })
}

test "a resume into an empty or missing file costs what a restore does" with scenarios {
  (name, text) = each(("monday", letters(1, 1200)), ("empty", ""))
  with_monday(() => {
    _ = back_up("empty", "")
    write_file("blank", "")
    for out in ["blank", "absent"] {
      expect resume("{name} -o {out}") == run_command("restore store {name} -o plain")
      expect read_file(out) == text
    }
  })
}

test "a resume that stops at a missing container keeps what it added" with scenarios {
  path = "store/containers/00000003"
  with_two_days(() => {
    lost = contents_of(path)
    remove_file(path)
    write_file("out", "ab")
    names = all_files().keys().sorted()
    expect resume("mon -o out") == refusal("\"{path}\": no such file or folder")
    expect read_file("out") == "abcdefgh" and all_files().keys().sorted() == names

    write_file(path, lost)
    expect resumed("mon -o out")
      == RestoreFigures { bytes_restored: 4, bytes_read: 4, containers: 1, reads: 1 }
    expect read_file("out") == "abcdefghijkl"
  })
}

test "a file is finished exactly from any point, whatever the settings" (
  seed: Int,
  end: u16,
  chunk_size: Small,
  window: Small,
) with scenarios {
  set_time_limit(120s)
  input = plain.mixed_input(seed, 1500)
  size = Int(end) % (input.size + 1)
  with_tool(() => {
    expect run_command("init store --chunk-size {chunk_size} --container-size 200").exit_code == 0
    _ = back_up("monday --stretch-size 400 --cap 1", input)
    write_file("out", input[..size])
    expect resumed("monday -o out --window {window}").bytes_restored == input.size - size
    expect read_file_bytes("out") == input
  })
}

test "a backup with several checkpoints and parts is finished from any of them" with scenarios {
  set_time_limit(120s)
  text = letters(1, 5000).repeat(110)
  with_store(() => {
    _ = back_up("long --stretch-size 10K", text)
    for size in [1, 150_001, 256 << 10, 400_000, text.size - 1, text.size] {
      write_file("out", text[..size])
      expect resumed("long -o out").bytes_restored == text.size - size
      expect read_file("out") == text
    }
  })
}

test "a resume that's refused changes nothing" with scenarios {
  (arguments, message) = each(
    ("sunday -o out", "there's no backup with that name"),
    ("monday -o store/out", "the output can't be inside the store"),
    ("monday -o documents", "the output isn't a plain file, so it can't be resumed"),
  )

  with_monday(() => {
    before = all_files()
    expect resume(arguments) == refusal(message) and all_files() == before
  })
}

test "a resume adds to a hard link, unless the store has the same file" with scenarios {
  path: Path =
    each("store/settings", "store/backups/monday", "store/containers/00000001", "tuesday")
  with_monday(() => {
    original = contents_of(path.display())
    _ = back_up("longer", concat([original, "more"]))
    make_hard_link(path, "out")
    result = resume("longer -o out")
    if path.display() == "tuesday" {
      expect result.exit_code == 0 and result.stdout == ""
      expect restore_figures(result).bytes_restored == 4
      expect contents_of("tuesday") == concat([original, "more"])
    } else {
      expect result == refusal("the output can't be inside the store")
      expect contents_of(path.display()) == original
    }
  })
}

fn good_size_in(result: CommandResult) -> Int {
  expect result.exit_code == 1 and result.stderr.contains("the output doesn't match the backup")
  result.stderr.words().filter_map(word => word.to_int())[0]
}

test "a resume leaves a file alone if any byte of it is wrong" (end: u16, at: u16) with scenarios {
  size = 1 + Int(end) % 1200
  wrong_at = each(at % size, size - 1)
  with_monday(() => {
    write_file("out", letters(1, size))
    damage("out", wrong_at, false)
    before = all_files()
    good_size = good_size_in(resume("monday -o out"))
    expect all_files() == before

    // Cutting it back to the size in the message mends it.
    expect wrong_at - 8 * 64 < good_size <= wrong_at
    damage("out", good_size, true)
    expect resumed("monday -o out").bytes_restored == 1200 - good_size
    expect read_file("out") == letters(1, 1200)
  })
}

test "kept bytes that have the right fingerprint are caught by the SHA-256" with scenarios {
  with_store(() => {
    _ = back_up("first", "pay Ann $100.00.")
    write_file("out", "000312051CHufhde")
    expect resume("first -o out") == refusal("the restored bytes don't have the backup's SHA-256")
  })
}

test "another command beside a resume acts as if one ran after the other" with scenarios {
  set_time_limit(120s)
  command = "restore store wed -o out --resume --window 1"
  other = each(command, "restore store fri -o out --resume", "prune store")
  (first, second) = each((command, other), (other, command))
  with_work_to_prune(() => {
    _ = back_up("fri", "cfxxx")
    write_file("out", "cf")
    check_concurrent(first, second)
  })
}

// Returns what's left. On this disk, `write_file` alone wouldn't free the blocks that a sync lost.
fn cut_back(path: Str, size: Size) -> List<u8> {
  left = copy contents_of(path)[..size]
  remove_file(path)
  write_file(path, left)
  left
}

test "whatever fails in a resume, the kept bytes stay, and another finishes the job"
    with scenarios {
  set_time_limit(120s)
  text = letters(1, 300) + "\0".repeat(40_000) + letters(2, 5000) + "\0".repeat(20_000)
  kept_size = each(0, 200)

  // Errors aren't mixed with kills. If a run is killed between a failed sync and its cutting back,
  // the next can't tell that from any other kill.
  left_out: List<sim.FaultKind> = each([:error, :power_loss], [:error], [:crash, :power_loss])
  with_tool(() => {
    expect run_command("init store --chunk-size 1K --container-size 8K") == CommandResult {}
    _ = back_up("monday", text)
    if kept_size > 0 { write_file("out", text[..kept_size]) }
    first = simulate(except: left_out, () => resume("monday -o out"))
    var left = read_file_bytes("out") else []
    expect left.starts_with(text[..kept_size])

    if first.exit_code != 0 {
      // It has to be cut back by hand if the resume couldn't do that, or if a power cut tore it.
      if first.stderr.contains("cut that back to {kept_size} bytes") {
        left = cut_back("out", kept_size)
      } else if not text.bytes.starts_with(left) {
        expect not left_out.has(:power_loss)
        left = cut_back("out", good_size_in(resume("monday -o out")))
      }

      expect resumed("monday -o out").bytes_restored == text.size - left.size
    }

    scenarios.power_loss()
    expect read_file("out") == text
  })
}

fn cut_in_place(path: Path, size: Size) {
  main_host().run_function(() => io.open_to_write(path).resize(size) catch e { panic("{e}") })
}

test "whenever and wherever its file is cut, a resume is exact or fails" with scenarios {
  set_time_limit(120s)

  // It's written in several pieces, with holes within them, between them and at the end.
  zeros = "\0".repeat(40_000)
  text =
    concat([letters(1, 3000), zeros, letters(2, 3000), zeros.repeat(7), letters(3, 3000), zeros])
  kept_size = each(0, 2000, 30_000, text.size)
  cut_size = each(0, 1999, 45_000, text.size - 40_001)
  with_tool(() => {
    expect run_command("init store --chunk-size 1K") == CommandResult {}
    _ = back_up("monday", text)
    at_each_file_operation((edit pause) => {
      write_file("out", text[..kept_size])
      result = pause.run("restore store monday -o out --resume", () => {
        if contents_of("out").size > cut_size { cut_in_place("out", cut_size) }
      }) else return

      expect result.exit_code == 1 or (result.exit_code == 0 and contents_of("out") == text)
    })
  })
}
