// Backups, restores and listings in a store whose files are damaged, lost or can't be written.
import file_details
import system
import server/scenarios {
  CommandResult, main_host, read_file, remove_file, run_command, write_file,
}
import ./commands { back_up, figure, listed_names, refusal, restored }
import ./machine { block_start, contents_of, damage, move }
import ./scenes { letters, with_backups, with_monday, with_store }

table StoredFile  | path: Str {
  first_container | "store/containers/00000001"
  last_container  | "store/containers/00000003"
  monday          | "store/backups/monday"
}

test "after any damage, a restore is exact or fails, and a new backup is whole" (
  file: StoredFile,
  position: u16,
  is_cut: Bool,
) with scenarios {
  text = letters(1, 1200)
  with_monday(() => {
    contents = contents_of(file.path)
    table_start = block_start(contents, 1)
    at = position % contents.size
    damage(file.path, at, is_cut)
    result = run_command("restore store monday -o documents/letter")
    if file is not :monday and at >= table_start {  // A restore doesn't need a container's table.
      expect result.exit_code == 0 and read_file("documents/letter") == text
    } else {
      expect result.exit_code == 1 and result.stderr.contains("is damaged")
      expect read_file("documents/letter") == "Dear Ann"
    }

    again = run_command("backup store again", input: text)
    expect again.exit_code == 0 and again.stderr.contains("is damaged") == (file is not :monday)
    expect restored("again") == text
  })
}

test "damage that keeps a chunk's fingerprint is caught by the SHA-256" with scenarios {
  path = StoredFile.first_container.path
  with_store(() => {
    _ = back_up("first", "pay Ann $100.00.")
    contents = contents_of(path)
    write_file(path, concat(["000312051CHufhde", contents[16..]]))
    expect run_command("restore store first -o documents/letter")
      == refusal("the restored bytes don't have the backup's SHA-256")
    expect read_file("documents/letter") == "Dear Ann"

    expect figure(back_up("second", "pay Ann $100.00."), "new") == 16
    expect restored("second") == "pay Ann $100.00."
  })
}

test "list marks a damaged recipe, and still shows the others" with scenarios {
  with_monday(() => {
    _ = back_up("tuesday", "a")
    damage("store/backups/monday", 5, true)
    expect run_command("list store") == CommandResult {
      ..refusal("a backup's recipe is damaged"),
      stdout: """
        name       bytes  new  stored again  cap
        monday   damaged
        tuesday        1    1             0   32

        """,
    }
  })
}

test "a lost container can be put back, even after another backup" with scenarios {
  path = StoredFile.last_container.path
  with_monday(() => {
    lost = contents_of(path)
    remove_file(path)
    result = run_command("restore store monday -o restored")
    expect result == refusal("\"{path}\": no such file or folder")

    _ = back_up("tuesday tuesday", "")
    write_file(path, lost)
    expect restored("monday") == letters(1, 1200)
    expect restored("tuesday") == read_file("tuesday")
  })
}

test "a container that's put back under the wrong number doesn't stop later backups"
    with scenarios {
  path = StoredFile.last_container.path
  with_monday(() => {
    write_file("store/containers/00000004", contents_of(path))
    remove_file(path)
    result = run_command("backup store again", input: letters(1, 1200))
    expect result.exit_code == 0 and result.stderr.contains("container 00000004 is damaged")
    expect restored("again") == letters(1, 1200)
  })
}

test "a store that has lost its containers' folder can still be listed" with scenarios {
  with_backups("mon", () => {
    move("store/containers", "elsewhere")
    expect listed_names() == "mon"
    expect run_command("restore store mon")
      == refusal("\"store/containers/00000001\": no such file or folder")
  })
}

test "a store whose folders can't be written can still be read" with scenarios {
  with_backups("mon", () => {
    main_host().run_function(() => {
      for folder in ["store/containers", "store/backups", "store"] {
        file_details.chmod(system.any_path(folder), 0o500) catch e { panic("{e}") }
      }
    })

    expect listed_names() == "mon" and restored("mon") == "mon"
    expect run_command("forget store mon") == refusal("\"store/backups/mon\": access is denied")
  })
}
