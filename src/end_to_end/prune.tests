// What a prune removes, rewrites and leaves alone.
import server/scenarios { CommandResult, remove_file, run_command, write_file }
import ../main { with_tool }
import ./commands {
  PruneFigures, back_up, figure, forget, prune, prune_figures, pruned, refusal, restored,
}
import ./machine { all_files, block_start, container_names, contents_of, damage, make_unreadable }
import ./scenes { letters, with_backups, with_store, with_tiny_store, with_two_days }

test "prune removes the containers that have nothing in use" with scenarios {
  with_two_days(() => {
    expect pruned() == PruneFigures { in_use: 15 }
    forget("tue")
    expect pruned() == PruneFigures { in_use: 12, freed: 3, removed: 1 }
    expect container_names() == "00000001 00000002 00000003" and restored("mon") == "abcdefghijkl"

    forget("mon")
    expect pruned() == PruneFigures { freed: 12, removed: 3 }
    expect container_names() == ""
    expect figure(back_up("mon", "abc"), "new") == 3 and restored("mon") == "abc"
  })
}

test "a container is rewritten if at least the percentage of it is unused" with scenarios {
  // The first container is a quarter unused, and the second half.
  both = PruneFigures { in_use: 8, freed: 7, removed: 1, rewritten: 2 }
  second = PruneFigures { in_use: 8, freed: 6, still_unused: 1, removed: 1, rewritten: 1 }
  neither = PruneFigures { in_use: 8, freed: 4, still_unused: 3, removed: 1 }
  (options, figures, names) = each(
    ("", both, "00000001.pruned 00000002.pruned 00000004"),
    ("--min-unused 0", both, "00000001.pruned 00000002.pruned 00000004"),
    ("--min-unused 25", both, "00000001.pruned 00000002.pruned 00000004"),
    ("--min-unused 26", second, "00000001 00000002.pruned 00000004"),
    ("--min-unused 51", neither, "00000001 00000002 00000004"),
    ("--min-unused 100", neither, "00000001 00000002 00000004"),
  )

  with_two_days(() => {
    forget("mon")
    (listed, shown) = (run_command("list store"), run_command("show store tue"))
    expect pruned(options) == figures and container_names() == names
    expect run_command("list store") == listed and run_command("show store tue") == shown
    expect restored("tue") == "abcefixyab"
    expect pruned(options) == PruneFigures { in_use: 8, still_unused: figures.still_unused }
  })
}

test "the percentage is a whole number from 0 to 100, and 20 by default" with scenarios {
  with_tool(() => {
    expect run_command("init store --chunk-size 1 --container-size 100") == CommandResult {}
    for wrong in ["-1", "101", "2.5", "20%"] {
      expect run_command("prune store --min-unused={wrong}").exit_code == 2
    }

    for size in [100, 81, 80] { _ = back_up("{size}", List.filled_by(size, at => u8(at))) }
    forget("100")
    expect pruned() == PruneFigures { in_use: 81, still_unused: 19 }
    forget("81")
    expect pruned() == PruneFigures { in_use: 80, freed: 20, rewritten: 1 }
  })
}

test "a backup after a forget and a prune shares only the copies that are left" with scenarios {
  with_tiny_store(() => {
    expect back_up("mon", "abcdefghijkl")
      == "bytes backed up  12\nshared            0\nnew              12\nstored again      0\n"
    expect back_up("tue --cap 2", "abcefixyab")
      == "bytes backed up  10\nshared            7\nnew               2\nstored again      1\n"
    expect run_command("forget store mon wed")
      == refusal(`nothing was forgotten, since these aren't backups: ["wed"]`)
    expect run_command("forget store --keep-last 1") == CommandResult { stdout: "mon\n" }
    expect prune("--min-unused 50") == CommandResult {
      stdout: """
        bytes in use          8
        bytes freed           6
        bytes still unused    1
        containers removed    1
        containers rewritten  1

        """,
    }

    expect restored("tue") == "abcefixyab"
    expect back_up("mon", "abcdefghijkl")
      == "bytes backed up  12\nshared            7\nnew               5\nstored again      0\n"
  })
}

test "prune removes the store's unfinished files, and nobody else's" with scenarios {
  mark = "5be6b533e58c2c80.saving~"
  ours = [".settings", "containers/.00000009", "containers/.00000001.pruned", "backups/.a b.c"]
  others: List<Text> = [
    "README",
    ".letter.{mark}",
    "containers/.notes.{mark}",
    "containers/.00000009.saving~",
    "containers/9",
    "containers/00000009.bak",
    "containers/00000009.pruned.pruned",
    "containers/.00000008.{mark}/inside",
    "backups/.DS_Store",
    "backups/.partial-tree-of-site",
    "backups/@eaDir/.wed.{mark}",
  ]

  with_two_days(() => {
    _ = back_up("wed.{mark}", "")
    for path in others { write_file("store/{path}", "somebody's") }
    expected = all_files()
    for path in ours { write_file("store/{path}.{mark}", "unfinished") }
    expect pruned() == PruneFigures { in_use: 15 }
    expect all_files() == expected
  })
}

test "prune removes a damaged container that has nothing in use" with scenarios {
  (at, freed) = each((0, 3), (9, 0))  // Only a table says which bytes were chunks.
  with_two_days(() => {
    forget("tue")
    damage("store/containers/00000004", at, false)
    expect pruned() == PruneFigures { in_use: 12, freed, removed: 1 }
    expect container_names() == "00000001 00000002 00000003"
  })
}

test "prune names each bad recipe, and changes nothing" with scenarios {
  with_backups("thu fri sat sun", () => {
    forget("thu")
    damage("store/backups/fri", 5, false)  // This leaves the summary whole.
    make_unreadable("store/backups", "sun")
    write_file("store/backups/.wed.5be6b533e58c2c80.saving~", "unfinished")
    before = all_files()
    expect prune() == CommandResult {
      exit_code: 1,
      stderr: """
        capstore: the recipe of fri is damaged
        capstore: "store/backups/sun": access is denied
        capstore: nothing was pruned, since a recipe is damaged or can't be read

        """,
    }

    expect all_files() == before
  })
}

test "a recipe that has lost a whole part stops a prune" with scenarios {
  with_store(() => {
    _ = back_up("long --stretch-size 10K", letters(1, 5000).repeat(40))
    contents = contents_of("store/backups/long")
    write_file("store/backups/long", contents[block_start(contents, 2)..])
    expect run_command("restore store long").stderr.contains("SHA-256")
      and prune().stderr.contains("the recipe of long is damaged")
  })
}

table Trouble  | complaint: Str {
  missing      | `"store/containers/00000002": no such file or folder`
  unreadable   | `"store/containers/00000002": access is denied`
  cut_short    | "container 00000002 is damaged"
  shifted      | "container 00000002 is damaged"
  from_another | "container 00000002 is damaged"
  overwritten  | "container 00000002 is under the wrong number"
  moved        | "container 00000009 is under the wrong number"
}

fn Trouble.cause(self) {
  path = "store/containers/00000002"
  match self {
    :missing => remove_file(path)
    :unreadable => make_unreadable("store/containers", "00000002")
    :cut_short => damage(path, 9, true)
    :shifted => write_file(path, contents_of(path)[1..])
    :from_another => {
      expect run_command("init other --chunk-size 1 --container-size 4").exit_code == 0
      expect run_command("backup other mon", input: "ABCDEFGH").exit_code == 0
      write_file(path, contents_of("other/containers/00000002"))
    }
    :overwritten => write_file(path, contents_of("store/containers/00000001"))
    :moved => {
      write_file("store/containers/00000009", contents_of(path))
      remove_file(path)
    }
  }
}

test "prune leaves a troubled container alone, names it, and does the rest" with scenarios {
  trouble = each(Trouble.all)
  with_two_days(() => {
    forget("tue")
    trouble.cause()
    var expected = all_files()
    expected.swap_remove("store/containers/00000004")
    result = prune()
    expect result.exit_code == 1 and result.stderr.contains(trouble.complaint)
    expect prune_figures(result) == PruneFigures { in_use: 12, freed: 3, removed: 1 }
    expect all_files() == expected
  })
}

test "a container isn't rewritten if a copy that's in use is damaged" with scenarios {
  with_two_days(() => {
    forget("mon")
    damage("store/containers/00000001", 2, false)
    damage("store/containers/00000002", 2, false)  // This copy is unused.
    result = prune()
    expect result.exit_code == 1 and result.stderr.starts_with("capstore: container 00000001 is")
    expect prune_figures(result)
      == PruneFigures { in_use: 8, freed: 6, still_unused: 1, removed: 1, rewritten: 1 }
    expect container_names() == "00000001 00000002.pruned 00000004"
  })
}

test "a rewritten file that has lost its suffix is damaged" with scenarios {
  path = "store/containers/00000001"
  with_two_days(() => {
    _ = back_up("wed", "bd")
    forget("mon tue")
    _ = pruned()
    write_file(path, contents_of("{path}.pruned"))
    remove_file("{path}.pruned")
    expect prune().stderr.contains("container 00000001 is damaged")
    again = run_command("backup store again", input: "db")
    expect again.stderr.contains("is damaged") and restored("again") == "db"
  })
}

// Runs a scene in which tue is the only backup, and the second container has been rewritten and
// then put back as it was.
fn with_spare(scene: fn()) {
  with_two_days(() => {
    forget("mon")
    original = contents_of("store/containers/00000002")
    _ = pruned("--min-unused 50")
    write_file("store/containers/00000002", original)
    scene()
  })
}

test "a container that's put back counts in place of its rewritten file" with scenarios {
  (percent, figures, names) = each(
    (50, PruneFigures { in_use: 9, still_unused: 2 }, "00000001 00000002 00000004"),
    (
      25,
      PruneFigures { in_use: 9, freed: 2, rewritten: 2 },
      "00000001.pruned 00000002.pruned 00000004",
    ),
  )

  with_spare(() => {
    expect figure(back_up("wed", "h"), "shared") == 1
    expect pruned("--min-unused {percent}") == figures and container_names() == names
    expect restored("tue") == "abcefixyab" and restored("wed") == "h"
  })
}

test "a hidden rewritten file stays if it could be needed" with scenarios {
  is_another = each(true, false)
  with_spare(() => {
    if is_another {
      write_file("store/containers/00000002.pruned", contents_of("store/containers/00000001"))
    } else {
      damage("store/containers/00000002", 0, false)
    }

    before = all_files()
    result = prune("--min-unused 100")
    expect result.exit_code == 1 and result.stderr.contains("container 00000002")
    expect all_files() == before
  })
}
