// Links inside a store, and a store whose path comes to mean another while a command runs.
import io
import server/scenarios {
  CommandResult, main_host, read_file, remove_file, run_command, write_file,
}
import ../main { with_tool }
import ./commands { PruneFigures, back_up, figure, forget, listed_names, pruned, refusal, restored }
import ./machine { container_names, files_in, make_link, move, write_files }
import ./pausing { Pause, at_each_file_operation }
import ./scenes { letters, with_backups, with_store, with_two_days, with_work_to_prune }

test "a link to a recipe is followed as far as it stays in their folder" with scenarios {
  (target, complaint) = each(
    ("mon", ""),
    ("./mon", ""),
    ("old/../mon", ""),
    ("old/alias", ""),
    ("/here/store/backups/old/alias", ""),
    ("../backups/mon", "access is denied"),
    ("/here/documents/letter", "access is denied"),
    ("tue", "no such file or folder"),
    ("mon/mon", "it isn't a folder"),
    ("latest", "the path or the operation is invalid"),
  )

  with_backups("mon", () => {
    write_file("store/backups/old/README", "")
    make_link("store/backups/old/alias", to: "../mon")
    make_link("store/backups/attic", to: "old")  // This counts as a folder.
    make_link("store/backups/latest", to: target)
    if complaint.is_empty() {
      expect listed_names() == "latest mon" and restored("latest") == "mon"
    } else {
      expect run_command("list store") == refusal("\"store/backups/latest\": {complaint}")
    }
  })
}

test "any other part of a store may be a link to somewhere inside it" with scenarios {
  (path, target) = each(
    ("settings", "moved"),
    ("containers", "../store/moved"),
    ("backups", "/here/store/moved"),
    ("containers/00000001", "moved"),
  )

  with_two_days(() => {
    move("store/{path}", if path.has('/') { "store/containers/moved" } else { "store/moved" })
    make_link("store/{path}", to: target)
    expect figure(back_up("wed", "abz"), "shared") == 2
    forget("mon")
    expect pruned() == PruneFigures { in_use: 9, freed: 7, removed: 1, rewritten: 2 }
    expect restored("tue") == "abcefixyab"
  })
}

test "a prune stays in its store when the link to that is repointed" with scenarios {
  with_two_days(() => {
    write_files("other", files_in("store"))
    forget("mon tue")
    make_link("v", to: "store")
    var pause = Pause.before(30)
    result = pause.run("prune v", () => {
      make_link("v", to: "other")
      expect not container_names().is_empty()
    })

    expect run_command("restore other mon").stdout == "abcdefghijkl"
    expect result?.exit_code == 0 and container_names() == ""
  })
}

test "a backup stays in its store when that's renamed, and another is made" with scenarios {
  text = letters(1, 9000)
  with_store(() => {
    var pause = Pause.before(60)
    result = pause.run("backup store mon", input: text, interfere: () => {
      move("store", "renamed")
      expect run_command("init store") == CommandResult {}
    })

    expect result?.exit_code == 0 and container_names() == ""
    expect run_command("restore renamed mon").stdout == text
  })
}

// Runs a command on the folder `first`, by the path `v`. During the pause, `v` comes to mean the
// folder `second`.
fn run_swapped(command: Str, edit pause: Pause, is_by_link: Bool) -> CommandResult? {
  if is_by_link { make_link("v", to: "first") } else { move("first", "v") }
  result = pause.run(command, () => {
    if is_by_link {
      make_link("v", to: "second")
    } else {
      move("v", "first")
      move("second", "v")
    }
  })

  if not is_by_link {
    move("v", if result is none { "first" } else { "second" })
  }

  result
}

test "whenever its path comes to mean another store, a command acts on the first alone"
    with scenarios {
  set_time_limit(120s)
  is_by_link = each(true, false)
  command = each(
    "backup v fri documents/letter",
    "restore v wed --window 1",
    "restore v wed -o out",
    "restore v wed -o out --resume",
    "list v",
    "show v wed",
    "forget v wed",
    "forget v --keep-last 1",
    "prune v",
  )

  with_work_to_prune(() => {
    _ = back_up("sat", "f")
    write_file("store/containers/.00000009.5be6b533e58c2c80.saving~", "unfinished")
    expect run_command("init other --chunk-size 1 --container-size 2") == CommandResult {}
    for name in ["sat", "wed", "sun"] {
      expect run_command("backup other {name}", input: "{name}day").exit_code == 0
    }

    (first, second) = (files_in("store"), files_in("other"))
    write_files("first", first)
    write_files("second", second)
    expected = run_command(command.replace(" v", " store"))
    (expected_files, expected_out) = (files_in("store"), read_file("out"))
    expect expected.exit_code == 0

    // Until its first operation, a command hasn't begun in either store.
    at_each_file_operation(first: 2, attempt: (edit pause) => {
      for path, _ in files_in("first") { remove_file("first/{path}") }
      write_files("first", first)
      if read_file("out") is not none { remove_file("out") }
      result = run_swapped(command, edit pause, is_by_link) else return
      expect files_in("second") == second
      if result.exit_code == 1 {
        // It can no longer tell whether its output is in the store.
        expect command.contains(" -o ") and files_in("first") == first and read_file("out") is none
      } else {
        expect result == expected and read_file("out") == expected_out
        expect files_in("first") == expected_files
      }
    })
  })
}

test "whenever its path comes to mean another folder, init makes one whole store" with scenarios {
  is_by_link = each(true, false)
  at_each_file_operation((edit pause) => with_tool(() => {
    for folder in ["first", "second"] {
      main_host().run_function(() => io.make_folders("./{folder}") catch e { panic("{e}") })
    }

    result = run_swapped("init v", edit pause, is_by_link) else return
    expect result == CommandResult {}
    held = ["first", "second"].map(
      folder => main_host().run_function(() => io.list_names("./{folder}") catch e { panic("{e}") })
    )

    expect held.map(names => names.join(" ")).sorted() == ["", "backups containers settings"]
  }))
}

test "a link in a store never leads into the store that has taken its path" with scenarios {
  (path, target) = each(("backups/mon", "backups/.moved"), ("containers", "moved"))
  at_each_file_operation(first: 2, attempt: (edit pause) => with_tool(() => {
    for folder in ["first", "second"] {
      expect run_command("init {folder}") == CommandResult {}
      expect run_command("backup {folder} mon", input: folder).exit_code == 0
      move("{folder}/{path}", "{folder}/{target}")
      make_link("{folder}/{path}", to: target.trim_prefix("backups/"))
    }

    result = run_swapped("restore v mon", edit pause, is_by_link: true) else return
    if result.exit_code == 0 {
      expect result.stdout == "first"
    } else {
      expect result.exit_code == 1 and result.stdout == "" and result.stderr.contains("changed")
    }
  }))
}
