// These tests run the real main on a simulated machine.
import io
import random
import server/scenarios {
  CommandResult, main_host, read_file, remove_file, run_command, write_file,
}
import ./end_to_end/commands {
  PruneFigures, RestoreFigures, back_up, figure, forget, listed_names, pruned, refusal,
  restore_figures, restored, resumed,
}
import ./end_to_end/machine {
  block_start, container_names, contents_of, files_in, make_link, move, write_files,
}
import ./end_to_end/pausing { Pause, at_each_file_operation }
import ./end_to_end/scenes {
  Cap, letters, with_backups, with_store, with_two_days, with_work_to_prune,
}

pub fn with_tool(scene: fn()) {
  scenarios.run(main, autostart: false, files: [("documents/letter", "Dear Ann")], scene)
}

// A slow model, written from the spec and the ticket. A chunk is a letter, and a container is a
// list of them, which is empty once it has been removed.
type Letter = Int where 0 <= it < 16
type Letters = List<Letter> where it.size <= 14
type Percent = Int where 0 <= it <= 100

// Each night backs up some letters, forgets the backups that it picks, and may prune.
data Night { letters: Letters, cap: Cap, forgets: [Bool; 4], min_unused: Percent? }
type Nights = List<Night> where it.size <= 8

data ModelBackup { name: Text, text: Text, copies: List<(Int, u8)> }
type Model { containers: List<List<u8>> = [], backups: List<ModelBackup> = [] }

fn Model.holder(self, letter: u8) -> Int? { @containers.find_last_where(held => held.has(letter)) }

// Returns the bytes that were new, and those that were stored again.
fn Model.back_up(edit self, name: Str, text: Str, cap: Int) -> List<Int> {
  old_count = @containers.size
  distinct = Set.of(text.bytes).keys()
  supplies = List.filled_by(old_count, at => (distinct.count(letter => @holder(letter) == at), at))
  var fresh = 0, stored_again = 0
  for letter in distinct {
    match @holder(letter) {
      none => fresh += 1
      some(at) if supplies.count(other => other > supplies[at]) >= cap => stored_again += 1
      else => continue
    }

    if (fresh + stored_again) % 6 == 1 { @containers.push([]) }
    @containers[@containers.size - 1].push(letter)
  }

  copies = text.bytes.map(letter => (@holder(letter) else panic("it was just stored"), letter))
  @backups.push(ModelBackup { name, text, copies })
  [fresh, stored_again]
}

fn Model.prune(edit self, min_unused: Int) -> PruneFigures {
  var in_use = 0, freed = 0, still_unused = 0, removed = 0, rewritten = 0
  for at in 0..@containers.size {
    held = copy @containers[at]
    used = held.filter(letter => @backups.any(backup => backup.copies.has((at, letter))))
    unused = held.size - used.size
    in_use += used.size
    if unused > 0 and 100 * unused / held.size >= min_unused {
      if used.is_empty() { removed += 1 } else { rewritten += 1 }
      freed += unused
      @containers[at] = used
    } else {
      still_unused += unused
    }
  }

  PruneFigures { in_use, freed, still_unused, removed, rewritten }
}

// The chunks that each container's file holds, oldest first.
fn stored_chunks() -> List<List<u8>> {
  container_names().words().map(name => {
    contents = contents_of("store/containers/{name}")
    copy contents[..block_start(contents, 1)]
  })
}

fn checked_cost(backup: ModelBackup) -> RestoreFigures {
  result = run_command("restore store {backup.name} --window 3")
  expect result.exit_code == 0 and result.stdout == backup.text
  restore_figures(result)
}

// Resumes a backup after its first `size` bytes, while the containers that supply none of the rest
// are missing.
fn Model.check_resume(self, backup: ModelBackup, size: Size) {
  needed = Set.of(backup.copies[size..].map(((at, _)) => at))
  stored = List.filled_by(@containers.size, at => at).filter(at => not @containers[at].is_empty())
  var hidden = Map<Text, List<u8>>()
  for position, name in container_names().words().list() {
    path = "store/containers/{name}"
    if not needed.has(stored[position]) { hidden[path] = contents_of(path) }
  }

  for path, _ in hidden { remove_file(path) }
  write_file("out", backup.text[..size])
  cost = resumed("{backup.name} -o out --window 3")
  expect read_file("out") == backup.text
  expect cost.bytes_restored == backup.text.size - size and cost.containers == needed.size
  for path, contents in hidden { write_file(path, contents) }
}

fn compare_with_model(nights: [Night]) {
  with_tool(() => {
    expect run_command("init store --chunk-size 1 --container-size 6") == CommandResult {}
    var model = Model {}, first_costs = Map<Text, RestoreFigures>()
    for number, night in nights {
      text = night.letters.map(letter => "abcdefghijklmnop"[letter..letter + 1]).join("")
      printed = back_up("{number} --cap {night.cap}", text)
      expect [figure(printed, "new"), figure(printed, "stored again")]
        == model.back_up("{number}", text, night.cap)
      first_costs["{number}"] = checked_cost(model.backups[model.backups.size - 1])

      for at in reverse 0..min(model.backups.size, 4) {
        if night.forgets[at] { forget(model.backups.remove(at).name) }
      }

      if night.min_unused is some(percent) {
        expect pruned("--min-unused {percent}") == model.prune(percent)
      }

      expect stored_chunks() == model.containers.filter(held => not held.is_empty())
      rewritten = container_names().count(".pruned")
      for backup in model.backups {
        (cost, first) = (checked_cost(backup), first_costs[backup.name])
        expect cost.containers == first.containers
        expect cost.reads <= first.reads + min(cost.containers, rewritten)
      }
    }

    for backup in model.backups {
      for size in 0..=backup.text.size { model.check_resume(backup, size) }
    }
  })
}

test "backups, forgets, prunes and resumes do what a simple model does" (nights: Nights)
    with scenarios {
  set_time_limit(120s)
  compare_with_model(nights)
}

// Generated nights are mostly short, and seldom leave a container with several gaps.
test "busy nights do what a simple model does" with scenarios {
  set_time_limit(120s)
  var rng = random.new(each(0..8))
  compare_with_model(List.filled_by(10, _ => Night {
    letters: List.filled_by(14, _ => Letter(rng.below(16))),
    cap: rng.below(4),
    forgets: [rng.below(3) > 0, rng.below(3) == 0, false, false],
    min_unused: rng.below(60),
  }))
}

test "a prune stays in its store when the link to that is repointed" with scenarios {
  with_two_days(() => {
    write_files("other", files_in("store"))
    forget("mon tue")
    make_link("v", to: "store")
    var pause = Pause.before(30)
    result = pause.run("prune v", () => {
      make_link("v", to: "other")
      expect not container_names().is_empty()
    })

    expect run_command("restore other mon").stdout == "abcdefghijkl"
    expect result?.exit_code == 0 and container_names() == ""
  })
}

test "a backup stays in its store when that's renamed, and another is made" with scenarios {
  text = letters(1, 9000)
  with_store(() => {
    var pause = Pause.before(60)
    result = pause.run("backup store mon", input: text, interfere: () => {
      move("store", "renamed")
      expect run_command("init store") == CommandResult {}
    })

    expect result?.exit_code == 0 and container_names() == ""
    expect run_command("restore renamed mon").stdout == text
  })
}

// Runs a command on the folder `first`, by the path `v`. During the pause, `v` comes to mean the
// folder `second`.
fn run_swapped(command: Str, edit pause: Pause, is_by_link: Bool) -> CommandResult? {
  if is_by_link { make_link("v", to: "first") } else { move("first", "v") }
  result = pause.run(command, () => {
    if is_by_link {
      make_link("v", to: "second")
    } else {
      move("v", "first")
      move("second", "v")
    }
  })

  if not is_by_link {
    move("v", if result is none { "first" } else { "second" })
  }

  result
}

test "whenever its path comes to mean another store, a command acts on the first alone"
    with scenarios {
  set_time_limit(120s)
  is_by_link = each(true, false)
  command = each(
    "backup v fri documents/letter",
    "restore v wed --window 1",
    "restore v wed -o out",
    "restore v wed -o out --resume",
    "list v",
    "show v wed",
    "forget v wed",
    "forget v --keep-last 1",
    "prune v",
  )

  with_work_to_prune(() => {
    _ = back_up("sat", "f")
    write_file("store/containers/.00000009.5be6b533e58c2c80.saving~", "unfinished")
    expect run_command("init other --chunk-size 1 --container-size 2") == CommandResult {}
    for name in ["sat", "wed", "sun"] {
      expect run_command("backup other {name}", input: "{name}day").exit_code == 0
    }

    (first, second) = (files_in("store"), files_in("other"))
    write_files("first", first)
    write_files("second", second)
    expected = run_command(command.replace(" v", " store"))
    (expected_files, expected_out) = (files_in("store"), read_file("out"))
    expect expected.exit_code == 0

    // Until its first operation, a command hasn't begun in either store.
    at_each_file_operation(first: 2, attempt: (edit pause) => {
      for path, _ in files_in("first") { remove_file("first/{path}") }
      write_files("first", first)
      if read_file("out") is not none { remove_file("out") }
      result = run_swapped(command, edit pause, is_by_link) else return
      expect files_in("second") == second
      if result.exit_code == 1 {
        // It can no longer tell whether its output is in the store.
        expect command.contains(" -o ") and files_in("first") == first and read_file("out") is none
      } else {
        expect result == expected and read_file("out") == expected_out
        expect files_in("first") == expected_files
      }
    })
  })
}

test "whenever its path comes to mean another folder, init makes one whole store" with scenarios {
  is_by_link = each(true, false)
  at_each_file_operation((edit pause) => with_tool(() => {
    for folder in ["first", "second"] {
      main_host().run_function(() => io.make_folders("./{folder}") catch e { panic("{e}") })
    }

    result = run_swapped("init v", edit pause, is_by_link) else return
    expect result == CommandResult {}
    held = ["first", "second"].map(
      folder => main_host().run_function(() => io.list_names("./{folder}") catch e { panic("{e}") })
    )

    expect held.map(names => names.join(" ")).sorted() == ["", "backups containers settings"]
  }))
}

test "a link to a recipe is followed as far as it stays in their folder" with scenarios {
  (target, complaint) = each(
    ("mon", ""),
    ("./mon", ""),
    ("old/../mon", ""),
    ("old/alias", ""),
    ("/here/store/backups/old/alias", ""),
    ("../backups/mon", "access is denied"),
    ("/here/documents/letter", "access is denied"),
    ("tue", "no such file or folder"),
    ("mon/mon", "it isn't a folder"),
    ("latest", "the path or the operation is invalid"),
  )

  with_backups("mon", () => {
    write_file("store/backups/old/README", "")
    make_link("store/backups/old/alias", to: "../mon")
    make_link("store/backups/attic", to: "old")  // This counts as a folder.
    make_link("store/backups/latest", to: target)
    if complaint.is_empty() {
      expect listed_names() == "latest mon" and restored("latest") == "mon"
    } else {
      expect run_command("list store") == refusal("\"store/backups/latest\": {complaint}")
    }
  })
}

test "any other part of a store may be a link to somewhere inside it" with scenarios {
  (path, target) = each(
    ("settings", "moved"),
    ("containers", "../store/moved"),
    ("backups", "/here/store/moved"),
    ("containers/00000001", "moved"),
  )

  with_two_days(() => {
    move("store/{path}", if path.has('/') { "store/containers/moved" } else { "store/moved" })
    make_link("store/{path}", to: target)
    expect figure(back_up("wed", "abz"), "shared") == 2
    forget("mon")
    expect pruned() == PruneFigures { in_use: 9, freed: 7, removed: 1, rewritten: 2 }
    expect restored("tue") == "abcefixyab"
  })
}

test "a link in a store never leads into the store that has taken its path" with scenarios {
  (path, target) = each(("backups/mon", "backups/.moved"), ("containers", "moved"))
  at_each_file_operation(first: 2, attempt: (edit pause) => with_tool(() => {
    for folder in ["first", "second"] {
      expect run_command("init {folder}") == CommandResult {}
      expect run_command("backup {folder} mon", input: folder).exit_code == 0
      move("{folder}/{path}", "{folder}/{target}")
      make_link("{folder}/{path}", to: target.trim_prefix("backups/"))
    }

    result = run_swapped("restore v mon", edit pause, is_by_link: true) else return
    if result.exit_code == 0 {
      expect result.stdout == "first"
    } else {
      expect result.exit_code == 1 and result.stdout == "" and result.stderr.contains("changed")
    }
  }))
}
