// These tests run the real main on a simulated machine.
import io
import random
import tasks
import server/scenarios {
  CommandResult, check_concurrent, main_host, read_file, remove_file, run_command, start_command,
  write_file,
}
import ./end_to_end/commands {
  PruneFigures, RestoreFigures, back_up, figure, forget, listed_names, prune, prune_figures, pruned,
  refusal, restore_figures, restored, resumed,
}
import ./end_to_end/machine {
  all_files, block_start, container_names, contents_of, damage, files_in, make_link,
  make_unreadable, move, write_files,
}
import ./end_to_end/pausing { Pause, at_each_file_operation }
import ./end_to_end/scenes {
  Cap, letters, with_backups, with_store, with_tiny_store, with_two_days, with_work_to_prune,
}

pub fn with_tool(scene: fn()) {
  scenarios.run(main, autostart: false, files: [("documents/letter", "Dear Ann")], scene)
}

test "prune removes the containers that have nothing in use" with scenarios {
  with_two_days(() => {
    expect pruned() == PruneFigures { in_use: 15 }
    forget("tue")
    expect pruned() == PruneFigures { in_use: 12, freed: 3, removed: 1 }
    expect container_names() == "00000001 00000002 00000003" and restored("mon") == "abcdefghijkl"

    forget("mon")
    expect pruned() == PruneFigures { freed: 12, removed: 3 }
    expect container_names() == ""
    expect figure(back_up("mon", "abc"), "new") == 3 and restored("mon") == "abc"
  })
}

test "prune removes a damaged container that has nothing in use" with scenarios {
  (at, freed) = each((0, 3), (9, 0))  // Only a table says which bytes were chunks.
  with_two_days(() => {
    forget("tue")
    damage("store/containers/00000004", at, false)
    expect pruned() == PruneFigures { in_use: 12, freed, removed: 1 }
    expect container_names() == "00000001 00000002 00000003"
  })
}

test "prune names each bad recipe, and changes nothing" with scenarios {
  with_backups("thu fri sat sun", () => {
    forget("thu")
    damage("store/backups/fri", 5, false)  // This leaves the summary whole.
    make_unreadable("store/backups", "sun")
    write_file("store/backups/.wed.5be6b533e58c2c80.saving~", "unfinished")
    before = all_files()
    expect prune() == CommandResult {
      exit_code: 1,
      stderr: """
        capstore: the recipe of fri is damaged
        capstore: "store/backups/sun": access is denied
        capstore: nothing was pruned, since a recipe is damaged or can't be read

        """,
    }

    expect all_files() == before
  })
}

test "a recipe that has lost a whole part stops a prune" with scenarios {
  with_store(() => {
    _ = back_up("long --stretch-size 10K", letters(1, 5000).repeat(40))
    contents = contents_of("store/backups/long")
    write_file("store/backups/long", contents[block_start(contents, 2)..])
    expect run_command("restore store long").stderr.contains("SHA-256")
      and prune().stderr.contains("the recipe of long is damaged")
  })
}

table Trouble  | complaint: Str {
  missing      | `"store/containers/00000002": no such file or folder`
  unreadable   | `"store/containers/00000002": access is denied`
  cut_short    | "container 00000002 is damaged"
  shifted      | "container 00000002 is damaged"
  from_another | "container 00000002 is damaged"
  overwritten  | "container 00000002 is under the wrong number"
  moved        | "container 00000009 is under the wrong number"
}

fn Trouble.cause(self) {
  path = "store/containers/00000002"
  match self {
    :missing => remove_file(path)
    :unreadable => make_unreadable("store/containers", "00000002")
    :cut_short => damage(path, 9, true)
    :shifted => write_file(path, contents_of(path)[1..])
    :from_another => {
      expect run_command("init other --chunk-size 1 --container-size 4").exit_code == 0
      expect run_command("backup other mon", input: "ABCDEFGH").exit_code == 0
      write_file(path, contents_of("other/containers/00000002"))
    }
    :overwritten => write_file(path, contents_of("store/containers/00000001"))
    :moved => {
      write_file("store/containers/00000009", contents_of(path))
      remove_file(path)
    }
  }
}

test "prune leaves a troubled container alone, names it, and does the rest" with scenarios {
  trouble = each(Trouble.all)
  with_two_days(() => {
    forget("tue")
    trouble.cause()
    var expected = all_files()
    expected.swap_remove("store/containers/00000004")
    result = prune()
    expect result.exit_code == 1 and result.stderr.contains(trouble.complaint)
    expect prune_figures(result) == PruneFigures { in_use: 12, freed: 3, removed: 1 }
    expect all_files() == expected
  })
}

test "a backup after a forget and a prune shares only the copies that are left" with scenarios {
  with_tiny_store(() => {
    expect back_up("mon", "abcdefghijkl")
      == "bytes backed up  12\nshared            0\nnew              12\nstored again      0\n"
    expect back_up("tue --cap 2", "abcefixyab")
      == "bytes backed up  10\nshared            7\nnew               2\nstored again      1\n"
    expect run_command("forget store mon wed")
      == refusal(`nothing was forgotten, since these aren't backups: ["wed"]`)
    expect run_command("forget store --keep-last 1") == CommandResult { stdout: "mon\n" }
    expect prune("--min-unused 50") == CommandResult {
      stdout: """
        bytes in use          8
        bytes freed           6
        bytes still unused    1
        containers removed    1
        containers rewritten  1

        """,
    }

    expect restored("tue") == "abcefixyab"
    expect back_up("mon", "abcdefghijkl")
      == "bytes backed up  12\nshared            7\nnew               5\nstored again      0\n"
  })
}

test "a container is rewritten if at least the percentage of it is unused" with scenarios {
  // The first container is a quarter unused, and the second half.
  both = PruneFigures { in_use: 8, freed: 7, removed: 1, rewritten: 2 }
  second = PruneFigures { in_use: 8, freed: 6, still_unused: 1, removed: 1, rewritten: 1 }
  neither = PruneFigures { in_use: 8, freed: 4, still_unused: 3, removed: 1 }
  (options, figures, names) = each(
    ("", both, "00000001.pruned 00000002.pruned 00000004"),
    ("--min-unused 0", both, "00000001.pruned 00000002.pruned 00000004"),
    ("--min-unused 25", both, "00000001.pruned 00000002.pruned 00000004"),
    ("--min-unused 26", second, "00000001 00000002.pruned 00000004"),
    ("--min-unused 51", neither, "00000001 00000002 00000004"),
    ("--min-unused 100", neither, "00000001 00000002 00000004"),
  )

  with_two_days(() => {
    forget("mon")
    (listed, shown) = (run_command("list store"), run_command("show store tue"))
    expect pruned(options) == figures and container_names() == names
    expect run_command("list store") == listed and run_command("show store tue") == shown
    expect restored("tue") == "abcefixyab"
    expect pruned(options) == PruneFigures { in_use: 8, still_unused: figures.still_unused }
  })
}

test "the percentage is a whole number from 0 to 100, and 20 by default" with scenarios {
  with_tool(() => {
    expect run_command("init store --chunk-size 1 --container-size 100") == CommandResult {}
    for wrong in ["-1", "101", "2.5", "20%"] {
      expect run_command("prune store --min-unused={wrong}").exit_code == 2
    }

    for size in [100, 81, 80] { _ = back_up("{size}", List.filled_by(size, at => u8(at))) }
    forget("100")
    expect pruned() == PruneFigures { in_use: 81, still_unused: 19 }
    forget("81")
    expect pruned() == PruneFigures { in_use: 80, freed: 20, rewritten: 1 }
  })
}

test "a container isn't rewritten if a copy that's in use is damaged" with scenarios {
  with_two_days(() => {
    forget("mon")
    damage("store/containers/00000001", 2, false)
    damage("store/containers/00000002", 2, false)  // This copy is unused.
    result = prune()
    expect result.exit_code == 1 and result.stderr.starts_with("capstore: container 00000001 is")
    expect prune_figures(result)
      == PruneFigures { in_use: 8, freed: 6, still_unused: 1, removed: 1, rewritten: 1 }
    expect container_names() == "00000001 00000002.pruned 00000004"
  })
}

// Runs a scene in which tue is the only backup, and the second container has been rewritten and
// then put back as it was.
fn with_spare(scene: fn()) {
  with_two_days(() => {
    forget("mon")
    original = contents_of("store/containers/00000002")
    _ = pruned("--min-unused 50")
    write_file("store/containers/00000002", original)
    scene()
  })
}

test "a container that's put back counts in place of its rewritten file" with scenarios {
  (percent, figures, names) = each(
    (50, PruneFigures { in_use: 9, still_unused: 2 }, "00000001 00000002 00000004"),
    (
      25,
      PruneFigures { in_use: 9, freed: 2, rewritten: 2 },
      "00000001.pruned 00000002.pruned 00000004",
    ),
  )

  with_spare(() => {
    expect figure(back_up("wed", "h"), "shared") == 1
    expect pruned("--min-unused {percent}") == figures and container_names() == names
    expect restored("tue") == "abcefixyab" and restored("wed") == "h"
  })
}

test "a hidden rewritten file stays if it could be needed" with scenarios {
  is_another = each(true, false)
  with_spare(() => {
    if is_another {
      write_file("store/containers/00000002.pruned", contents_of("store/containers/00000001"))
    } else {
      damage("store/containers/00000002", 0, false)
    }

    before = all_files()
    result = prune("--min-unused 100")
    expect result.exit_code == 1 and result.stderr.contains("container 00000002")
    expect all_files() == before
  })
}

test "a rewritten file that has lost its suffix is damaged" with scenarios {
  path = "store/containers/00000001"
  with_two_days(() => {
    _ = back_up("wed", "bd")
    forget("mon tue")
    _ = pruned()
    write_file(path, contents_of("{path}.pruned"))
    remove_file("{path}.pruned")
    expect prune().stderr.contains("container 00000001 is damaged")
    again = run_command("backup store again", input: "db")
    expect again.stderr.contains("is damaged") and restored("again") == "db"
  })
}

test "prune removes the store's unfinished files, and nobody else's" with scenarios {
  mark = "5be6b533e58c2c80.saving~"
  ours = [".settings", "containers/.00000009", "containers/.00000001.pruned", "backups/.a b.c"]
  others: List<Text> = [
    "README",
    ".letter.{mark}",
    "containers/.notes.{mark}",
    "containers/.00000009.saving~",
    "containers/9",
    "containers/00000009.bak",
    "containers/00000009.pruned.pruned",
    "containers/.00000008.{mark}/inside",
    "backups/.DS_Store",
    "backups/.partial-tree-of-site",
    "backups/@eaDir/.wed.{mark}",
  ]

  with_two_days(() => {
    _ = back_up("wed.{mark}", "")
    for path in others { write_file("store/{path}", "somebody's") }
    expected = all_files()
    for path in ours { write_file("store/{path}.{mark}", "unfinished") }
    expect pruned() == PruneFigures { in_use: 15 }
    expect all_files() == expected
  })
}

const pruned_names = "00000001.pruned 00000002.pruned 00000004.pruned"

test "whatever fails in a prune, the backups are whole, and another finishes the job"
    with scenarios {
  set_time_limit(120s)
  with_work_to_prune(() => {
    first = simulate(() => run_command("prune store"))
    expect listed_names() == "wed" and restored("wed") == "cfxacfxa"
    if first.exit_code == 0 {
      expect prune_figures(first) == PruneFigures { in_use: 4, freed: 9, removed: 1, rewritten: 3 }
    } else {
      expect run_command("prune store").exit_code == 0
    }

    scenarios.power_loss()
    expect container_names() == pruned_names and restored("wed") == "cfxacfxa"
    expect pruned() == PruneFigures { in_use: 4 }
  })
}

test "a backup that follows an interrupted prune is whole, and stays so" with scenarios {
  set_time_limit(120s)
  with_work_to_prune(() => {
    _ = simulate(() => run_command("prune store"))
    _ = back_up("fri", "abdeiyAB")
    expect run_command("prune store --min-unused 40").exit_code == 0
    scenarios.power_loss()
    expect restored("wed") == "cfxacfxa" and restored("fri") == "abdeiyAB"
  })
}

test "a backup whose forget was interrupted doesn't come back without its chunks" with scenarios {
  set_time_limit(120s)
  with_two_days(() => {
    _ = simulate(() => run_command("forget store mon"))
    expect run_command("prune store").exit_code == 0
    scenarios.power_loss()
    if listed_names() != "tue" { expect restored("mon") == "abcdefghijkl" }
    expect restored("tue") == "abcefixyab"
  })
}

test "a prune needs room for only one container, and first makes what room it can" with scenarios {
  with_tool(() => {
    expect run_command("init store --chunk-size 1K --container-size 16K") == CommandResult {}
    pieces = List.filled_by(24, at => letters(at, 8000))
    thinned = List.filled_by(12, at => copy pieces[2 * at]).join("")
    _ = back_up("all", pieces.join(""))
    _ = back_up("thinned", thinned)
    _ = back_up("other", letters(99, 16_000))
    forget("all")

    main_host().edit_disk(disk => { disk.free_bytes = 0 })
    full = run_command("prune store")
    expect full.exit_code == 1 and full.stderr.contains("full") and restored("thinned") == thinned

    forget("other")
    expect pruned().rewritten > 8 and restored("thinned") == thinned
  })
}

test "another command beside a prune acts as if one ran after the other" with scenarios {
  set_time_limit(120s)
  other = each(
    "restore store wed --window 1",
    "show store wed",
    "list store",
    "backup store fri documents/letter",
    "forget store wed",
    "prune store --min-unused 60",
  )

  (first, second) = each(("prune store", other), (other, "prune store"))
  reads: List<Text> = ["restore store wed", "restore store fri", "prune store --dry-run"]
  with_work_to_prune(() => check_concurrent(first, second, reads: reads))
}

test "a restore doesn't wait for a prune that's stuck" with scenarios {
  set_time_limit(120s)
  at_each_file_operation((edit pause) => with_work_to_prune(() => {
    _ = pause.run("prune store", () => {
      expect start_command("restore store wed").wait_for_exit(1s) == 0
    })
  }))
}

test "restores, a forget, a backup and two prunes can all run at once" with scenarios {
  set_time_limit(120s)
  commands = [
    "restore store wed --window 1",
    "restore store tue --window 1",
    "forget store mon tue",
    "prune store",
    "prune store --min-unused 0",
    "backup store thu documents/letter",
  ]

  with_two_days(() => {
    _ = back_up("wed", "cfxacfxa")
    results =
      simulate(only: [], () => tasks.map_index(commands.size, at => run_command(commands[at])))
    expect results[0].stdout == "cfxacfxa"
    expect results[1].stdout == "abcefixyab" or results[1].exit_code == 1  // It's forgotten.
    expect results[0].exit_code == 0 and results[2..].all(result => result.exit_code == 0)
    expect listed_names() == "wed thu"
    expect restored("wed") == "cfxacfxa" and restored("thu") == "Dear Ann"
  })
}

// A slow model, written from the spec and the ticket. A chunk is a letter, and a container is a
// list of them, which is empty once it has been removed.
type Letter = Int where 0 <= it < 16
type Letters = List<Letter> where it.size <= 14
type Percent = Int where 0 <= it <= 100

// Each night backs up some letters, forgets the backups that it picks, and may prune.
data Night { letters: Letters, cap: Cap, forgets: [Bool; 4], min_unused: Percent? }
type Nights = List<Night> where it.size <= 8

data ModelBackup { name: Text, text: Text, copies: List<(Int, u8)> }
type Model { containers: List<List<u8>> = [], backups: List<ModelBackup> = [] }

fn Model.holder(self, letter: u8) -> Int? { @containers.find_last_where(held => held.has(letter)) }

// Returns the bytes that were new, and those that were stored again.
fn Model.back_up(edit self, name: Str, text: Str, cap: Int) -> List<Int> {
  old_count = @containers.size
  distinct = Set.of(text.bytes).keys()
  supplies = List.filled_by(old_count, at => (distinct.count(letter => @holder(letter) == at), at))
  var fresh = 0, stored_again = 0
  for letter in distinct {
    match @holder(letter) {
      none => fresh += 1
      some(at) if supplies.count(other => other > supplies[at]) >= cap => stored_again += 1
      else => continue
    }

    if (fresh + stored_again) % 6 == 1 { @containers.push([]) }
    @containers[@containers.size - 1].push(letter)
  }

  copies = text.bytes.map(letter => (@holder(letter) else panic("it was just stored"), letter))
  @backups.push(ModelBackup { name, text, copies })
  [fresh, stored_again]
}

fn Model.prune(edit self, min_unused: Int) -> PruneFigures {
  var in_use = 0, freed = 0, still_unused = 0, removed = 0, rewritten = 0
  for at in 0..@containers.size {
    held = copy @containers[at]
    used = held.filter(letter => @backups.any(backup => backup.copies.has((at, letter))))
    unused = held.size - used.size
    in_use += used.size
    if unused > 0 and 100 * unused / held.size >= min_unused {
      if used.is_empty() { removed += 1 } else { rewritten += 1 }
      freed += unused
      @containers[at] = used
    } else {
      still_unused += unused
    }
  }

  PruneFigures { in_use, freed, still_unused, removed, rewritten }
}

// The chunks that each container's file holds, oldest first.
fn stored_chunks() -> List<List<u8>> {
  container_names().words().map(name => {
    contents = contents_of("store/containers/{name}")
    copy contents[..block_start(contents, 1)]
  })
}

fn checked_cost(backup: ModelBackup) -> RestoreFigures {
  result = run_command("restore store {backup.name} --window 3")
  expect result.exit_code == 0 and result.stdout == backup.text
  restore_figures(result)
}

// Resumes a backup after its first `size` bytes, while the containers that supply none of the rest
// are missing.
fn Model.check_resume(self, backup: ModelBackup, size: Size) {
  needed = Set.of(backup.copies[size..].map(((at, _)) => at))
  stored = List.filled_by(@containers.size, at => at).filter(at => not @containers[at].is_empty())
  var hidden = Map<Text, List<u8>>()
  for position, name in container_names().words().list() {
    path = "store/containers/{name}"
    if not needed.has(stored[position]) { hidden[path] = contents_of(path) }
  }

  for path, _ in hidden { remove_file(path) }
  write_file("out", backup.text[..size])
  cost = resumed("{backup.name} -o out --window 3")
  expect read_file("out") == backup.text
  expect cost.bytes_restored == backup.text.size - size and cost.containers == needed.size
  for path, contents in hidden { write_file(path, contents) }
}

fn compare_with_model(nights: [Night]) {
  with_tool(() => {
    expect run_command("init store --chunk-size 1 --container-size 6") == CommandResult {}
    var model = Model {}, first_costs = Map<Text, RestoreFigures>()
    for number, night in nights {
      text = night.letters.map(letter => "abcdefghijklmnop"[letter..letter + 1]).join("")
      printed = back_up("{number} --cap {night.cap}", text)
      expect [figure(printed, "new"), figure(printed, "stored again")]
        == model.back_up("{number}", text, night.cap)
      first_costs["{number}"] = checked_cost(model.backups[model.backups.size - 1])

      for at in reverse 0..min(model.backups.size, 4) {
        if night.forgets[at] { forget(model.backups.remove(at).name) }
      }

      if night.min_unused is some(percent) {
        expect pruned("--min-unused {percent}") == model.prune(percent)
      }

      expect stored_chunks() == model.containers.filter(held => not held.is_empty())
      rewritten = container_names().count(".pruned")
      for backup in model.backups {
        (cost, first) = (checked_cost(backup), first_costs[backup.name])
        expect cost.containers == first.containers
        expect cost.reads <= first.reads + min(cost.containers, rewritten)
      }
    }

    for backup in model.backups {
      for size in 0..=backup.text.size { model.check_resume(backup, size) }
    }
  })
}

test "backups, forgets, prunes and resumes do what a simple model does" (nights: Nights)
    with scenarios {
  set_time_limit(120s)
  compare_with_model(nights)
}

// Generated nights are mostly short, and seldom leave a container with several gaps.
test "busy nights do what a simple model does" with scenarios {
  set_time_limit(120s)
  var rng = random.new(each(0..8))
  compare_with_model(List.filled_by(10, _ => Night {
    letters: List.filled_by(14, _ => Letter(rng.below(16))),
    cap: rng.below(4),
    forgets: [rng.below(3) > 0, rng.below(3) == 0, false, false],
    min_unused: rng.below(60),
  }))
}

test "a prune stays in its store when the link to that is repointed" with scenarios {
  with_two_days(() => {
    write_files("other", files_in("store"))
    forget("mon tue")
    make_link("v", to: "store")
    var pause = Pause.before(30)
    result = pause.run("prune v", () => {
      make_link("v", to: "other")
      expect not container_names().is_empty()
    })

    expect run_command("restore other mon").stdout == "abcdefghijkl"
    expect result?.exit_code == 0 and container_names() == ""
  })
}

test "a backup stays in its store when that's renamed, and another is made" with scenarios {
  text = letters(1, 9000)
  with_store(() => {
    var pause = Pause.before(60)
    result = pause.run("backup store mon", input: text, interfere: () => {
      move("store", "renamed")
      expect run_command("init store") == CommandResult {}
    })

    expect result?.exit_code == 0 and container_names() == ""
    expect run_command("restore renamed mon").stdout == text
  })
}

// Runs a command on the folder `first`, by the path `v`. During the pause, `v` comes to mean the
// folder `second`.
fn run_swapped(command: Str, edit pause: Pause, is_by_link: Bool) -> CommandResult? {
  if is_by_link { make_link("v", to: "first") } else { move("first", "v") }
  result = pause.run(command, () => {
    if is_by_link {
      make_link("v", to: "second")
    } else {
      move("v", "first")
      move("second", "v")
    }
  })

  if not is_by_link {
    move("v", if result is none { "first" } else { "second" })
  }

  result
}

test "whenever its path comes to mean another store, a command acts on the first alone"
    with scenarios {
  set_time_limit(120s)
  is_by_link = each(true, false)
  command = each(
    "backup v fri documents/letter",
    "restore v wed --window 1",
    "restore v wed -o out",
    "restore v wed -o out --resume",
    "list v",
    "show v wed",
    "forget v wed",
    "forget v --keep-last 1",
    "prune v",
  )

  with_work_to_prune(() => {
    _ = back_up("sat", "f")
    write_file("store/containers/.00000009.5be6b533e58c2c80.saving~", "unfinished")
    expect run_command("init other --chunk-size 1 --container-size 2") == CommandResult {}
    for name in ["sat", "wed", "sun"] {
      expect run_command("backup other {name}", input: "{name}day").exit_code == 0
    }

    (first, second) = (files_in("store"), files_in("other"))
    write_files("first", first)
    write_files("second", second)
    expected = run_command(command.replace(" v", " store"))
    (expected_files, expected_out) = (files_in("store"), read_file("out"))
    expect expected.exit_code == 0

    // Until its first operation, a command hasn't begun in either store.
    at_each_file_operation(first: 2, attempt: (edit pause) => {
      for path, _ in files_in("first") { remove_file("first/{path}") }
      write_files("first", first)
      if read_file("out") is not none { remove_file("out") }
      result = run_swapped(command, edit pause, is_by_link) else return
      expect files_in("second") == second
      if result.exit_code == 1 {
        // It can no longer tell whether its output is in the store.
        expect command.contains(" -o ") and files_in("first") == first and read_file("out") is none
      } else {
        expect result == expected and read_file("out") == expected_out
        expect files_in("first") == expected_files
      }
    })
  })
}

test "whenever its path comes to mean another folder, init makes one whole store" with scenarios {
  is_by_link = each(true, false)
  at_each_file_operation((edit pause) => with_tool(() => {
    for folder in ["first", "second"] {
      main_host().run_function(() => io.make_folders("./{folder}") catch e { panic("{e}") })
    }

    result = run_swapped("init v", edit pause, is_by_link) else return
    expect result == CommandResult {}
    held = ["first", "second"].map(
      folder => main_host().run_function(() => io.list_names("./{folder}") catch e { panic("{e}") })
    )

    expect held.map(names => names.join(" ")).sorted() == ["", "backups containers settings"]
  }))
}

test "a link to a recipe is followed as far as it stays in their folder" with scenarios {
  (target, complaint) = each(
    ("mon", ""),
    ("./mon", ""),
    ("old/../mon", ""),
    ("old/alias", ""),
    ("/here/store/backups/old/alias", ""),
    ("../backups/mon", "access is denied"),
    ("/here/documents/letter", "access is denied"),
    ("tue", "no such file or folder"),
    ("mon/mon", "it isn't a folder"),
    ("latest", "the path or the operation is invalid"),
  )

  with_backups("mon", () => {
    write_file("store/backups/old/README", "")
    make_link("store/backups/old/alias", to: "../mon")
    make_link("store/backups/attic", to: "old")  // This counts as a folder.
    make_link("store/backups/latest", to: target)
    if complaint.is_empty() {
      expect listed_names() == "latest mon" and restored("latest") == "mon"
    } else {
      expect run_command("list store") == refusal("\"store/backups/latest\": {complaint}")
    }
  })
}

test "any other part of a store may be a link to somewhere inside it" with scenarios {
  (path, target) = each(
    ("settings", "moved"),
    ("containers", "../store/moved"),
    ("backups", "/here/store/moved"),
    ("containers/00000001", "moved"),
  )

  with_two_days(() => {
    move("store/{path}", if path.has('/') { "store/containers/moved" } else { "store/moved" })
    make_link("store/{path}", to: target)
    expect figure(back_up("wed", "abz"), "shared") == 2
    forget("mon")
    expect pruned() == PruneFigures { in_use: 9, freed: 7, removed: 1, rewritten: 2 }
    expect restored("tue") == "abcefixyab"
  })
}

test "a link in a store never leads into the store that has taken its path" with scenarios {
  (path, target) = each(("backups/mon", "backups/.moved"), ("containers", "moved"))
  at_each_file_operation(first: 2, attempt: (edit pause) => with_tool(() => {
    for folder in ["first", "second"] {
      expect run_command("init {folder}") == CommandResult {}
      expect run_command("backup {folder} mon", input: folder).exit_code == 0
      move("{folder}/{path}", "{folder}/{target}")
      make_link("{folder}/{path}", to: target.trim_prefix("backups/"))
    }

    result = run_swapped("restore v mon", edit pause, is_by_link: true) else return
    if result.exit_code == 0 {
      expect result.stdout == "first"
    } else {
      expect result.exit_code == 1 and result.stdout == "" and result.stderr.contains("changed")
    }
  }))
}
