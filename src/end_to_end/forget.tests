// Forgetting backups, by name or by age, and among links.
import io
import system
import server/scenarios {
  CommandResult, check_all_or_nothing, check_concurrent, main_host, remove_file, run_command,
  write_file,
}
import ./commands { back_up, figure, listed_names, refusal, restored }
import ./machine { damage, make_link, make_unreadable, move }
import ./scenes { restores, with_backups, with_tiny_store }

test "forget takes either names or --keep-last" with scenarios {
  options = each(
    "",
    "--dry-run",
    "--prefix t",
    "thu --prefix t",
    "thu --prefix=",
    "thu --keep-last 1",
    "--keep-last 0",
    "--keep-last=-1",
    "--keep-last 1.5",
  )

  with_backups("thu fri", () => {
    expect run_command("forget store {options}").exit_code == 2
    expect listed_names() == "thu fri"
  })
}

test "forget prints each name once, in list's order, and the names can be used again"
    with scenarios {
  with_backups("thu fri sat", () => {
    forgotten = CommandResult { stdout: "thu\nsat\n" }
    expect run_command("forget store sat thu sat --dry-run") == forgotten
    expect listed_names() == "thu fri sat"
    expect run_command("forget store sat thu sat") == forgotten
    expect listed_names() == "fri"
    expect run_command("restore store thu") == refusal("there's no backup with that name")

    expect figure(back_up("thu", "sat"), "shared") == 3  // Forgetting freed no chunks.
    expect listed_names() == "fri thu" and restored("thu") == "sat"
  })
}

test "if a name is unknown, forget names it and forgets nothing" with scenarios {
  with_backups("thu fri", () => {
    write_file("store/backups/@eaDir/thumbnail", "stray")
    expect run_command("forget store wed thu @eaDir wed")
      == refusal(`nothing was forgotten, since these aren't backups: ["wed", "@eaDir"]`)
    expect run_command("forget store thu ../settings").exit_code == 2
    expect listed_names() == "thu fri"
  })
}

test "forget takes a backup that's damaged or can't be read, and isn't stopped by another"
    with scenarios {
  with_backups("thu fri sat sun", () => {
    damage("store/backups/sun", 5, true)
    make_unreadable("store/backups", "sat")
    expect run_command("forget store thu sun") == CommandResult { stdout: "sun\nthu\n" }
    expect run_command("forget store sat") == CommandResult { stdout: "sat\n" }
    expect listed_names() == "fri"
  })
}

test "a forget that fails partway prints the names that are gone" with scenarios {
  with_backups("thu fri sat", () => {
    main_host().edit_disk(disk => { disk.failing_changes = [1] })
    result = run_command("forget store thu fri")
    expect result.exit_code == 1 and result.stdout == "thu\n"
    expect listed_names() == "fri sat"
  })
}

test "whatever fails, a backup is forgotten or whole, and the others are unharmed" with scenarios {
  with_backups("monday tuesday", () => check_all_or_nothing("forget store monday", reads: restores))
}

test "another command beside a forget acts as if one ran after the other" with scenarios {
  set_time_limit(120s)
  other = each("list store", "show store monday", "forget store monday", "backup store monday")
  command = "forget store monday"
  (first, second) = each((command, other), (other, command))
  with_backups("monday tuesday", () => check_concurrent(first, second, reads: ["list store"]))
}

test "--keep-last forgets all but the newest of those that it considers" with scenarios {
  (options, printed, left) = each(
    ("--keep-last 1", "pc-z\nmac-z\npc-y\nmac-pc-\n", "pc-x"),
    ("--keep-last 4", "pc-z\n", "mac-z pc-y mac-pc- pc-x"),
    ("--keep-last 5", "", "pc-z mac-z pc-y mac-pc- pc-x"),
    ("--keep-last {Int.max_value()}", "", "pc-z mac-z pc-y mac-pc- pc-x"),
    ("--keep-last 1 --prefix pc-", "pc-z\npc-y\n", "mac-z mac-pc- pc-x"),
    ("--keep-last 1 --prefix mac-", "mac-z\n", "pc-z pc-y mac-pc- pc-x"),
    ("--keep-last 1 --prefix nas-", "", "pc-z mac-z pc-y mac-pc- pc-x"),
  )

  with_backups("pc-z mac-z pc-y mac-pc- pc-x", () => {
    expect run_command("forget store {options} --dry-run") == CommandResult { stdout: printed }
    expect run_command("forget store {options}") == CommandResult { stdout: printed }
    expect listed_names() == left
  })
}

test "--keep-last is stopped by a bad recipe only if it considers that one" with scenarios {
  with_backups("pc-1 pc-2 pc-3 mac-1 mac-2 nas-1", () => {
    damage("store/backups/pc-3", 5, true)
    make_unreadable("store/backups", "nas-1")
    expect run_command("forget store --keep-last 1 --prefix pc-")
      == refusal(`nothing was forgotten, since these backups are damaged: ["pc-3"]`)
    expect run_command("forget store --keep-last 1")
      == refusal("\"store/backups/nas-1\": access is denied")
    expect run_command("forget store --keep-last 1 --prefix mac-")
      == CommandResult { stdout: "mac-1\n" }
    remove_file("store/backups/nas-1")
    expect listed_names() == "pc-3 pc-1 pc-2 mac-2"
  })
}

test "a damaged recipe stops --keep-last until it's forgotten, but no backup" with scenarios {
  with_tiny_store(() => {
    for (name, text) in [("tue", "abcd"), ("wed", "efgh")] {
      expect back_up(name, text)
        == "bytes backed up  4\nshared           0\nnew              4\nstored again     0\n"
    }

    write_file("store/backups/wed", "lost")
    expect back_up("thu", "abcdijkl")
      == "bytes backed up  8\nshared           4\nnew              4\nstored again     0\n"
    expect run_command("forget store --keep-last 1")
      == refusal(`nothing was forgotten, since these backups are damaged: ["wed"]`)
    expect run_command("forget store wed") == CommandResult { stdout: "wed\n" }
    expect run_command("forget store --keep-last 1") == CommandResult { stdout: "tue\n" }
    expect restored("thu") == "abcdijkl"
  })
}

test "--keep-last doesn't choose between two backups whose order is unknown" with scenarios {
  with_backups("mon tue wed", () => {
    move("store/backups/wed", "aside")
    _ = back_up("thu", "thu")
    move("aside", "store/backups/wed")
    expect run_command("forget store --keep-last 1") == refusal(
      `nothing was forgotten, since the order of these backups is unknown: ["thu", "wed"]`
    )
    expect run_command("forget store --keep-last 2") == CommandResult { stdout: "mon\ntue\n" }
    _ = back_up("fri", "fri")
    expect run_command("forget store --keep-last 1") == CommandResult { stdout: "thu\nwed\n" }
  })
}

test "whatever fails, --keep-last keeps the newest, and can be run again" with scenarios {
  with_backups("thu fri sat sun", () => {
    first = simulate(() => run_command("forget store --keep-last 2"))
    expect listed_names().ends_with("sat sun")
    if first.exit_code != 0 {
      expect run_command("forget store --keep-last 2").exit_code == 0
    }

    scenarios.power_loss()
    expect listed_names() == "sat sun" and restored("sat") == "sat"
  })
}

fn with_latest(scene: fn()) {
  with_backups("01 02 03", () => {
    make_link("store/backups/latest", to: "03")
    scene()
  })
}

test "--keep-last refuses to consider a link, and no forget leaves one dead" with scenarios {
  considered = `--keep-last can't tell the age of these links: ["latest"]`
  stranded = `these links would be left dead: ["latest"]`
  (options, complaint) = each(
    ("--keep-last 1", considered),
    ("--keep-last 9", considered),
    ("--keep-last 1 --prefix l", considered),
    ("03", stranded),
    ("01 03", stranded),
  )

  with_latest(() => {
    for dry_run in [" --dry-run", ""] {
      expect run_command("forget store {options}{dry_run}")
        == refusal("nothing was forgotten, since {complaint}")
    }

    expect listed_names() == "01 02 03 latest"
  })
}

test "a link doesn't stop a forget that leaves it alive, or takes it too" with scenarios {
  (options, printed, left) = each(
    ("latest", "latest\n", "01 02 03"),
    ("latest 03 01", "01\n03\nlatest\n", "02"),
    ("02", "02\n", "01 03 latest"),
    ("--keep-last 1 --prefix 0", "01\n02\n", "03 latest"),
  )

  with_latest(() => {
    expect run_command("forget store {options} --dry-run") == CommandResult { stdout: printed }
    expect run_command("forget store {options}") == CommandResult { stdout: printed }
    expect listed_names() == left
  })
}

test "a forget that fails partway prints list's order, though the link went first" with scenarios {
  with_latest(() => {
    main_host().edit_disk(disk => { disk.failing_changes = [3] })  // One change is a sync.
    result = run_command("forget store latest 03 01")
    expect result.exit_code == 1 and result.stdout == "01\nlatest\n"
    expect listed_names() == "02 03"
  })
}

test "whatever fails as links are forgotten with their backup, none is left dead" with scenarios {
  set_time_limit(120s)
  with_latest(() => {
    make_link("store/backups/newest", to: "latest")
    _ = simulate(() => run_command("forget store 03 latest newest"))
    scenarios.power_loss()
    expect run_command("list store").exit_code == 0 and listed_names().starts_with("01 02")
  })
}

test "a link that's dead already can be forgotten, and stops no other name" with scenarios {
  target = each("absent", "latest", "01/02", "/elsewhere/04", "x".repeat(300))
  with_backups("01 02", () => {
    make_link("store/backups/latest", to: target)
    expect run_command("forget store --keep-last 1").stderr.contains(`links: ["latest"]`)
    expect run_command("forget store 01") == CommandResult { stdout: "01\n" }
    expect run_command("forget store latest") == CommandResult { stdout: "latest\n" }
    expect listed_names() == "02"
  })
}

// The ways to spell a link's target. The store refuses to follow the last.
table Spelling | prefix: Str {
  bare         | ""
  roundabout   | "./attic/../"
  by_attic     | "attic/"
  absolute     | "/here/store/backups/"
  from_above   | "../backups/"
}

// Each link leads to one of the backups, or of the links before it.
type Links = List<(u8, Spelling)> where it.size <= 3

fn is_alive(name: Str) -> Bool {
  main_host()
    .run_function(() => (io.stat(system.any_path("store/backups/{name}")) is not none) catch e {
      panic("{e}")
    })
}

// `is_chosen` picks the names to forget. If it picks none, this keeps the last of the backups.
fn check_forget_among_links(links: Links, is_chosen: [Bool; 6]) {
  names: List<Text> = ["b1", "b2", "b3", "a", "z", "m"]
  with_backups("b1 b2 b3", () => {
    write_file("store/backups/attic/README", "")
    for at, (pick, spelling) in links {
      target = names[pick % (3 + at)]
      if spelling is :by_attic {
        make_link("store/backups/attic/to-{target}", to: "../{target}")
      }

      spelled = if spelling is :by_attic { "to-{target}" } else { copy target }
      make_link("store/backups/{names[3 + at]}", to: "{spelling.prefix}{spelled}")
    }

    listed = names[..3 + links.size]
    named =
      List.filled_by(listed.size, at => at).filter(at => is_chosen[at]).map(at => copy names[at])
    options = if named.is_empty() { "--keep-last 1 --prefix b" } else { named.join(" ") }
    chosen = if named.is_empty() { copy names[..2] } else { named }
    left = listed.filter(name => not chosen.has(name))

    // The system says which links would die.
    for name in chosen { move("store/backups/{name}", "store/{name}") }
    doomed = left.filter(name => not is_alive(name)).sorted()
    for name in chosen { move("store/{name}", "store/backups/{name}") }

    dry_run = run_command("forget store {options} --dry-run")
    expect run_command("forget store {options}") == dry_run
    if doomed.is_empty() {
      expect dry_run.exit_code == 0 and listed.filter(is_alive) == left
    } else {
      expect dry_run.exit_code == 1 and dry_run.stdout == "" and listed.all(is_alive)
      expect dry_run.stderr.contains("{doomed}")
    }
  })
}

test "a forget is refused just when it would kill a link, however that's spelled" (
  links: Links,
  is_chosen: [Bool; 6],
) with scenarios {
  set_time_limit(120s)
  check_forget_among_links(links, is_chosen)
}
