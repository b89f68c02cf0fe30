// Prunes that are interrupted, short of room, or run beside other commands.
import tasks
import server/scenarios { CommandResult, check_concurrent, main_host, run_command, start_command }
import ../main { with_tool }
import ./commands { PruneFigures, back_up, forget, listed_names, prune_figures, pruned, restored }
import ./machine { container_names }
import ./pausing { at_each_file_operation }
import ./scenes { letters, with_two_days, with_work_to_prune }

const pruned_names = "00000001.pruned 00000002.pruned 00000004.pruned"

test "whatever fails in a prune, the backups are whole, and another finishes the job"
    with scenarios {
  set_time_limit(120s)
  with_work_to_prune(() => {
    first = simulate(() => run_command("prune store"))
    expect listed_names() == "wed" and restored("wed") == "cfxacfxa"
    if first.exit_code == 0 {
      expect prune_figures(first) == PruneFigures { in_use: 4, freed: 9, removed: 1, rewritten: 3 }
    } else {
      expect run_command("prune store").exit_code == 0
    }

    scenarios.power_loss()
    expect container_names() == pruned_names and restored("wed") == "cfxacfxa"
    expect pruned() == PruneFigures { in_use: 4 }
  })
}

test "a backup that follows an interrupted prune is whole, and stays so" with scenarios {
  set_time_limit(120s)
  with_work_to_prune(() => {
    _ = simulate(() => run_command("prune store"))
    _ = back_up("fri", "abdeiyAB")
    expect run_command("prune store --min-unused 40").exit_code == 0
    scenarios.power_loss()
    expect restored("wed") == "cfxacfxa" and restored("fri") == "abdeiyAB"
  })
}

test "a backup whose forget was interrupted doesn't come back without its chunks" with scenarios {
  set_time_limit(120s)
  with_two_days(() => {
    _ = simulate(() => run_command("forget store mon"))
    expect run_command("prune store").exit_code == 0
    scenarios.power_loss()
    if listed_names() != "tue" { expect restored("mon") == "abcdefghijkl" }
    expect restored("tue") == "abcefixyab"
  })
}

test "a prune needs room for only one container, and first makes what room it can" with scenarios {
  with_tool(() => {
    expect run_command("init store --chunk-size 1K --container-size 16K") == CommandResult {}
    pieces = List.filled_by(24, at => letters(at, 8000))
    thinned = List.filled_by(12, at => copy pieces[2 * at]).join("")
    _ = back_up("all", pieces.join(""))
    _ = back_up("thinned", thinned)
    _ = back_up("other", letters(99, 16_000))
    forget("all")

    main_host().edit_disk(disk => { disk.free_bytes = 0 })
    full = run_command("prune store")
    expect full.exit_code == 1 and full.stderr.contains("full") and restored("thinned") == thinned

    forget("other")
    expect pruned().rewritten > 8 and restored("thinned") == thinned
  })
}

test "another command beside a prune acts as if one ran after the other" with scenarios {
  set_time_limit(120s)
  other = each(
    "restore store wed --window 1",
    "show store wed",
    "list store",
    "backup store fri documents/letter",
    "forget store wed",
    "prune store --min-unused 60",
  )

  (first, second) = each(("prune store", other), (other, "prune store"))
  reads: List<Text> = ["restore store wed", "restore store fri", "prune store --dry-run"]
  with_work_to_prune(() => check_concurrent(first, second, reads: reads))
}

test "a restore doesn't wait for a prune that's stuck" with scenarios {
  set_time_limit(120s)
  at_each_file_operation((edit pause) => with_work_to_prune(() => {
    _ = pause.run("prune store", () => {
      expect start_command("restore store wed").wait_for_exit(1s) == 0
    })
  }))
}

test "restores, a forget, a backup and two prunes can all run at once" with scenarios {
  set_time_limit(120s)
  commands = [
    "restore store wed --window 1",
    "restore store tue --window 1",
    "forget store mon tue",
    "prune store",
    "prune store --min-unused 0",
    "backup store thu documents/letter",
  ]

  with_two_days(() => {
    _ = back_up("wed", "cfxacfxa")
    results =
      simulate(only: [], () => tasks.map_index(commands.size, at => run_command(commands[at])))
    expect results[0].stdout == "cfxacfxa"
    expect results[1].stdout == "abcefixyab" or results[1].exit_code == 1  // It's forgotten.
    expect results[0].exit_code == 0 and results[2..].all(result => result.exit_code == 0)
    expect listed_names() == "wed thu"
    expect restored("wed") == "cfxacfxa" and restored("thu") == "Dear Ann"
  })
}
