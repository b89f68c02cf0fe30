// capstore: a deduplicating backup store that caps how scattered a backup can be.
import cli
import io
import ./backup
import ./creating
import ./destination { DestinationError }
import ./drafting { Policy }
import ./forgetting
import ./new_file
import ./options {
  BackupOptions, Command, ForgetOptions, InitOptions, PruneOptions, RestoreOptions,
}
import ./output
import ./pruning { PruneError }
import ./report
import ./restore
import ./resumed_file
import ./resuming
import ./saving
import ./store { BackupName, Store, StoreError }

// Only forgetting and pruning remove or replace a file in the store: `save_new` and `new_file.save`
// refuse a name that's taken. The other calls that can change a file write a restore's output,
// and only once that's known to be outside the store.
claim never uses files except [
  files.read,
  new_file.save,
  new_file.NewFile.add,
  io.Folder.lock,
  io.Folder.make_folders,
  io.Folder.open_or_create,
  io.Folder.open_to_edit,
  io.Folder.save_new,
  io.Folder.sync,
  output.write_to,
  resumed_file.ResumedFile.add_all,
  resuming.open,
  Store.remove_container,
  Store.remove_recipe,
  Store.remove_spare,
  Store.remove_unfinished,
  Store.replace_container,
]

claim never uses Store.remove_recipe except [forgetting.run]
claim never uses forgetting.run except [run_forget]
claim never uses pruning.run except [run_prune]
claim never uses Store.remove_container except [pruning.run]
claim never uses Store.remove_spare except [pruning.run]
claim never uses Store.remove_unfinished except [pruning.run]
claim never uses Store.replace_container except [pruning.run]

claim before output.write_to(out, _) {
  if out is some(path) { is_outside_store(path) }
}

claim before io.save_or_print(out, _) {
  if out is some(path) { is_outside_store(path) }
}

claim before output.try_plain_file(path, _) { is_outside_store(path) }
claim before resuming.open(path) { is_outside_store(path) }

spec fn is_outside_store(path: Path) -> Bool {
  last destination.is_inside(_, checked) returned false and checked.display() == path.display()
}

// A container counts as saved only once its file has been committed.
claim before saving.Backlog.note_saved(_, id) {
  any Store.save_container(_, filled, _) returned _ { filled.id == id }
}

fn run_init(folder: Path, chosen: InitOptions) {
  creating.run(folder, store.Settings {
    chunk_size: chosen.chunk_size.bytes,
    container_size: chosen.container_size.bytes,
  })
}

fn run_backup(folder: Path, name: BackupName, chosen: BackupOptions) {
  claim if succeeds {
    any backup.run(_, saved, given, _) returned _ {
      saved == name and given.cap == chosen.cap and given.stretch_size == chosen.stretch_size.bytes
    }
  }

  target = store.open(folder)
  policy = Policy { cap: chosen.cap, stretch_size: chosen.stretch_size.bytes }
  input = if chosen.file?.path() is some(path) { some(io.open(path)) } else { io.open_stdin() }
  outcome = backup.run(target, name, policy, input)
  for id in outcome.damaged {
    io.print_error(
      "capstore: warning: container {store.file_name(id)} is damaged. This backup is whole, but earlier ones may not be"
    )
  }

  if outcome.has_input_changed {
    io.print_error(
      "capstore: warning: the input changed while it was being backed up. This backup may mix its old and new bytes"
    )
  }

  io.write_stdout(report.usage(outcome.summary.usage))
}

fn run_restore(folder: Path, name: BackupName, chosen: RestoreOptions) {
  claim if succeeds {
    Store.open_recipe(name: name) returned _
      and if chosen.resume { restore.resume returned _ } else { restore.run returned _ }
  }

  source = store.open(folder)
  out = chosen.out?.path()
  if out is some(path) and destination.is_inside(source, path) { fail DestinationError.in_store }

  wanted = source.open_recipe(name)
  cost = if chosen.resume and out is some(path) {
    restore.resume(source, wanted, chosen.window.bytes, path)
  } else {
    restore.run(source, wanted, chosen.window.bytes, out)
  }

  io.print_error(report.cost(cost).trim_end())
}

fn run_list(folder: Path) {
  listings = store.open(folder).backups()
  io.write_stdout(report.backups(listings))
  if listings.any(listing => listing.is_damaged()) { fail StoreError.damaged_recipe }
}

fn run_show(folder: Path, name: BackupName) {
  io.write_stdout(report.stretches(store.open(folder).read_recipe(name)))
}

fn run_forget(folder: Path, chosen: ForgetOptions) {
  claim before forgetting.run(_, choice, is_dry_run, _) {
    is_dry_run == chosen.dry_run and match choice {
      :named(names) => names == chosen.names
      :all_but_newest(count, prefix) =>
        count == chosen.keep_last and prefix == (chosen.prefix else "")
    }
  }

  var progress = forgetting.Progress()
  forgetting.run(store.open(folder), chosen.choice(), chosen.dry_run, edit progress) catch e {
    io.write_stdout(report.names(progress.forgotten()))
    fail e
  }

  io.write_stdout(report.names(progress.forgotten()))
}

fn run_prune(folder: Path, chosen: PruneOptions) {
  claim before pruning.run(_, plan, _) {
    plan.is_dry_run == chosen.dry_run and plan.min_unused == chosen.min_unused
  }

  claim if succeeds {
    any pruning.run(_, _, _) returned figures { figures.left_alone == 0 }
  }

  plan = pruning.Plan { min_unused: chosen.min_unused, is_dry_run: chosen.dry_run }
  figures =
    pruning.run(store.open(folder), plan, problem => { io.print_error("capstore: {problem}") })

  io.write_stdout(report.pruned(figures))
  if figures.left_alone > 0 { fail PruneError.left_alone }
}

fn run(command: Command) {
  claim if succeeds and command is :backup(_, name, chosen) {
    run_backup(_, name, chosen) returned _
  }

  claim if succeeds and command is :restore(_, name, _) { run_restore(name: name) returned _ }
  claim if succeeds and command is :prune(_, chosen) { run_prune(_, chosen) returned _ }
  claim before run_forget(_, given) { command is :forget(_, chosen) and given == chosen }
  claim before run_prune(_, given) { command is :prune(_, chosen) and given == chosen }

  match command {
    :init(folder, chosen) => run_init(folder.path(), chosen)
    :backup(folder, name, chosen) => run_backup(folder.path(), name, chosen)
    :restore(folder, name, chosen) => run_restore(folder.path(), name, chosen)
    :list(folder) => run_list(folder.path())
    :show(folder, name) => run_show(folder.path(), name)
    :forget(folder, chosen) => run_forget(folder.path(), chosen)
    :prune(folder, chosen) => run_prune(folder.path(), chosen)
  }
}

fn main() -> u8 {
  // A command that fails never exits with 0.
  claim if result == 0 { run never failed }

  command = cli.read<Command>("capstore") catch e { return cli.report(e) }
  run(command) catch e { return io.report(1, "capstore: {e}") }
  0
}
