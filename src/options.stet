// The command line. The comments on its types are the text of --help.
import cli
import settings
import ./chunker { ByteCount }
import ./forgetting { Choice }
import ./order { KeepCount }
import ./pruning { Percent }
import ./store { BackupName }

// Keeps deduplicated backups that restore quickly. A SIZE is written as in 4096, 8K or 20M.
pub type Command =
  | init(store: cli.File, InitOptions)  // make an empty store
  | backup(store: cli.File, name: BackupName, BackupOptions)  // back up a file, or standard input
  | restore(store: cli.File, name: BackupName, RestoreOptions)  // write a backup out, with its cost
  | list(store: cli.File)  // list the backups, oldest first
  | show(store: cli.File, name: BackupName)  // show the containers that each stretch refers to
  | forget(store: cli.File, ForgetOptions)  // take backups off the list, which frees no space
  | prune(store: cli.File, PruneOptions)  // give back the space that no backup uses

pub Command is cli.Cli

pub data InitOptions {
  chunk_size: SizeOption = SizeOption { bytes: 8 << 10 },      // the average size of a chunk
  container_size: SizeOption = SizeOption { bytes: 4 << 20 },  // the most that a container holds
}

InitOptions is cli.Cli {
  chunk_size as "--chunk-size SIZE", container_size as "--container-size SIZE"
}

pub data BackupOptions {
  file: cli.FileOrDash?,
  cap: Size = 32,  // the most old containers that a stretch may refer to
  stretch_size: SizeOption = SizeOption { bytes: 20 << 20 },  // the most input in a stretch
}

BackupOptions is cli.Cli {
  file as "FILE", cap as "--cap N", stretch_size as "--stretch-size SIZE"
}

pub data RestoreOptions {
  out: cli.File?,  // where to write, in place of standard output
  resume: Bool,  // keep what FILE already has, and add the rest
  window: SizeOption = SizeOption { bytes: 64 << 20 },  // how far to look ahead
} where not resume or out is not none, "--resume goes with -o"

RestoreOptions is cli.Cli { out as "-o --out FILE", window as "--window SIZE" }

pub data ForgetOptions {
  names: List<BackupName>,
  keep_last: KeepCount?,  // forget all but the newest N
  prefix: Text?,          // with --keep-last, consider only the names that begin with TEXT
  dry_run: Bool,          // print the names, and change nothing
}
  where names.is_empty() == (keep_last is not none), "give either names or --keep-last",
    prefix is none or names.is_empty(), "--prefix goes with --keep-last, and not with names"

ForgetOptions is cli.Cli {
  names as "NAME", keep_last as "--keep-last N", prefix as "--prefix TEXT"
}

pub fn ForgetOptions.choice(self) -> Choice {
  if @keep_last is some(count) { :all_but_newest(count, @prefix else "") } else { :named(@names) }
}

pub data PruneOptions {
  min_unused: Percent = 20,  // rewrite a container if at least this much of it is unused
  dry_run: Bool,             // print the figures, and change nothing
}

PruneOptions is cli.Cli { min_unused as "--min-unused PERCENT" }

pub data SizeOption { bytes: ByteCount }

pub SizeOption is Shown, FromText {
  misfit = "must be a size from 1 to 1T, such as 4096, 8K or 20M"

  fn text(self) -> Text {
    if @bytes % (1 << 20) == 0 { return "{@bytes >> 20}M" }
    if @bytes % (1 << 10) == 0 { return "{@bytes >> 10}K" }
    "{@bytes}"
  }

  fn read(text: Str) -> SizeOption? {
    SizeOption { bytes: try ByteCount.of(try settings.SizeBase.binary.parse_size(text)) }
  }
}

test "a size reads back as it's shown" (size: SizeOption) {
  expect SizeOption.read("{size}") == size
}
