// capstore: a deduplicating backup store that caps how scattered a backup can be.
import cli
import io
import ./options { Command, InitOptions }
import ./store

fn run_init(folder: Path, chosen: InitOptions) {
  store.create(folder, store.Settings {
    chunk_size: chosen.chunk_size.bytes,
    container_size: chosen.container_size.bytes,
  })
}

fn run(command: Command) {
  match command {
    :init(folder, chosen) => run_init(folder.path(), chosen)
  }
}

fn main() -> u8 {
  command = cli.read<Command>("capstore") catch e { return cli.report(e) }
  run(command) catch e { return io.report(1, "capstore: {e}") }
  0
}
