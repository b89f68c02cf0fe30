// Makes a backup from a stream. Reading, cutting, hashing, packing and saving each have a thread.
import cores
import io
import sha256 { Sha256 }
import tasks
import ./chunker { ByteCount, Chunker }
import ./container { ContainerId }
import ./intake { Conveyor }
import ./packing { Packer }
import ./recipe { RecipeWriter, Summary }
import ./saving { Outbox }
import ./store { BackupName, Store, StoreError }

// Beyond a stretch, this many bytes may wait to be written.
const spare_bytes = 1 << 20

pub data Policy { cap: Size, stretch_size: ByteCount }

// `damaged` has the old containers in which damage was found. The backup doesn't use those parts.
pub data Outcome { summary: Summary, damaged: List<ContainerId> }

// Backs up `file`, or standard input if there's none.
pub fn run(target: Store, name: BackupName, policy: Policy, file: io.File?) -> Outcome {
  // A backup that succeeds has saved its recipe, under the name that was asked for.
  claim if succeeds {
    Store.save_recipe(name: name) returned _ and RecipeWriter.finish returned _
  }

  _lock = target.lock()
  if target.has_backup(name) { fail StoreError.name_taken }

  with Conveyor = intake.Queues(), Outbox = saving.Backlog() {
    (_, outcome) = tasks.all(
      () => cores.each(5, core => match core {
        1 => intake.read_batches(file)
        2 => intake.cut_batches(Chunker { average_size: target.settings.chunk_size })
        3 => intake.hash_batches()
        4 => saving.save_all(target)
        else => {}  // This core's other task packs.
      }),
      () => target.save_recipe(name, write => pack_batches(target, policy, write)),
    )

    outcome
  }
}

// Stores the input's chunks, and passes the recipe to `write`.
fn pack_batches(target: Store, policy: Policy, write: fn([u8]) fails io.Error) -> Outcome {
  // Every stretch that's saved is held to the cap that was asked for.
  claim before RecipeWriter.add_stretch(_, stretch, _) { stretch.cap == policy.cap }

  // The recipe isn't complete until its containers are durable.
  claim before RecipeWriter.finish(_, _, _) { saving.finish returned _ }
  claim if succeeds { RecipeWriter.finish returned _ }

  // If a container's file has been lost, its number stays free for it to be put back.
  earlier = target.backups().filter_map(listing => listing.summary)
  var packer = Packer(target, earlier.map(summary => summary.next_container).max() else 1)

  // A stretch is as many chunks as fit in its size, and at least one.
  var writer = RecipeWriter(), stretch_size = 0, digest = Sha256()
  intake.run_stage(:packing, (edit batch) => {
    digest = batch.digest
    writer.add_checkpoint(digest)
    chunks = batch.chunks()
    var first = 0
    for at, chunk in chunks {
      if stretch_size > 0 and stretch_size + chunk.bytes.size > policy.stretch_size {
        packer.add(chunks[first..at])
        writer.add_stretch(packer.end_stretch(policy.cap), write)
        (first, stretch_size) = (at, 0)
      }

      stretch_size += chunk.bytes.size
    }

    packer.add(chunks[first..])

    // This stretch's fresh chunks take the memory that the last one's give up as they're written.
    saving.wait_for_room(max(policy.stretch_size - packer.matches.fresh_bytes, 0) + spare_bytes)
  })

  if stretch_size > 0 { writer.add_stretch(packer.end_stretch(policy.cap), write) }
  packer.flush()
  saving.finish()
  summary = Summary {
    number: (earlier.last()?.number else 0) + 1,
    cap: policy.cap,
    usage: packer.usage,
    sha256: digest.digest(),
    next_container: packer.open.id,
  }

  writer.finish(summary, write)
  Outcome { summary, damaged: packer.finder.damaged.keys().sorted() }
}
