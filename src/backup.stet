// Makes a backup from a stream, holding one stretch of it at a time.
import io
import sha256 { Sha256 }
import ./chunker { ByteCount, Chunker }
import ./container { Chunk, ContainerId }
import ./packing { Packer }
import ./recipe { Recipe, Stretch, Summary }
import ./store { BackupName, Store, StoreError }

pub data Policy { cap: Size, stretch_size: ByteCount }

// `damaged` has the old containers in which damage was found. The backup doesn't use those parts.
pub data Outcome { summary: Summary, damaged: List<ContainerId> }

pub fn run(target: Store, name: BackupName, policy: Policy, edit input: io.Reader) -> Outcome {
  // Every stretch that's saved is held to the cap that was asked for.
  claim before Store.save_recipe(_, _, saved) {
    every stretch in saved.stretches { stretch.cap == policy.cap }
  }

  claim if succeeds { Store.save_recipe returned _ }

  _lock = target.lock()
  if target.has_backup(name) { fail StoreError.name_taken }

  // If a container's file has been lost, its number stays free for it to be put back.
  earlier = target.backups().filter_map(listing => listing.summary)
  var packer = Packer(target, earlier.map(summary => summary.next_container).max() else 1)

  cutter = Chunker { average_size: target.settings.chunk_size }
  var stretches = List<Stretch>(), digest = Sha256()
  while input.fill(cutter.input_needed(policy.stretch_size)) > 0 {
    chunks = cutter.cut_stretch(input.buffered(), policy.stretch_size)
    size = chunks.sum(chunk => chunk.size)
    packer.add(chunks.map(chunk => Chunk(chunk)))
    stretches.push(packer.end_stretch(policy.cap))
    digest.add(input.buffered()[..size])
    input.skip(size)
  }

  packer.flush()
  summary = Summary {
    number: (earlier.last()?.number else 0) + 1,
    cap: policy.cap,
    usage: packer.usage,
    sha256: digest.digest(),
    next_container: packer.open.id,
  }

  target.save_recipe(name, Recipe { stretches, summary })
  Outcome { summary, damaged: packer.finder.damaged.keys().sorted() }
}
