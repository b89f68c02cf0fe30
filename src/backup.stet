// Makes a backup from a stream. Reading, cutting, hashing, packing and saving each have a thread.
import cores
import io
import sha256 { Sha256 }
import tasks
import ./chunker { Chunker }
import ./container { ContainerId, joined }
import ./drafting { Draft, Policy }
import ./input
import ./intake { Batch, Conveyor }
import ./new_file { NewFile }
import ./order
import ./recipe { RecipeWriter, Summary }
import ./saving { Outbox }
import ./store { BackupName, Store, StoreError }

// Beyond a stretch, this many bytes may wait to be written.
const spare_bytes = 1 << 20

pub data Outcome {
  summary: Summary,
  damaged: List<ContainerId>,  // The old containers with damaged parts, which it doesn't use.
  has_input_changed: Bool = false,
}

// Backs up `file`, or standard input if there's none.
pub fn run(target: Store, name: BackupName, policy: Policy, file: io.File?) -> Outcome {
  // A backup that succeeds has saved its recipe, under the name that was asked for.
  claim if succeeds {
    Store.save_recipe(name: name) returned _ and RecipeWriter.finish returned _
  }

  claim before pack_batches(_, given, _) { given == policy }

  // The name isn't checked, and nothing is packed, until the lock has been taken.
  claim before Store.has_backup(_, _) { Store.lock returned _ }
  claim before pack_batches(_, _, _) { Store.lock returned _ }

  _lock = target.lock()
  if target.has_backup(name) { fail StoreError.name_taken }

  version = input.version_of(file)
  with Conveyor = intake.Queues(), Outbox = saving.Backlog() {
    (_, outcome) = tasks.all(
      () => cores.each(5, core => match core {
        1 => intake.read_batches(file)
        2 => intake.cut_batches(Chunker { average_size: target.settings.chunk_size })
        3 => intake.hash_batches()
        4 => saving.save_all(target)
        else => {}  // This core's other task packs.
      }),
      () => target.save_recipe(name, (edit saved) => {
        packed = pack_batches(target, policy, edit saved)
        Outcome { ..packed, has_input_changed: input.version_of(file) != version }
      }),
    )

    outcome
  }
}

// Stores the input's chunks, and writes the recipe to `file`.
fn pack_batches(target: Store, policy: Policy, edit file: NewFile) -> Outcome {
  // Every stretch that's saved is held to the cap and the size that were asked for.
  claim before RecipeWriter.add_stretch(_, stretch, _) { policy.allows(stretch) }

  // Each batch is packed once.
  claim before Conveyor.pass_on(_, _) { pack_batch.calls.size == Conveyor.pass_on.calls.size + 1 }

  // The recipe isn't complete until the input has ended, and it has the hash at that point.
  claim before RecipeWriter.finish(_, summary, _) {
    last Conveyor.pass_on(_, batch) returned _
      and batch.is_last
      and summary.sha256 == batch.digest.digest_spec()
  }

  // The recipe isn't complete until its containers are durable.
  claim before RecipeWriter.finish(_, _, _) {
    saving.finish returned _ and after saving.submit(_) returned _ { saving.finish returned _ }
  }

  claim never uses saving.finish except [Draft.finish]
  claim if succeeds { RecipeWriter.finish returned _ }

  // If a container's file has been lost, its number stays free for it to be put back.
  earlier = target.backups()
  lowest_id = earlier.filter_map(listing => listing.summary?.next_container).max() else 1
  var draft = Draft(target, policy, lowest_id), digest = Sha256()
  intake.run_stage(:packing, (edit batch) => {
    digest = batch.digest
    pack_batch(edit draft, batch, edit file)
  })

  summary = draft.finish(order.next_number(earlier, Clock.now()), digest, edit file)
  Outcome { summary, damaged: draft.packer.finder.damaged.keys().sorted() }
}

fn pack_batch(edit draft: Draft, batch: Batch, edit file: NewFile) {
  proved require draft.is_sound()
  claim if succeeds { draft.is_sound() and draft.policy == old draft.policy }
  claim if succeeds and batch.is_cut() {
    joined(draft.chunks()) == joined((old draft).chunks()) + batch.bytes()
  }

  chunks = batch.chunks()
  draft.add(chunks, batch.digest, edit file)
  proof {
    added = chunks.map(chunk => chunk.bytes)
    flat_map_same(chunks, chunk => chunk.bytes, added, chunk => chunk)
  }

  // This stretch's fresh chunks take the memory that the last one's give up as they're written.
  room = max(draft.policy.stretch_size - draft.packer.matches.fresh_bytes, 0)
  saving.wait_for_room(room + spare_bytes)
}
