// What the modules' tests share: making a store, saving a recipe or containers in it, and
// rewriting a container.
import sha256 { Sha256 }
import tasks
import ./chunker { ByteCount }
import ./compacting
import ./container { ContainerId }
import ./creating
import ./gaps { Gaps }
import ./packing { Packer }
import ./recipe { RecipeWriter, Stretch, Summary, Usage }
import ./saving
import ./store { BackupName, Settings, Store }
import ./tables

// Makes one in the folder `store`.
pub fn new_store(chunk_size: ByteCount = 4, container_size: ByteCount = 8) -> Store {
  creating.run("store", Settings { chunk_size, container_size })
  store.open("store")
}

// A test replaces the fields that matter to it.
pub const blank_summary = Summary {
  number: 1,
  cap: 0,
  usage: Usage {},
  sha256: [0; 32],
  next_container: 1,
}

pub fn save_recipe(
  target: Store,
  name: BackupName,
  stretches: [Stretch],
  summary: Summary = blank_summary,
  checkpoints: [Sha256] = [],
) {
  target.save_recipe(name, (edit file) => {
    var writer = RecipeWriter()
    for digest in checkpoints { writer.add_checkpoint(digest) }
    for stretch in stretches { writer.add_stretch(stretch, edit file) }
    writer.finish(summary, edit file)
  })
}

// When this returns, every container that `work` submitted has been saved.
pub fn with_saver<E>(target: Store, work: fn() fails E) {
  tasks.all(
    () => saving.save_all(target),
    () => {
      work()
      saving.finish()
    },
  )
}

pub fn flush_and_wait(edit packer: Packer) {
  packer.flush()
  for id in 1..packer.open.id { saving.wait_for(id) }
}

// Rewrites a container as a prune does, with the chunks whose original offsets pass `is_kept`.
pub fn rewrite(target: Store, id: ContainerId, is_kept: fn(Size) -> Bool) {
  file = target.open_container(id)
  :sound(listed) = tables.read(file, id) else panic("container {id} is damaged")
  kept = listed.filter(location => is_kept(location.offset))
  compacted = compacting.compact(file, id, Gaps.of(listed), kept) else panic("a chunk is damaged")
  target.replace_container(compacted)
}
