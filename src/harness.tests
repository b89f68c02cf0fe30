// Lets a test pack chunks as a backup does, with a saver beside it, and rewrite containers.
import tasks
import ./compacting
import ./container { ContainerId }
import ./gaps { Gaps }
import ./packing { Packer }
import ./saving
import ./store { Store }

// When this returns, every container that `work` submitted has been saved.
pub fn with_saver<E>(target: Store, work: fn() fails E) {
  tasks.all(
    () => saving.save_all(target),
    () => {
      work()
      saving.finish()
    },
  )
}

pub fn flush_and_wait(edit packer: Packer) {
  packer.flush()
  for id in 1..packer.open.id { saving.wait_for(id) }
}

// Rewrites a container as a prune does, with the chunks whose original offsets pass `is_kept`.
pub fn rewrite(target: Store, id: ContainerId, is_kept: fn(Size) -> Bool) {
  file = target.open_container(id)
  listed = container.read_table(file, id) else panic("container {id} is damaged")
  kept = listed.filter(location => is_kept(location.offset))
  compacted = compacting.compact(file, id, Gaps.of(listed), kept) else panic("a chunk is damaged")
  target.replace_container(compacted)
}
