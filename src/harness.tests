// Lets a test pack chunks as a backup does, with a saver beside it.
import tasks
import ./packing { Packer }
import ./saving
import ./store { Store }

// When this returns, every container that `work` submitted has been saved.
pub fn with_saver<E>(target: Store, work: fn() fails E) {
  tasks.all(
    () => saving.save_all(target),
    () => {
      work()
      saving.finish()
    },
  )
}

pub fn flush_and_wait(edit packer: Packer) {
  packer.flush()
  for id in 1..packer.open.id { saving.wait_for(id) }
}
