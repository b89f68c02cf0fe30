import io
import system { FakeDisk }
import ./container { Chunk }
import ./harness { new_store }

with Fs, Disk, FileInfo, FileControl = FakeDisk.new()

fn filled_with_id(id: ContainerId) -> OpenContainer {
  var filled = OpenContainer(id)
  _ = filled.add(Chunk("{id};").held())
  filled
}

fn has_file(id: ContainerId) -> Bool {
  io.read("store/containers/{store.file_name(id)}").starts_with("{id};")
}

test "a wait ends only when its containers are in their files, however the saves take turns" {
  target = new_store()
  count = saves_at_once + 2
  simulate(only: [], () => {
    tasks.all(
      () => save_all(target),
      () => {
        for id in 1..=count { submit(filled_with_id(id)) }
        wait_for(2)
        expect has_file(2)
        finish()
        expect target.container_ids().size == count
      },
    )
  })

  Disk.restart(0)
  for id in 1..=count { expect has_file(id) }
}

test "finish doesn't return if a save has failed" {
  target = new_store()
  io.save("store/containers/{store.file_name(2)}", "taken")
  expect tasks.all(
    () => save_all(target),
    () => {
      for id in 1..=3 { submit(filled_with_id(id)) }
      expect finish() fails NoAnswer {}
    },
  ) fails io.Error { reason: :exists, .. }
}
