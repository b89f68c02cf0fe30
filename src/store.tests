import system { FakeDisk }

with Fs, Disk, FileInfo, FileControl = FakeDisk.new()

const small = Settings { chunk_size: 64, container_size: 512 }

test "a store keeps its settings, and can be given them again if they're damaged" {
  expect open("store") fails StoreError.not_a_store
  create("store", small)
  expect open("store").settings == small

  io.save("store/settings", "these aren't the settings")
  expect open("store") fails StoreError.damaged_settings
  io.remove("store/settings")
  create("store", small)
  expect open("store").settings == small
}
