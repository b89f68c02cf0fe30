// The stores that earlier releases wrote still work.
import codec
import server/scenarios { read_file, write_file }
import ./commands { back_up, figure, restored, resumed }
import ./scenes { with_store }

// The first release wrote these files, which are given in hex, for a backup of "Dear Bob".
const first_release_store: List<(Text, Text)> = [
  ("settings", "827d3005321a0000401900200c00000000000000cc68636c219b3bd8"),
  (
    "containers/00000001",
    "4465617220426f62a104d77c02c7fcfaf7fe0100081f5e53ade42d11c1ee16000000000000001a81db99"
      + "0ebcdfbc",
  ),
  (
    "backups/monday",
    "a104a903cf5738aff5f201182060a104d77c02c7fcfaf7fe0100081f5e53ade42d11c1ee240000000000"
      + "0000ecd23b10a619c42985a722cf57fb60766b2ea902182083076801a2fcfa0800080158206c3d0d39ad"
      + "019c43b1fcb04cdb7403aa3c648a89b8d11bcacea9bf77018de9e83b00000000000000188513a37e7ea9"
      + "3c",
  ),
]

// The second release wrote this for the same backup. It's a part with a checkpoint, and the
// summary.
const second_release_recipe =
  "820b994ed861586a730167e6096a85ae67bb72f36e3c3af54fa57f520e518c68059babd9831f19cde05b"
    + "08000000000000004465617220426f620000000000000000000000000000000000000000000000000000"
    + "000000000000000000000000000000000000000000000000000000000000a104a903cf5738aff5f20118"
    + "2060a104d77c02c7fcfaf7fe0100081f5e53ade42d11c1ee960000000000000010ccf72ce7a0df7685a7"
    + "22cf57fb60766b2ea902182083076801a2fcfa0800080158206c3d0d39ad019c43b1fcb04cdb7403aa3c"
    + "648a89b8d11bcacea9bf77018de9e83b00000000000000188513a37e7ea93c"

fn unpack(name: Str, hex: Str) {
  write_file("store/{name}", codec.from_hex(hex) else panic("{name} isn't hex"))
}

// Runs a scene in which the first release has backed up monday.
fn with_first_release(scene: fn()) {
  with_store(() => {
    for (name, hex) in first_release_store { unpack(name, hex) }
    scene()
  })
}

// The same, after the second release has backed up tuesday.
fn with_second_release(scene: fn()) {
  with_first_release(() => {
    unpack("backups/tuesday", second_release_recipe)
    scene()
  })
}

test "a store from the first release is restored, and shared" with scenarios {
  with_first_release(() => {
    expect restored("monday") == "Dear Bob"
    expect figure(back_up("tuesday", "Dear Bob"), "shared") == 8
  })
}

test "a recipe from the second release is restored" with scenarios {
  with_second_release(() => { expect restored("tuesday") == "Dear Bob" })
}

test "backups from the first two releases can be resumed" with scenarios {
  (name, size) = (each("monday", "tuesday"), each(0, 5, 8))
  with_second_release(() => {
    write_file("out", "Dear Bob"[..size])
    expect resumed("{name} -o out").bytes_restored == 8 - size
    expect read_file("out") == "Dear Bob"
  })
}
