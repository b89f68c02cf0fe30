// The stores that several files' tests begin with.
import random
import server/scenarios { CommandResult, run_command, write_file }
import ../main { with_tool }
import ./commands { back_up, forget, pruned }

// Random letters, so that a command's output can be compared with them as text.
pub fn letters(seed: Int, size: Size) -> Text {
  var rng = random.new(seed), text = ""
  for _ in 0..size { text.push_char(Char(u8(97 + rng.below(26)))) }
  text
}

// Runs a scene with a store whose containers hold about eight chunks.
pub fn with_store(scene: fn()) {
  with_tool(() => {
    expect run_command("init store --chunk-size 64 --container-size 512") == CommandResult {}
    scene()
  })
}

// Runs a scene with a store in which each byte is a chunk, and a container holds four.
pub fn with_tiny_store(scene: fn()) {
  with_tool(() => {
    expect run_command("init store --chunk-size 1 --container-size 4") == CommandResult {}
    scene()
  })
}

// Runs a scene with a small backup under each of these names, which is also its contents.
pub fn with_backups(names: Str, scene: fn()) {
  with_store(() => {
    for name in names.words() { _ = back_up(name, name) }
    scene()
  })
}

// Runs a scene in which monday is backed up, and two files have part of it and something new.
pub fn with_monday(scene: fn()) {
  with_store(() => {
    _ = back_up("monday", letters(1, 1200))
    write_file("tuesday", letters(1, 900) + letters(2, 400))
    write_file("wednesday", letters(2, 400) + letters(1, 600))
    scene()
  })
}

pub const restores: List<Text> =
  ["monday", "tuesday", "wednesday"].map(name => "restore store {name}")

// Runs a scene with a tiny store. Its containers hold abcd, efgh and ijkl from mon, and ixy from
// tue, which is abcefixyab.
pub fn with_two_days(scene: fn()) {
  with_tiny_store(() => {
    _ = back_up("mon", "abcdefghijkl")
    _ = back_up("tue --cap 2", "abcefixyab")
    scene()
  })
}

// Runs a scene in which a prune would remove a container, rewrite one, and rewrite another again.
pub fn with_work_to_prune(scene: fn()) {
  with_two_days(() => {
    _ = back_up("wed", "cfxacfxa")
    forget("mon")
    _ = pruned("--min-unused 50")
    _ = back_up("thu", "ABCD")
    forget("tue thu")
    scene()
  })
}

// For generated sizes and caps.
pub type Small = Int where 1 <= it <= 64
pub type Cap = Int where 0 <= it <= 3
