// Checks the bytes that a resumed restore's file already has. It needs no container for that: the
// recipe has each whole chunk's fingerprint, and the rest is compared once its chunk is fetched.
import io
import sha256 { Sha256 }
import ./container { Location }
import ./recipe { RecipeFile }
import ./resumed_file { Mark }
import ./store { StoreError }

pub type ResumeError = not_plain | too_long | differs(good_size: Size)

pub ResumeError is Shown {
  fn text(self) -> LogLine {
    match self {
      :not_plain => "the output isn't a plain file, so it can't be resumed"
      :too_long => "the output is longer than the backup"
      :differs(good_size) =>
        "the output doesn't match the backup; only its first {good_size} bytes are known to be good"
    }
  }
}

// Makes the file if it's missing, and waits for any other resume of it. Otherwise one that was
// behind could cut the file short, as it left a hole.
pub fn open(path: Path) -> io.File {
  claim never uses files except [io.stat, io.open_to_write, io.File.lock]
  claim if succeeds { io.File.lock returned _ }

  if io.stat(path) is some(found) and found.kind is not :file { fail ResumeError.not_plain }
  file = io.open_to_write(path)
  file.lock()
  file
}

// What a file has of a backup: some whole chunks, and then perhaps the start of another.
pub type Kept {
  pub readonly whole_size: Size = 0,
  pub readonly digest: Sha256 = Sha256(),  // Of the whole chunks.
  pub readonly partial: List<u8> = [],
  pub readonly mark: Mark? = none,
  pub readonly whole: ProofOnly<List<u8>> = proof_only([]),
}
  claim @whole_size == @whole.size and @digest.has_input(@whole)

pub fn Kept.size(self) -> Size { @whole_size + @partial.size }

spec fn Kept.is_start_of(self, file: io.File) -> Bool {
  every contents: List<u8> {
    if io.holds(file.name, contents) { @whole.is_prefix_of(contents) }
  }
}

pub fn read_kept(file: io.File, wanted: RecipeFile) -> Kept {
  claim never uses files except [io.File.size, io.File.read_exact, RecipeFile.read_part]
  claim if succeeds { result.size() <= wanted.summary.usage.size }

  // What's hashed or compared is what the file really holds, and not what the recipe says.
  claim every contents: List<u8> {
    if succeeds and io.holds(file.name, contents) { result.whole + result.partial == contents }
  }

  size = file.size()
  if size > wanted.summary.usage.size { fail ResumeError.too_long }

  var kept = Kept {}
  for number in 0..wanted.part_count() {
    invariant kept.partial.is_empty() and kept.whole_size <= size and kept.is_start_of(file)

    found = wanted.read_part(number) else fail StoreError.damaged_recipe
    for location in found.stretches.flat_map(stretch => stretch.locations) {
      invariant kept.partial.is_empty() and kept.whole_size <= size and kept.is_start_of(file)

      left = size - kept.whole_size
      held =
        file.read_exact(kept.whole_size, min(location.size, left)) else fail file.error(:changed)
      kept.mark = Mark.last_in(held, kept.whole_size) else kept.mark
      if left < location.size { return Kept { ..kept, partial: held } }
      kept.add_whole(location, held)
    }
  }

  if kept.whole_size < size { fail StoreError.damaged_recipe }
  kept
}

fn Kept.add_whole(edit self, location: Location, chunk: [u8]) {
  if not location.is_intact(chunk) { fail ResumeError.differs(@whole_size) }
  @digest.add(chunk)
  proof @digest.add_appends_input(old @digest, @whole, chunk)
  @whole = proof_only(@whole + chunk)
  @whole_size += chunk.size
}

// Is given the backup's bytes from the end of the whole chunks on, and returns those that the file
// lacks. A piece is whole chunks, so the first that isn't empty has all of the partial one.
pub fn Kept.missing_from(edit self, piece: [u8]) -> [u8] {
  claim if succeeds { old @partial + result == piece + @partial }

  if piece.is_empty() { return piece }
  missing = piece.strip_prefix(@partial) else fail ResumeError.differs(@whole_size)
  @partial.clear()
  missing
}
