// Groups a backup's chunks into stretches, and writes where each was stored in the recipe.
import sha256 { Sha256 }
import ./chunker { ByteCount }
import ./container { Chunk, ContainerId }
import ./new_file { NewFile }
import ./packing { Packer }
import ./recipe { RecipeWriter, Stretch, Summary }
import ./saving
import ./store { Store }

pub data Policy { cap: Size, stretch_size: ByteCount }

pub spec fn Policy.allows(self, stretch: Stretch) -> Bool {
  stretch.cap == @cap
    and (stretch.locations.size == 1
      or stretch.locations.sum(location => location.size) <= @stretch_size)
}

// A backup that's under way.
pub type Draft {
  pub readonly policy: Policy,
  pub readonly packer: Packer,
  writer: RecipeWriter = RecipeWriter(),
  stretch_size: Size = 0,
  listed: ProofOnly<List<List<u8>>> = proof_only([]),  // The chunks that the recipe has so far.
}

// The chunks that have been added, in order.
pub spec fn Draft.chunks(self) -> [List<u8>] { @listed + @packer.matches.chunks }

// This holds until a call fails, which ends the backup.
pub spec fn Draft.is_sound(self) -> Bool {
  @packer.has_stored_all(@writer.locations(), @listed)
    and @stretch_size == @packer.matches.chunks.sum(chunk => chunk.size)
    and (@packer.matches.chunks.size <= 1 or @stretch_size <= @policy.stretch_size)
}

// `lowest_id` is as for `Packer.new`.
pub fn Draft.new(target: Store, policy: Policy, lowest_id: ContainerId) -> Draft {
  claim if succeeds {
    result.is_sound() and result.chunks().is_empty() and result.policy == policy
  }

  Draft { policy, packer: Packer(target, lowest_id) }
}

// `digest` is the hash of the input up to the end of these chunks.
pub fn Draft.add(edit self, chunks: [Chunk], digest: Sha256, edit file: NewFile) {
  proved require @is_sound()
  claim if succeeds { @is_sound() and @policy == old @policy }
  claim if succeeds {
    @chunks() == (old self).chunks() + chunks.map(chunk => chunk.bytes)
  }

  claim before RecipeWriter.add_stretch(_, stretch, _) { (old @policy).allows(stretch) }

  @writer.add_checkpoint(digest)
  var first = 0
  while first < chunks.size {
    // The draft is sound again after each stretch that these chunks fill.
    invariant 0 <= first <= chunks.size and @is_sound() and @policy == old @policy

    first += @fill_stretch(chunks[first..])
    if first < chunks.size { @end_stretch(edit file) }
  }
}

// Adds as many chunks as fit in the stretch, and returns that number. Any fits in an empty one.
fn Draft.fill_stretch(edit self, chunks: [Chunk]) -> Size {
  proved require @is_sound()
  claim if succeeds { @is_sound() and @policy == old @policy }
  claim if succeeds {
    result <= chunks.size
      and @chunks() == (old self).chunks() + chunks[..result].map(chunk => chunk.bytes)
  }

  // A stretch doesn't end early.
  claim if succeeds and result < chunks.size {
    not @packer.matches.chunks.is_empty()
      and @stretch_size + chunks[result].bytes.size > @policy.stretch_size
  }

  var count = 0, size = @stretch_size
  while count < chunks.size {
    invariant size == @stretch_size + chunks[..count].sum(chunk => chunk.bytes.size)
    invariant @packer.matches.chunks.size + count <= 1 or size <= @policy.stretch_size

    is_first = @packer.matches.order.size + count == 0
    if not is_first and size + chunks[count].bytes.size > @policy.stretch_size { break }
    size += chunks[count].bytes.size
    count += 1
  }

  @packer.add(chunks[..count])
  @stretch_size = size
  count
}

fn Draft.end_stretch(edit self, edit file: NewFile) {
  proved require @is_sound()
  claim if succeeds { @is_sound() and @policy == old @policy }
  claim if succeeds {
    @chunks() == (old self).chunks() and @packer.matches.is_empty()
  }

  claim before RecipeWriter.add_stretch(_, stretch, _) { (old @policy).allows(stretch) }

  stretch = @packer.end_stretch(@policy.cap)
  proof packing.stays_stored(old @packer, @packer, @writer.locations(), @listed)
  @writer.add_stretch(stretch, edit file)
  @stretch_size = 0
  @listed = proof_only((old self).chunks())
}

// `number` is the backup's, and `digest` is the hash of all of its input.
pub fn Draft.finish(edit self, number: Size, digest: Sha256, edit file: NewFile) -> Summary {
  proved require @is_sound()
  claim before RecipeWriter.add_stretch(_, stretch, _) { (old @policy).allows(stretch) }
  claim before saving.submit(_) { saving.finish never called }

  // The recipe has a location for each chunk, in order, and that chunk's bytes were read from there
  // or are there in a container that was sent to be saved.
  claim if succeeds {
    @packer.has_stored_all(@writer.written, (old self).chunks()) and @packer.open.is_empty()
  }

  if not @packer.matches.is_empty() { @end_stretch(edit file) }
  spec unflushed = @packer
  @packer.flush()
  proof packing.stays_stored(unflushed, @packer, @writer.locations(), @listed)
  saving.finish()
  summary = Summary {
    number,
    cap: @policy.cap,
    usage: @packer.usage,
    sha256: digest.digest(),
    next_container: @packer.open.id,
  }

  @writer.finish(summary, edit file)
  summary
}
