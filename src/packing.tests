import io
import system { FakeDisk }
import ./harness { flush_and_wait, new_store, with_saver }

with Fs, Disk, FileInfo, FileControl = FakeDisk.new()

const capacity = 8

// Adds a stretch whose chunks are these words, and returns the container of each.
fn Packer.add_words(edit self, words: Str, cap: Size) -> List<Int> {
  @add(words.words().map(word => Chunk(word)))
  @end_stretch(cap).locations.map(location => Int(location.container))
}

test "the poorest container's chunks are stored again, and the new copies are used afterward" {
  target = new_store(container_size: capacity)
  with_saver(target, () => {
    var packer = Packer(target, 1)
    expect packer.add_words("aaaa bbbb cc dddddd eee fffff", 2) == [1, 1, 2, 2, 3, 3]
    flush_and_wait(edit packer)

    packer = Packer(target, 1)
    expect packer.add_words("aaaa cc new eee cc cc", 2) == [1, 4, 4, 3, 4, 4]
    expect packer.usage == Usage { size: 16, fresh: 3, stored_again: 2 }
    expect packer.add_words("cc", 0) == [4]
  })
}

test "a container that was sealed earlier in the same backup is old" {
  target = new_store(container_size: capacity)
  with_saver(target, () => {
    var packer = Packer(target, 1)
    expect packer.add_words("aaaaaaaa bbbbbbb cc", 1) == [1, 2, 3]
    expect packer.add_words("bbbbbbb aaaaaaaa cc", 1) == [4, 1, 3]
  })
}

test "a copy that changes after it compared equal isn't stored again" {
  target = new_store(container_size: capacity)
  with_saver(target, () => {
    var packer = Packer(target, 1)
    _ = packer.add_words("aaaaaaaa bbbbbbbb cc", 1)
    packer.add([Chunk("aaaaaaaa"), Chunk("bbbbbbbb")])
    Fs.files["store/containers/00000001"][0] = 'x'
    expect packer.end_stretch(0) fails io.Error { reason: :changed, .. }
  })
}

test "a copy that's cut short after it compared equal isn't stored again" {
  target = new_store(container_size: capacity)
  with_saver(target, () => {
    var packer = Packer(target, 1)
    _ = packer.add_words("aaaaaaaa bb", 1)
    packer.add([Chunk("aaaaaaaa")])
    Fs.files["store/containers/00000001"].truncate(7)
    expect packer.end_stretch(0) fails io.Error { reason: :changed, .. }
  })
}

// A slow model, written from the spec. A chunk is a letter, and a container is a list of them.
type Letter = Int where 0 <= it < 10
type Cap = Int where 0 <= it <= 3
type Letters = List<Letter> where it.size <= 12
data Step { letters: Letters, batch_size: u8, cap: Cap, ends_backup: Bool }
type Steps = List<Step> where it.size <= 10
type Model { sealed: List<List<Int>> = [], open: List<Int> = [] }

fn text_of(letter: Int) -> Text { "{letter}".repeat(1 + letter % 4) }

fn size_of(letters: [Int]) -> Int { letters.sum(letter => text_of(letter).size) }

// Returns the number of the newest container that has this letter, or 0.
fn Model.holder(self, letter: Int) -> Int {
  if @open.has(letter) { return @sealed.size + 1 }
  (@sealed.find_last_where(letters => letters.has(letter)) else -1) + 1
}

fn Model.seal(edit self) {
  if not @open.is_empty() { @sealed.push(replace(edit @open, [])) }
}

fn Model.add(edit self, letters: [Int], cap: Int) -> List<Int> {
  old_count = @sealed.size
  supplies = List.filled_by(old_count + 1, id => {
    size_of(Set.of(letters).keys().filter(letter => @holder(letter) == id))
  })

  for letter in letters {
    id = @holder(letter)
    var better = 0
    if id <= old_count {
      for other in 1..=old_count { better += Int((supplies[other], other) > (supplies[id], id)) }
    }

    if id == 0 or (id <= old_count and better >= cap) {
      if size_of(@open) + size_of([letter]) > capacity { @seal() }
      @open.push(letter)
    }
  }

  letters.map(letter => @holder(letter))
}

test "stretches go where a simple model puts them, and their bytes are there" (steps: Steps) {
  target = new_store(container_size: capacity)
  with_saver(target, () => {
    var packer = Packer(target, 1), model = Model {}, placed = List<(Location, Text)>()
    for step in steps {
      letters = step.letters.map(letter => Int(letter))
      texts = letters.map(text_of)
      for batch in texts.chunks(1 + step.batch_size % 12) {
        packer.add(batch.map(text => Chunk(text)))
      }

      stretch = packer.end_stretch(step.cap)
      expect stretch.locations.map(location => Int(location.container))
        == model.add(letters, step.cap)
      for at, location in stretch.locations { placed.push((location, texts[at])) }
      if step.ends_backup {
        flush_and_wait(edit packer)
        model.seal()
        packer = Packer(target, 1)
      }
    }

    flush_and_wait(edit packer)
    for (location, text) in placed {
      file = target.open_container(location.container)
      expect file.read_exact(location.offset, location.size) == text.bytes
    }
  })
}
