// The text that the commands print.
import codec
import unicode
import ./metering { Cost }
import ./order { Listing }
import ./pruning
import ./recipe { Recipe, Stretch, Usage }

fn figures(rows: [(Str, Int)]) -> Text {
  cells: List<List<Text>> = rows.map(((label, figure)) => [label, figure.with_commas()])
  unicode.format_table(cells, [:left, :right])
}

pub fn usage(used: Usage) -> Text {
  figures([
    ("bytes backed up", used.size),
    ("shared", used.shared()),
    ("new", used.fresh),
    ("stored again", used.stored_again),
  ])
}

pub fn cost(spent: Cost) -> Text {
  figures([
    ("bytes restored", spent.bytes_restored),
    ("bytes read", spent.bytes_read),
    ("containers opened", spent.containers),
    ("container reads", spent.reads),
  ])
}

pub fn pruned(done: pruning.Figures) -> Text {
  figures([
    ("bytes in use", done.in_use),
    ("bytes freed", done.freed),
    ("bytes still unused", done.still_unused),
    ("containers removed", done.removed),
    ("containers rewritten", done.rewritten),
  ])
}

pub fn backups(listings: [Listing]) -> Text {
  var rows: List<List<Text>> = [["name", "bytes", "new", "stored again", "cap"]]
  for listing in listings {
    rows.push(match listing.summary {
      some(summary) => {
        used = summary.usage
        numbers: List<Int> = [used.size, used.fresh, used.stored_again, summary.cap]
        [copy listing.name] + numbers.map(number => number.with_commas())
      }
      none => [listing.name, "damaged"]
    })
  }

  unicode.format_table(rows, [:left, :right, :right, :right, :right])
}

// They're shown as in the list of backups.
pub fn names(listed: [Text]) -> Text { unicode.format_table(listed.map(name => [copy name]), []) }

pub fn stretches(shown: Recipe) -> Text {
  var rows: List<List<Text>> = [["stretch", "bytes", "old containers", "new containers"]]
  for at, stretch in shown.stretches {
    rows.push(([at + 1] + stretch_figures(stretch)).map(number => number.with_commas()))
  }

  heading = "SHA-256 {codec.hex(shown.summary.sha256)}\ncap {shown.summary.cap}\n"
  heading + unicode.format_table(rows, [:right, :right, :right, :right])
}

// These are counted from the chunks' locations, which are what a restore goes by.
fn stretch_figures(stretch: Stretch) -> List<Int> {
  ids = Set.of(stretch.locations.map(location => location.container))
  old_count = ids.count(id => id < stretch.first_new)
  [stretch.locations.sum(location => location.size), old_count, ids.size - old_count]
}
