// The text that the commands print.
import unicode
import ./recipe { Usage }
import ./restore { Cost }

fn figures(rows: [(Str, Int)]) -> Text {
  cells: List<List<Text>> = rows.map(((label, figure)) => [label, figure.with_commas()])
  unicode.format_table(cells, [:left, :right])
}

pub fn usage(used: Usage) -> Text {
  figures([
    ("bytes backed up", used.size),
    ("shared", used.shared()),
    ("new", used.fresh),
    ("stored again", used.stored_again),
  ])
}

pub fn cost(spent: Cost) -> Text {
  figures([
    ("bytes restored", spent.bytes_restored),
    ("bytes read", spent.bytes_read),
    ("containers opened", spent.containers),
    ("container reads", spent.reads),
  ])
}
