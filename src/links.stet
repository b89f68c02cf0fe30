// Finds the symbolic links in a folder, and the names there that each can't do without.
import file_details
import io
import system

// As on Linux, a name that leads through more links than this is taken for a loop.
const max_links = 40

// `trail` has the path from the folder of this link, of each that it leads through, and of what it
// ends at. It's empty if the link is dead already.
pub data Link { name: Text, trail: List<Text> }

// `own_name` is the last name in the folder's path.
pub fn among(folder: io.Folder, own_name: Str) -> List<Link> {
  // The listing gives most kinds, so a file that can't be looked at needn't stop this.
  entries = match FileInfo.read_folder(folder.handle) {
    :ok(found) => found
    :failed(reason) => fail folder.error("", reason)
  }

  entries
    .filter(entry => entry.kind is :link | :unknown)
    .map(entry => entry.text())
    .filter(name => folder.stat(name)?.kind == :link)
    .sorted()
    .map(name => Link { name, trail: trail_of(folder, own_name, name) })
}

fn trail_of(folder: io.Folder, own_name: Str, name: Str) -> List<Text> {
  var trail = List<Text>(), reached = List<Text>()
  var ahead: List<Text> = [name]  // The last comes next.
  while ahead.pop() is some(next) {
    if next is "" | "." { continue }
    if next == ".." {
      if reached.pop() is none { skip_outside(edit ahead, own_name) }
      continue
    }

    reached.push(next)
    path = reached.join("/")
    looked_up = folder.stat(path) catch io.Error { reason: :denied | :invalid, .. } { none }
    found = looked_up else return []
    if found.kind is :folder { continue }
    trail.push(path)
    if found.kind is not :link {
      return if ahead.is_empty() { trail } else { [] }
    }

    if trail.size > max_links { return [] }

    reached.pop()
    target = system.decode_file_name(file_details.link_target_in(folder, path))
    ahead.append(target.split('/').map(part => Text(part)).reversed())
    if target.starts_with("/") {
      reached.clear()
      skip_outside(edit ahead, own_name)
    }
  }

  trail
}

// Nothing outside the folder can be looked at, so a path that leaves it is taken to come back:
// where it last names the folder, or else for its final name.
fn skip_outside(edit ahead: List<Text>, own_name: Str) {
  if ahead.is_empty() { return }
  ahead.truncate(1 + (ahead[1..].find_where(part => part == own_name) else 0))
}
